// The values that hosts and travelers give, with their limits.
import json { Json }
import sql { Row }

pub const max_stay_nights = 90
pub const max_cleaning_days = 30

// Money is in hundredths of the service's one currency.
const max_price_cents = 10_000_000_000
pub type Cents = Int where it >= 0
pub type NightlyCents = Int where 1 <= it <= max_price_cents
pub type FeeCents = Int where 0 <= it <= max_price_cents

pub type NightCount = Int where 1 <= it <= max_stay_nights
pub type CleaningDays = Int where 0 <= it <= max_cleaning_days
pub type GuestCount = Int where 1 <= it <= 100

// The name of an account or a listing.
pub type Name = Text where 1 <= it.char_count() <= 100

// Amenities are compared by spelling, so "WiFi" is refused where it would silently miss "wifi".
pub type Amenity = Text where is_amenity(it), "must be 1 to 40 of a-z, 0-9 and _"
pub type Amenities = List<Amenity> where it.size <= 100

fn is_amenity(name: Str) -> Bool {
  1 <= name.size <= 40 and name.bytes.all(c => c is 'a'..='z' | '0'..='9' | '_')
}

pub type Weekday = monday | tuesday | wednesday | thursday | friday | saturday | sunday
pub Weekday is Json, Row
pub type Weekdays = List<Weekday> where it.size <= 7
