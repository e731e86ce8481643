// Values that the tests in this folder share.
import ./calendar { Calendar, Day, Night, Span }
import ./geo { Position }
import ./quotes { Party, Place }
import ./units { FeeCents, NightlyCents }

pub const couple = Party { guests: 2, amenities: [] }

pub fn span(start: Day, end: Day) -> Span { Span { start, end } }

// A place for two that takes any stay from day 0 to day 30. All of these are along one road.
pub fn open_place(id: Int, cents: NightlyCents = 100, fee: FeeCents = 0, meters: Int = 0) -> Place {
  night = Night { cents, min_nights: 1, takes_arrivals: true, is_closed: false }
  Place {
    id,
    name: "Place {id}",
    latitude: 0.0,
    longitude: 0.0,
    position: Position { x: meters, y: 0, z: 0 },
    max_guests: 2,
    amenities: [],
    cleaning_fee_cents: fee,
    calendar: Calendar {
      first_day: 0,
      nights: List.filled(30, night),
      cleaning_days: 0,
      booked: [],
    },
  }
}
