// Loads listings and their calendars in the form that rules/ works on.
import sql { Row }
import time { Date }
import server/db { Tx }
import ./access { Listings, TakenDates }
import ./rules/calendar { Calendar, Span, SpecialTerms, UsualTerms }
import ./rules/geo { Latitude, Longitude, Position }
import ./rules/quotes { Place }
import ./rules/units { Amenities, CleaningDays, FeeCents, GuestCount }

data ListingRow is Row {
  id: Int,
  name: Text,
  latitude: Latitude,
  longitude: Longitude,
  position: Position,
  max_guests: GuestCount,
  amenities: Amenities,
  cleaning_fee_cents: FeeCents,
  usual: UsualTerms,
  cleaning_days: CleaningDays,
}

pub data NightRow is Row { listing_id: Int, night: Date, special: SpecialTerms }

// A search can cover a million special nights, which take far more memory as rows than as
// calendars.
const listings_per_batch = 250

// Returns these listings in order of id, each with its calendar for the nights in `window`.
pub fn load(edit tx: Tx, listings: sql.Rows<Listings>, window: Span) -> List<Place> {
  claim if succeeds {
    any fetch_listings(_, _) returned fetched { were_loaded_as(fetched, result, window) }
  }

  rows = fetch_listings(edit tx, listings)
  var places = List<Place>()
  while places.size < rows.size {
    invariant places.size <= rows.size and were_loaded_as(rows[..places.size], places, window)

    places += with_calendars(edit tx, rows[places.size..].first_items(listings_per_batch), window)
  }

  places
}

spec fn were_loaded_as(rows: [ListingRow], places: [Place], window: Span) -> Bool {
  places.size == rows.size and every at, row in rows { row.was_loaded_as(places[at], window) }
}

// The place has all of the nights and stays that the database returned for this listing and window.
spec fn ListingRow.was_loaded_as(self, place: Place, window: Span) -> Bool {
  any fetch_calendars(_, batch, asked) returned found {
    batch.has(self)
      and asked == window
      and @describes(
        place,
        found.nights.filter(night => night.listing_id == @id),
        found.stays.filter(stay => stay.listing_id == @id),
        window,
      )
  }
}

fn with_calendars(edit tx: Tx, rows: [ListingRow], window: Span) -> List<Place> {
  claim if succeeds { were_loaded_as(rows, result, window) }

  found = fetch_calendars(edit tx, rows, window)
  assemble(rows, found.nights, found.stays, window)
}

fn fetch_listings(edit tx: Tx, listings: sql.Rows<Listings>) -> List<ListingRow> {
  tx.all<ListingRow>("select * from {listings} order by id")
}

data CalendarRows { nights: List<NightRow>, stays: List<TakenDates> }

fn fetch_calendars(edit tx: Tx, rows: [ListingRow], window: Span) -> CalendarRows {
  ids = rows.map(row => row.id)
  nights = tx.all<NightRow>("""
    select * from {access.special_nights_of(ids)}
    where night >= {window.start_date()} and night < {window.end_date()}
    """)

  // A stay outside the window matters too, if it's near enough to leave no time for cleaning.
  margin = rows.map(row => row.cleaning_days).max() else 0
  stays = tx.all<TakenDates>("""
    select * from {access.taken_dates(ids)}
    where check_out > {window.start_date()}::date - {margin}::int
      and check_in < {window.end_date()}::date + {margin}::int
    """)

  CalendarRows { nights, stays }
}

fn assemble(
  rows: [ListingRow],
  nights: [NightRow],
  stays: [TakenDates],
  window: Span,
) -> List<Place> {
  claim result.size == rows.size
  claim every at, row in rows {
    row.describes(
      result[at],
      nights.filter(night => night.listing_id == row.id),
      stays.filter(stay => stay.listing_id == row.id),
      window,
    )
  }

  nights_at = nights.group_by(night => night.listing_id)
  stays_at = stays.group_by(stay => stay.listing_id)
  rows.map(row => row.place(nights_at.get(row.id) else [], stays_at.get(row.id) else [], window))
}

// The place is this listing, with these special nights and stays and no others.
spec fn ListingRow.describes(
  self,
  place: Place,
  nights: [NightRow],
  stays: [TakenDates],
  window: Span,
) -> Bool {
  place.id == @id
    and place.name == @name
    and place.latitude == @latitude
    and place.longitude == @longitude
    and place.position == @position
    and place.max_guests == @max_guests
    and place.amenities == @amenities
    and place.cleaning_fee_cents == @cleaning_fee_cents
    and place.calendar.cleaning_days == @cleaning_days
    and place.calendar.first_day == window.start
    and place.calendar.nights.size == window.end - window.start
    and every day in window.start..window.end {
      place.calendar.nights[day - window.start].has_terms(@usual, terms_on(nights, day), day)
    }
    and place.calendar.booked.size == stays.size
    and every at, stay in stays {
      place.calendar.booked[at].has_dates(stay.check_in, stay.check_out)
    }
}

// A listing has at most one row for a night.
spec fn terms_on(nights: [NightRow], day: Int) -> SpecialTerms {
  last = nights.last() else return SpecialTerms {}
  if last.night.day_number() == day {
    last.special
  } else {
    terms_on(nights[..nights.size - 1], day)
  }
}

fn ListingRow.place(self, special_nights: [NightRow], stays: [TakenDates], window: Span) -> Place {
  claim @describes(result, special_nights, stays, window)

  var nights =
    List.filled_by(window.nights(), at => @usual.night(window.start + at, SpecialTerms {}))
  for at, row in special_nights {
    invariant every day in window.start..window.end {
      nights[day - window.start].has_terms(@usual, terms_on(special_nights[..at], day), day)
    }

    day = row.night.day_number()
    nights[day - window.start] = @usual.night(day, row.special)
  }

  Place {
    id: @id,
    name: @name,
    latitude: @latitude,
    longitude: @longitude,
    position: @position,
    max_guests: @max_guests,
    amenities: @amenities,
    cleaning_fee_cents: @cleaning_fee_cents,
    calendar: Calendar {
      first_day: window.start,
      nights,
      cleaning_days: @cleaning_days,
      booked: stays.map(stay => Span {
        start: stay.check_in.day_number(),
        end: stay.check_out.day_number(),
      }),
    },
  }
}
