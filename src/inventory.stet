// Loads listings and their calendars in the form that rules/ works on.
import sql { Row }
import time { Date }
import server/db { Tx }
import ./access { Listings, TakenDates }
import ./rules/calendar { Calendar, Span, SpecialTerms, UsualTerms }
import ./rules/geo { Position }
import ./rules/quotes { Place }
import ./rules/units { Amenities, CleaningDays, FeeCents, GuestCount }

data ListingRow is Row {
  id: Int,
  name: Text,
  position: Position,
  max_guests: GuestCount,
  amenities: Amenities,
  cleaning_fee_cents: FeeCents,
  usual: UsualTerms,
  cleaning_days: CleaningDays,
}

data NightRow is Row { listing_id: Int, night: Date, special: SpecialTerms }

// A search can cover a million special nights, which take far more memory as rows than as
// calendars.
const listings_per_batch = 250

// Returns these listings in order of id, each with its calendar for the nights in `window`.
pub fn load(edit tx: Tx, listings: sql.Rows<Listings>, window: Span) -> List<Place> {
  rows = tx.all<ListingRow>("select * from {listings} order by id")
  var places = List<Place>()
  for batch in rows.chunks(listings_per_batch) { places += with_calendars(edit tx, batch, window) }
  places
}

fn with_calendars(edit tx: Tx, rows: [ListingRow], window: Span) -> List<Place> {
  var places = Map.of(rows, row => (row.id, row.place(window)))
  ids = places.keys()

  for row in tx.all<NightRow>("""
    select * from {access.special_nights_of(ids)}
    where night >= {window.start_date()} and night < {window.end_date()}
    """) {
    edit place = places.get(row.listing_id) else panic("only these listings were asked for")
    place.calendar.nights[row.night.day_number() - window.start].apply(row.special)
  }

  // A stay outside the window matters too, if it's near enough to leave no time for cleaning.
  margin = rows.map(row => row.cleaning_days).max() else 0
  for row in tx.all<TakenDates>("""
    select * from {access.taken_dates(ids)}
    where check_out > {window.start_date()}::date - {margin}::int
      and check_in < {window.end_date()}::date + {margin}::int
    """) {
    edit place = places.get(row.listing_id) else panic("only these listings were asked for")
    place.calendar.booked.push(Span {
      start: row.check_in.day_number(),
      end: row.check_out.day_number(),
    })
  }

  places.values()
}

// The listing as it would be with no special nights and no guests.
fn ListingRow.place(self, window: Span) -> Place {
  Place {
    id: @id,
    name: @name,
    position: @position,
    max_guests: @max_guests,
    amenities: @amenities,
    cleaning_fee_cents: @cleaning_fee_cents,
    calendar: Calendar {
      first_day: window.start,
      nights: @usual.nights(window),
      cleaning_days: @cleaning_days,
      booked: [],
    },
  }
}
