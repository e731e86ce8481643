// Loads listings and their calendars in the form that rules/ works on.
import sql { Row }
import time { Date }
import server/db { Tx }
import ./access { Listings }
import ./rules/calendar { Calendar, Night, Span, SpecialTerms, UsualTerms }
import ./rules/units { CleaningDays }

data ListingRow is Row { id: Int, usual: UsualTerms, cleaning_days: CleaningDays }
data NightRow is Row { listing_id: Int, night: Date, special: SpecialTerms }

// Returns the calendar of each listing for the nights in `window`, by its id.
pub fn load(edit tx: Tx, listings: sql.Rows<Listings>, window: Span) -> Map<Int, Calendar> {
  var calendars = Map<Int, Calendar>()
  for listing in tx.all<ListingRow>("select * from {listings} order by id") {
    calendars[listing.id] = Calendar {
      first_day: window.start,
      nights: listing.usual.nights(window),
      cleaning_days: listing.cleaning_days,
      booked: [],
    }
  }

  for row in tx.all<NightRow>("""
    select * from {access.special_nights_of(calendars.keys())}
    where night >= {window.start_date()} and night < {window.end_date()}
    """) {
    edit found = calendars.get(row.listing_id) else panic("only these listings were asked for")
    found.nights[row.night.day_number() - window.start].apply(row.special)
  }

  calendars
}
