// Hosts set prices and rules for particular nights, and anyone may look at the result.
import error
import json { Json }
import time { Date }
import server/db { Tx }
import server/http
import server/verbs { Verbs }
import ./access { Member }
import ./dates
import ./inventory { NightRow }
import ./rules/calendar { Day, SpecialTerms }
import ./rules/units { NightCount, NightlyCents, Weekdays }

pub fn add_routes(edit router: http.Router<access.Token>) {
  router.query("GET /listings/:id/calendar", show_calendar)
  router.change("PATCH /listings/:id/calendar", change_calendar)
}

data NightRange is http.Query { first_night: Date, last_night: Date }

data NightView {
  date: Date,
  nightly_cents: Int,
  min_nights: Int,
  takes_arrivals: Bool,
  is_closed: Bool,
  is_booked: Bool,
}

data CalendarView is Json { nights: List<NightView> }

fn show_calendar(caller: Member, edit tx: Tx, id: Int, range: NightRange) -> CalendarView {
  window = dates.nights_through(range.first_night, range.last_night)
  places = inventory.load(edit tx, access.visible_listings(caller).where("id = {id}"), window)
  place = places.first() else fail error.not_found()

  var nights = List<NightView>()
  for at, night in place.calendar.nights {
    nights.push(NightView {
      date: Date.from_day_number(window.start + at),
      nightly_cents: night.cents,
      min_nights: night.min_nights,
      takes_arrivals: night.takes_arrivals,
      is_closed: night.is_closed,
      is_booked: place.calendar.booked.any(stay => stay.has(window.start + at)),
    })
  }

  CalendarView { nights }
}

// A field that's left out stays as it is, so a new price doesn't reopen a closed night. A null goes
// back to the listing's usual value.
data CalendarChange is Json {
  first_night: Date,
  last_night: Date,
  nightly_cents: NightlyCents??,
  min_nights: NightCount??,
  arrival_days: Weekdays??,
  is_closed: Bool??,
}

fn CalendarChange.applied_to(self, before: SpecialTerms, day: Day) -> SpecialTerms {
  claim result.nightly_cents == (@nightly_cents else before.nightly_cents)
  claim result.min_nights == (@min_nights else before.min_nights)
  claim result.is_closed == if @is_closed is some(given) { given == true } else { before.is_closed }
  claim match @arrival_days {
    some(some(days)) => result.takes_arrivals == days.has(calendar.weekday(day))
    some(none) => result.takes_arrivals is none
    none => result.takes_arrivals == before.takes_arrivals
  }

  var after = before
  if @nightly_cents is some(cents) { after.nightly_cents = cents }
  if @min_nights is some(nights) { after.min_nights = nights }
  if @is_closed is some(is_closed) { after.is_closed = is_closed else false }
  if @arrival_days is some(given) {
    after.takes_arrivals = given.map(days => days.has(calendar.weekday(day)))
  }

  after
}

// Stays that are already booked keep their dates and prices.
fn change_calendar(host: Member, edit tx: Tx, id: Int, change: CalendarChange) {
  access.touch_listing(edit tx, host, id)
  span = dates.nights_through(change.first_night, change.last_night)
  special_nights = access.own_special_nights(host, id)
  removed = tx.execute_all<NightRow>("""
    delete from {special_nights}
    where listing_id = {id} and night between {change.first_night} and {change.last_night}
    returning *
    """)

  before = Map.of(removed, row => (row.night.day_number(), row.special))
  var rows = List<NightRow>()
  for day in span.start..span.end {
    special = change.applied_to(before.get(day) else SpecialTerms {}, day)
    if special != SpecialTerms {} {
      rows.push(NightRow { listing_id: id, night: Date.from_day_number(day), special })
    }
  }

  _ = tx.insert_all(special_nights, rows)
}
