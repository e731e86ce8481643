// One listing's calendar: which stays its host allows, and what their nights cost.
import sql { Row }
import time { Date }
import ./units { CleaningDays, NightCount, NightlyCents, Weekday, Weekdays }

// Days since 1970. A night goes by the day on which it begins.
pub type Day = time.DayNumber

// The nights from `start` up to `end`, which is the morning that the guest leaves.
pub data Span { start: Day, end: Day } where @start < @end

pub fn Span.nights(self) -> Int { @end - @start }

pub fn Span.has(self, night: Int) -> Bool { @start <= night < @end }

pub fn Span.start_date(self) -> Date { Date.from_day_number(@start) }

pub fn Span.end_date(self) -> Date { Date.from_day_number(@end) }

pub spec fn Span.has_dates(self, check_in: Date, check_out: Date) -> Bool {
  @start == check_in.day_number() and @end == check_out.day_number()
}

pub const nights_on_sale = 1095

// Returns these nights, unless one is in the past or more than three years away.
pub fn on_sale(start: Int, end: Int, today: Day) -> Span? {
  claim (result is not none) == (today <= start < end <= today + 1095)
  claim if result is some(span) { span.start == start and span.end == end }

  if not (today <= start < end <= today + nights_on_sale) { return none }
  Span { start, end }
}

pub fn weekday(day: Day) -> Weekday {
  // January 1, 1970 was a Thursday.
  claim result
    == [Weekday.thursday, :friday, :saturday, :sunday, :monday, :tuesday, :wednesday][day.floor_mod(
      7
    )]

  Weekday.all[Date.from_day_number(day).weekday() - 1]
}

// A host's terms for one night. `min_nights` applies to the stays that begin with it.
pub data Night {
  cents: NightlyCents,
  min_nights: NightCount,
  takes_arrivals: Bool,
  is_closed: Bool,
}

// What applies to a listing's nights, unless one has terms of its own.
pub data UsualTerms is Row {
  nightly_cents: NightlyCents,
  min_nights: NightCount,
  arrival_days: Weekdays,
}

// One night's own terms. A none leaves the usual value.
pub data SpecialTerms is Row {
  nightly_cents: NightlyCents? = none,
  min_nights: NightCount? = none,
  takes_arrivals: Bool? = none,
  is_closed: Bool = false,
}

// The night has each of the special terms that's set, and otherwise the usual one for that day.
pub spec fn Night.has_terms(self, usual: UsualTerms, special: SpecialTerms, day: Day) -> Bool {
  @cents == (special.nightly_cents else usual.nightly_cents)
    and @min_nights == (special.min_nights else usual.min_nights)
    and @takes_arrivals == (special.takes_arrivals else usual.arrival_days.has(weekday(day)))
    and @is_closed == special.is_closed
}

pub fn UsualTerms.night(self, day: Day, special: SpecialTerms) -> Night {
  claim result.has_terms(self, special, day)

  Night {
    cents: special.nightly_cents else @nightly_cents,
    min_nights: special.min_nights else @min_nights,
    takes_arrivals: special.takes_arrivals else @arrival_days.has(weekday(day)),
    is_closed: special.is_closed,
  }
}

// A stretch of the calendar, from `first_day` on. `booked` has every stay that's in that stretch or
// within `cleaning_days` of it, in any order.
pub data Calendar {
  first_day: Day,
  nights: List<Night>,
  cleaning_days: CleaningDays,
  booked: List<Span>,
}

pub type Refusal = booked | cleaning | closed | no_arrival | too_short

pub fn Calendar.covers(self, stay: Span) -> Bool {
  @first_day <= stay.start and stay.end <= @first_day + @nights.size
}

// The host's rules, as the claims state them.
pub spec fn Calendar.allows(self, stay: Span) -> Bool {
  @covers(stay)
    and @nights[stay.start - @first_day].takes_arrivals
    and stay.end - stay.start >= @nights[stay.start - @first_day].min_nights
    and every at in stay.start - @first_day..stay.end - @first_day { not @nights[at].is_closed }
    and every other in @booked {
      stay.start - other.end >= @cleaning_days or other.start - stay.end >= @cleaning_days
    }
}

// Returns why the host doesn't allow this stay, or none if they do.
pub fn Calendar.refusal(self, stay: Span) -> Refusal? {
  require @covers(stay)
  claim (result is none) == @allows(stay)

  // Nobody shares a night, or sleeps there while the place is being cleaned after another party.
  claim if result is none {
    every other in @booked {
      every night: Int {
        not (stay.has(night) and other.start <= night < other.end + @cleaning_days)
          and not (other.has(night) and stay.start <= night < stay.end + @cleaning_days)
      }
    }
  }

  if @booked.any(other => empty_nights_between(stay, other) < 0) { return :booked }
  if @booked.any(other => empty_nights_between(stay, other) < @cleaning_days) { return :cleaning }

  nights = @nights[stay.start - @first_day..stay.end - @first_day]
  if nights.any(night => night.is_closed) { return :closed }
  if not nights[0].takes_arrivals { return :no_arrival }
  if nights.size < nights[0].min_nights { return :too_short }
  none
}

// It's negative if the two share a night.
fn empty_nights_between(a: Span, b: Span) -> Int { max(a.start - b.end, b.start - a.end) }

// The price of a stay's nights, without the cleaning fee.
pub fn Calendar.price(self, stay: Span) -> Int {
  require @covers(stay)

  @nights[stay.start - @first_day..stay.end - @first_day].sum(night => night.cents)
}
