// Turns the dates in a request into nights, and refuses those that aren't on sale.
import error
import time { Date }
import ./rules/calendar { Day, Span }
import ./rules/units { max_stay_nights }

// Listings have no time zone, so this is the date in UTC.
pub fn today() -> Day { time.date(Clock.now()).day_number() }

// The nights of a calendar from `first` to `last`, including both.
pub fn nights_through(first: Date, last: Date) -> Span {
  claim if succeeds {
    result.start == first.day_number() and result.end == last.day_number() + 1
  }

  error.check(first <= last, "The last night is before the first.", code: "bad_dates")
  on_sale(first.day_number(), last.day_number() + 1, today())
}

// These are 1 to 90 nights, among the 1,095 that begin on the day `as_of`.
pub spec fn can_be_sold(check_in: Date, check_out: Date, as_of: Day) -> Bool {
  (start, end) = (check_in.day_number(), check_out.day_number())
  as_of <= start < end <= as_of + 1095 and end - start <= 90
}

pub fn stay(check_in: Date, check_out: Date, as_of: Day) -> Span {
  claim succeeds == can_be_sold(check_in, check_out, as_of)
  claim if succeeds { result.has_dates(check_in, check_out) }

  error.check(check_in < check_out, "Check-out has to be after check-in.", code: "bad_dates")
  span = on_sale(check_in.day_number(), check_out.day_number(), as_of)
  check_length(span)
  span
}

pub fn check_length(trip: Span) {
  error.check(
    trip.nights() <= max_stay_nights,
    "A trip may have {max_stay_nights} nights.",
    code: "too_long",
  )
}

fn on_sale(start: Int, end: Int, as_of: Day) -> Span {
  calendar.on_sale(start, end, as_of) else fail error.bad_request(
    "Nights have to be in the {calendar.nights_on_sale} that begin today.",
    code: "not_on_sale",
  )
}
