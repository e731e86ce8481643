// Turns the dates in a request into nights, and refuses those that aren't on sale.
import error
import time { Date }
import ./rules/calendar { Day, Span }

// Listings have no time zone, so this is the date in UTC.
pub fn today() -> Day { time.date(Clock.now()).day_number() }

// The nights of a calendar from `first` to `last`, including both.
pub fn nights_through(first: Date, last: Date) -> Span {
  error.check(first <= last, "The last night is before the first.", code: "bad_dates")
  on_sale(first.day_number(), last.day_number() + 1)
}

fn on_sale(start: Int, end: Int) -> Span {
  calendar.on_sale(start, end, today()) else fail error.bad_request(
    "Nights have to be in the {calendar.nights_on_sale} that begin today.",
    code: "not_on_sale",
  )
}
