import ./samples { span }

const open_night = Night { cents: 100, min_nights: 1, takes_arrivals: true, is_closed: false }

// Days 0 to 20, with a guest from day 8 to day 12.
fn sample(cleaning_days: CleaningDays = 0) -> Calendar {
  Calendar {
    first_day: 0,
    nights: List.filled(20, open_night),
    cleaning_days,
    booked: [span(8, 12)],
  }
}

expect weekday(0) == :thursday and weekday(3) == :sunday and weekday(4) == :monday

test "with no cleaning days, a guest may arrive on the day that another leaves" {
  expect sample().refusal(span(5, 8)) is none and sample().refusal(span(12, 14)) is none
  for stay in [span(5, 9), span(11, 14), span(9, 10), span(7, 13)] {
    expect sample().refusal(stay) == :booked
  }
}

test "cleaning days are kept both before and after a guest" {
  calendar = sample(cleaning_days: 2)
  expect calendar.refusal(span(3, 6)) is none and calendar.refusal(span(3, 7)) == :cleaning
  expect calendar.refusal(span(14, 16)) is none and calendar.refusal(span(13, 16)) == :cleaning
}

test "a guest may leave on a closed day, but not sleep through it" {
  var calendar = sample()
  calendar.nights[3].is_closed = true
  expect calendar.refusal(span(1, 3)) is none and calendar.refusal(span(1, 4)) == :closed
}

test "the first night decides the minimum stay, and whether a guest may arrive" {
  var calendar = sample()
  calendar.nights[2].min_nights = 3
  calendar.nights[3].takes_arrivals = false
  expect calendar.refusal(span(2, 4)) == :too_short and calendar.refusal(span(2, 5)) is none
  expect calendar.refusal(span(3, 5)) == :no_arrival and calendar.refusal(span(1, 3)) is none
}

test "each night has its own price, and the day of leaving is free" {
  var calendar = sample()
  calendar.nights[2].cents = 250
  calendar.nights[3].cents = 999
  expect calendar.price(span(1, 3)) == 350
}
