import ./calendar { Day }
import ./samples { couple, open_place, span }

const ten_nights = Request {
  party: couple,
  stay: span(10, 20),
  today: 0,
  max_shift_days: 3,
  limit: 20,
}

fn free_only(take place: Place, start: Day, end: Day) -> Place {
  for at, edit night in place.calendar.nights { night.is_closed = not (start <= at < end) }
  place
}

// Each offer is written as its legs, as in "1:10-15 2:15-20" for listings 1 and 2.
fn found(places: [Place], request: Request = ten_nights) -> List<Text> {
  best_offers(places, request).map(offer => {
    offer.quote.legs().map(leg => "{leg.listing_id}:{leg.span.start}-{leg.span.end}").join(" ")
  })
}

expect found([]).is_empty()

test "whole stays are ranked by their totals, and hide a cheaper alternative" {
  places = [
    open_place(1, fee: 50),
    open_place(2, cents: 104),
    free_only(open_place(3, cents: 1), 11, 21),
  ]
  expect found(places) == ["2:10-20", "1:10-20"]
  expect found(places, Request { ..ten_nights, limit: 1 }) == ["2:10-20"]
}

test "each shifted day counts as 5% more, and a tie goes to the nearer dates" {
  one_day = free_only(open_place(9, cents: 110), 11, 21)
  expect found([free_only(open_place(1, cents: 104), 8, 18), one_day]) == ["1:8-18", "9:11-21"]
  expect found([free_only(open_place(1, cents: 105), 8, 18), one_day]) == ["9:11-21", "1:8-18"]
}

test "dates move no further than was asked, and never off sale" {
  (early, late) = ([free_only(open_place(1), 7, 17)], [free_only(open_place(1), 13, 23)])
  expect found(early) == ["1:7-17"] and found(late) == ["1:13-23"]
  expect found(early[..] + late, Request { ..ten_nights, max_shift_days: 2 }).is_empty()
  expect found(early, Request { ..ten_nights, today: 8 }).is_empty()
  expect found(late, Request { ..ten_nights, today: 22 - calendar.nights_on_sale }).is_empty()
}
