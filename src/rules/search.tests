import random
import tasks
import ./calendar { Day }
import ./geo { Position }
import ./model
import ./samples { couple, open_place, span }

const ten_nights = Request {
  party: couple,
  stay: span(10, 20),
  today: 0,
  max_shift_days: 3,
  max_move_km: 5,
  limit: 20,
}

fn free_only(take place: Place, start: Day, end: Day) -> Place {
  for at, edit night in place.calendar.nights { night.is_closed = not (start <= at < end) }
  place
}

// Each offer is written as its legs, as in "1:10-15 2:15-20" for listings 1 and 2.
fn found(places: [Place], request: Request = ten_nights) -> List<Text> {
  best_offers(places, request).map(offer => {
    offer.quote.legs().map(leg => "{leg.listing_id}:{leg.span.start}-{leg.span.end}").join(" ")
  })
}

expect found([]).is_empty()

test "whole stays are ranked by their totals, and hide a cheaper alternative" {
  places = [
    open_place(1, fee: 50),
    open_place(2, cents: 104),
    free_only(open_place(3, cents: 1), 11, 21),
  ]
  expect found(places) == ["2:10-20", "1:10-20"]
  expect found(places, Request { ..ten_nights, limit: 1 }) == ["2:10-20"]
}

test "each shifted day counts as 5% more, and a tie goes to the nearer dates" {
  one_day = free_only(open_place(9, cents: 110), 11, 21)
  expect found([free_only(open_place(1, cents: 104), 8, 18), one_day])
    == ["1:8-18", "9:11-21", "1:10-18 9:18-20"]
  expect found([free_only(open_place(1, cents: 105), 8, 18), one_day])
    == ["9:11-21", "1:8-18", "1:10-18 9:18-20"]
}

test "dates move no further than was asked, and never off sale" {
  (early, late) = ([free_only(open_place(1), 7, 17)], [free_only(open_place(1), 13, 23)])
  expect found(early) == ["1:7-17"] and found(late) == ["1:13-23"]
  expect found(early[..] + late, Request { ..ten_nights, max_shift_days: 2 }).is_empty()
  expect found(early, Request { ..ten_nights, today: 8 }).is_empty()
  expect found(late, Request { ..ten_nights, today: 22 - calendar.nights_on_sale }).is_empty()
}

test "a stay may begin on the earliest check-in or end on the latest check-out, but no further" {
  places = [free_only(open_place(1), 7, 17), free_only(open_place(2, meters: 9000), 13, 23)]
  both = Request { ..ten_nights, earliest_check_in: 7, latest_check_out: 23 }
  expect found(places, both) == ["1:7-17", "2:13-23"]
  expect found(places, Request { ..both, earliest_check_in: 8, limit: 1 }) == ["2:13-23"]
  expect found(places, Request { ..both, latest_check_out: 22 }) == ["1:7-17"]
  expect found(places, Request { ..both, max_shift_days: 2 }).is_empty()
}

test "a pair is offered once, moving on the cheapest day that both hosts allow" {
  first = free_only(open_place(1, cents: 50), 10, 17)
  var second = free_only(open_place(2), 13, 20)
  expect found([first, second]) == ["1:10-17 2:17-20"]
  second.calendar.nights[17].min_nights = 4
  expect found([first, second]) == ["1:10-16 2:16-20"]
  second.calendar.nights[16].takes_arrivals = false
  expect found([first, second]) == ["1:10-15 2:15-20"]
}

test "no split is offered with a night uncovered, a half too far away or an amenity missing" {
  first = free_only(Place { ..open_place(1), amenities: ["cot"] }, 10, 15)
  expect found([first, free_only(open_place(2, meters: 5000), 15, 20)]) == ["1:10-15 2:15-20"]
  expect found([first, free_only(open_place(2, meters: 5001), 15, 20)]).is_empty()
  expect found([first, free_only(open_place(2), 16, 20)]).is_empty()

  needs_cot = Request { ..ten_nights, party: quotes.Party { guests: 2, amenities: ["cot"] } }
  expect found([first, free_only(open_place(2), 15, 20)], needs_cot).is_empty()
}

test "a move counts as 10% more and 1% a kilometer, against shifted stays and other splits" {
  places = [
    free_only(open_place(1), 10, 15),
    free_only(open_place(2, cents: 99, meters: 4000), 15, 20),
    free_only(open_place(3, meters: 999), 15, 20),
    free_only(open_place(4, cents: 106, meters: 50_000), 11, 21),
  ]
  expect found(places) == ["1:10-15 3:15-20", "4:11-21", "1:10-15 2:15-20"]
  expect found(places, Request { ..ten_nights, limit: 1 }) == ["1:10-15 3:15-20"]
}

// These are on a grid, or a meter off it, so that many are at the very edge of a whole kilometer
// from each other. Half are along one road.
fn random_position(edit rng: random.Rng, spacing: Int) -> Position {
  x = spacing * rng.below(14) + rng.below(4) / 3
  if rng.below(2) == 0 { return Position { x, y: 0, z: 0 } }
  Position { x, y: spacing * (rng.below(9) - 4), z: spacing * (rng.below(9) - 4) }
}

// Most of these can't take days 10 to 20, so that alternatives are common. They have few prices, so
// that ties are too.
fn random_place(edit rng: random.Rng, id: Int, spacing: Int) -> Place {
  var place = open_place(id, cents: 100 + 10 * rng.below(2), fee: 50 * rng.below(2))
  place.position = random_position(edit rng, spacing)
  place.max_guests = 1 + rng.below(8)
  if rng.below(4) > 0 { place.amenities = ["cot"] }
  place.calendar.cleaning_days = rng.below(3)
  for _ in 0..1 + rng.below(2) {
    start = 7 + rng.below(15)
    place.calendar.booked.push(span(start, start + 1 + rng.below(2)))
  }

  for edit night in place.calendar.nights {
    if rng.below(10) == 0 { night.cents = 200 }
    if rng.below(5) == 0 { night.min_nights = 1 + rng.below(11) }
    night.takes_arrivals = rng.below(6) > 0
    night.is_closed = rng.below(30) == 0
  }

  place
}

fn random_request(edit rng: random.Rng, spacing: Int) -> Request {
  stay = span(10, 20 - rng.below(2) * rng.below(10))
  Request {
    party: quotes.Party { guests: 2, amenities: if rng.below(2) == 0 { ["cot"] } else { [] } },
    stay,
    // The stay is near the first night on sale, or near the last.
    today: if rng.below(2) == 0 { rng.below(11) } else { stay.end - 1095 + rng.below(9) },
    max_shift_days: rng.below(8),
    earliest_check_in: if rng.below(3) == 0 { stay.start - rng.below(9) } else { none },
    latest_check_out: if rng.below(3) == 0 { stay.end + rng.below(9) } else { none },
    max_move_km: rng.below(if spacing == 500 { 7 } else { 26 }),
    limit: if rng.below(8) == 0 { 100 } else { 1 + rng.below(12) },
  }
}

test "the search gives just what trying every date and pair does" (seed: u64) {
  var rng = random.new(seed)
  for spacing in [500, 500, 2500] {
    var places = List.filled_by(rng.below(30), id => random_place(edit rng, id, spacing))
    rng.shuffle(edit places)
    request = random_request(edit rng, spacing)
    expect model.search(places, request) == best_offers(places, request).map(offer => model.Found {
      stays: offer.quote.legs()
        .map(leg => (leg.listing_id, Int(leg.span.start), Int(leg.span.end))),
      total_cents: offer.quote.total_cents,
      departure_percent: offer.rank.departure_percent,
    })
  }
}

test "a stay of any kind may have the first night on sale, or the last" {
  halves = [free_only(open_place(1), 10, 15), free_only(open_place(2), 15, 20)]
  for today in [10, 20 - 1095] {
    expect found([open_place(1)], Request { ..ten_nights, today }) == ["1:10-20"]
    expect found(halves, Request { ..ten_nights, today }) == ["1:10-15 2:15-20"]
  }

  (early, late) = ([free_only(open_place(1), 7, 17)], [free_only(open_place(1), 13, 23)])
  expect found(early, Request { ..ten_nights, today: 7 }) == ["1:7-17"]
  expect found(late, Request { ..ten_nights, today: 23 - 1095 }) == ["1:13-23"]
}

test "a shifted split may have the first night on sale or the last, but none beyond them" {
  early = [free_only(open_place(1), 7, 15), free_only(open_place(2), 15, 17)]
  expect found(early, Request { ..ten_nights, today: 7 }) == ["1:7-15 2:15-17"]
  expect found(early, Request { ..ten_nights, today: 8 }).is_empty()

  late = [free_only(open_place(1), 13, 22), free_only(open_place(2), 22, 23)]
  expect found(late, Request { ..ten_nights, today: 23 - 1095 }) == ["1:13-22 2:22-23"]
  expect found(late, Request { ..ten_nights, today: 22 - 1095 }).is_empty()
}

// 1,100 at 15% ties with 1,150 at 10%.
test "a shifted split that only ties with its pair's split isn't offered" {
  var first = free_only(open_place(1, cents: 115), 9, 15)
  second = free_only(open_place(2, cents: 115), 15, 20)
  first.calendar.nights[9].cents = 65
  expect found([first, second]) == ["1:10-15 2:15-20"]
  first.calendar.nights[9].cents = 64
  expect found([first, second]) == ["1:9-15 2:15-19", "1:10-15 2:15-20"]
}

test "among equal halves the lowest id wins, whatever order the places come in" {
  seconds = [5, 9, 2].map(id => free_only(open_place(id), 15, 20))
  places = seconds + [free_only(open_place(1), 10, 15)]
  expect found(places, Request { ..ten_nights, limit: 1 }) == ["1:10-15 2:15-20"]
}

// ## Work

fn full_town(listings: Size) -> List<Place> {
  var place = free_only(open_place(0), 0, 0)
  place.calendar.nights = List.filled(110, place.calendar.nights[0])
  List.filled_by(listings, id => Place { ..place, id })
}

test "a search is too broad from one listing more than its nights and its dates allow" {
  for (nights, max_shift_days, most) in [
    (90, 7, 2721),
    (90, 3, 3984),
    (14, 7, 6900),
    (15, 3, 9759),
  ] {
    request = Request { ..ten_nights, stay: span(10, 10 + nights), max_shift_days }
    places = full_town(most + 1)
    expect has_too_much_split_work(places, request)
      and not has_too_much_split_work(places[1..], request)
  }
}

test "fewer dates or an exact offer keep a search from being too broad" {
  var places = full_town(10_000)
  request = Request { ..ten_nights, max_shift_days: 7 }
  expect has_too_much_split_work(places, Request { ..request, earliest_check_in: 7 })
  expect not has_too_much_split_work(places, Request { ..request, earliest_check_in: 8 })
  expect not has_too_much_split_work(places, Request { ..request, latest_check_out: 22 })
  expect not has_too_much_split_work(places, Request { ..request, today: 8 })

  places[9999] = Place { ..open_place(9999), max_guests: 1 }
  expect has_too_much_split_work(places, request)
  places[9999].max_guests = 2
  expect not has_too_much_split_work(places, request)
}

// Half of these lack the last night and half the first, so any day would do for a move.
fn two_towns(meters_apart: Int) -> List<Place> {
  List.filled_by(1000, id => if id % 2 == 0 {
    free_only(open_place(id), 10, 19)
  } else {
    free_only(open_place(id, meters: meters_apart), 11, 20)
  })
}

// These have 2,250,000 pairs of halves, and the limit allows for little more than measuring each
// pair's distance. A test's CPU time is counted in steps, so it's the same on every machine.
fn count_offers_in_time(meters_apart: Int, request: Request) -> Int {
  places = two_towns(meters_apart)
  tasks.isolated(
    limits: tasks.Limits { cpu: :total(100ms) },
    () => best_offers(places, request).size,
  )
}

test "a search is no slower for places that are just too far apart, or a whole kilometer" {
  expect count_offers_in_time(17_000, ten_nights) == 0
  expect count_offers_in_time(5500, ten_nights) == 0
  expect count_offers_in_time(1000, ten_nights) == 20
}

test "no distance makes a search slow" (
  km: offers.MoveKm,
  max_move_km: offers.MoveKm,
  limit: offers.OfferCount,
) {
  set_time_limit(120s)
  for edge in [km * 1000, max_move_km * 1000] {
    for meters in [edge - 1, edge, edge + 1] {
      expect count_offers_in_time(meters, Request { ..ten_nights, max_move_km, limit })
        == if meters.abs() <= max_move_km * 1000 { limit } else { 0 }
    }
  }
}
