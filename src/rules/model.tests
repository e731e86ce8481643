// A slow, plain search to compare the real one with. It's written from the spec and README.md,
// tries every date and pair, and calls none of the code that it checks.
import ./geo { Position }
import ./offers { Request }
import ./quotes { Place }

// One stay: the listing's id, the day of check-in and the day of check-out.
pub type Stay = (Int, Int, Int)

pub data Found { stays: List<Stay>, total_cents: Int, departure_percent: Int }

// Returns the stay's total, or none if the place won't take it.
fn total_at(place: Place, request: Request, start: Int, end: Int) -> Int? {
  if start < request.today or end > request.today + 1095 { return none }
  if request.earliest_check_in is some(day) and start < day { return none }
  if request.latest_check_out is some(day) and end > day { return none }
  if request.party.guests > place.max_guests { return none }
  if request.party.amenities.any(wanted => not place.amenities.has(wanted)) { return none }

  calendar = place.calendar
  arrival = calendar.nights[start - calendar.first_day]
  if not arrival.takes_arrivals or end - start < arrival.min_nights { return none }

  for other in calendar.booked {
    for day in start..end + calendar.cleaning_days {
      if other.start <= day < other.end + calendar.cleaning_days { return none }
    }
  }

  var total: Int = place.cleaning_fee_cents
  for day in start..end {
    night = calendar.nights[day - calendar.first_day]
    if night.is_closed { return none }
    total += night.cents
  }

  total
}

pub fn meters_between(a: Position, b: Position) -> F64 {
  F64((a.x - b.x).pow(2) + (a.y - b.y).pow(2) + (a.z - b.z).pow(2)).sqrt()
}

pub fn whole_meters(meters: F64) -> Int { meters.floor().to_int() else panic("it's on the Earth") }

fn best_split(first: Place, second: Place, request: Request, shift: Int) -> Found? {
  meters = meters_between(first.position, second.position)
  if first.id == second.id or meters > F64(request.max_move_km * 1000) { return none }

  (start, end) = (request.stay.start + shift, request.stay.end + shift)
  if total_at(first, request, start, end) is not none { return none }
  if total_at(second, request, start, end) is not none { return none }

  var best: Found? = none
  for day in start + 1..end {
    before = total_at(first, request, start, day) else continue
    after = total_at(second, request, day, end) else continue
    if best is some(found) and found.total_cents <= before + after { continue }
    best = Found {
      stays: [(first.id, start, day), (second.id, day, end)],
      total_cents: before + after,
      departure_percent: 5 * shift.abs() + 10 + whole_meters(meters) / 1000,
    }
  }

  best
}

fn Found.rank(self) -> (Int, Int, Int, List<Int>) {
  (
    @total_cents * (100 + @departure_percent),
    @departure_percent,
    @stays[0].1,
    @stays.map(stay => stay.0),
  )
}

fn splits_of(first: Place, second: Place, request: Request) -> List<Found> {
  var shifted = List<Found>()
  for shift in -request.max_shift_days..=request.max_shift_days {
    if shift != 0 and best_split(first, second, request, shift) is some(found) {
      shifted.push(found)
    }
  }

  shifted.sort_by(each => each.rank())
  shifted.truncate(1)
  as_requested = best_split(first, second, request, 0) else return shifted
  shifted.filter(each => each.rank() < as_requested.rank()) + [as_requested]
}

pub fn search(places: [Place], request: Request) -> List<Found> {
  var found = List<Found>()
  for shift in -request.max_shift_days..=request.max_shift_days {
    (start, end) = (request.stay.start + shift, request.stay.end + shift)
    for place in places {
      total_cents = total_at(place, request, start, end) else continue
      found.push(Found {
        stays: [(place.id, start, end)],
        total_cents,
        departure_percent: 5 * shift.abs(),
      })
    }
  }

  for first in places {
    found += places.flat_map(second => splits_of(first, second, request))
  }

  if found.any(each => each.departure_percent == 0) {
    found.retain(each => each.departure_percent == 0)
  }

  found.sort_by(each => each.rank())
  found.truncate(request.limit)
  found
}
