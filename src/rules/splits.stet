// Finds the best ways to split a stay between two nearby places. There can be millions of pairs, so
// this tries cheap halves first, and stops where no dearer half could make the list.
part proofs/splits

import ./calendar { Span }
import ./geo
import ./offers { Offer, Rank, Request }
import ./quotes { Leg, Party, Place }
import ./trips { Trip }

// Returns at most `request.limit` offers, best first, of which none hides another.
pub fn best_splits(places: [Place], request: Request) -> List<Offer> {
  proved require request.party.is_suited_by(places)
  claim every offer in result { offer.answers(request, places) }
  claim every offer in result { offer.quote.second is not none }
  claim trips.has_no_repeats(result) and trips.has_no_spare_shifts(result)
  claim settles_shifts_under(result, places, request, request.max_shift_days + 1)

  // The requested dates have to go first. Otherwise a split on them could hide two that were kept,
  // and leave room for one that had been dropped.
  var best = List<Offer>()
  try_dates(edit best, places, request, 0)
  for days in 1..request.max_shift_days + 1 {
    invariant is_shortlist(best, request.limit)
      and settles_shifts_under(best, places, request, days)

    try_dates(edit best, places, request, -days)
    try_dates(edit best, places, request, days)
  }

  best
}

// Tries each day to move, on the dates that are shifted by this many days.
fn try_dates(edit best: List<Offer>, places: [Place], request: Request, shift_days: Int) {
  proved require request.party.is_suited_by(places) and is_shortlist(best, request.limit)
  proved require is_ready_for(best, shift_days)
  proved require every offer in best { offer.answers(request, places) }
  require shift_days.abs() <= request.max_shift_days
  claim is_shortlist(best, request.limit) and stays_settled(old best, best, request.limit)
  claim every offer in best { offer.answers(request, places) }
  claim every dates: Span {
    if dates.start == request.stay.start + shift_days {
      settles_moves_before(best, places, request, dates, dates.end)
    }
  }

  stay = request.shifted(shift_days) else return
  for move_day in stay.start + 1..stay.end {
    // Each split that moves on an earlier day is on the list, or has been beaten.
    invariant is_shortlist(best, request.limit)
      and settles_moves_before(best, places, request, stay, move_day)

    firsts = cheapest_first(places, request.party, Span { start: stay.start, end: move_day }, stay)
    seconds = cheapest_first(places, request.party, Span { start: move_day, end: stay.end }, stay)
    spec before = best
    for at, first in firsts {
      invariant is_shortlist(best, request.limit) and is_ready_for(best, shift_days)
      invariant stays_settled(before, best, request.limit)
      invariant every i in 0..at {
        every second in seconds { is_done(best, firsts[i], second, request) }
      }

      try_partners(edit best, first, seconds, request)
    }

    proof day_is_settled(before, best, places, request, stay, move_day, firsts, seconds)
  }
}

pub spec fn settles_shifts_under(
  found: [Offer],
  places: [Place],
  request: Request,
  days: Int,
) -> Bool {
  every stay: Span {
    if -days < stay.start - request.stay.start < days {
      settles_moves_before(found, places, request, stay, stay.end)
    }
  }
}

spec fn settles_moves_before(
  found: [Offer],
  places: [Place],
  request: Request,
  stay: Span,
  day: Int,
) -> Bool {
  every first in places {
    every second in places {
      every move_day in stay.start..day {
        if trips.can_split(request, first, second, stay, move_day) {
          trips.split(request, first, second, stay, move_day).is_settled_by(found, request.limit)
        }
      }
    }
  }
}

// Ties are in order of id, as they are in a Rank, which `try_partners` relies on to stop early.
fn cheapest_first(places: [Place], party: Party, half: Span, stay: Span) -> List<Leg> {
  proved require party.is_suited_by(places)
  claim is_cheapest_first(result)
  claim every leg in result { leg.span == half and leg.is_half_among(places, party, stay) }

  claim has_every_leg(result, places, party, half, stay)

  quotes.halves_at(places, party, half, stay).sorted_by(leg => (leg.total_cents(), leg.listing_id))
}

// Each of `seconds` costs at least as much as the one before, so it has to be at least as near to
// make the list. `reach_km` is the longest move that still could, in whole kilometers.
fn try_partners(edit best: List<Offer>, first: Leg, seconds: [Leg], request: Request) {
  proved require is_shortlist(best, request.limit) and is_cheapest_first(seconds)
  proved require is_ready_for(best, first.span.start - request.stay.start)
  claim is_shortlist(best, request.limit) and stays_settled(old best, best, request.limit)
  claim every second in seconds { is_done(best, first, second, request) }
  claim only_adds_partners(old best, best, first, seconds, request)

  shift_days = first.span.start - request.stay.start
  cheap_enough = seconds.partition_point(
    second => has_room(best, offers.split_rank(first, second, shift_days, 0), request.limit)
  )
  var reach_km: Int = request.max_move_km
  var max_squared = max_squared_meters(request, reach_km)

  proof dearer_partners_lose(best, request, first, seconds, cheap_enough, 0)
  for at, second in seconds[..cheap_enough] {
    invariant is_shortlist(best, request.limit) and stays_settled(old best, best, request.limit)
    invariant are_done_except(best, first, seconds, request, at, cheap_enough, reach_km)
    invariant only_adds_partners(old best, best, first, seconds, request)
    invariant max_squared == max_squared_meters(request, reach_km)

    proof out_of_reach(first, second, reach_km)
    if first.position.squared_meters_to(second.position) > max_squared { continue }
    while not has_room(
      best,
      offers.split_rank(first, second, shift_days, reach_km),
      request.limit,
    ) {
      invariant are_done_except(best, first, seconds, request, at, cheap_enough, reach_km)

      proof dearer_partners_lose(best, request, first, seconds, at, reach_km)
      if reach_km == 0 { return }
      reach_km -= 1
      max_squared = max_squared_meters(request, reach_km)
    }

    if quotes.split_refusal(first, second) is none {
      keep(edit best, offers.split(first, second, shift_days), request.limit)
    }
  }
}

// The square of the longest move that's allowed and counts as no more than `reach_km`. It has to be
// exact, since a pair that gets past it takes several times as long to turn down.
fn max_squared_meters(request: Request, reach_km: Int) -> Int {
  (allowed, next_km) = (request.max_move_km * 1000, (reach_km + 1) * 1000)
  min(allowed * allowed, next_km * next_km - 1)
}

fn has_room(best: [Offer], rank: Rank, limit: Int) -> Bool {
  best.size < limit or rank < best[best.size - 1].rank
}

// Adds the offer in its place, unless one that's there hides it, and drops any that it hides.
fn keep(edit best: List<Offer>, take offer: Offer, limit: Size) {
  proved require is_shortlist(best, limit) and offer.quote.second is not none
  proved require is_ready_for(best, offer.shift_days)
  claim is_shortlist(best, limit)
  claim every kept in best { (old best).has(kept) or kept == old offer }
  claim every trip: Trip {
    if trip.is_settled_by(old best, limit) or trip.is_offered_as(old offer) {
      trip.is_settled_by(best, limit)
    }
  }

  prove every trip: Trip {
    if is_full_at(best, limit, trip.score) { trip.is_settled_by(best, limit) }
  } by {
    full_list_settles(best, limit, trip)
  }

  if not has_room(best, offer.rank, limit) { return }
  rival = best.find_where(kept => kept.rank.hides(offer.rank) or offer.rank.hides(kept.rank))
  if rival is some(at) {
    if best[at].rank.hides(offer.rank) { return }
    _ = best.remove(at)
  }

  prove every trip: Trip {
    if trip.is_in(old best) { trip.is_in(best) or trip.is_offered_as(offer) }
  }

  prove every trip: Trip {
    (old best).count(kept => kept.rank.score <= trip.score)
      <= best.count(kept => kept.rank.score <= trip.score)
        + if offer.rank.score <= trip.score { 1 } else { 0 }
  }

  spec others = best
  best.insert(best.partition_point(kept => kept.rank < offer.rank), offer)
  prove trips.is_best_first(best)
  prove every trip: Trip {
    if trip.is_in(others) or trip.is_offered_as(old offer) { trip.is_in(best) }
  }

  best.truncate(limit)
}
