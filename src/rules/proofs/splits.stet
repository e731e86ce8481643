// Why the search for splits loses nothing by stopping early.
part of splits

spec fn is_shortlist(best: [Offer], limit: Int) -> Bool {
  1 <= limit
    and best.size <= limit
    and trips.is_best_first(best)
    and trips.has_no_repeats(best)
    and trips.has_no_spare_shifts(best)
    and every offer in best { offer.quote.second is not none }
}

// The requested dates are tried before any others.
spec fn is_ready_for(best: [Offer], shift_days: Int) -> Bool {
  shift_days != 0 or every offer in best { offer.shift_days == 0 }
}

spec fn total(leg: Leg) -> Int { leg.nights_cents + leg.cleaning_fee_cents }

spec fn is_cheapest_first(legs: [Leg]) -> Bool {
  every later in 0..legs.size {
    every earlier in 0..later { total(legs[earlier]) <= total(legs[later]) }
  }
}

spec fn move_km(first: Leg, second: Leg) -> Int { first.position.meters_to(second.position) / 1000 }

spec fn trip_of(first: Leg, second: Leg, request: Request) -> Trip {
  shift_days = first.span.start - request.stay.start
  score = trips.split_score(total(first) + total(second), shift_days, move_km(first, second))
  Trip { first_id: first.listing_id, last_id: second.listing_id, shift_days, score }
}

// These two halves make no trip, or one that's settled.
spec fn is_done(best: [Offer], first: Leg, second: Leg, request: Request) -> Bool {
  first.span.end != second.span.start
    or first.listing_id == second.listing_id
    or not trips.is_near(request, first.position, second.position)
    or trip_of(first, second, request).is_settled_by(best, request.limit)
}

spec fn stays_settled(before: [Offer], after: [Offer], limit: Int) -> Bool {
  every trip: Trip {
    if trip.is_settled_by(before, limit) { trip.is_settled_by(after, limit) }
  }
}

spec fn is_full_at(best: [Offer], limit: Int, score: Int) -> Bool {
  is_shortlist(best, limit) and best.size == limit and best[limit - 1].rank.score <= score
}

proof fn full_list_settles(best: [Offer], limit: Int, trip: Trip) {
  require is_full_at(best, limit, trip.score)
  claim trip.is_settled_by(best, limit)
}

// If there's no room for one partner at `km`, there's none for a dearer one that's no nearer.
proof fn dearer_partners_lose(
  best: [Offer],
  request: Request,
  first: Leg,
  seconds: [Leg],
  at: Int,
  km: Int,
) {
  require is_cheapest_first(seconds), 0 <= at <= seconds.size, km >= 0
  require at == seconds.size
    or is_full_at(
      best,
      request.limit,
      trips.split_score(
        total(first) + total(seconds[at]),
        first.span.start - request.stay.start,
        km,
      ),
    )
  claim every i in at..seconds.size {
    if move_km(first, seconds[i]) >= km {
      trip_of(first, seconds[i], request).is_settled_by(best, request.limit)
    }
  }
}

proof fn out_of_reach(first: Leg, second: Leg, km: Int) {
  require 0 <= km <= 25
  claim if geo.squared_distance(first.position, second.position)
      >= ((km + 1) * 1000) * ((km + 1) * 1000) {
    move_km(first, second) > km
  }
}

// The only partners that are left to try are from `start` up to `end`, and within `reach_km`.
spec fn are_done_except(
  best: [Offer],
  first: Leg,
  seconds: [Leg],
  request: Request,
  start: Int,
  end: Int,
  reach_km: Int,
) -> Bool {
  every i, second in seconds {
    (start <= i < end and move_km(first, second) <= reach_km)
      or is_done(best, first, second, request)
  }
}

spec fn only_adds_partners(
  before: [Offer],
  after: [Offer],
  first: Leg,
  seconds: [Leg],
  request: Request,
) -> Bool {
  every offer in after {
    before.has(offer)
      or (offer.shift_days == first.span.start - request.stay.start
        and offer.quote.first == first
        and offer.quote.second is some(second)
        and seconds.has(second)
        and trips.is_near(request, first.position, second.position))
  }
}

spec fn has_every_leg(legs: [Leg], places: [Place], party: Party, half: Span, stay: Span) -> Bool {
  every place in places {
    if place.takes(party, half) and not place.calendar.allows(stay) {
      any leg in legs { leg.span == half and leg.is_at(place, party) }
    }
  }
}

// Once every pair of halves for one day is done, so is every pair of places.
proof fn day_is_settled(
  before: [Offer],
  after: [Offer],
  places: [Place],
  request: Request,
  stay: Span,
  move_day: Int,
  firsts: [Leg],
  seconds: [Leg],
) {
  require stay.start < move_day < stay.end
  require settles_moves_before(before, places, request, stay, move_day)
  require stays_settled(before, after, request.limit)
  require has_every_leg(
    firsts,
    places,
    request.party,
    Span { start: stay.start, end: move_day },
    stay,
  )

  require has_every_leg(
    seconds,
    places,
    request.party,
    Span { start: move_day, end: stay.end },
    stay,
  )

  require every first in firsts {
    every second in seconds { is_done(after, first, second, request) }
  }

  claim settles_moves_before(after, places, request, stay, move_day + 1)
}
