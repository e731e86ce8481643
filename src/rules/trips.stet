// The trips that a search could offer. Only claims use these, to say that it misses none.
import ./calendar { Span }
import ./geo { Position }
import ./offers { Offer, Request }
import ./quotes { Place }

// A trip at one place has its id twice. `score` is the total, marked up as README.md says.
pub spec data Trip { first_id: Int, last_id: Int, shift_days: Int, score: Int }

// The place takes the whole trip on these dates, which the request allows.
pub spec fn can_stay(request: Request, place: Place, stay: Span) -> Bool {
  request.allows(stay) and place.takes(request.party, stay)
}

pub spec fn whole(request: Request, place: Place, stay: Span) -> Trip {
  require can_stay(request, place, stay)

  shift_days = stay.start - request.stay.start
  score = place.total(stay) * (100 + 5 * max(shift_days, -shift_days))
  Trip { first_id: place.id, last_id: place.id, shift_days, score }
}

// The request allows these dates, and these two nearby places take the nights before `move_day`,
// and the nights from then on.
pub spec fn can_share(
  request: Request,
  first: Place,
  second: Place,
  stay: Span,
  move_day: Int,
) -> Bool {
  request.allows(stay)
    and stay.start < move_day < stay.end
    and first.id != second.id
    and is_near(request, first.position, second.position)
    and first.takes(request.party, Span { start: stay.start, end: move_day })
    and second.takes(request.party, Span { start: move_day, end: stay.end })
}

// They can share the stay, and neither would take it alone.
pub spec fn can_split(
  request: Request,
  first: Place,
  second: Place,
  stay: Span,
  move_day: Int,
) -> Bool {
  can_share(request, first, second, stay, move_day)
    and not first.calendar.allows(stay)
    and not second.calendar.allows(stay)
}

pub spec fn is_near(request: Request, a: Position, b: Position) -> Bool {
  geo.squared_distance(a, b) <= (request.max_move_km * 1000) * (request.max_move_km * 1000)
}

pub spec fn split(
  request: Request,
  first: Place,
  second: Place,
  stay: Span,
  move_day: Int,
) -> Trip {
  require can_split(request, first, second, stay, move_day)

  total = first.total(Span { start: stay.start, end: move_day })
    + second.total(Span { start: move_day, end: stay.end })
  shift_days = stay.start - request.stay.start
  score = split_score(total, shift_days, first.position.meters_to(second.position) / 1000)
  Trip { first_id: first.id, last_id: second.id, shift_days, score }
}

pub spec fn split_score(total: Int, shift_days: Int, move_km: Int) -> Int {
  total * (110 + 5 * max(shift_days, -shift_days) + move_km)
}

// The offer is this trip, or else the same two places with a day to move that's no worse. For a
// shifted split, it may be on other dates too.
pub spec fn Trip.is_offered_as(self, offer: Offer) -> Bool {
  offer.rank.listing_ids.0 == @first_id
    and offer.rank.listing_ids.1 == @last_id
    and (offer.shift_days == @shift_days or (@first_id != @last_id and @shift_days != 0))
    and offer.rank.score <= @score
}

pub spec fn Trip.is_in(self, found: [Offer]) -> Bool {
  any offer in found { @is_offered_as(offer) }
}

// The trip is offered, or there's no room for it, since `limit` offers are at least as good.
pub spec fn Trip.is_settled_by(self, found: [Offer], limit: Int) -> Bool {
  @is_in(found) or found.count(offer => offer.rank.score <= @score) >= limit
}

// No two have the same listings and the same shift.
pub spec fn has_no_repeats(found: [Offer]) -> Bool {
  every later in 0..found.size {
    every earlier in 0..later {
      found[earlier].rank.listing_ids != found[later].rank.listing_ids
        or found[earlier].shift_days != found[later].shift_days
    }
  }
}

// Two listings in one order have at most one shifted split, which ranks ahead of their other split.
pub spec fn has_no_spare_shifts(found: [Offer]) -> Bool {
  every later in 0..found.size {
    every earlier in 0..later {
      not is_spare_shift(found[earlier], found[later])
        and not is_spare_shift(found[later], found[earlier])
    }
  }
}

spec fn is_spare_shift(offer: Offer, other: Offer) -> Bool {
  offer.quote.second is not none
    and offer.shift_days != 0
    and offer.rank.listing_ids == other.rank.listing_ids
    and not (other.shift_days == 0 and offer.rank < other.rank)
}

pub spec fn is_best_first(found: [Offer]) -> Bool {
  every later in 0..found.size {
    every earlier in 0..later { found[earlier].rank.score <= found[later].rank.score }
  }
}

// Ties go to the smaller departure, then the earlier date, then the lower listing ids.
pub spec fn has_ties_in_order(found: [Offer]) -> Bool {
  every later in 0..found.size {
    every earlier in 0..later {
      found[earlier].rank.score != found[later].rank.score
        or tie_breakers(found[earlier]) <= tie_breakers(found[later])
    }
  }
}

spec fn tie_breakers(offer: Offer) -> (Int, Int, Int, Int) {
  last = offer.quote.second else offer.quote.first
  (offer.rank.departure_percent, offer.shift_days, offer.quote.first.listing_id, last.listing_id)
}
