// Finds the best offers for a request, among the places in its area.
import ./calendar { Span }
import ./offers { Offer, Request }
import ./quotes { Place }
import ./splits
import ./trips { Trip }
import ./units

// At worst, finding splits measures every pair of places, for each day to move on each set of
// dates. This much of that takes seconds (slow/hardest_search.py).
const max_split_work = 10_000_000_000

// Returns whether the search needs splits, and finding them could take too long.
pub fn has_too_much_split_work(places: [Place], request: Request) -> Bool {
  require request.stay.nights() <= units.max_stay_nights
  claim if result {
    places.size > 2000 and not any place in places { request.fits(place) }
  }

  claim if result and places.size <= 10_000 {
    request.max_shift_days > 0 and (request.stay.nights() > 14 or request.max_shift_days > 3)
  }

  var check_in_dates = 0
  for shift_days in -request.max_shift_days..request.max_shift_days + 1 {
    if request.shifted(shift_days) is not none { check_in_dates += 1 }
  }

  places.size * places.size * request.stay.nights() * check_in_dates > max_split_work
    and not places.any(
      place => place.calendar.refusal(request.stay) is none and place.suits(request.party)
    )
}

// Each place's calendar has to cover the request's window.
pub fn best_offers(places: [Place], request: Request) -> List<Offer> {
  require request.allows_own_stay()
  claim every offer in result { offer.answers(request, places) }

  // Nobody is offered dates that they said they can't travel on.
  claim every offer in result {
    (first, last) = (offer.quote.first, offer.quote.second else offer.quote.first)
    not (request.earliest_check_in is some(earliest) and first.span.start < earliest)
      and not (request.latest_check_out is some(latest) and last.span.end > latest)
      and (first.span.start - request.stay.start).abs() <= request.max_shift_days
  }

  // If any place takes the stay as it was asked for, there are offers, and none is an alternative.
  claim if any place in places { request.fits(place) } {
    result.size > 0 and every offer in result { offer.is_exact() }
  }

  // A stay at one place is only left out for lack of room, or if it's shifted and another fits.
  claim result.size <= request.limit
  claim every place in places {
    every stay: Span {
      if trips.can_stay(request, place, stay)
          and (stay == request.stay or not any other in places { request.fits(other) }) {
        trips.whole(request, place, stay).is_settled_by(result, request.limit)
      }
    }
  }

  // If nothing fits, the same goes for a split stay, on any dates and with any day to move.
  claim if not any place in places { request.fits(place) } {
    splits.settles_shifts_under(result, places, request, request.max_shift_days + 1)
  }

  // No room is taken up by showing an offer twice, or one pair on many dates.
  claim if quotes.have_distinct_ids(places) { trips.has_no_repeats(result) }
  claim trips.has_no_spare_shifts(result)

  // A traveler is never told that there's nothing, when one place or two could take the trip.
  claim if result.is_empty() {
    every place in places {
      every stay: Span {
        not trips.can_stay(request, place, stay) and every second in places {
          every move_day: Int { not trips.can_share(request, place, second, stay, move_day) }
        }
      }
    }
  }

  claim trips.is_best_first(result)
  claim trips.has_ties_in_order(result)

  // No offer comes after one that costs more and is at least as far from the request.
  claim every later in 0..result.size {
    every earlier in 0..later {
      result[earlier].quote.total_cents <= result[later].quote.total_cents
        or result[earlier].rank.departure_percent < result[later].rank.departure_percent
    }
  }

  suitable = places.filter(place => place.suits(request.party))
  prove if quotes.have_distinct_ids(places) { quotes.have_distinct_ids(suitable) }
  var found = whole_stays(suitable, request, 0)

  // An exact offer shows that some place fits, so no alternative is owed.
  prove if not found.is_empty() {
    found[0].answers(request, suitable) and found[0].quote.first.span == request.stay
  }

  prove if not found.is_empty() {
    any place in suitable { request.fits(place) }
  }

  prove if not found.is_empty() {
    any place in places { request.fits(place) }
  }

  if found.is_empty() {
    found = shifted_stays(suitable, request) + splits.best_splits(suitable, request)
  }

  prove every offer in found { offer.answers(request, suitable) }
  prove every offer in found { offer.answers(request, places) }

  // Without this step, the claim on stays at one place takes a long search.
  prove every place in places {
    every stay: Span {
      if trips.can_stay(request, place, stay)
          and (stay == request.stay or not any other in places { request.fits(other) }) {
        trips.whole(request, place, stay).is_in(found)
      }
    }
  }

  best_of(found, request.limit)
}

fn best_of(take found: List<Offer>, limit: Size) -> List<Offer> {
  claim result.size == min((old found).size, limit)
  claim every offer in result { (old found).has(offer) }
  claim trips.is_best_first(result)
  claim trips.has_ties_in_order(result)
  claim if trips.has_no_repeats(old found) { trips.has_no_repeats(result) }
  claim if trips.has_no_spare_shifts(old found) { trips.has_no_spare_shifts(result) }
  claim every trip: Trip {
    if trip.is_settled_by(old found, limit) { trip.is_settled_by(result, limit) }
  }

  found.sort_by(offer => offer.rank)
  found.truncate(limit)
  found
}

// The offers of one place for the whole trip, moved by this many days.
fn whole_stays(places: [Place], request: Request, shift_days: Int) -> List<Offer> {
  proved require request.party.is_suited_by(places)
  require shift_days.abs() <= request.max_shift_days
  claim every offer in result {
    offer.answers(request, places) and offer.shift_days == shift_days and offer.quote.second is none
  }

  claim if shift_days == 0
      and request.allows(request.stay)
      and any place in places { request.fits(place) } {
    result.size > 0
  }

  claim every place in places {
    every stay: Span {
      if trips.can_stay(request, place, stay) and stay.start == request.stay.start + shift_days {
        trips.whole(request, place, stay).is_in(result)
      }
    }
  }

  claim if quotes.have_distinct_ids(places) { trips.has_no_repeats(result) }

  stay = request.shifted(shift_days) else return []
  quotes.legs_at(places, request.party, stay).map(leg => offers.whole(leg, shift_days))
}

spec fn has_shifts_under(found: [Offer], places: [Place], request: Request, days: Int) -> Bool {
  every place in places {
    every stay: Span {
      shift_days = stay.start - request.stay.start
      if trips.can_stay(request, place, stay) and shift_days != 0 and -days < shift_days < days {
        trips.whole(request, place, stay).is_in(found)
      }
    }
  }
}

fn shifted_stays(places: [Place], request: Request) -> List<Offer> {
  proved require request.party.is_suited_by(places)
  claim every offer in result { offer.answers(request, places) }
  claim every offer in result { offer.shift_days != 0 and offer.quote.second is none }
  claim if quotes.have_distinct_ids(places) { trips.has_no_repeats(result) }
  claim has_shifts_under(result, places, request, request.max_shift_days + 1)

  var found = List<Offer>()
  for days in 1..request.max_shift_days + 1 {
    invariant every offer in found { offer.shift_days != 0 and -days < offer.shift_days < days }

    // Every stay with a smaller shift has been found.
    invariant has_shifts_under(found, places, request, days)

    found += whole_stays(places, request, -days)
    found += whole_stays(places, request, days)
  }

  found
}
