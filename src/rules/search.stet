// Finds the best offers for a request, among the places in its area.
import ./calendar
import ./offers { Offer, Request }
import ./quotes { Place }
import ./splits

// Each place's calendar has to cover the request's window.
pub fn best_offers(places: [Place], request: Request) -> List<Offer> {
  require request.is_on_sale()
  claim every offer in result { offer.answers(request, places) }

  // If any place takes the stay as it was asked for, there are offers, and none is an alternative.
  claim if any place in places { request.fits(place) } {
    result.size > 0 and every offer in result { offer.is_exact() }
  }

  // No offer comes after one that costs more and is at least as far from the request.
  claim every later in 0..result.size {
    every earlier in 0..later {
      result[earlier].quote.total_cents <= result[later].quote.total_cents
        or result[earlier].rank.departure_percent < result[later].rank.departure_percent
    }
  }

  suitable = places.filter(place => place.suits(request.party))
  var found = whole_stays(suitable, request, 0)
  if found.is_empty() {
    found = shifted_stays(suitable, request) + splits.best_splits(suitable, request)
  }

  best_of(found, request.limit)
}

fn best_of(take found: List<Offer>, limit: Size) -> List<Offer> {
  claim result.size == min((old found).size, limit)
  claim every offer in result { (old found).has(offer) }
  claim every later in 0..result.size {
    every earlier in 0..later { result[earlier].rank.score <= result[later].rank.score }
  }

  found.sort_by(offer => offer.rank)
  found.truncate(limit)
  found
}

// The offers of one place for the whole trip, moved by this many days.
fn whole_stays(places: [Place], request: Request, shift_days: Int) -> List<Offer> {
  proved require request.party.is_suited_by(places)
  require shift_days.abs() <= request.max_shift_days
  claim every offer in result {
    offer.answers(request, places) and offer.shift_days == shift_days and offer.quote.second is none
  }

  claim if shift_days == 0
      and request.is_on_sale()
      and any place in places { request.fits(place) } {
    result.size > 0
  }

  (start, end) = (request.stay.start + shift_days, request.stay.end + shift_days)
  stay = calendar.on_sale(start, end, request.today) else return []
  quotes.legs_at(places, request.party, stay).map(leg => offers.whole(leg, shift_days))
}

fn shifted_stays(places: [Place], request: Request) -> List<Offer> {
  proved require request.party.is_suited_by(places)
  claim every offer in result { offer.answers(request, places) }

  var found = List<Offer>()
  for days in 1..request.max_shift_days + 1 {
    found += whole_stays(places, request, -days)
    found += whole_stays(places, request, days)
  }

  found
}
