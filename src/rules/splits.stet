// Finds the best ways to split a stay between two nearby places. There can be millions of pairs, so
// this tries cheap halves first, and stops where no dearer half could make the list.
import ./calendar { Span }
import ./offers { Offer, Rank, Request }
import ./quotes { Leg, Party, Place }

// Returns at most `request.limit` offers, best first. Two places are offered once in each order,
// with the day of the move that ranks best.
pub fn best_splits(places: [Place], request: Request) -> List<Offer> {
  proved require request.party.is_suited_by(places)
  require request.is_on_sale()
  claim every offer in result { offer.answers(request, places) }

  var best = List<Offer>()
  for move_day in request.stay.start + 1..request.stay.end {
    firsts =
      cheapest_first(places, request.party, Span { start: request.stay.start, end: move_day })
    seconds = cheapest_first(places, request.party, Span { start: move_day, end: request.stay.end })
    for first in firsts { try_partners(edit best, first, seconds, request) }
  }

  best
}

// Ties are in order of id, as they are in a Rank, which `try_partners` relies on to stop early.
fn cheapest_first(places: [Place], party: Party, stay: Span) -> List<Leg> {
  proved require party.is_suited_by(places)

  quotes.legs_at(places, party, stay).sorted_by(leg => (leg.total_cents(), leg.listing_id))
}

// Each of `seconds` costs at least as much as the one before, so it has to be at least as near to
// make the list. `reach_km` is the longest move that still could, in whole kilometers.
fn try_partners(edit best: List<Offer>, first: Leg, seconds: [Leg], request: Request) {
  cheap_enough = seconds.partition_point(
    second => has_room(best, offers.split_rank(first, second, 0), request.limit)
  )
  var reach_km: Int = request.max_move_km
  for second in seconds[..cheap_enough] {
    if not first.position.is_within(second.position, (reach_km + 1) * 1000) { continue }
    while not has_room(best, offers.split_rank(first, second, reach_km), request.limit) {
      if reach_km == 0 { return }
      reach_km -= 1
    }

    if first.position.is_within(second.position, request.max_move_km * 1000)
        and quotes.split_refusal(first, second) is none {
      keep(edit best, offers.split(first, second), request.limit)
    }
  }
}

fn has_room(best: [Offer], rank: Rank, limit: Int) -> Bool {
  best.size < limit or rank < best[best.size - 1].rank
}

// Adds the offer in its place, unless the same pair is there already with a better day to move.
fn keep(edit best: List<Offer>, take offer: Offer, limit: Size) {
  if not has_room(best, offer.rank, limit) { return }
  if best.find_where(kept => kept.rank.listing_ids == offer.rank.listing_ids) is some(at) {
    if best[at].rank < offer.rank { return }
    _ = best.remove(at)
  }

  best.insert(best.partition_point(kept => kept.rank < offer.rank), offer)
  best.truncate(limit)
}
