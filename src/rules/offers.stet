// What a traveler asks for, what they may be offered, and which offers come first.
import ./calendar { Day, Span }
import ./quotes { Leg, Party, Place, Quote }

pub type ShiftDays = Int where 0 <= it <= 7
pub type MoveKm = Int where 0 <= it <= quotes.max_move_km
pub type OfferCount = Int where 1 <= it <= 100

pub data Request {
  party: Party,
  stay: Span,
  today: Day,
  max_shift_days: ShiftDays,
  earliest_check_in: Day? = none,
  latest_check_out: Day? = none,
  max_move_km: MoveKm,
  limit: OfferCount,
}

// A trip may be offered on these dates: they're on sale, and the traveler would take them.
pub spec fn Request.allows(self, dates: Span) -> Bool {
  dates.end - dates.start == @stay.end - @stay.start
    and -@max_shift_days <= dates.start - @stay.start <= @max_shift_days
    and @today <= dates.start
    and dates.end <= @today + 1095
    and (@earliest_check_in else dates.start) <= dates.start
    and dates.end <= (@latest_check_out else dates.end)
}

// Returns the stay moved by this many days, unless no trip may be offered then.
pub fn Request.shifted(self, shift_days: Int) -> Span? {
  require shift_days.abs() <= @max_shift_days
  claim if result is some(dates) { @allows(dates) and dates.start == @stay.start + shift_days }
  claim every dates: Span {
    if @allows(dates) and dates.start == @stay.start + shift_days { result == dates }
  }

  (start, end) = (@stay.start + shift_days, @stay.end + shift_days)
  if @earliest_check_in is some(earliest) and start < earliest { return none }
  if @latest_check_out is some(latest) and end > latest { return none }
  calendar.on_sale(start, end, @today)
}

pub fn Request.allows_own_stay(self) -> Bool {
  claim result == @allows(@stay)

  @shifted(0) is not none
}

// The place takes the stay just as it was asked for.
pub spec fn Request.fits(self, place: Place) -> Bool {
  place.suits(@party) and place.calendar.allows(@stay)
}

// All of the nights that an offer could have.
pub fn Request.window(self) -> Span {
  claim every shift in -@max_shift_days..=@max_shift_days {
    result.start <= @stay.start + shift and @stay.end + shift <= result.end
  }

  Span { start: @stay.start - @max_shift_days, end: @stay.end + @max_shift_days }
}

// An offer is ranked by its total, marked up by a percentage for how far it is from the request.
const percent_per_shifted_day = 5
const percent_for_moving = 10
const percent_per_km_moved = 1

// A lower rank comes first. The fields after `score` settle ties.
pub data Rank is Ordered {
  score: Int,
  departure_percent: Int,
  shift_days: Int,
  listing_ids: (Int, Int),
  first_check_out: Day,
}

// Two listings in one order show only their best shifted split, and their best on the requested
// dates. The second can hide the first, but a shifted split never hides one that isn't.
pub fn Rank.hides(self, other: Rank) -> Bool {
  @listing_ids == other.listing_ids
    and (@shift_days == 0 or other.shift_days != 0)
    and self <= other
}

// `shift_days` is negative if the trip is earlier than was asked.
pub type Offer { pub readonly quote: Quote, pub readonly shift_days: Int, pub readonly rank: Rank }
  claim @rank.departure_percent >= 0 and @rank.shift_days == @shift_days
  claim @rank.score == @quote.total_cents * (100 + @rank.departure_percent)
  claim @rank.listing_ids == (@quote.first.listing_id, (@quote.second else @quote.first).listing_id)
  claim @rank.departure_percent
    == 5 * max(@shift_days, -@shift_days)
      + if @quote.second is some(second) {
        10 + @quote.first.position.meters_to(second.position) / 1000
      } else {
        0
      }

pub fn whole(leg: Leg, shift_days: Int) -> Offer {
  quote = quotes.whole(leg)
  departure_percent = percent_per_shifted_day * shift_days.abs()
  rank = Rank {
    score: quote.total_cents * (100 + departure_percent),
    departure_percent,
    shift_days,
    listing_ids: (leg.listing_id, leg.listing_id),
    first_check_out: leg.span.end,
  }

  Offer { quote, shift_days, rank }
}

pub fn split(first: Leg, second: Leg, shift_days: Int) -> Offer {
  proved require quotes.split_refusal(first, second) is none

  rank = split_rank(first, second, shift_days, first.position.meters_to(second.position) / 1000)
  Offer { quote: quotes.split(first, second), shift_days, rank }
}

// The rank that these halves would have, if they were this many whole kilometers apart.
pub fn split_rank(first: Leg, second: Leg, shift_days: Int, move_km: Int) -> Rank {
  departure_percent =
    percent_per_shifted_day * shift_days.abs() + percent_for_moving + percent_per_km_moved * move_km
  Rank {
    score: (first.total_cents() + second.total_cents()) * (100 + departure_percent),
    departure_percent,
    shift_days,
    listing_ids: (first.listing_id, second.listing_id),
    first_check_out: first.span.end,
  }
}

// The offer has as many nights as were asked for, on dates that are allowed, and each of its legs
// is at one of these places, by that place's rules and prices. Neither place in a split would take
// the whole trip.
pub spec fn Offer.answers(self, request: Request, places: [Place]) -> Bool {
  last = @quote.second else @quote.first
  @quote.first.span.start == request.stay.start + @shift_days
    and last.span.end == request.stay.end + @shift_days
    and request.allows(@quote.span())
    and @quote.first.position.is_within(last.position, request.max_move_km * 1000)
    and any place in places { @quote.first.is_at(place, request.party) }
    and any place in places { last.is_at(place, request.party) }
    and (@quote.second is none
      or (@quote.first.is_half_among(places, request.party, @quote.span())
        and last.is_half_among(places, request.party, @quote.span())))
}

pub spec fn Offer.is_exact(self) -> Bool { @shift_days == 0 and @quote.second is none }
