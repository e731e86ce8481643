// What a traveler asks for, what they may be offered, and which offers come first.
import ./calendar { Day, Span }
import ./quotes { Leg, Party, Place, Quote }

pub type ShiftDays = Int where 0 <= it <= 7
pub type OfferCount = Int where 1 <= it <= 100

pub data Request {
  party: Party,
  stay: Span,
  today: Day,
  max_shift_days: ShiftDays,
  limit: OfferCount,
}

pub fn Request.is_on_sale(self) -> Bool {
  calendar.on_sale(@stay.start, @stay.end, @today) is not none
}

// The place takes the stay just as it was asked for.
pub spec fn Request.fits(self, place: Place) -> Bool {
  place.suits(@party) and place.calendar.allows(@stay)
}

// All of the nights that an offer could have.
pub fn Request.window(self) -> Span {
  Span { start: @stay.start - @max_shift_days, end: @stay.end + @max_shift_days }
}

// An offer is ranked by its total, marked up by a percentage for how far it is from the request.
const percent_per_shifted_day = 5

// A lower rank comes first. The fields after `score` settle ties.
pub data Rank is Ordered {
  score: Int,
  departure_percent: Int,
  shift_days: Int,
  first_listing_id: Int,
}

// `shift_days` is negative if the trip is earlier than was asked.
pub type Offer { pub readonly quote: Quote, pub readonly shift_days: Int, pub readonly rank: Rank }
  claim @rank.departure_percent >= 0
  claim @rank.score == @quote.total_cents * (100 + @rank.departure_percent)

pub fn whole(leg: Leg, shift_days: Int) -> Offer {
  quote = quotes.whole(leg)
  departure_percent = percent_per_shifted_day * shift_days.abs()
  rank = Rank {
    score: quote.total_cents * (100 + departure_percent),
    departure_percent,
    shift_days,
    first_listing_id: leg.listing_id,
  }

  Offer { quote, shift_days, rank }
}

// The offer has as many nights as were asked for, on dates that are allowed, and each of its legs
// is at one of these places, by that place's rules and prices.
pub spec fn Offer.answers(self, request: Request, places: [Place]) -> Bool {
  last = @quote.second else @quote.first
  @quote.first.span.start == request.stay.start + @shift_days
    and last.span.end == request.stay.end + @shift_days
    and -request.max_shift_days <= @shift_days <= request.max_shift_days
    and request.today <= @quote.first.span.start
    and last.span.end <= request.today + calendar.nights_on_sale
    and any place in places { @quote.first.is_at(place, request.party) }
    and any place in places { last.is_at(place, request.party) }
}

pub fn Offer.is_exact(self) -> Bool { @shift_days == 0 and @quote.second is none }
