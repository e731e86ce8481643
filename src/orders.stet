// What a traveler asks to book, and whether they may. A search holds nothing, so every rule is
// tested again here, on the calendars as they are now.
import error
import json { Json }
import time { Date }
import ./dates
import ./rules/calendar { Day, Refusal, Span }
import ./rules/geo { Area }
import ./rules/quotes { Leg, Party, Place, Quote, SplitRefusal }
import ./rules/units { Amenities, GuestCount }

pub data WantedStay { listing_id: Int, check_in: Date, check_out: Date }
pub type WantedStays = List<WantedStay> where 1 <= it.size <= 2, "must have one stay or two"

// `total_cents` is the total that the traveler was quoted, and agrees to.
pub data Order is Json {
  guests: GuestCount,
  amenities: Amenities = [],
  area: Area?,
  stays: WantedStays,
  total_cents: Int,
}

pub spec fn Order.is_on_sale(self, today: Day) -> Bool {
  every wanted in @stays { dates.can_be_sold(wanted.check_in, wanted.check_out, today) }
}

// A wanted stay, once its listing has been loaded.
pub data Visit { place: Place, span: Span }

pub spec fn Visit.is_for(self, wanted: WantedStay) -> Bool {
  @place.id == wanted.listing_id and @span.has_dates(wanted.check_in, wanted.check_out)
}

pub spec fn Order.is_loaded_as(self, visits: [Visit]) -> Bool {
  visits.size == @stays.size and every at, wanted in @stays { visits[at].is_for(wanted) }
}

pub spec fn Visit.is_in(self, given: Area?) -> Bool {
  area = given else return true
  (center, meters) = (geo.position(area.latitude, area.longitude), 1000 * area.radius_km)
  geo.squared_distance(center, @place.position) <= meters * meters
}

// Each place is in any area that was given, suits the party and takes its stay. Two stays join up,
// at different places that are near each other, and aren't too long in all. The total is right.
pub spec fn Order.keeps_rules(self, visits: [Visit]) -> Bool {
  party = Party { guests: @guests, amenities: @amenities }
  visits.all(visit => visit.is_in(@area)) and match visits {
    [only] => only.place.takes(party, only.span) and @total_cents == only.place.total(only.span)
    [first, second] => first.place.takes(party, first.span)
      and second.place.takes(party, second.span)
      and first.span.end == second.span.start
      and second.span.end - first.span.start <= 90
      and first.place.id != second.place.id
      and geo.squared_distance(first.place.position, second.place.position) <= 25_000 * 25_000
      and @total_cents == first.place.total(first.span) + second.place.total(second.span)
    else => false
  }
}

// The quote has the order's total, and for each visit a leg with its dates and its place's prices.
pub spec fn Order.is_quoted_as(self, quote: Quote, visits: [Visit]) -> Bool {
  party = Party { guests: @guests, amenities: @amenities }
  legs = quote.legs()
  quote.total_cents == @total_cents and legs.size == visits.size and every at, visit in visits {
    legs[at].span == visit.span and legs[at].is_at(visit.place, party)
  }
}

pub fn Order.quote(self, visits: [Visit]) -> Quote {
  proved require @is_loaded_as(visits)
  claim succeeds == @keeps_rules(visits)
  claim if succeeds { @is_quoted_as(result, visits) }

  for visit in visits {
    if @area is some(area) and not area.has(visit.place.position) {
      fail error.conflict("Listing {visit.place.id} is outside the area.", code: "outside_area")
    }
  }

  quote = quote_trip(Party { guests: @guests, amenities: @amenities }, visits)
  if quote.total_cents != @total_cents {
    fail error.conflict("The total is now {quote.total_cents}.", code: "price_changed")
  }

  quote
}

fn quote_trip(party: Party, visits: [Visit]) -> Quote {
  first = quote_leg(party, visits[0])
  second = quote_leg(party, visits.get(1) else return quotes.whole(first))
  if quotes.split_refusal(first, second) is some(refusal) { fail split_error(refusal) }

  quote = quotes.split(first, second)
  dates.check_length(quote.span())
  quote
}

fn quote_leg(party: Party, visit: Visit) -> Leg {
  Visit { place, span } = visit
  if not place.suits(party) {
    fail error.conflict("Listing {place.id} lacks the beds or an amenity.", code: "unsuitable")
  }

  if place.calendar.refusal(span) is some(refusal) { fail calendar_error(place.id, refusal) }
  place.leg(party, span)
}

pub fn calendar_error(listing_id: Int, refusal: Refusal) -> error.Error {
  reason: error.Sentence = match refusal {
    :booked => "Listing {listing_id} is booked on one of those nights."
    :cleaning => "Listing {listing_id} needs more time for cleaning between guests."
    :closed => "Listing {listing_id} is closed on one of those nights."
    :no_arrival => "Listing {listing_id} takes no arrivals on that day."
    :too_short => "Listing {listing_id} has a longer minimum stay."
  }

  error.conflict(reason, code: "{refusal}")
}

fn split_error(refusal: SplitRefusal) -> error.Error {
  reason: error.Sentence = match refusal {
    :not_consecutive => "The second stay has to begin on the day that the first ends."
    :same_listing => "The two stays have to be at different listings."
    :too_far => "The two listings have to be within {quotes.max_move_km} km of each other."
  }

  error.bad_request(reason, code: "{refusal}")
}
