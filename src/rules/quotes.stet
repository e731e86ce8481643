// What a trip costs, at one place or split between two. Searches and bookings both get their quotes
// here, and no other module can make one.
import ./calendar { Calendar, Span }
import ./geo { Latitude, Longitude, Position }
import ./units { Amenities, Cents, FeeCents, GuestCount }

// Who is traveling, and what they can't do without.
pub data Party { guests: GuestCount, amenities: Amenities }

// A listing, with the stretch of its calendar that's being looked at.
pub data Place {
  id: Int,
  name: Text,
  latitude: Latitude,
  longitude: Longitude,
  position: Position,
  max_guests: GuestCount,
  amenities: Amenities,
  cleaning_fee_cents: FeeCents,
  calendar: Calendar,
}

pub fn Place.suits(self, party: Party) -> Bool {
  claim result
    == (party.guests <= @max_guests and every wanted in party.amenities { @amenities.has(wanted) })

  party.guests <= @max_guests and party.amenities.all(wanted => @amenities.has(wanted))
}

pub spec fn Place.takes(self, party: Party, stay: Span) -> Bool {
  @suits(party) and @calendar.allows(stay)
}

// Every night's price, and the cleaning fee.
pub spec fn Place.total(self, stay: Span) -> Int {
  require @calendar.covers(stay)

  first_day = @calendar.first_day
  @calendar.nights[stay.start - first_day..stay.end - first_day].sum(night => night.cents)
    + @cleaning_fee_cents
}

pub spec fn Party.is_suited_by(self, places: [Place]) -> Bool {
  every place in places { place.suits(self) }
}

pub spec fn have_distinct_ids(places: [Place]) -> Bool {
  every later in 0..places.size {
    every earlier in 0..later { places[earlier].id != places[later].id }
  }
}

// A stay at one place, which is all of a trip or one half of it.
pub type Leg {
  pub readonly listing_id: Int,
  pub readonly position: Position,
  pub readonly span: Span,
  pub readonly nights_cents: Int,
  pub readonly cleaning_fee_cents: FeeCents,
}
  claim @nights_cents >= 0

pub fn Leg.total_cents(self) -> Int { @nights_cents + @cleaning_fee_cents }

// The leg is at this place, which allows it and suits the party, and it has this place's prices.
pub spec fn Leg.is_at(self, place: Place, party: Party) -> Bool {
  first_day = place.calendar.first_day
  @listing_id == place.id
    and @position == place.position
    and place.suits(party)
    and place.calendar.allows(@span)
    and @nights_cents == place.calendar.nights[@span.start - first_day..@span.end - first_day].sum(
      night => night.cents
    )
    and @cleaning_fee_cents == place.cleaning_fee_cents
}

pub fn Place.leg(self, party: Party, stay: Span) -> Leg {
  proved require @suits(party) and @calendar.allows(stay)
  claim result.span == stay and result.is_at(self, party)

  Leg {
    listing_id: @id,
    position: @position,
    span: stay,
    nights_cents: @calendar.price(stay),
    cleaning_fee_cents: @cleaning_fee_cents,
  }
}

spec fn are_at_distinct_listings(legs: [Leg]) -> Bool {
  every later in 0..legs.size {
    every earlier in 0..later { legs[earlier].listing_id != legs[later].listing_id }
  }
}

// Returns a leg for each of the places that allows this stay. A search asks this for many stays,
// and comparing amenities is slow, so it picks out the places that suit the party beforehand.
pub fn legs_at(places: [Place], party: Party, stay: Span) -> List<Leg> {
  proved require party.is_suited_by(places)
  claim every leg in result {
    leg.span == stay and any place in places { leg.is_at(place, party) }
  }

  claim every place in places {
    if place.calendar.allows(stay) {
      any leg in result { leg.is_at(place, party) }
    }
  }

  claim if have_distinct_ids(places) { are_at_distinct_listings(result) }

  var legs = List<Leg>()
  for at, place in places {
    invariant every leg in legs {
      any earlier in 0..at { places[earlier].id == leg.listing_id }
    }

    if place.calendar.refusal(stay) is none { legs.push(place.leg(party, stay)) }
  }

  legs
}

pub spec fn Leg.is_half_among(self, places: [Place], party: Party, trip: Span) -> Bool {
  any place in places { @is_at(place, party) and not place.calendar.allows(trip) }
}

// Like `legs_at`, for one half of a split stay. A place that allows the whole trip has no leg,
// since nobody is asked to move for nothing.
pub fn halves_at(places: [Place], party: Party, half: Span, trip: Span) -> List<Leg> {
  proved require party.is_suited_by(places)
  claim every leg in result { leg.span == half and leg.is_half_among(places, party, trip) }
  claim every place in places {
    if place.calendar.allows(half) and not place.calendar.allows(trip) {
      any leg in result { leg.is_at(place, party) }
    }
  }

  var legs = List<Leg>()
  for place in places {
    if place.calendar.refusal(half) is none and place.calendar.refusal(trip) is not none {
      legs.push(place.leg(party, half))
    }
  }

  legs
}

// Two places are nearby up to this distance. A search may ask for less.
pub const max_move_km = 25

pub type SplitRefusal = not_consecutive | same_listing | too_far

// Returns why these can't be the halves of a split stay, or none if they can.
pub fn split_refusal(first: Leg, second: Leg) -> SplitRefusal? {
  if first.span.end != second.span.start { return :not_consecutive }

  // Two legs at one place would be one stay that's charged two cleaning fees.
  if first.listing_id == second.listing_id { return :same_listing }
  if not first.position.is_within(second.position, max_move_km * 1000) { return :too_far }
  none
}

pub type Quote {
  pub readonly first: Leg,
  pub readonly second: Leg?,
  pub readonly total_cents: Cents,
}
  claim if @second is none {
    @total_cents == @first.nights_cents + @first.cleaning_fee_cents
  }

  // A split stay has no gap or overlap, is at two nearby places, and counts both cleaning fees.
  claim if @second is some(second) {
    @first.span.end == second.span.start
      and @first.listing_id != second.listing_id
      and geo.squared_distance(@first.position, second.position) <= 25_000 * 25_000
      and @total_cents
        == @first.nights_cents
          + @first.cleaning_fee_cents
          + second.nights_cents
          + second.cleaning_fee_cents
  }

pub fn whole(leg: Leg) -> Quote {
  Quote { first: leg, second: none, total_cents: leg.total_cents() }
}

pub fn split(first: Leg, second: Leg) -> Quote {
  proved require split_refusal(first, second) is none

  Quote { first, second, total_cents: first.total_cents() + second.total_cents() }
}

pub fn Quote.legs(self) -> List<Leg> {
  if @second is some(second) { [@first, second] } else { [@first] }
}

// The nights of the whole trip.
pub fn Quote.span(self) -> Span {
  // The traveler has exactly one bed on each of these nights, and pays for none on any other.
  claim every night: Int {
    @legs().count(leg => leg.span.has(night)) == if result.has(night) { 1 } else { 0 }
  }

  Span { start: @first.span.start, end: (@second else @first).span.end }
}
