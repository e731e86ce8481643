// The whole service, kept in memory, for comparison.tests to check the real one against. It's
// written from README.md and NOTES.md. It remembers what each request said, and looks at every
// listing and booking, so it has nothing to load. Of the code that it checks, it only calls
// `geo.position`, which has a test of its own.
import json { Json }
import time { Date }
import ./rules/calendar { Calendar, Night, Span }
import ./rules/geo
import ./rules/model
import ./rules/offers { Request }
import ./rules/quotes { Place }
import ./rules/units { Amenities }

// ## What's sent and received

pub data Details is Json {
  name: Text,
  latitude: F64,
  longitude: F64,
  max_guests: Int,
  amenities: Amenities,
  nightly_cents: Int,
  cleaning_fee_cents: Int,
  min_nights: Int,
  arrival_days: List<Text>,
  cleaning_days: Int,
  is_listed: Bool,
}

pub data Edit is Json {
  first_night: Date,
  last_night: Date,
  nightly_cents: Int??,
  min_nights: Int??,
  arrival_days: List<Text>??,
  is_closed: Bool??,
}

pub data ShownNight is Json {
  date: Date,
  nightly_cents: Int,
  min_nights: Int,
  takes_arrivals: Bool,
  is_closed: Bool,
  is_booked: Bool,
}

pub data Wanted is Json { listing_id: Int, check_in: Date, check_out: Date }
pub data Area is Json { latitude: F64, longitude: F64, radius_km: Int }

pub data Order is Json {
  guests: Int,
  amenities: Amenities,
  area: Area?,
  stays: List<Wanted>,
  total_cents: Int,
}

pub data BookedPlace is Json {
  name: Text,
  latitude: F64,
  longitude: F64,
  max_guests: Int,
  amenities: Amenities,
}

// Only an offer's stays have names, and only a booking's have places.
pub data Stay is Json {
  listing_id: Int,
  name: Text? = none,
  place: BookedPlace? = none,
  check_in: Date,
  check_out: Date,
  nights_cents: Int,
  cleaning_fee_cents: Int,
}

pub data Booking is Json {
  id: Int,
  guests: Int,
  check_in: Date,
  check_out: Date,
  total_cents: Int,
  stays: List<Stay>,
}

pub data Cancellation is Json { id: Int, check_in: Date, check_out: Date, places: List<Text> }

pub data Offer is Json {
  kind: Text,
  total_cents: Int,
  shift_days: Int,
  move_meters: Int?,
  departure_percent: Int,
  stays: List<Stay>,
}

// ## Calendars

pub data Listing { details: Details, edits: List<Edit> = [] }

pub data Service {
  today: Int,
  listings: Map<Int, Listing> = Map(),
  bookings: List<Booking> = [],
  canceled_by_host: List<Cancellation> = [],
}

// Day 0 was a Thursday.
pub const weekdays: List<Text> = [
  "thursday", "friday", "saturday", "sunday", "monday", "tuesday", "wednesday",
]

pub fn date(day: Int) -> Date { Date.from_day_number(day) }

fn Service.stays_at(self, id: Int) -> List<Stay> {
  @bookings.flat_map(booking => booking.stays.filter(stay => stay.listing_id == id))
}

pub fn Service.night(self, id: Int, day: Int) -> ShownNight {
  usual = @listings[id].details
  var terms = copy usual, is_closed = false
  for change in @listings[id].edits {
    if not (change.first_night <= date(day) <= change.last_night) { continue }
    if change.nightly_cents is some(cents) { terms.nightly_cents = cents else usual.nightly_cents }
    if change.min_nights is some(nights) { terms.min_nights = nights else usual.min_nights }
    if change.arrival_days is some(days) { terms.arrival_days = days else usual.arrival_days }
    if change.is_closed is some(given) { is_closed = given else false }
  }

  ShownNight {
    date: date(day),
    nightly_cents: terms.nightly_cents,
    min_nights: terms.min_nights,
    takes_arrivals: terms.arrival_days.has(weekdays[day % 7]),
    is_closed,
    is_booked: @stays_at(id).any(stay => stay.check_in <= date(day) < stay.check_out),
  }
}

fn Service.nights(self, wanted: Wanted) -> List<ShownNight> {
  (start, end) = (wanted.check_in.day_number(), wanted.check_out.day_number())
  List.filled_by(end - start, at => @night(wanted.listing_id, start + at))
}

fn Service.position(self, id: Int) -> geo.Position {
  geo.position(@listings[id].details.latitude, @listings[id].details.longitude)
}

fn Service.is_inside(self, id: Int, area: Area) -> Bool {
  center = geo.position(area.latitude, area.longitude)
  model.meters_between(center, @position(id)) <= F64(area.radius_km * 1000)
}

// ## Bookings

fn Service.priced(self, wanted: Wanted) -> Stay {
  Stay {
    listing_id: wanted.listing_id,
    check_in: wanted.check_in,
    check_out: wanted.check_out,
    nights_cents: @nights(wanted).sum(night => night.nightly_cents),
    cleaning_fee_cents: @listings[wanted.listing_id].details.cleaning_fee_cents,
  }
}

pub fn Service.total(self, stays: [Wanted]) -> Int {
  stays.map(wanted => @priced(wanted)).sum(stay => stay.nights_cents + stay.cleaning_fee_cents)
}

// Returns the code of every rule that the order breaks.
pub fn Service.broken_rules(self, order: Order) -> List<Text> {
  var codes = List<Text>()
  for wanted in order.stays {
    (details, nights) = (@listings[wanted.listing_id].details, @nights(wanted))
    (start, end) = (wanted.check_in.day_number(), wanted.check_out.day_number())
    if start < @today or end > @today + 1095 { codes.push("not_on_sale") }
    if not details.is_listed { codes.push("not_found") }
    if order.guests > details.max_guests { codes.push("unsuitable") }
    if order.amenities.any(name => not details.amenities.has(name)) { codes.push("unsuitable") }
    if order.area is some(area) and not @is_inside(wanted.listing_id, area) {
      codes.push("outside_area")
    }

    if nights.any(night => night.is_closed) { codes.push("closed") }
    if not nights[0].takes_arrivals { codes.push("no_arrival") }
    if nights.size < nights[0].min_nights { codes.push("too_short") }
    for day in start - details.cleaning_days..end + details.cleaning_days {
      if @night(wanted.listing_id, day).is_booked {
        codes.push(if start <= day < end { "booked" } else { "cleaning" })
      }
    }
  }

  if order.stays is [first, second] {
    meters = model.meters_between(@position(first.listing_id), @position(second.listing_id))
    if first.check_out != second.check_in { codes.push("not_consecutive") }
    if first.listing_id == second.listing_id { codes.push("same_listing") }
    if meters > 25_000.0 { codes.push("too_far") }
  }

  if order.total_cents != @total(order.stays) { codes.push("price_changed") }
  codes
}

pub fn Service.booking(self, id: Int, order: Order) -> Booking {
  Booking {
    id,
    guests: order.guests,
    check_in: order.stays[0].check_in,
    check_out: order.stays[order.stays.size - 1].check_out,
    total_cents: order.total_cents,
    stays: order.stays.map(wanted => {
      Details { name, latitude, longitude, max_guests, amenities, .. } =
        @listings[wanted.listing_id].details
      place = BookedPlace { name, latitude, longitude, max_guests, amenities }
      Stay { ..@priced(wanted), place }
    }),
  }
}

// ## Cancellations
// Each of these returns the status of the reply.

pub fn Service.look_up(self, id: Int) -> Int {
  if @canceled_by_host.any(canceled => canceled.id == id) { return 410 }
  if @bookings.any(booking => booking.id == id) { 200 } else { 404 }
}

pub fn Service.cancel(edit self, id: Int) -> Int {
  booking = @bookings.first_where(booking => booking.id == id) else return @look_up(id)
  if booking.check_in < date(@today) { return 409 }
  @bookings.retain(other => other.id != id)
  204
}

pub fn Service.host_cancel(edit self, listing_id: Int, id: Int) -> Int {
  booking = @bookings.first_where(booking => booking.id == id) else return 404
  if not booking.stays.any(stay => stay.listing_id == listing_id) { return 404 }
  status = @cancel(id)
  if status == 204 {
    Booking { check_in, check_out, stays, .. } = booking
    places = stays.filter_map(stay => stay.place?.name)
    @canceled_by_host.push(Cancellation { id, check_in, check_out, places })
    @canceled_by_host.sort_by(canceled => canceled.id)
  }

  status
}

// ## Searches

// The place has all of its bookings, and its nights from a week before `stay` to a week after.
fn Service.place(self, id: Int, stay: Span) -> Place {
  details = @listings[id].details
  nights = @nights(Wanted {
    listing_id: id,
    check_in: date(stay.start - 7),
    check_out: date(stay.end + 7),
  })

  Place {
    id,
    name: details.name,
    latitude: details.latitude,
    longitude: details.longitude,
    position: @position(id),
    max_guests: details.max_guests,
    amenities: details.amenities,
    cleaning_fee_cents: details.cleaning_fee_cents,
    calendar: Calendar {
      first_day: stay.start - 7,
      nights: nights.map(night => Night {
        cents: night.nightly_cents,
        min_nights: night.min_nights,
        takes_arrivals: night.takes_arrivals,
        is_closed: night.is_closed,
      }),
      cleaning_days: details.cleaning_days,
      booked: @stays_at(id).map(other => Span {
        start: other.check_in.day_number(),
        end: other.check_out.day_number(),
      }),
    },
  }
}

pub fn Service.search(self, area: Area, request: Request) -> List<Offer> {
  ids = @listings.keys().filter(id => @listings[id].details.is_listed and @is_inside(id, area))
  places = ids.map(id => @place(id, request.stay))
  model.search(places, request).map(found => @offer(found, request))
}

fn Service.offer(self, found: model.Found, request: Request) -> Offer {
  shift_days = found.stays[0].1 - request.stay.start
  Offer {
    kind: if found.stays.size == 2 {
      if shift_days == 0 { "split" } else { "shifted_split" }
    } else if shift_days == 0 {
      "exact"
    } else {
      "shifted"
    },
    total_cents: found.total_cents,
    shift_days,
    move_meters: found.stays.get(1).map(second => {
      model.whole_meters(model.meters_between(@position(found.stays[0].0), @position(second.0)))
    }),
    departure_percent: found.departure_percent,
    stays: found.stays.map(((listing_id, start, end)) => Stay {
      ..@priced(Wanted { listing_id, check_in: date(start), check_out: date(end) }),
      name: @listings[listing_id].details.name,
    }),
  }
}
