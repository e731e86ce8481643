// Sends drawn requests to the running server, and expects each whole reply to be the one that
// plain_service.tests gives. That covers what the proofs can't see: the SQL and the JSON.
import json
import random { Rng }
import time
import server/scenarios { Reply, TestClient, move_clock }
import ./plain_service {
  Area, Booking, Cancellation, Details, Edit, Listing, Offer, Order, Service, Wanted, date,
}
import ./rules/calendar { Span }
import ./rules/offers { Request }
import ./rules/quotes { Party }
import ./rules/units { Amenities }

// The requests are about one town and one month, so that they often meet.
const season_days = 30

pub table Season | days_ahead: Int {
  first_on_sale  | 0
  new_year       | 290
  leap_day       | 350
  last_on_sale   | 1095 - season_days
}

// The others are across the date line, and near the ends of the y and z axes.
const towns = [(43.0, 5.0), (-17.0, 180.0), (0.0, -90.0), (89.4, 40.0)]

const amenity_sets: List<Amenities> = [[], [], [], ["cot"], ["wifi"], ["wifi", "cot"]]

type Comparison {
  host: TestClient,
  traveler: TestClient,
  rng: Rng,
  town: (F64, F64),
  season_start: Int,
  plain: Service,
  ever_booked: List<Int> = [],
  seen: Set<Text> = Set(),
}

// Returns the kinds of offer and the answers to bookings and to hosts' cancellations that came up.
pub fn run(
  host: TestClient,
  traveler: TestClient,
  season: Season,
  seed: u64,
  steps: Int,
) -> Set<Text> {
  var rng = random.new(seed)
  today = time.date(Clock.now()).day_number()
  season_start = today + season.days_ahead
  town = pick(edit rng, towns)
  var comparison = Comparison { host, traveler, rng, town, season_start, plain: Service { today } }
  for _ in 0..6 { comparison.add_listing() }
  for _ in 0..steps { comparison.step() }
  for id in comparison.plain.listings.keys() { comparison.look_at_calendar(id) }
  expect read_list<Booking>(traveler.get("/bookings?limit=100"), "items")
    == comparison.plain.bookings
  expect read_cancellations(traveler) == comparison.plain.canceled_by_host
  for id in comparison.ever_booked {
    expect traveler.get("/bookings/{id}").status() == comparison.plain.look_up(id)
  }

  comparison.seen
}

fn read_list<T: json.Json + Owned>(reply: Reply, field: Str) -> List<T> {
  json.decode_strict<List<T>>(reply.json_at(field))
}

data Cancellations is json.Json { items: List<Cancellation>, next: Text? }

// Reads them all, a short page at a time.
fn read_cancellations(traveler: TestClient, query: Str = "") -> List<Cancellation> {
  page = json.decode_strict<Cancellations>(traveler.get("/cancellations?limit=2{query}").body)
  next = page.next else return page.items
  expect page.items.size == 2
  page.items + read_cancellations(traveler, "&after={next}")
}

// ## Requests

fn Comparison.step(edit self) {
  // A full town would refuse everything.
  if @plain.bookings.count(booking => booking.check_in >= date(@plain.today)) > 8 { @cancel() }

  match @rng.below(22) {
    0 => {
      move_clock(24h)
      @plain.today += 1
      @season_start += 1
    }
    1 => @cancel()
    2..=3 => @change_listing()
    4..=7 => @change_calendar()
    8..=12 => @book(@draw_order())
    13..=14 => @host_cancel()
    else => @search()
  }
}

fn Comparison.add_listing(edit self) {
  details = @draw_details()
  id = @host.post("/listings", json.encode(details)).int_at("id")
  @plain.listings[id] = Listing { details }
}

fn Comparison.change_listing(edit self) {
  (id, details) = (@draw_id(), @draw_details())
  expect @host.patch("/listings/{id}", json.encode(details)).status() == 200
  @plain.listings[id].details = details
}

fn Comparison.change_calendar(edit self) {
  (id, span) = (@draw_id(), @draw_span(6))
  change = Edit {
    first_night: date(span.start),
    last_night: date(span.end - 1),
    nightly_cents: @sometimes(50 + @rng.below(200)),
    min_nights: @sometimes(1 + @rng.below(6)),
    arrival_days: @sometimes(@draw_weekdays()),
    is_closed: @sometimes(@rng.chance(0.7)),
  }

  expect @host.patch("/listings/{id}/calendar", json.encode(change)).status() == 204
  @plain.listings[id].edits.push(change)
}

fn Comparison.look_at_calendar(self, id: Int) {
  (first, last) = (date(@season_start), date(@season_start + season_days - 1))
  reply = @host.get("/listings/{id}/calendar?first_night={first}&last_night={last}")
  expect read_list<plain_service.ShownNight>(reply, "nights")
    == List.filled_by(season_days, at => @plain.night(id, @season_start + at))
}

fn Comparison.search(edit self) {
  area = @draw_area()
  stay = @draw_span(14)
  request = Request {
    party: @draw_party(),
    stay,
    today: @plain.today,
    max_shift_days: @rng.below(8),
    earliest_check_in: if @rng.chance(0.3) { stay.start - @rng.below(9) } else { none },
    latest_check_out: if @rng.chance(0.3) { stay.end + @rng.below(9) } else { none },
    max_move_km: pick(edit @rng, [2, 5, 25]),
    limit: pick(edit @rng, [2, 100, 100]),
  }

  var query: List<Text> = [
    "latitude={area.latitude}&longitude={area.longitude}&radius_km={area.radius_km}",
    "check_in={date(request.stay.start)}&check_out={date(request.stay.end)}",
    "max_shift_days={request.max_shift_days}&max_move_km={request.max_move_km}",
    "limit={request.limit}&guests={request.party.guests}",
  ]
  if request.earliest_check_in is some(day) { query.push("earliest_check_in={date(day)}") }
  if request.latest_check_out is some(day) { query.push("latest_check_out={date(day)}") }
  needs = request.party.amenities.map(name => "amenity={name}")
  found = read_list<Offer>(@traveler.get("/search?{(query + needs).join("&")}"), "offers")
  expect found == @plain.search(area, request)
  for offer in found { @seen.add(offer.kind) }

  // Whatever is offered can be booked, within the area that was searched.
  if @rng.chance(0.3) and @rng.choice(found) is some(offer) {
    Party { guests, amenities } = request.party
    stays = json.decode<List<Wanted>>(json.encode(offer.stays))
    order = Order { guests, amenities, area, stays, total_cents: offer.total_cents }
    expect @plain.broken_rules(order).is_empty()
    @book(order)
  }
}

fn Comparison.book(edit self, order: Order) {
  broken = @plain.broken_rules(order)
  reply = @traveler.post("/bookings", json.encode(order))
  expect (reply.status() == 201) == broken.is_empty()
  if broken.is_empty() {
    booking = @plain.booking(reply.int_at("id"), order)
    expect json.decode_strict<Booking>(reply.body) == booking
    @ever_booked.push(booking.id)
    @plain.bookings.push(booking)
    @seen.add("accepted_{order.stays.size}")
  } else {
    code: Text = if reply.status() == 404 { "not_found" } else { reply.text_at("code") }
    expect broken.has(code)
    @seen.add(code)
  }
}

fn Comparison.cancel(edit self) {
  booking = @rng.choice(@plain.bookings) else return
  expect @traveler.delete("/bookings/{booking.id}").status() == @plain.cancel(booking.id)
}

// This sometimes names another booking, which may be elsewhere or canceled already.
fn Comparison.host_cancel(edit self) {
  booking = @rng.choice(@plain.bookings) else return
  listing_id = pick(edit @rng, booking.stays).listing_id
  id = if @rng.chance(0.3) { pick(edit @rng, @ever_booked) } else { booking.id }
  status = @host.delete("/listings/{listing_id}/stays/{id}").status()
  expect status == @plain.host_cancel(listing_id, id)
  @seen.add("host_cancel_{status}")
}

// ## Drawing values

fn pick<T: Copy>(edit rng: Rng, choices: [T]) -> T { choices[rng.below(choices.size)] }

// Returns a field that has this value, is null, or is left out.
fn Comparison.sometimes<T>(edit self, take value: T) -> T?? {
  match @rng.below(5) {
    0..=1 => some(some(value))
    2 => some(none)
    else => none
  }
}

fn Comparison.draw_id(edit self) -> Int { pick(edit @rng, @plain.listings.keys()) }

fn Comparison.draw_span(edit self, max_nights: Int) -> Span {
  start = @season_start + @rng.below(season_days)
  Span { start, end: min(start + 1 + @rng.below(max_nights), @season_start + season_days) }
}

fn Comparison.draw_spot(edit self, max_degrees: F64) -> (F64, F64) {
  latitude = @town.0 + max_degrees * (2.0 * @rng.float() - 1.0)
  longitude = @town.1 + max_degrees * (2.0 * @rng.float() - 1.0)
  (latitude, if longitude > 180.0 { longitude - 360.0 } else { longitude })
}

fn Comparison.draw_area(edit self) -> Area {
  (latitude, longitude) = @draw_spot(0.02)
  Area { latitude, longitude, radius_km: pick(edit @rng, [2, 3, 4, 10, 100]) }
}

fn Comparison.draw_weekdays(edit self) -> List<Text> {
  @rng.sample(plain_service.weekdays, pick(edit @rng, [2, 5, 7, 7]))
}

fn Comparison.draw_party(edit self) -> Party {
  Party { guests: 1 + @rng.below(3), amenities: pick(edit @rng, amenity_sets) }
}

fn Comparison.draw_details(edit self) -> Details {
  (latitude, longitude) = @draw_spot(pick(edit @rng, [0.03, 0.03, 0.03, 0.5]))
  Details {
    name: "Place {@rng.below(1000)}",
    latitude,
    longitude,
    max_guests: 2 + @rng.below(4),
    amenities: if @rng.chance(0.7) {
      ["cot", "pool", "wifi"]
    } else {
      pick(edit @rng, amenity_sets)
    },
    nightly_cents: 100 + 10 * @rng.below(4),
    cleaning_fee_cents: 35 * @rng.below(3),
    min_nights: pick(edit @rng, [1, 1, 2, 3]),
    arrival_days: @draw_weekdays(),
    cleaning_days: pick(edit @rng, [0, 0, 1, 1, 2, 3, 9, 30]),
    is_listed: @rng.chance(0.9),
  }
}

// An order that breaks several rules would only test one of them, so this looks for a nearer miss.
fn Comparison.draw_order(edit self) -> Order {
  is_split = @rng.chance(0.6)
  for _ in 0..10 {
    order = @draw_any_order(is_split)
    if Set.of(@plain.broken_rules(order)).size <= 1 { return order }
  }

  @draw_any_order(is_split)
}

// The second stay usually begins as the first ends, and it may run past the end of the season.
fn Comparison.draw_any_order(edit self, is_split: Bool) -> Order {
  span = @draw_span(4)
  var stays: List<Wanted> = [
    Wanted { listing_id: @draw_id(), check_in: date(span.start), check_out: date(span.end) },
  ]
  if is_split {
    start = span.end + pick(edit @rng, [0, 0, 0, 0, 1, -1])
    end = start + 1 + @rng.below(4)
    stays.push(Wanted { listing_id: @draw_id(), check_in: date(start), check_out: date(end) })
  }

  Party { guests, amenities } = @draw_party()
  area: Area? = if @rng.chance(0.3) { @draw_area() } else { none }
  total_cents = @plain.total(stays) + pick(edit @rng, [0, 0, 0, 0, 0, 0, 1, -1])
  Order { guests, amenities, area, stays, total_cents }
}
