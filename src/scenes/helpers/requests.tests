// The clients and requests that the scenes share.
import json
import server/scenarios { Reply, TestClient, as_user }
import /src/main { admin_token }
import ./places { Listing, attic, barn, barn_place }

// ## Accounts

pub fn with_token(name: Str, token: Str) -> TestClient {
  as_user(name).with_header("authorization", "Bearer {token}")
}

pub fn admin() -> TestClient { with_token("admin", admin_token) }

pub fn issue_token(account_id: Int) -> TestClient {
  reply = admin().post("/accounts/{account_id}/token", "")
  with_token("account {account_id}", reply.text_at("token"))
}

// The admin is account 1, so the first that a scene adds is account 2.
pub fn add_member(name: Str, role: Str = "member") -> TestClient {
  body = json.object().put("name", name).put("role", role).finish()
  TestClient { ..issue_token(admin().post("/accounts", body).int_at("id")), name }
}

pub fn with_key(client: TestClient, key: Int) -> TestClient {
  client.with_header("idempotency-key", "key {key}")
}

// ## Listings

pub fn post_listing(host: TestClient, listing: Listing) -> Reply {
  host.post("/listings", json.encode(listing))
}

pub fn add_listing(host: TestClient, listing: Listing) -> Int {
  post_listing(host, listing).int_at("id")
}

// Adds Attic and Barn as listings 1 and 2, and returns their hosts.
pub fn add_attic_and_barn() -> (TestClient, TestClient) {
  (ann, bo) = (add_member("ann"), add_member("bo"))
  expect add_listing(ann, attic) == 1 and add_listing(bo, barn) == 2
  (ann, bo)
}

// ## Calendars
// The clock starts on Monday, 2027-03-01. July 3 is a Saturday.

pub fn july(day_of_month: Int) -> Text { "2027-07-{day_of_month.zero_pad(2)}" }

pub fn set_nights(host: TestClient, id: Int, first: Int, last: Int, terms: Str) -> Reply {
  host.patch(
    "/listings/{id}/calendar",
    "\{\"first_night\": \"{july(first)}\", \"last_night\": \"{july(last)}\", {terms}}",
  )
}

// One field of each night from July 1 to July 5.
pub fn early_july(client: TestClient, id: Int, field: Str) -> Text {
  reply = client.get("/listings/{id}/calendar?first_night={july(1)}&last_night={july(5)}")
  List.filled_by(reply.int_at("nights.size"), at => reply.json_at("nights.{at}.{field}")).join(" ")
}

// ## Bookings

pub data WantedStay is json.Json { listing_id: Int, check_in: Text, check_out: Text }

pub fn stay(listing_id: Int, check_in: Int, check_out: Int) -> WantedStay {
  WantedStay { listing_id, check_in: july(check_in), check_out: july(check_out) }
}

// `area` is JSON, so that a scene can send one that's malformed.
pub fn book(
  client: TestClient,
  stays: [WantedStay],
  total_cents: Int,
  guests: Int = 2,
  amenity: Str = "wifi",
  area: Str? = none,
) -> Reply {
  var body = json.object().put("guests", guests).put("amenities", [amenity]).put("stays", stays)
  if area is some(given) { body = body.raw("area", given) }
  client.post("/bookings", body.put("total_cents", total_cents).finish())
}

pub fn around_attic(radius_km: Int) -> Text {
  json.object().put("latitude", 43).put("longitude", 5).put("radius_km", radius_km).finish()
}

pub fn is_outside_area(reply: Reply) -> Bool {
  reply.status() == 409 and reply.text_at("code") == "outside_area"
}

pub fn book_attic_and_barn(traveler: TestClient) -> Reply {
  first = WantedStay { listing_id: 1, check_in: "2027-03-31", check_out: "2027-04-06" }
  second = WantedStay { listing_id: 2, check_in: "2027-04-06", check_out: "2027-04-10" }
  book(traveler, [first, second], 115_000)
}

// The reply to `book_attic_and_barn`, if listing 1 is this place.
pub fn expected_booking(first_place: Str) -> Text {
  [
    `{"id":1,"guests":2,"check_in":"2027-03-31","check_out":"2027-04-10","total_cents":115000,`,
    `"stays":[{"listing_id":1,"place":`,
    first_place,
    `,"check_in":"2027-03-31","check_out":"2027-04-06","nights_cents":60000,"cleaning_fee_cents":3000}`,
    `,{"listing_id":2,"place":`,
    barn_place,
    `,"check_in":"2027-04-06","check_out":"2027-04-10","nights_cents":48000,"cleaning_fee_cents":4000}]}`,
  ].join("")
}

// Adds Attic as listing 1, and July 1 to 5 there as booking 1. Returns the host and the traveler.
pub fn add_booked_attic() -> (TestClient, TestClient) {
  (ann, bo) = (add_member("ann"), add_member("bo"))
  expect book(bo, [stay(add_listing(ann, attic), 1, 5)], 43_000).int_at("id") == 1
  (ann, bo)
}

pub fn host_cancel(host: TestClient, listing_id: Int, booking_id: Int) -> Reply {
  host.delete("/listings/{listing_id}/stays/{booking_id}")
}

pub fn is_canceled_by_host(reply: Reply) -> Bool {
  reply.status() == 410 and reply.text_at("code") == "canceled_by_host"
}

// ## Searches

pub fn search(client: TestClient, check_in: Int, check_out: Int, more: Str = "") -> Reply {
  search_dates(client, july(check_in), july(check_out), more)
}

pub fn search_dates(client: TestClient, check_in: Str, check_out: Str, more: Str = "") -> Reply {
  client.get("/search?latitude=43&longitude=5&check_in={check_in}&check_out={check_out}{more}")
}

// One field of each offer.
pub fn offered(reply: Reply, field: Str) -> Text {
  List.filled_by(reply.int_at("offers.size"), at => reply.json_at("offers.{at}.{field}")).join(" ")
}
