// These tests run the real server beside an empty database, on a simulated network and clock.
import json
import keys { FakeKeys }
import tasks
import server/db { Schema }
import server/scenarios {
  Reply, TestClient, anonymous, as_user, becomes_true, day, kill, start, wait,
}
import server/test_db

with scenarios

const admin_token: Str = "the admin's token for tests"

// The test database accepts any client, so its password is empty.
with Keys, KeyChecks =
  FakeKeys.with_keys([("DATABASE_URL", "".bytes), ("ADMIN_TOKEN", admin_token.bytes)])

fn with_server(scene: fn()) { test_db.run(main, database.Migrations.steps, scene) }

fn with_token(name: Str, token: Str) -> TestClient {
  as_user(name).with_header("authorization", "Bearer {token}")
}

fn admin() -> TestClient { with_token("admin", admin_token) }

fn add_member(name: Str) -> TestClient {
  body = json.object().text("name", name).text("role", "member").finish()
  id = admin().post("/accounts", body).int_at("id")
  with_token(name, admin().post("/accounts/{id}/token", "").text_at("token"))
}

// A listing for two with wifi, at 100.00 a night plus 30.00. `more` has further JSON members.
fn listing_body(name: Str, more: Str = "", latitude: F64 = 43.0) -> Text {
  """
    \{"name": "{name}", "latitude": {latitude}, "longitude": 5.0, "max_guests": 2,
    "amenities": ["wifi"], "nightly_cents": 10000, "cleaning_fee_cents": 3000
    {if more.is_empty() { "" } else { "," }} {more}}
    """
}

fn add_listing(host: TestClient, name: Str, more: Str = "", latitude: F64 = 43.0) -> Int {
  host.post("/listings", listing_body(name, more, latitude)).int_at("id")
}

// ## Accounts

test "only staff hand out tokens, and a new token ends the last one" {
  with_server(() => {
    (ann, body) = (add_member("ann"), listing_body("Attic"))
    expect ann.post("/listings", body).status() == 201
    expect anonymous().post("/listings", body).status() == 401
    expect ann.post("/accounts/2/token", "").status() == 403
    expect admin().post("/accounts/2/token", "").status() == 201
    expect ann.post("/listings", body).status() == 401
  })
}

// ## Listings

test "a new listing takes arrivals on any day, unless its host says otherwise" {
  with_server(() => {
    ann = add_member("ann")
    plain = ann.post("/listings", listing_body("Attic"))
    expect plain.int_at("arrival_days.size") == 7 and plain.int_at("min_nights") == 1
    weekly = ann.post("/listings", listing_body("Barn", `"arrival_days": ["saturday"]`))
    expect weekly.json_at("arrival_days") == `["saturday"]`
  })
}

test "a listing with a value out of range is refused" {
  with_server(() => {
    ann = add_member("ann")
    for body in [
      listing_body(""),
      listing_body("Attic", latitude: 90.5),
      listing_body("Attic", `"min_nights": 0`),
      listing_body("Attic", `"cleaning_days": -1`),
      listing_body("Attic", `"arrival_days": ["someday"]`),
      listing_body("Attic").replace("wifi", "WiFi"),
      listing_body("Attic").replace("10000", "0"),
    ] {
      expect ann.post("/listings", body).status() == 400
    }
  })
}

test "only its host changes a listing, and what a change leaves out is kept" {
  with_server(() => {
    (ann, bo) = (add_member("ann"), add_member("bo"))
    id = add_listing(ann, "Attic", `"min_nights": 3`)
    expect bo.patch("/listings/{id}", `{"nightly_cents": 1}`).status() == 404
    expect ann.patch("/listings/{id}", `{"min_nights": 0}`).status() == 400
    expect ann.patch("/listings/{id}", `{"arrival_days": ["friday"]}`).status() == 200

    seen = bo.get("/listings/{id}")
    expect seen.json_at("arrival_days") == `["friday"]`
    expect seen.int_at("min_nights") == 3 and seen.int_at("nightly_cents") == 10_000
    expect ann.get("/listings").int_at("items.size") == 1
    expect bo.get("/listings").int_at("items.size") == 0
  })
}

test "an unlisted listing is seen only by its host" {
  with_server(() => {
    (ann, bo) = (add_member("ann"), add_member("bo"))
    id = add_listing(ann, "Attic", `"is_listed": false`)
    expect ann.get("/listings/{id}").status() == 200 and bo.get("/listings/{id}").status() == 404
  })
}
