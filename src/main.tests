// Tests of the whole server at once. scenes/ has those of each feature.
import server/access_test { Customer }
import server/request_search
import server/scenarios { anonymous, checkpoint, start }
import server/test_db
import ./comparison
import ./scenes/helpers/places { Listing, attic }
import ./scenes/helpers/requests {
  add_listing, add_member, book, host_cancel, july, search, set_nights, stay,
}

with main

// ## Starting

test "the server doesn't start unless ADMIN_TOKEN has 16 bytes" {
  Keys.known.retain((name, _) => name != "ADMIN_TOKEN")
  if each(false, true) { Keys.put("ADMIN_TOKEN", "a".repeat(15)) }
  test_db.run(main, database.Migrations.steps, autostart: false, () => {
    since = checkpoint()
    start([])
    expect since.exit_codes() == [2] and since.was_logged("ADMIN_TOKEN")
  })
}

test "with 16 bytes it starts, and its health can be checked without a token" {
  Keys.put("ADMIN_TOKEN", "a".repeat(16))
  with_server(() => { expect anonymous().get("/healthz").status() == 200 })
}

// ## Against a plain service

test "each reply is the one that a plain service gives" (season: comparison.Season, seed: u64) {
  set_time_limit(5m)
  with_server(
    () => _ = comparison.run(add_member("ann"), add_member("bo"), season, seed, steps: 80)
  )
}

test "a long comparison meets every kind of offer, and of answer to a booking" {
  set_time_limit(5m)
  with_server(() => {
    seen = comparison.run(add_member("ann"), add_member("bo"), :last_on_sale, seed: 1, steps: 1000)
    expected = """
      exact shifted split shifted_split accepted_1 accepted_2 not_on_sale not_found unsuitable booked
      cleaning closed no_arrival too_short not_consecutive same_listing too_far price_changed
      outside_area host_cancel_204 host_cancel_404
      """
    for outcome in expected.words() { expect seen.has(outcome) }
  })
}

// ## Every route

fn set_up_member(name: Str) -> Customer {
  member = add_member(name)
  ids = List.filled_by(2, _ => add_listing(member, Listing { ..attic, name }))

  // The access test would take a number for an id if it were the same as one.
  _ = set_nights(member, ids[0], 20, 21, `"min_nights": 77`)
  _ = member.get("/listings/{ids[0]}/calendar?first_night={july(1)}&last_night={july(2)}")
  _ = book(member, [stay(ids[0], 1, 3), stay(ids[1], 3, 5)], 46_000)
  _ = book(member, [stay(ids[0], 7, 9)], 23_000)
  _ = search(member, 10, 12)
  for _ in 0..2 {
    _ = host_cancel(member, ids[1], book(member, [stay(ids[1], 7, 9)], 23_000).int_at("id"))
  }

  for path in ["/listings", "/bookings", "/cancellations", "/listings/{ids[0]}/stays"] {
    _ = member.get("{path}?after={member.get("{path}?limit=1").text_at("next")}")
  }

  Customer { people: [member] }
}

// This finds each route by itself, and fails if one member can see or change another's data.
test "each route keeps members apart" {
  set_time_limit(5m)
  access_test.run(with_server, set_up_member, [
    :shared("GET /listings/:id"),
    :shared("GET /listings/:id/calendar"),
    :shared("GET /search"),
    :shared_input("POST /bookings", "listing_id"),
    :untested("/accounts/*"),  // Only staff can call these.
  ])
}

test "no sequence of requests breaks a rule or gets a 500" (seed: request_search.Seed) {
  set_time_limit(5m)
  request_search.run(with_server, seed, set_up_member)
}
