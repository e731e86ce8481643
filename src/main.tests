// These tests run the real server beside an empty database, on a simulated network and clock.
import sql
import tasks
import server/access_test { Customer }
import server/request_search
import server/scenarios { Reply, TestClient, anonymous, becomes_true, set_peer, wait }
import server/test_db
import server/two_worlds
import ./comparison
import ./scenes/helpers/places { Listing, attic, cabin, lodge }
import ./scenes/helpers/requests {
  add_listing, add_member, admin, book, call_off, july, post_listing, search, set_nights, stay,
  with_key,
}
import ./scenes/helpers/stored {
  copy_listing, count_bookings_and_stays, database_accepts, write_directly,
}
import ./scenes/helpers/writes { Write }

with main

// ## Against a plain service

test "each reply is the one that a plain service gives" (season: comparison.Season, seed: u64) {
  set_time_limit(5m)
  with_server(
    () => _ = comparison.run(add_member("ann"), add_member("bo"), season, seed, steps: 80)
  )
}

test "a long comparison meets every kind of offer, and of answer to a booking" {
  set_time_limit(5m)
  with_server(() => {
    seen = comparison.run(add_member("ann"), add_member("bo"), :last_on_sale, seed: 1, steps: 1000)
    expected = """
      exact shifted split shifted_split accepted_1 accepted_2 not_on_sale not_found unsuitable booked
      cleaning closed no_arrival too_short not_consecutive same_listing too_far price_changed
      outside_area call_off_204 call_off_404
      """
    for outcome in expected.words() { expect seen.has(outcome) }
  })
}

// ## One member's share

// Some members each send several searches at once, which take seconds to load from a slow database.
// Just after, another member searches an empty area. Everyone has to be answered.
fn expect_quick_search_to_finish_first(busy_members: Int, searches_each: Int) {
  (crowd, bo) = (List.filled_by(busy_members, _ => add_member("ann")), add_member("bo"))
  copy_listing(add_listing(bo, attic), 4000)
  set_peer("sql", :slow(50ms))
  (quick_end, slow_ends) = tasks.all(
    () => {
      wait(500ms)
      reply = bo.get("/search?latitude=0&longitude=0&check_in={july(1)}&check_out={july(3)}")
      expect reply.int_at("offers.size") == 0
      Clock.monotonic()
    },
    () => tasks.map_index(busy_members * searches_each, i => {
      expect search(crowd[i % busy_members], 1, 3).int_at("offers.size") == 20
      Clock.monotonic()
    }),
  )
  expect slow_ends.all(slow_end => quick_end < slow_end)
}

test "one member's slow searches don't hold up another's" {
  with_server(() => expect_quick_search_to_finish_first(busy_members: 1, searches_each: 6))
}

test "however many searches two members send, a third has a turn at once" {
  set_time_limit(5m)
  searches_each = each(1, 2, 3, 6, 10)
  with_server(() => expect_quick_search_to_finish_first(busy_members: 2, searches_each))
}

test "a search that has waited 15 seconds for a turn is told that the server is busy" {
  with_server(() => {
    ann = add_member("ann")
    _ = add_listing(ann, attic)
    set_peer("sql", :slow(500ms))
    began = Clock.monotonic()
    ends = tasks.map_index(20, _ => (search(ann, 1, 3), Clock.monotonic() - began))
    refused = ends.filter(((reply, _)) => reply.status() != 200)
    expect 0 < refused.size < 20
    for (reply, took) in refused {
      expect reply.status() == 429 and reply.text_at("code") == "busy" and took >= 15s
    }
  })
}

test "a search that runs out of time after it gets its turn is told that the server is busy" {
  with_server(() => {
    ann = add_member("ann")
    copy_listing(add_listing(ann, attic), 9000)
    set_peer("sql", :slow(400ms))
    began = Clock.monotonic()
    reply = search(ann, 1, 3)
    expect reply.status() == 429 and reply.text_at("code") == "busy"
    expect Clock.monotonic() - began >= 29s
  })
}

const three_keys_a_day: Str = "KEYS_PER_DAY=3"

// The library keeps each key there, with its reply.
fn count_kept_replies() -> Int { test_db.rows("select key from acted_once").size }

test "a member can't fill the database by repeating an empty change under new keys" {
  with_settings([three_keys_a_day], () => {
    ann = add_member("ann")
    id = add_listing(ann, attic)
    for key in 0..10 { _ = with_key(ann, key).patch("/listings/{id}", `{}`) }
    expect count_kept_replies() == 3
  })
}

type MemberWrite = Write where not it.needs_staff

// Sends the write under the key `n`, which is also the night in July that it's about.
fn send_with_key(write: Write, client: TestClient, n: Int) -> Reply {
  write.send(with_key(client, n), n, () => book(client, [stay(1, n, n + 1)], 13_000).int_at("id"))
}

test "any writes that a member sends at once keep only their day's keys" (
  writes: [MemberWrite; 5],
) {
  set_time_limit(5m)
  with_settings([three_keys_a_day], () => {
    ann = add_member("ann")
    _ = add_listing(ann, attic)
    statuses = tasks.map_index(5, i => send_with_key(writes[i], ann, i + 1).status())
    expect statuses.count(status => status < 300) == 3
      and statuses.count(status => status == 429) == 2
    expect count_kept_replies() == 3
  })
}

test "running out of keys stops only that member's writes that have one, and only for a day" {
  with_settings([three_keys_a_day], () => {
    (ann, bo) = (add_member("ann"), add_member("bo"))
    id = add_listing(ann, attic)
    expect [1, 2, 3, 4].map(n => send_with_key(:book, ann, n).status()) == [201, 201, 201, 429]
    expect with_key(ann, 4).get("/bookings").int_at("items.size") == 3
    expect book(ann, [stay(id, 4, 5)], 13_000).status() == 201
    expect send_with_key(:book, bo, 5).status() == 201
    expect send_with_key(:book, anonymous(), 6).status() == 401

    wait(25h)
    expect send_with_key(:book, ann, 6).status() == 201
    expect becomes_true(2h, () => count_kept_replies() == 1)
  })
}

// ## The database's own rules

test "the database itself refuses a shared night, a lost cleaning day, half a trip or a wrong total" {
  with_server(() => {
    ann = add_member("ann")
    id = add_listing(ann, attic)
    expect database_accepts(10) and not database_accepts(10)

    _ = ann.patch("/listings/{id}", `{"cleaning_days": 1}`)
    expect not database_accepts(9) and not database_accepts(11)
    expect not database_accepts(12, booked_nights: 2) and not database_accepts(12, total_cents: 100)
    expect database_accepts(8) and database_accepts(12)
  })
}

test "the database itself refuses to remove or change one half of a saved split stay" {
  with_server(() => {
    ann = add_member("ann")
    (attic_id, cabin_id, lodge_id) =
      (add_listing(ann, attic), add_listing(ann, cabin), add_listing(ann, lodge))
    booked = book(ann, [stay(attic_id, 1, 3), stay(cabin_id, 3, 5)], 46_000)
    for (half, check_in) in [(attic_id, july(1)), (cabin_id, july(3))] {
      changes: List<List<sql.Statement>> = [
        ["delete from stay where listing_id = {half}"],
        ["delete from stay"],
        ["update stay set check_in = check_in + 1 where listing_id = {half}"],
        ["update stay set check_out = check_out + 1 where listing_id = {half}"],
        ["update stay set cleaning_fee_cents = 0 where listing_id = {half}"],
        ["insert into stay select id, {lodge_id}, check_in, check_in + 1, 0, 0 from booking"],
        // After each of these, the booking would still add up.
        ["update stay set listing_id = {lodge_id} where listing_id = {half}"],
        ["update stay set name = 'Shed' where listing_id = {half}"],
        ["update stay set latitude = 48, longitude = 6 where listing_id = {half}"],
        ["update stay set max_guests = 1, amenities = array['pool'] where listing_id = {half}"],
        ["update booking set guests = 9"],
        [
          "delete from stay where listing_id = {half}",
          """
            update booking set total_cents = 23000,
              check_in = (select check_in from stay), check_out = (select check_out from stay)
            """,
        ],
        [
          "delete from stay where listing_id = {half}",
          """
            insert into stay
            select id, {lodge_id}, {check_in}::date, {check_in}::date + 2, 20000, 3000 from booking
            """,
        ],
      ]
      for change in changes {
        expect write_directly(change).starts_with("it broke the rule")
      }
    }

    expect ann.get("/bookings/{booked.int_at("id")}").body == booked.body
    expect write_directly(["delete from booking"]) == "saved"
    expect count_bookings_and_stays() == (0, 0)
  })
}

test "the database itself refuses new halves that have a gap or an overlap" {
  with_server(() => {
    ann = add_member("ann")
    (attic_id, cabin_id) = (add_listing(ann, attic), add_listing(ann, cabin))
    for gap in [1, -1, 0] {
      outcome = write_directly([
        """
          insert into booking (traveler_id, guests, check_in, check_out, total_cents)
          values (1, 1, '2027-07-01', '2027-07-05', 260)
          """,
        "insert into stay select id, {attic_id}, check_in, check_in + 2, 100, 30 from booking",
        "insert into stay select id, {cabin_id}, check_in + {2 + gap}::int, check_out, 100, 30 from booking",
      ])
      expect outcome == if gap == 0 { "saved" } else { "it broke the rule booking_is_whole" }
    }
  })
}

// ## What's private
// These change a secret, and expect an outsider's replies to stay just the same.

// The replies to each read, and to writes that are refused, for ids up to 4.
fn seen_by(client: TestClient) -> List<Text> {
  var replies: List<Reply> =
    ["/listings", "/bookings", "/cancellations"].map(path => client.get(path))
  for more in ["", "&guests=2", "&amenity=wifi"] { replies.push(search(client, 2, 4, more)) }
  for id in 1..=4 {
    replies += [
      client.get("/listings/{id}"),
      client.get("/listings/{id}/calendar?first_night={july(1)}&last_night={july(9)}"),
      client.get("/listings/{id}/stays"),
      client.get("/bookings/{id}"),
      client.delete("/bookings/{id}"),
      call_off(client, id, 2),  // Booking 1's host wouldn't be refused.
      client.patch("/listings/{id}", `{"min_nights": 0}`),
      set_nights(client, id, 2, 1, `"is_closed": true`),
      book(client, [stay(id, 2, 4)], 1),
    ]
  }

  replies.map(reply => "{reply.status()} {reply.body}")
}

test "a host can't tell who booked a stay, for how many, or where its other half is" {
  with_server(() => {
    (ann, bo, cy, di) = (add_member("ann"), add_member("bo"), add_member("cy"), add_member("di"))
    (attic_id, cabin_id, lodge_id) =
      (add_listing(ann, attic), add_listing(di, cabin), add_listing(di, lodge))
    _ = di.patch("/listings/{lodge_id}", `{"cleaning_fee_cents": 0}`)
    expect book(bo, [stay(attic_id, 1, 3), stay(cabin_id, 3, 5)], 46_000).status() == 201
    expect book(cy, [stay(lodge_id, 3, 5)], 20_000).status() == 201
    before = [ann, admin(), bo].map(seen_by)

    // Anyone may see which nights are taken, so these take the same ones, under the same ids.
    expect write_directly(["delete from booking", "select setval('booking_id_seq', 1, false)"])
      == "saved"
    expect book(cy, [stay(attic_id, 1, 3), stay(lodge_id, 3, 5)], 43_000, guests: 1).status() == 201
    expect book(bo, [stay(cabin_id, 3, 5)], 23_000).status() == 201
    expect seen_by(ann) == before[0] and seen_by(admin()) == before[1]
    expect seen_by(bo) != before[2]
  })
}

test "to anyone but its host, an unlisted listing is just like one that doesn't exist" {
  with_server(() => {
    (ann, bo) = (add_member("ann"), add_member("bo"))
    before = [bo, admin(), ann].map(seen_by)
    id = add_listing(ann, attic)
    _ = set_nights(ann, id, 2, 3, `"nightly_cents": 777`)
    expect book(ann, [stay(id, 5, 7)], 23_000).status() == 201
    expect book(ann, [stay(id, 8, 9)], 13_000).int_at("id") == 2
    _ = ann.patch("/listings/{id}", `{"is_listed": false}`)
    expect seen_by(bo) == before[0] and seen_by(admin()) == before[1]
    expect seen_by(ann) != before[2]
  })
}

// This finds each route by itself. It would take minutes over a search's ten inputs, so the test
// above has those. Ids count up, so a new listing's does show that another was added.
test "no other route gives away an unlisted listing" {
  set_time_limit(10m)
  two_worlds.run(
    with_server,
    worlds => {
      (ann, bo) = (add_member("ann"), add_member("bo"))
      hidden = Listing { ..attic, is_listed: false }
      _ = worlds.secretly(owner: ann, outsiders: [bo], () => post_listing(ann, hidden))
    },
    except: ["GET /search", "POST /listings"],
  )
}

// ## Every route

fn set_up_member(name: Str) -> Customer {
  member = add_member(name)
  ids = List.filled_by(2, _ => add_listing(member, Listing { ..attic, name }))

  // The access test would take a number for an id if it were the same as one.
  _ = set_nights(member, ids[0], 20, 21, `"min_nights": 77`)
  _ = member.get("/listings/{ids[0]}/calendar?first_night={july(1)}&last_night={july(2)}")
  _ = book(member, [stay(ids[0], 1, 3), stay(ids[1], 3, 5)], 46_000)
  _ = book(member, [stay(ids[0], 7, 9)], 23_000)
  _ = search(member, 10, 12)
  for _ in 0..2 {
    _ = call_off(member, ids[1], book(member, [stay(ids[1], 7, 9)], 23_000).int_at("id"))
  }

  for path in ["/listings", "/bookings", "/cancellations", "/listings/{ids[0]}/stays"] {
    _ = member.get("{path}?after={member.get("{path}?limit=1").text_at("next")}")
  }

  Customer { people: [member] }
}

// This finds each route by itself, and fails if one member can see or change another's data.
test "each route keeps members apart" {
  set_time_limit(5m)
  access_test.run(with_server, set_up_member, [
    :shared("GET /listings/:id"),
    :shared("GET /listings/:id/calendar"),
    :shared("GET /search"),
    :shared_input("POST /bookings", "listing_id"),
    :untested("/accounts/*"),  // Only staff can call these.
  ])
}

test "no sequence of requests breaks a rule or gets a 500" (seed: request_search.Seed) {
  set_time_limit(5m)
  request_search.run(with_server, seed, set_up_member)
}
