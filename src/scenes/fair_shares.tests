// No member can take every turn to search, or fill the database with keys.
import tasks
import server/scenarios { Reply, TestClient, anonymous, becomes_true, set_peer, wait }
import server/test_db
import ../main { with_server, with_settings }
import ./helpers/places { attic }
import ./helpers/requests { add_listing, add_member, book, july, search, stay, with_key }
import ./helpers/stored { copy_listing }
import ./helpers/writes { Write }

with main

// Some members each send several searches at once, which take seconds to load from a slow database.
// Just after, another member searches an empty area. Everyone has to be answered.
fn expect_quick_search_to_finish_first(busy_members: Int, searches_each: Int) {
  (crowd, bo) = (List.filled_by(busy_members, _ => add_member("ann")), add_member("bo"))
  copy_listing(add_listing(bo, attic), 4000)
  set_peer("sql", :slow(50ms))
  (quick_end, slow_ends) = tasks.all(
    () => {
      wait(500ms)
      reply = bo.get("/search?latitude=0&longitude=0&check_in={july(1)}&check_out={july(3)}")
      expect reply.int_at("offers.size") == 0
      Clock.monotonic()
    },
    () => tasks.map_index(busy_members * searches_each, i => {
      expect search(crowd[i % busy_members], 1, 3).int_at("offers.size") == 20
      Clock.monotonic()
    }),
  )
  expect slow_ends.all(slow_end => quick_end < slow_end)
}

test "one member's slow searches don't hold up another's" {
  with_server(() => expect_quick_search_to_finish_first(busy_members: 1, searches_each: 6))
}

test "however many searches two members send, a third has a turn at once" {
  set_time_limit(5m)
  searches_each = each(1, 2, 3, 6, 10)
  with_server(() => expect_quick_search_to_finish_first(busy_members: 2, searches_each))
}

test "a search that has waited 15 seconds for a turn is told that the server is busy" {
  with_server(() => {
    ann = add_member("ann")
    _ = add_listing(ann, attic)
    set_peer("sql", :slow(500ms))
    began = Clock.monotonic()
    ends = tasks.map_index(20, _ => (search(ann, 1, 3), Clock.monotonic() - began))
    refused = ends.filter(((reply, _)) => reply.status() != 200)
    expect 0 < refused.size < 20
    for (reply, took) in refused {
      expect reply.status() == 429 and reply.text_at("code") == "busy" and took >= 15s
    }
  })
}

test "a search that runs out of time after it gets its turn is told that the server is busy" {
  with_server(() => {
    ann = add_member("ann")
    copy_listing(add_listing(ann, attic), 9000)
    set_peer("sql", :slow(400ms))
    began = Clock.monotonic()
    reply = search(ann, 1, 3)
    expect reply.status() == 429 and reply.text_at("code") == "busy"
    expect Clock.monotonic() - began >= 29s
  })
}

const three_keys_a_day: Str = "KEYS_PER_DAY=3"

// The library keeps each key there, with its reply.
fn count_kept_replies() -> Int { test_db.rows("select key from acted_once").size }

test "a member can't fill the database by repeating an empty change under new keys" {
  with_settings([three_keys_a_day], () => {
    ann = add_member("ann")
    id = add_listing(ann, attic)
    for key in 0..10 { _ = with_key(ann, key).patch("/listings/{id}", `{}`) }
    expect count_kept_replies() == 3
  })
}

type MemberWrite = Write where not it.needs_staff

// Sends the write under the key `n`, which is also the night in July that it's about.
fn send_with_key(write: Write, client: TestClient, n: Int) -> Reply {
  write.send(with_key(client, n), n, () => book(client, [stay(1, n, n + 1)], 13_000).int_at("id"))
}

test "any writes that a member sends at once keep only their day's keys" (
  writes: [MemberWrite; 5],
) {
  set_time_limit(5m)
  with_settings([three_keys_a_day], () => {
    ann = add_member("ann")
    _ = add_listing(ann, attic)
    statuses = tasks.map_index(5, i => send_with_key(writes[i], ann, i + 1).status())
    expect statuses.count(status => status < 300) == 3
      and statuses.count(status => status == 429) == 2
    expect count_kept_replies() == 3
  })
}

test "running out of keys stops only that member's writes that have one, and only for a day" {
  with_settings([three_keys_a_day], () => {
    (ann, bo) = (add_member("ann"), add_member("bo"))
    id = add_listing(ann, attic)
    expect [1, 2, 3, 4].map(n => send_with_key(:book, ann, n).status()) == [201, 201, 201, 429]
    expect with_key(ann, 4).get("/bookings").int_at("items.size") == 3
    expect book(ann, [stay(id, 4, 5)], 13_000).status() == 201
    expect send_with_key(:book, bo, 5).status() == 201
    expect send_with_key(:book, anonymous(), 6).status() == 401

    wait(25h)
    expect send_with_key(:book, ann, 6).status() == 201
    expect becomes_true(2h, () => count_kept_replies() == 1)
  })
}
