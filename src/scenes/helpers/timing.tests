// Makes requests overlap.
import tasks
import server/scenarios { Reply, TestClient, set_peer, wait }

// Runs both against a server whose database is slow, and returns their results. The test runs
// again for each delay, so `second` begins during each of `first`'s statements, and just before
// them.
pub fn race<A: Owned, B: Owned>(
  first: concurrent fn() -> A,
  second: concurrent fn() -> B,
) -> (A, B) {
  delay = 50ms * each(0..=30)
  set_peer("sql", :slow(50ms))
  results = tasks.all(
    () => {
      wait(300ms)
      first()
    },
    () => {
      wait(delay)
      second()
    },
  )
  set_peer("sql", :ok)
  results
}

// This also has `first` begin during each of `second`'s statements.
pub fn race_both_ways(
  first: concurrent fn() -> Reply,
  second: concurrent fn() -> Reply,
) -> (Reply, Reply) {
  if each(true, false) { return race(first, second) }
  (second_reply, first_reply) = race(second, first)
  (first_reply, second_reply)
}

// Sends the request's headers, does `meanwhile`, and then sends the rest of its body. The library
// treats a request differently once it has waited for 3 seconds, so the test runs both ways.
pub fn hold(client: TestClient, method: Str, path: Str, body: Str, meanwhile: fn()) -> Reply {
  held_for = each(1s, 10s)
  (_, reply) = tasks.all(
    () => {
      wait(100ms)
      meanwhile()
    },
    () => client.with_slow_body(held_for).call(method, path, body),
  )
  reply
}
