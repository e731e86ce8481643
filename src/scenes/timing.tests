// Makes requests overlap.
import tasks
import server/scenarios { Reply, TestClient, set_peer, wait }

// Sends two requests to a server whose database is slow. The test runs again for each head start,
// so the second request begins during each of the first one's statements.
pub fn race(send: concurrent fn(Int) -> Reply) -> List<Reply> {
  head_start = 50ms * each(0..=24)
  set_peer("sql", :slow(50ms))
  replies = tasks.map_index(2, i => {
    wait(head_start * i)
    send(i)
  })

  set_peer("sql", :ok)
  replies
}

// Sends a request to a server whose database is slow, and does `meanwhile`. The test runs again
// for each head start, so that begins during each of the request's statements.
pub fn interrupt(send: concurrent fn() -> Reply, meanwhile: fn()) -> Reply {
  head_start = 50ms * each(0..=30)
  set_peer("sql", :slow(50ms))
  (_, reply) = tasks.all(
    () => {
      wait(head_start)
      meanwhile()
    },
    () => {
      wait(300ms)  // so that `meanwhile` can also be first
      send()
    },
  )
  set_peer("sql", :ok)
  reply
}

// Sends the request's headers, does `meanwhile`, and then sends the rest of its body. The library
// treats a request differently once it has waited for 3 seconds, so the test runs both ways.
pub fn hold(client: TestClient, method: Str, path: Str, body: Str, meanwhile: fn()) -> Reply {
  held_for = each(1s, 10s)
  (_, reply) = tasks.all(
    () => {
      wait(100ms)
      meanwhile()
    },
    () => client.with_slow_body(held_for).call(method, path, body),
  )
  reply
}
