// The database keeps a write's Idempotency-Key for a day, along with its reply. This limits how
// many one member can leave there. Every request passes through it, so a new route is covered too.
import server/http
import server/rate
import ./access { Token }

pub data KeyLimit { per_day: Int }

pub KeyLimit is http.Order<Token> {
  fn answer(
    self,
    edit arrived: http.Arrived<Token>,
    steps: http.OrderSteps<Token>,
  ) -> http.Response {
    arrived.require_path()
    route = arrived.require_route()
    if is_write_with_key(arrived.request()) and arrived.caller() is some(token) {
      rate.enforce(rate.Rate { name: "keys", n: @per_day, per: 24h }, token.owner_id())
    }

    arrived.run(steps, route)
  }
}

fn is_write_with_key(request: http.Request) -> Bool {
  request.method is not "GET" | "HEAD" and request.header("idempotency-key") is not none
}
