// A request to each route that writes, for the scenes that have to hold for all of them.
import server/scenarios { Reply, TestClient }
import ./places { barn }
import ./requests { book, host_cancel, post_listing, set_nights, stay }

pub table Write   | needs_staff: Bool {
  add_account     | true
  replace_token   | true
  add_listing     | false
  change_listing  | false
  change_calendar | false
  book            | false
  traveler_cancel | false
  host_cancel     | false
}

pub const new_staff: Str = `{"name": "eve", "role": "staff"}`

// The client has to be the host of Attic, as listing 1, where this night of July is free. If the
// write cancels a booking, it calls `booking` for the id of one that the client has there.
pub fn Write.send(self, client: TestClient, night: Int, booking: fn() -> Int) -> Reply {
  match self {
    :add_account => client.post("/accounts", new_staff)
    :replace_token => client.post("/accounts/2/token", "")
    :add_listing => post_listing(client, barn)
    :change_listing => client.patch("/listings/1", `{"name": "Loft"}`)
    :change_calendar => set_nights(client, 1, night, night, `"is_closed": true`)
    :book => book(client, [stay(1, night, night + 1)], 13_000)
    :traveler_cancel => client.delete("/bookings/{booking()}")
    :host_cancel => host_cancel(client, 1, booking())
  }
}
