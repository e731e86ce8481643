// These change a secret, and expect an outsider's replies to stay just the same.
import server/scenarios { Reply, TestClient }
import server/two_worlds
import ../main { with_server }
import ./helpers/places { Listing, attic, cabin, lodge }
import ./helpers/requests {
  add_listing, add_member, admin, book, host_cancel, july, post_listing, search, set_nights, stay,
}
import ./helpers/stored { write_directly }

with main

// The replies to each read, and to writes that are refused, for ids up to 4.
fn seen_by(client: TestClient) -> List<Text> {
  var replies: List<Reply> =
    ["/listings", "/bookings", "/cancellations"].map(path => client.get(path))
  for more in ["", "&guests=2", "&amenity=wifi"] { replies.push(search(client, 2, 4, more)) }
  for id in 1..=4 {
    replies += [
      client.get("/listings/{id}"),
      client.get("/listings/{id}/calendar?first_night={july(1)}&last_night={july(9)}"),
      client.get("/listings/{id}/stays"),
      client.get("/bookings/{id}"),
      client.delete("/bookings/{id}"),
      host_cancel(client, id, 2),  // Booking 1's host wouldn't be refused.
      client.patch("/listings/{id}", `{"min_nights": 0}`),
      set_nights(client, id, 2, 1, `"is_closed": true`),
      book(client, [stay(id, 2, 4)], 1),
    ]
  }

  replies.map(reply => "{reply.status()} {reply.body}")
}

test "a host can't tell who booked a stay, for how many, or where its other half is" {
  with_server(() => {
    (ann, bo, cy, di) = (add_member("ann"), add_member("bo"), add_member("cy"), add_member("di"))
    (attic_id, cabin_id, lodge_id) =
      (add_listing(ann, attic), add_listing(di, cabin), add_listing(di, lodge))
    _ = di.patch("/listings/{lodge_id}", `{"cleaning_fee_cents": 0}`)
    expect book(bo, [stay(attic_id, 1, 3), stay(cabin_id, 3, 5)], 46_000).status() == 201
    expect book(cy, [stay(lodge_id, 3, 5)], 20_000).status() == 201
    before = [ann, admin(), bo].map(seen_by)

    // Anyone may see which nights are taken, so these take the same ones, under the same ids.
    expect write_directly(["delete from booking", "select setval('booking_id_seq', 1, false)"])
      == "saved"
    expect book(cy, [stay(attic_id, 1, 3), stay(lodge_id, 3, 5)], 43_000, guests: 1).status() == 201
    expect book(bo, [stay(cabin_id, 3, 5)], 23_000).status() == 201
    expect seen_by(ann) == before[0] and seen_by(admin()) == before[1]
    expect seen_by(bo) != before[2]
  })
}

test "to anyone but its host, an unlisted listing is just like one that doesn't exist" {
  with_server(() => {
    (ann, bo) = (add_member("ann"), add_member("bo"))
    before = [bo, admin(), ann].map(seen_by)
    id = add_listing(ann, attic)
    _ = set_nights(ann, id, 2, 3, `"nightly_cents": 777`)
    expect book(ann, [stay(id, 5, 7)], 23_000).status() == 201
    expect book(ann, [stay(id, 8, 9)], 13_000).int_at("id") == 2
    _ = ann.patch("/listings/{id}", `{"is_listed": false}`)
    expect seen_by(bo) == before[0] and seen_by(admin()) == before[1]
    expect seen_by(ann) != before[2]
  })
}

// This finds each route by itself. It would take minutes over a search's ten inputs, so the test
// above has those. Ids count up, so a new listing's does show that another was added.
test "no other route gives away an unlisted listing" {
  set_time_limit(10m)
  two_worlds.run(
    with_server,
    worlds => {
      (ann, bo) = (add_member("ann"), add_member("bo"))
      hidden = Listing { ..attic, is_listed: false }
      _ = worlds.secretly(owner: ann, outsiders: [bo], () => post_listing(ann, hidden))
    },
    except: ["GET /search", "POST /listings"],
  )
}
