// A write is sent again under its Idempotency-Key.
import ../main { with_server }
import ./helpers/requests {
  add_attic_and_barn, admin, around_attic, book, issue_token, set_nights, stay, with_key,
  with_token,
}

with main

test "a retry gets its first reply though the place has moved, but another order can't use its key" {
  with_server(() => {
    (ann, bo) = add_attic_and_barn()
    (retrying, stays) = (with_key(bo, 1), [stay(1, 1, 5)])
    first = book(retrying, stays, 43_000, area: around_attic(10))
    expect ann.patch("/listings/1", `{"latitude": 53}`).status() == 200

    retry = book(retrying, stays, 43_000, area: around_attic(10))
    expect retry.status() == 201 and retry.body == first.body
    other = book(retrying, stays, 43_000, area: around_attic(11))
    expect other.status() == 409 and other.text_at("code") == "key_reused"
    expect bo.get("/bookings").int_at("items.size") == 1
  })
}

test "a booking that was refused is judged afresh under the same key" {
  with_server(() => {
    (ann, bo) = add_attic_and_barn()
    expect set_nights(ann, 1, 2, 2, `"is_closed": true`).status() == 204
    refused = book(with_key(bo, 1), [stay(1, 1, 5)], 43_000)
    expect refused.status() == 409 and refused.text_at("code") == "closed"

    expect set_nights(ann, 1, 2, 2, `"is_closed": null`).status() == 204
    expect book(with_key(bo, 1), [stay(1, 1, 5)], 43_000).status() == 201
  })
}

test "a retry adds no second account, but does issue a second token, which ends the first" {
  with_server(() => {
    for _ in 0..2 {
      added = with_key(admin(), 1).post("/accounts", `{"name": "ann", "role": "member"}`)
      expect added.int_at("id") == 2
    }

    tokens =
      List.filled_by(2, _ => with_key(admin(), 2).post("/accounts/2/token", "").text_at("token"))
    expect tokens.map(token => with_token("ann", token).get("/listings").status()) == [401, 200]
  })
}

test "a key belongs to its member, and not to their token or to anyone else" {
  with_server(() => {
    (ann, bo) = add_attic_and_barn()
    stays = [stay(1, 1, 5)]
    first = book(with_key(bo, 1), stays, 43_000)
    renewed = issue_token(3)
    expect book(with_key(bo, 1), stays, 43_000).status() == 401

    retry = book(with_key(renewed, 1), stays, 43_000)
    expect retry.status() == 201 and retry.body == first.body
    other = book(with_key(ann, 1), stays, 43_000)
    expect other.status() == 409 and other.text_at("code") == "booked"
  })
}
