// Hosts cancel stays, and their travelers find out.
import json
import server/scenarios { anonymous, day, kill, move_clock, start, wait }
import ../main { with_server }
import ./helpers/places { Listing, attic, cabin, lodge }
import ./helpers/requests {
  add_attic_and_barn, add_booked_attic, add_listing, add_member, admin, book, book_attic_and_barn,
  early_july, host_cancel, is_canceled_by_host, offered, search, set_nights, stay, with_key,
}
import ./helpers/stored { count_bookings_and_stays, count_host_cancellations, write_directly }

with main

test "a stay that its host cancels leaves both lists, and its nights can be booked again" {
  with_server(() => {
    (ann, bo) = add_booked_attic()
    expect host_cancel(ann, 1, 1).status() == 204
    expect ann.get("/listings/1/stays").json_at("items") == "[]"
    expect bo.get("/bookings").json_at("items") == "[]"

    cy = add_member("cy")
    expect early_july(cy, 1, "is_booked") == "false false false false false"
    reply = search(cy, 1, 5)
    expect offered(reply, "kind") == `"exact"` and offered(reply, "total_cents") == "43000"
    booked = book(cy, [stay(1, 1, 5)], 43_000)
    expect booked.status() == 201

    expect host_cancel(ann, 1, 1).status() == 404 and cy.get("/bookings/2").body == booked.body
  })
}

test "only its traveler is told that a host canceled a booking, even after a restart" {
  with_server(() => {
    (ann, bo) = add_booked_attic()
    (cy, missing) = (add_member("cy"), bo.get("/bookings/99"))
    expect host_cancel(ann, 1, 1).status() == 204
    if each(false, true) {
      kill()
      wait(day * 400)
      start([])
    }

    expect host_cancel(ann, 1, 1).status() == 404 and host_cancel(bo, 1, 1).status() == 404
    expect is_canceled_by_host(bo.delete("/bookings/1"))
    expect is_canceled_by_host(bo.get("/bookings/1"))
    expect bo.get("/bookings/99").status() == 404
    for other in [ann, admin(), cy] {
      for reply in [other.get("/bookings/1"), other.delete("/bookings/1")] {
        expect reply.status() == 404 and reply.body == missing.body
      }
    }
  })
}

test "a host who booked their own listing is answered by the route that they canceled with" {
  with_server(() => {
    ann = add_member("ann")
    id = add_listing(ann, attic)
    for night in [1, 2] {
      expect book(ann, [stay(id, night, night + 1)], 13_000).int_at("id") == night
    }

    expect host_cancel(ann, id, 1).status() == 204 and ann.delete("/bookings/2").status() == 204
    expect is_canceled_by_host(ann.get("/bookings/1")) and ann.get("/bookings/2").status() == 404
  })
}

test "a booking that a host canceled doesn't count toward its traveler's 100" {
  with_server(() => {
    (ann, bo) = add_booked_attic()
    expect write_directly([
      """
        insert into booking (traveler_id, guests, check_in, check_out, total_cents)
        select 3, 1, date '2027-03-01' + n, date '2027-03-02' + n, 130 from generate_series(1, 99) n
        """,
      "insert into stay select id, 1, check_in, check_out, 100, 30 from booking where id > 1",
    ]) == "saved"
    expect book(bo, [stay(1, 10, 11)], 13_000).text_at("code") == "too_many_bookings"

    expect host_cancel(ann, 1, 1).status() == 204
    expect book(bo, [stay(1, 10, 11)], 13_000).status() == 201
    expect book(bo, [stay(1, 11, 12)], 13_000).text_at("code") == "too_many_bookings"
  })
}

test "a stay can only be canceled by its listing's host, at that listing" {
  with_server(() => {
    (ann, bo) = add_booked_attic()
    (cy, before) = (add_member("cy"), bo.get("/bookings/1").body)
    (cabin_id, lodge_id) = (add_listing(ann, cabin), add_listing(cy, lodge))
    expect book(bo, [stay(cabin_id, 1, 3), stay(lodge_id, 3, 5)], 46_000).status() == 201

    // Nor are the others told that it has begun.
    move_clock(day * each(0, 123))
    missing = host_cancel(ann, 1, 99)
    for (client, id) in [
      (bo, 1),
      (admin(), 1),
      (cy, 1),
      (ann, cabin_id),
      (cy, lodge_id),
      (ann, 99),
    ] {
      reply = host_cancel(client, id, 1)
      expect reply.status() == 404 and reply.body == missing.body
    }

    expect host_cancel(anonymous(), 1, 1).status() == 401
    expect bo.get("/bookings/1").body == before and count_bookings_and_stays() == (2, 3)
    expect count_host_cancellations() == 0
  })
}

test "a host's cancellation frees the stay's cleaning days, and leaves other bookings alone" {
  with_server(() => {
    (ann, bo) = add_booked_attic()
    (cy, later) = (add_member("cy"), book(bo, [stay(1, 11, 13)], 23_000))
    expect ann.patch("/listings/1", `{"cleaning_days": 2}`).status() == 200
    refused = book(cy, [stay(1, 6, 8)], 23_000)
    expect refused.status() == 409 and refused.text_at("code") == "cleaning"

    expect host_cancel(ann, 1, 1).status() == 204
    expect book(cy, [stay(1, 6, 8)], 23_000).status() == 201
    expect bo.get("/bookings").json_at("items") == "[{later.body}]"
  })
}

test "a host can cancel at an unlisted listing, and its closed nights stay closed" {
  with_server(() => {
    (ann, bo) = add_booked_attic()
    expect set_nights(ann, 1, 2, 2, `"is_closed": true`).status() == 204
    expect ann.patch("/listings/1", `{"is_listed": false}`).status() == 200
    expect host_cancel(ann, 1, 1).status() == 204

    expect ann.patch("/listings/1", `{"is_listed": true}`).status() == 200
    refused = book(bo, [stay(1, 1, 5)], 43_000)
    expect refused.status() == 409 and refused.text_at("code") == "closed"
    expect book(bo, [stay(1, 3, 5)], 23_000).status() == 201
  })
}

test "a host can cancel through the check-in day in UTC, and no later" {
  with_server(() => {
    (ann, bo) = add_booked_attic()
    before = bo.get("/bookings/1").body
    move_clock(day * 122 + 14h + 55m)  // to just before the end of July 1
    if each(true, false) {
      expect host_cancel(ann, 1, 1).status() == 204
    } else {
      move_clock(5m)
      refused = host_cancel(ann, 1, 1)
      expect refused.status() == 409 and refused.text_at("code") == "has_begun"
      expect bo.get("/bookings/1").body == before and count_host_cancellations() == 0
    }
  })
}

test "either host of a split stay cancels both halves" {
  with_server(() => {
    (ann, bo) = add_attic_and_barn()
    cy = add_member("cy")
    expect book_attic_and_barn(with_key(cy, 1)).status() == 201
    reply = if each(true, false) { host_cancel(ann, 1, 1) } else { host_cancel(bo, 2, 1) }
    expect reply.status() == 204 and is_canceled_by_host(cy.get("/bookings/1"))

    retry = book_attic_and_barn(with_key(cy, 1))
    expect retry.status() == 409 and retry.text_at("code") == "already_done"
    expect count_bookings_and_stays() == (0, 0)
    expect book_attic_and_barn(cy).status() == 201
  })
}

test "once a split stay has begun, it's too late for its second host, as it is for its traveler" {
  with_server(() => {
    (ann, bo) = add_attic_and_barn()
    cy = add_member("cy")
    booked = book_attic_and_barn(cy)
    move_clock(day * 31)  // to April 1, five days before the move to Barn
    for reply in [host_cancel(ann, 1, 1), host_cancel(bo, 2, 1), cy.delete("/bookings/1")] {
      expect reply.status() == 409 and reply.text_at("code") == "has_begun"
    }

    expect cy.get("/bookings/1").body == booked.body
  })
}

test "a booking that its traveler canceled isn't found, by them or by its host" {
  with_server(() => {
    (ann, bo) = add_booked_attic()
    expect bo.delete("/bookings/1").status() == 204
    expect host_cancel(ann, 1, 1).status() == 404
    expect bo.get("/bookings/1").status() == 404 and bo.delete("/bookings/1").status() == 404
  })
}

test "a booking that a host canceled is listed for its traveler alone, with its dates and places" {
  with_server(() => {
    (ann, bo) = add_attic_and_barn()
    cy = add_member("cy")
    expect book_attic_and_barn(cy).status() == 201
    expect book(cy, [stay(1, 1, 5)], 43_000).status() == 201
    expect cy.delete("/bookings/2").status() == 204
    expect bo.patch("/listings/2", `{"name": "Byre", "is_listed": false}`).status() == 200
    expect host_cancel(bo, 2, 1).status() == 204
    if each(false, true) {
      kill()
      start([])
    }

    expect cy.get("/cancellations").json_at("items")
      == `[{"id":1,"check_in":"2027-03-31","check_out":"2027-04-10","places":["Attic","Barn"]}]`
    for other in [ann, bo, admin(), add_member("di")] {
      expect other.get("/cancellations").body == `{"items":[]}`
    }

    expect is_canceled_by_host(cy.get("/bookings/1"))
  })
}

test "a host who cancels while paging through their stays misses none" {
  with_server(() => {
    (ann, bo) = add_attic_and_barn()
    for check_in in [21, 1, 11] {
      expect book(bo, [stay(1, check_in, check_in + 4)], 43_000).status() == 201
    }

    first = ann.get("/listings/1/stays?limit=2")
    expect first.int_at("items.size") == 2
    expect first.int_at("items.0.booking_id") == 2 and first.int_at("items.1.booking_id") == 3

    expect host_cancel(ann, 1, 3).status() == 204
    second = ann.get("/listings/1/stays?limit=2&after={first.text_at("next")}")
    expect second.int_at("items.size") == 1 and second.int_at("items.0.booking_id") == 1
    expect not second.body.contains(`"next"`)

    expect host_cancel(ann, 1, 1).status() == 204
    canceled = bo.get("/cancellations")
    expect canceled.int_at("items.size") == 2
    expect canceled.int_at("items.0.id") == 1 and canceled.int_at("items.1.id") == 3
  })
}

test "a cancellation has its places in the trip's order, whatever their names" {
  with_server(() => {
    ann = add_member("ann")
    (first, second) = each(("NULL", `A "b", {c} \`), ("Twin", "Twin"))
    later = add_listing(ann, Listing { ..attic, name: second })
    earlier = add_listing(ann, Listing { ..attic, name: first })
    expect book(ann, [stay(earlier, 1, 3), stay(later, 3, 5)], 46_000).status() == 201
    expect host_cancel(ann, later, 1).status() == 204
    expect ann.get("/cancellations").json_at("items.0.places") == json.encode([first, second])
  })
}
