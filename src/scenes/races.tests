// Bookings and cancellations meet each other, a host's change or a fault.
import tasks
import server/scenarios { Reply, TestClient }
import ../main { with_server }
import ./helpers/places { Listing, attic, barn, barn_place, cabin, lodge }
import ./helpers/requests {
  add_attic_and_barn, add_listing, add_member, around_attic, book, book_attic_and_barn, early_july,
  host_cancel, is_canceled_by_host, post_listing, set_nights, stay, with_key,
}
import ./helpers/stored {
  copy_listing, count_bookings_and_stays, count_host_cancellations, write_directly,
}
import ./helpers/timing { race, race_both_ways }

with main

// ## Races and faults

test "when two split stays want the same half, the loser holds nothing" {
  set_time_limit(5m)
  with_server(() => {
    (ann, bo) = (add_member("ann"), add_member("bo"))
    for listing in [attic, cabin, lodge] { _ = add_listing(ann, listing) }
    (first, second) = race(
      () => book(ann, [stay(1, 1, 3), stay(3, 3, 5)], 46_000).status(),
      () => book(bo, [stay(2, 1, 3), stay(3, 3, 5)], 46_000).status(),
    )
    expect [first, second].sorted() == [201, 409]
    for (id, status) in [(1, first), (2, second)] {
      expect early_july(ann, id, "is_booked").contains("true") == (status == 201)
    }
  })
}

test "two bookings at once can't squeeze out a cleaning day" {
  set_time_limit(5m)
  with_server(() => {
    (ann, bo) = (add_member("ann"), add_member("bo"))
    id = add_listing(ann, Listing { ..attic, cleaning_days: 1 })
    (first, second) = race(
      () => book(ann, [stay(id, 1, 3)], 23_000).status(),
      () => book(bo, [stay(id, 3, 5)], 23_000).status(),
    )
    expect [first, second].sorted() == [201, 409]
  })
}

test "two requests at once can't both take the last place in a quota" {
  set_time_limit(5m)
  with_server(() => {
    ann = add_member("ann")
    id = add_listing(ann, attic)
    copy_listing(id, 998)

    // The first of these ends today, so 99 are upcoming.
    expect write_directly([
      """
        insert into booking (traveler_id, guests, check_in, check_out, total_cents)
        select 2, 1, date '2027-02-28' + n, date '2027-03-01' + n, 130 from generate_series(0, 99) n
        """,
      "insert into stay select id, {id}, check_in, check_out, 100, 30 from booking",
    ]) == "saved"

    code = each("too_many_listings", "too_many_bookings")
    (first, second) = if code == "too_many_listings" {
      race(() => post_listing(ann, barn), () => post_listing(ann, barn))
    } else {
      race(
        () => book(ann, [stay(2, 1, 3), stay(4, 3, 5)], 46_000),
        () => book(ann, [stay(3, 1, 3), stay(5, 3, 5)], 46_000),
      )
    }

    replies = [first, second]
    expect replies.count(reply => reply.status() == 201) == 1
    expect replies.all(reply => reply.status() == 201 or reply.text_at("code") == code)
  })
}

test "a retry that overlaps its first try books once, and gets the same reply" {
  set_time_limit(5m)
  with_server(() => {
    ann = add_member("ann")
    stays = [stay(add_listing(ann, attic), 1, 3), stay(add_listing(ann, cabin), 3, 5)]
    retrying = with_key(ann, 1)
    (first, retry) = race(() => book(retrying, stays, 46_000), () => book(retrying, stays, 46_000))
    expect first.status() == 201 and retry.body == first.body
    expect count_bookings_and_stays() == (1, 2)
  })
}

test "whatever fails, a split stay has both halves or neither, and a retry books it once" {
  set_time_limit(5m)
  with_server(() => {
    ann = add_member("ann")
    stays = [stay(add_listing(ann, attic), 1, 3), stay(add_listing(ann, cabin), 3, 5)]
    retrying = ann.with_header("idempotency-key", "k")
    first_try = simulate(() => book(retrying, stays, 46_000))
    saved = count_bookings_and_stays()
    expect saved == (1, 2) or (saved == (0, 0) and first_try.end is not :status(201))

    expect book(retrying, stays, 46_000).status() == 201
    expect count_bookings_and_stays() == (1, 2)
  })
}

test "whatever fails, canceling frees both halves or neither" {
  set_time_limit(5m)
  with_server(() => {
    ann = add_member("ann")
    stays = [stay(add_listing(ann, attic), 1, 3), stay(add_listing(ann, cabin), 3, 5)]
    id = book(ann, stays, 46_000).int_at("id")
    reply = simulate(() => ann.delete("/bookings/{id}"))
    left = count_bookings_and_stays()
    expect left == (0, 0) or (left == (1, 2) and reply.end is not :status(204))
  })
}

test "whatever fails, a host cancels both halves and the traveler is told, or nothing changes" {
  set_time_limit(5m)
  with_server(() => {
    (ann, _) = add_attic_and_barn()
    cy = add_member("cy")
    booked = book_attic_and_barn(cy)
    first_try = simulate(() => host_cancel(with_key(ann, 1), 1, 1))
    seen = cy.get("/bookings/1")
    if is_canceled_by_host(seen) {
      expect count_bookings_and_stays() == (0, 0)
    } else {
      expect first_try.end is not :status(204)
      expect seen.body == booked.body and count_host_cancellations() == 0
    }

    expect host_cancel(with_key(ann, 1), 1, 1).status() == 204
    expect is_canceled_by_host(cy.get("/bookings/1")) and count_bookings_and_stays() == (0, 0)
  })
}

test "of two who cancel a split stay at once, one succeeds, and the traveler is told if a host did" {
  set_time_limit(5m)
  with_server(() => {
    (ann, bo) = add_attic_and_barn()
    cy = add_member("cy")
    expect book_attic_and_barn(cy).status() == 201
    traveler_at: Int? = each(none, some(0), some(1))
    (first, second) = race(
      () => if traveler_at == 0 { cy.delete("/bookings/1") } else { host_cancel(ann, 1, 1) },
      () => if traveler_at == 1 { cy.delete("/bookings/1") } else { host_cancel(bo, 2, 1) },
    )

    statuses = [first.status(), second.status()]
    if statuses.find(204) == traveler_at {
      expect statuses.sorted() == [204, 404] and cy.get("/bookings/1").status() == 404
    } else {
      expect statuses.sorted() == [204, if traveler_at is none { 404 } else { 410 }]
      expect is_canceled_by_host(cy.get("/bookings/1"))
    }

    expect count_bookings_and_stays() == (0, 0)
  })
}

test "a traveler who looks while a host cancels sees the whole booking, or why it's gone" {
  set_time_limit(5m)
  with_server(() => {
    (ann, _) = add_attic_and_barn()
    cy = add_member("cy")
    booked = book_attic_and_barn(cy)
    (seen, canceled) = race_both_ways(() => cy.get("/bookings/1"), () => host_cancel(ann, 1, 1))
    expect canceled.status() == 204
    expect seen.body == booked.body or is_canceled_by_host(seen)
  })
}

test "a booking that races its host's changes has the agreed total, and no change is lost" {
  set_time_limit(5m)
  with_server(() => {
    (ann, bo) = (add_member("ann"), add_member("bo"))
    (attic_id, cabin_id) = (add_listing(ann, attic), add_listing(ann, cabin))
    replies = simulate(only: [], () => tasks.map_index(3, i => match i {
      0 => book(bo, [stay(attic_id, 1, 3), stay(cabin_id, 3, 5)], 46_000)
      1 => set_nights(ann, cabin_id, 4, 5, `"nightly_cents": 500`)
      else => set_nights(ann, cabin_id, 5, 5, `"is_closed": true`)
    }))

    expect replies[1].status() == 204 and replies[2].status() == 204
    expect early_july(bo, cabin_id, "nightly_cents") == "10000 10000 10000 500 500"
    expect early_july(bo, cabin_id, "is_closed") == "false false false false true"
    if replies[0].status() == 201 {
      expect bo.get("/bookings").int_at("items.0.total_cents") == 46_000
    } else {
      expect replies[0].text_at("code") == "price_changed" and count_bookings_and_stays() == (0, 0)
    }
  })
}

// Books Attic and Barn while Barn's host sends this change. Either request may have the head start.
// Returns the booking's reply.
fn book_while_barn_changes(change: Str) -> Reply {
  (_, bo) = add_attic_and_barn()
  cy = add_member("cy")
  (booked, changed) =
    race_both_ways(() => book_attic_and_barn(cy), () => bo.patch("/listings/2", change))
  expect changed.status() == 200
  if booked.status() == 201 {
    expect cy.get("/bookings").json_at("items") == "[{booked.body}]"
  }

  booked
}

test "a booking that races the loss of an amenity or a bed has the place as it was, or is refused" {
  set_time_limit(5m)
  with_server(() => {
    booked = book_while_barn_changes(each(`{"amenities": []}`, `{"max_guests": 1}`))
    if booked.status() == 201 {
      expect booked.json_at("stays.1.place") == barn_place
    } else {
      expect booked.text_at("code") == "unsuitable" and count_bookings_and_stays() == (0, 0)
    }
  })
}

test "a booking that races a change which still suits it has all of that change or none" {
  set_time_limit(5m)
  with_server(() => {
    changed =
      `{"name":"Byre","latitude":43.01,"longitude":5.01,"max_guests":3,"amenities":["pool","wifi"]}`
    place = book_while_barn_changes(changed).json_at("stays.1.place")
    expect place == barn_place or place == changed
  })
}

// ## Listings that change during a booking

// While a traveler sends `order`, the host sends `change`, and then lists the stays at their
// listing. Returns the booking's reply, and whether the host saw a stay.
fn race_host(
  host: TestClient,
  listing_id: Int,
  change: concurrent fn() -> Reply,
  order: concurrent fn() -> Reply,
) -> (Reply, Bool) {
  race(order, () => {
    expect change().status() is 200 | 204
    host.get("/listings/{listing_id}/stays").int_at("items.size") == 1
  })
}

test "a booking that races the closing of a night is on its host's list by then, or is refused" {
  set_time_limit(5m)
  with_server(() => {
    (ann, bo) = add_attic_and_barn()
    (booked, was_seen) = race_host(
      ann,
      1,
      () => set_nights(ann, 1, 2, 2, `"is_closed": true`),
      () => book(bo, [stay(1, 1, 5)], 43_000),
    )
    expect booked.status() == if was_seen { 201 } else { 409 }
    expect was_seen or booked.text_at("code") == "closed"
  })
}

// Each term that a host can set, for a night or for the listing, with the refusal that it leads to.
table Term      | is_nightly: Bool | change: Str               | refusal: Str {
  closed_night  | true             | `"is_closed": true`       | "409 closed"
  night_price   | true             | `"nightly_cents": 20000`  | "409 price_changed"
  night_minimum | true             | `"min_nights": 5`         | "409 too_short"
  night_arrival | true             | `"arrival_days": []`      | "409 no_arrival"
  price         | false            | `"nightly_cents": 20000`  | "409 price_changed"
  fee           | false            | `"cleaning_fee_cents": 0` | "409 price_changed"
  minimum       | false            | `"min_nights": 5`         | "409 too_short"
  arrival       | false            | `"arrival_days": []`      | "409 no_arrival"
  beds          | false            | `"max_guests": 1`         | "409 unsuitable"
  amenities     | false            | `"amenities": []`         | "409 unsuitable"
  moved         | false            | `"latitude": 43.1`        | "409 outside_area"
  unlisted      | false            | `"is_listed": false`      | "404"
}

fn Term.send(self, host: TestClient, id: Int) -> Reply {
  if @is_nightly { return set_nights(host, id, 7, 8, @change) }
  host.patch("/listings/{id}", "\{{@change}}")
}

test "once any change to a listing is answered, no stay appears there on the old terms" {
  set_time_limit(5m)
  (term, is_split) = (each(Term.all), each(false, true))
  with_server(() => {
    (ann, bo) = add_attic_and_barn()
    (booked, was_seen) = race_host(
      bo,
      2,
      () => term.send(bo, 2),
      () => {
        area = around_attic(10)
        if is_split {
          return book(ann, [stay(1, 1, 7), stay(2, 7, 11)], 115_000, area: area)
        }

        book(ann, [stay(2, 7, 11)], 52_000, area: area)
      },
    )

    status = booked.status()
    answer: Text = if status == 409 { "409 {booked.text_at("code")}" } else { "{status}" }
    expect answer == if was_seen { "201" } else { term.refusal }
    expect was_seen or count_bookings_and_stays() == (0, 0)
  })
}
