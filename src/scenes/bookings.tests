// Travelers book trips, see them and cancel them.
import json
import server/scenarios { day, kill, start, wait }
import ../main { with_server }
import ./helpers/places { Listing, attic, attic_place, cabin }
import ./helpers/requests {
  WantedStay, add_attic_and_barn, add_listing, add_member, around_attic, book, book_attic_and_barn,
  early_july, expected_booking, is_outside_area, july, set_nights, stay, with_key,
}
import ./helpers/stored { count_bookings_and_stays }

with main

// ## Bookings

test "a booking takes its nights, at the total that was agreed and no other" {
  with_server(() => {
    (ann, bo) = (add_member("ann"), add_member("bo"))
    id = add_listing(ann, attic)
    _ = set_nights(ann, id, 3, 4, `"nightly_cents": 15000`)
    for total in [23_000, 99_000] {
      expect book(bo, [stay(id, 2, 4)], total).text_at("code") == "price_changed"
    }

    expect book(bo, [stay(id, 2, 4)], 28_000).int_at("stays.0.nights_cents") == 25_000
    expect early_july(bo, id, "is_booked") == "false true true false false"
    expect book(ann, [stay(id, 1, 3)], 23_000).text_at("code") == "booked"
  })
}

test "a booking that breaks a rule is told which" {
  with_server(() => {
    (ann, bo) = (add_member("ann"), add_member("bo"))
    id = add_listing(ann, Listing { ..attic, min_nights: 2, cleaning_days: 2 })
    _ = set_nights(ann, id, 20, 20, `"is_closed": true`)
    _ = set_nights(ann, id, 25, 25, `"arrival_days": []`)
    expect book(bo, [stay(id, 10, 12)], 23_000).status() == 201
    for (check_in, check_out, code) in [
      (7, 9, "cleaning"),
      (13, 15, "cleaning"),
      (19, 21, "closed"),
      (25, 27, "no_arrival"),
      (1, 2, "too_short"),
      (2, 2, "bad_dates"),
    ] {
      expect book(bo, [stay(id, check_in, check_out)], 23_000).text_at("code") == code
    }

    expect book(bo, [stay(id, 14, 16)], 23_000, guests: 3).text_at("code") == "unsuitable"
    expect book(bo, [stay(id, 14, 16)], 23_000, amenity: "pool").text_at("code") == "unsuitable"
    expect book(bo, [stay(id, 14, 16)], 23_000).status() == 201

    _ = ann.patch("/listings/{id}", `{"is_listed": false}`)
    expect book(bo, [stay(id, 6, 8)], 23_000).status() == 404
  })
}

test "a split stay is booked whole, or not at all" {
  with_server(() => {
    (ann, bo) = (add_member("ann"), add_member("bo"))
    (attic_id, cabin_id) =
      (add_listing(ann, attic), add_listing(ann, Listing { ..cabin, min_nights: 2 }))
    far_id = add_listing(ann, Listing { ..attic, name: "Far", latitude: 43.3 })
    for (second, code) in [
      (stay(cabin_id, 3, 4), "too_short"),
      (stay(cabin_id, 4, 6), "not_consecutive"),
      (stay(attic_id, 3, 5), "same_listing"),
      (stay(far_id, 3, 5), "too_far"),
      (WantedStay { ..stay(cabin_id, 3, 5), check_out: "2027-09-30" }, "too_long"),
    ] {
      expect book(bo, [stay(attic_id, 1, 3), second], 46_000).text_at("code") == code
    }

    expect early_july(bo, attic_id, "is_booked") == "false false false false false"
    booked = book(bo, [stay(cabin_id, 1, 3), stay(attic_id, 3, 5)], 46_000)
    expect booked.int_at("stays.0.listing_id") == cabin_id
      and booked.text_at("check_out") == july(5)
    expect early_july(bo, cabin_id, "is_booked") == "true true false false false"
    expect early_july(bo, attic_id, "is_booked") == "false false true true false"
  })
}

test "only its traveler reaches a booking by its own path, and canceling frees both halves" {
  with_server(() => {
    (ann, bo, cy) = (add_member("ann"), add_member("bo"), add_member("cy"))
    (attic_id, cabin_id) = (add_listing(ann, attic), add_listing(cy, cabin))
    stays = [stay(cabin_id, 1, 3), stay(attic_id, 3, 5)]
    booked = book(bo, stays, 46_000)
    path = "/bookings/{booked.int_at("id")}"
    expect bo.get(path).body == booked.body
      and bo.get("/bookings").json_at("items.0") == booked.body
    expect ann.get(path).status() == 404 and ann.delete(path).status() == 404

    hosted = ann.get("/listings/{attic_id}/stays")
    expect hosted.int_at("items.size") == 1 and hosted.text_at("items.0.check_in") == july(3)
    expect bo.get("/listings/{attic_id}/stays").status() == 404

    expect bo.delete(path).status() == 204
    expect book(cy, stays, 46_000).status() == 201
  })
}

test "a booking outlasts a restart and its host's changes, and is final after its check-in day" {
  with_server(() => {
    (ann, bo) = (add_member("ann"), add_member("bo"))
    id = add_listing(ann, attic)
    (begun, today) = (book(bo, [stay(id, 1, 2)], 13_000), book(bo, [stay(id, 2, 3)], 13_000))
    expect set_nights(ann, id, 1, 5, `"is_closed": true, "nightly_cents": 1`).status() == 204
    expect ann.patch("/listings/{id}", `{"cleaning_days": 3}`).status() == 200

    kill()
    wait(day * 123)  // to July 2
    start([])
    expect bo.delete("/bookings/{begun.int_at("id")}").text_at("code") == "has_begun"
    expect bo.get("/bookings/{begun.int_at("id")}").body == begun.body
    expect bo.delete("/bookings/{today.int_at("id")}").status() == 204
  })
}

test "cleaning may fall on closed nights" {
  with_server(() => {
    (ann, bo) = (add_member("ann"), add_member("bo"))
    id = add_listing(ann, Listing { ..attic, cleaning_days: 2 })
    expect set_nights(ann, id, 5, 6, `"is_closed": true`).status() == 204
    expect book(bo, [stay(id, 1, 5)], 43_000).status() == 201
    expect book(bo, [stay(id, 7, 11)], 43_000).status() == 201
  })
}

test "the halves of a split stay may have 90 nights in all" {
  with_server(() => {
    (ann, _) = add_attic_and_barn()
    first = WantedStay { listing_id: 1, check_in: "2027-07-01", check_out: "2027-08-15" }
    second = WantedStay { listing_id: 2, check_in: "2027-08-15", check_out: "2027-09-29" }
    refused = book(ann, [first, WantedStay { ..second, check_out: "2027-09-30" }], 1_009_000)
    expect refused.status() == 400 and refused.text_at("code") == "too_long"
    expect book(ann, [first, second], 997_000).status() == 201
  })
}

// ## The places on a booking

const shed_place: Str = `{"name":"Shed","latitude":48,"longitude":5,"max_guests":1,"amenities":[]}`

test "a booking keeps the places that were booked, whatever their hosts do" {
  with_server(() => {
    (ann, bo) = add_attic_and_barn()
    cy = add_member("cy")
    booked = book_attic_and_barn(with_key(cy, 1))
    expect booked.status() == 201 and booked.body == expected_booking(attic_place)

    expect ann.patch("/listings/1", `{"is_listed": false, "name": "Loft"}`).status() == 200
    expect cy.get("/listings/1").status() == 404
    expect cy.get("/bookings/1").body == booked.body
    expect cy.get("/bookings").json_at("items.0") == booked.body

    expect bo.patch("/listings/2", shed_place).status() == 200
    expect cy.get("/listings/2").body.contains(shed_place[1..shed_place.size - 1])
    expect cy.get("/bookings/1").body == booked.body
    retry = book_attic_and_barn(with_key(cy, 1))
    expect retry.status() == 201 and retry.body == booked.body

    later = WantedStay { listing_id: 2, check_in: "2027-04-20", check_out: "2027-04-22" }
    order = json.object().put("guests", 1).put("stays", [later]).put("total_cents", 28_000)
    expect cy.post("/bookings", order.finish()).json_at("stays.0.place") == shed_place
    both = cy.get("/bookings")
    expect both.json_at("items.0") == booked.body
    expect both.json_at("items.1.stays.0.place") == shed_place

    expect ann.get("/bookings/1").status() == 404 and bo.get("/bookings/1").status() == 404
    expect cy.delete("/bookings/1").status() == 204
    for (host, id) in [(ann, 1), (bo, 2)] {
      nights = host.get("/listings/{id}/calendar?first_night=2027-03-31&last_night=2027-04-09")
      expect nights.body.count(`"is_booked":false`) == 10
    }

    expect book_attic_and_barn(with_key(cy, 1)).text_at("code") == "already_done"
  })
}

test "a host's list of stays has no places" {
  with_server(() => {
    (ann, bo) = add_attic_and_barn()
    expect book_attic_and_barn(bo).status() == 201
    expect ann.get("/listings/1/stays").json_at("items")
      == `[{"booking_id":1,"check_in":"2027-03-31","check_out":"2027-04-06",`
        + `"nights_cents":60000,"cleaning_fee_cents":3000}]`
  })
}

// ## The area of a booking

test "a listing that has moved out of a booking's area isn't booked" {
  with_server(() => {
    (ann, bo) = add_attic_and_barn()
    for moved in [`{"latitude": 53}`, `{"latitude": 43.10}`] {
      expect ann.patch("/listings/1", moved).status() == 200
      expect is_outside_area(book(bo, [stay(1, 1, 5)], 43_000, area: around_attic(10)))
    }

    expect ann.patch("/listings/1", `{"latitude": 43.08}`).status() == 200
    expect book(bo, [stay(1, 1, 5)], 43_000, area: around_attic(10)).status() == 201
    expect ann.patch("/listings/1", `{"latitude": 53}`).status() == 200
    expect book(bo, [stay(1, 5, 9)], 43_000).status() == 201
    expect book(bo, [stay(1, 9, 13)], 43_000, area: "null").status() == 201

    // An area can't be used to find an unlisted place.
    expect ann.patch("/listings/1", `{"is_listed": false}`).status() == 200
    expect book(bo, [stay(1, 13, 17)], 43_000, area: around_attic(10)).status() == 404
  })
}

test "both halves of a split have to be in a booking's area, which has a search's ranges" {
  with_server(() => {
    (ann, _) = add_attic_and_barn()
    stays = each([stay(1, 1, 7), stay(2, 7, 11)], [stay(2, 1, 5), stay(1, 5, 11)])
    expect is_outside_area(book(ann, stays, 115_000, area: around_attic(2)))
    for area in [
      around_attic(0),
      around_attic(101),
      `{"latitude": 43, "longitude": 5}`,
      `{"latitude": 43, "radius_km": 3}`,
      `{"longitude": 5, "radius_km": 3}`,
      `{"latitude": 90.5, "longitude": 5, "radius_km": 3}`,
      `{"latitude": 43, "longitude": 365, "radius_km": 3}`,
      `{"latitude": 43, "longitude": 5, "radius_km": 2.5}`,
      `{"latitude": 43, "longitude": 5, "radius_km": 3, "radius_miles": 1}`,
    ] {
      expect book(ann, stays, 115_000, area: area).status() == 400
    }

    expect count_bookings_and_stays() == (0, 0)
    expect book(ann, stays, 115_000, area: around_attic(3)).status() == 201
  })
}
