// Travelers search for a stay.
import format
import json
import server/scenarios { TestClient, move_clock }
import ../main { with_server }
import ../plain_service
import ../rules/geo
import ./helpers/places { Listing, attic, barn, cabin }
import ./helpers/requests {
  WantedStay, add_attic_and_barn, add_listing, add_member, around_attic, book, is_outside_area,
  july, offered, search, search_dates, set_nights, stay,
}
import ./helpers/stored { write_directly }

with main

// ## Searches

test "a search finds the listed places in its area that suit the party, cheapest first" {
  with_server(() => {
    ann = add_member("ann")
    (attic_id, cabin_id) =
      (add_listing(ann, attic), add_listing(ann, Listing { ..cabin, latitude: 43.08 }))
    far_id = add_listing(ann, Listing { ..attic, name: "Far", latitude: 43.1 })
    _ = add_listing(ann, Listing { ..attic, name: "Hidden", is_listed: false })
    _ = ann.patch(
      "/listings/{cabin_id}",
      `{"cleaning_fee_cents": 0, "max_guests": 4, "amenities": ["pool", "wifi"]}`,
    )

    expect offered(search(ann, 1, 3), "stays.0.name") == `"Cabin" "Attic"`
    expect offered(search(ann, 1, 3), "total_cents") == "20000 23000"
    expect offered(search(ann, 1, 3, "&radius_km=12"), "stays.0.listing_id")
      == "{cabin_id} {attic_id} {far_id}"
    for more in ["&guests=4", "&amenity=wifi&amenity=pool", "&limit=1"] {
      expect offered(search(ann, 1, 3, more), "stays.0.name") == `"Cabin"`
    }

    _ = ann.patch("/listings/{cabin_id}", `{"longitude": 6}`)
    expect offered(search(ann, 1, 3), "stays.0.name") == `"Attic"`
    for more in ["&amenity=WiFi", "&radius_km=0", "&max_shift_days=8"] {
      expect search(ann, 1, 3, more).status() == 400
    }
  })
}

data WithGuest is json.Json { listing: format.Flat<Listing>, guest: Int }

test "a search with an unknown name is refused, just as a body is" {
  with_server(() => {
    ann = add_member("ann")
    _ = add_listing(ann, attic)
    for more in ["&amenities=pool", "&guest=5", "&Guests=5", "&amenity[]=pool", "&pool", "&=5"] {
      reply = search(ann, 1, 3, more)
      expect reply.status() == 400 and reply.text_at("code") == "unknown_name"
    }

    with_guest = json.encode(WithGuest { listing: format.Flat(barn), guest: 5 })
    expect search(ann, 1, 3, "&guest=5").body == ann.post("/listings", with_guest).body

    // An escaped name and an empty pair aren't unknown.
    known = "&%61menity=wifi&&guests=2&radius_km=1&max_shift_days=0&max_move_km=0&limit=1&"
    expect offered(search(ann, 1, 3, known), "stays.0.name") == `"Attic"`
  })
}

test "dates are shifted to an arrival day, or past another guest and the cleaning after them" {
  with_server(() => {
    ann = add_member("ann")
    _ = add_listing(ann, Listing { ..attic, arrival_days: ["saturday"] })
    cabin_id = add_listing(ann, Listing { ..cabin, cleaning_days: 7 })
    expect book(ann, [stay(cabin_id, 3, 5)], 23_000).status() == 201

    reply = search(ann, 11, 13, "&max_shift_days=1")
    expect offered(reply, "kind") == `"shifted" "shifted"`
      and offered(reply, "shift_days") == "-1 1"
    expect offered(reply, "stays.0.check_in") == `"2027-07-10" "2027-07-12"`
    expect search(ann, 11, 13, "&max_shift_days=0").body == `{"offers":[]}`
  })
}

test "the dates that a traveler can go narrow the shifts, and have to include the stay" {
  with_server(() => {
    ann = add_member("ann")
    _ = set_nights(ann, add_listing(ann, attic), 10, 10, `"arrival_days": []`)
    for (more, shifts) in [
      ("&earliest_check_in=2027-07-10", "1 2 3"),
      ("&latest_check_out=2027-07-20", "-1 -2 -3"),
      ("&earliest_check_in=2027-07-09&latest_check_out=2027-07-22", "-1 1 2"),
      ("&earliest_check_in=2027-07-10&latest_check_out=2027-07-20", ""),
      ("&earliest_check_in=0000-01-01&latest_check_out=9999-12-31", "-1 1 -2 2 -3 3"),
      ("&earliest_check_in=&latest_check_out=", "-1 1 -2 2 -3 3"),
    ] {
      expect offered(search(ann, 10, 20, more), "shift_days") == shifts
    }

    for more in [
      "&earliest_check_in=2027-07-11",
      "&latest_check_out=2027-07-19",
      "&earliest_check_in=9999-12-31&latest_check_out=0000-01-01",
    ] {
      reply = search(ann, 10, 20, more)
      expect reply.status() == 400 and reply.text_at("code") == "bad_dates"
    }

    expect search(ann, 10, 20, "&latest_check_out=soon").status() == 400
  })
}

test "a split stay can be booked as it was offered, and is then no longer offered" {
  with_server(() => {
    (ann, bo) = (add_member("ann"), add_member("bo"))
    (attic_id, barn_id) = (add_listing(ann, attic), add_listing(ann, barn))
    _ = set_nights(ann, attic_id, 16, 31, `"is_closed": true`)
    _ = set_nights(ann, barn_id, 1, 15, `"is_closed": true`)
    expect search(bo, 10, 20, "&max_move_km=2").int_at("offers.size") == 0

    reply = search(bo, 10, 20)
    expect offered(reply, "kind") == `"split"` and offered(reply, "total_cents") == "115000"
    expect offered(reply, "departure_percent") == "12"
    expect 2222 <= reply.int_at("offers.0.move_meters") <= 2226

    stays = json.decode<List<WantedStay>>(reply.json_at("offers.0.stays"))
    expect stays == [stay(attic_id, 10, 16), stay(barn_id, 16, 20)]
    expect book(bo, stays, 115_000).status() == 201
    expect search(bo, 10, 20).int_at("offers.size") == 0
  })
}

// ## Splits on shifted dates
// These search for the ten nights from Thursday, July 8, and count their days from it.

const thursday = 8

fn open_only(host: TestClient, id: Int, nights: (Int, Int)) {
  expect set_nights(host, id, 1, 31, `"is_closed": true`).status() == 204
  (first, last) = (thursday + nights.0, thursday + nights.1)
  expect set_nights(host, id, first, last, `"is_closed": false`).status() == 204
}

// Each has its first and its last open night. Returns their hosts.
fn open_attic_and_barn(at_attic: (Int, Int), at_barn: (Int, Int)) -> (TestClient, TestClient) {
  (ann, bo) = add_attic_and_barn()
  open_only(ann, 1, at_attic)
  open_only(bo, 2, at_barn)
  (ann, bo)
}

fn ten_nights(client: TestClient, more: Str = "") -> List<Text> {
  reply = search(client, thursday, thursday + 10, more)
  json.decode<List<plain_service.Offer>>(reply.json_at("offers")).map(offer => {
    stays = offer.stays.map(half => {
      "{half.name else ""} {half.check_in.day - thursday}..{half.check_out.day - thursday}"
    })

    price = "{offer.total_cents} {offer.departure_percent}%"
    "{offer.kind} {offer.shift_days}: {stays.join(", ")}, {price}"
  })
}

const two_days_later: Text = "shifted_split 2: Attic 2..8, Barn 8..12, 115000 22%"

test "a pair is offered on its best shifted dates alone, and is booked and canceled like any split" {
  with_server(() => {
    _ = open_attic_and_barn(at_attic: (2, 7), at_barn: (6, 14))
    cy = add_member("cy")
    expect ten_nights(cy) == [two_days_later]

    reply = search(cy, thursday, thursday + 10)
    expect 2222 <= reply.int_at("offers.0.move_meters") <= 2226
    booked = book(cy, json.decode<List<WantedStay>>(reply.json_at("offers.0.stays")), 115_000)
    expect booked.status() == 201
    expect json.decode<List<WantedStay>>(booked.json_at("stays"))
      == [stay(1, 10, 16), stay(2, 16, 20)]
    expect ten_nights(cy).is_empty()
    expect cy.delete("/bookings/1").status() == 204 and ten_nights(cy) == [two_days_later]
  })
}

test "a shifted split keeps to the latest check-out and to max_shift_days" {
  with_server(() => {
    (ann, _) = open_attic_and_barn(at_attic: (2, 7), at_barn: (6, 14))
    expect ten_nights(ann, "&latest_check_out={july(thursday + 12)}") == [two_days_later]
    expect ten_nights(ann, "&latest_check_out={july(thursday + 11)}").is_empty()
    expect ten_nights(ann, "&latest_check_out={july(thursday + 20)}&max_shift_days=1").is_empty()
    for (name, days) in [("latest_check_out", 9), ("earliest_check_in", 1)] {
      reply = search(ann, thursday, thursday + 10, "&{name}={july(thursday + days)}")
      expect reply.status() == 400 and reply.text_at("code") == "bad_dates"
    }
  })
}

test "each half of a shifted split keeps its host's rules, on the shifted dates" {
  with_server(() => {
    (ann, bo) = open_attic_and_barn(at_attic: (2, 7), at_barn: (6, 14))
    expect book(ann, [stay(2, thursday + 13, thursday + 15)], 28_000).status() == 201
    expect ann.patch("/listings/1", `{"arrival_days": ["sunday"]}`).status() == 200
    expect bo.patch("/listings/2", `{"min_nights": 6}`).status() == 200
    expect ten_nights(bo) == ["shifted_split 3: Attic 3..7, Barn 7..13, 119000 27%"]
    expect bo.patch("/listings/2", `{"cleaning_days": 1}`).status() == 200
    expect ten_nights(bo).is_empty()
  })
}

test "a pair's split stays, and its shifted split is offered too only if it ranks ahead" {
  with_server(() => {
    (ann, bo) = open_attic_and_barn(at_attic: (-3, 5), at_barn: (6, 14))
    expect ten_nights(ann) == ["split 0: Attic 0..6, Barn 6..10, 115000 12%"]

    expect set_nights(bo, 2, thursday + 9, thursday + 9, `"nightly_cents": 40000`).status() == 204
    earlier: Text = "shifted_split -1: Attic -1..6, Barn 6..9, 113000 17%"
    as_requested: Text = "split 0: Attic 0..6, Barn 6..10, 143000 12%"
    expect ten_nights(ann) == [earlier, as_requested]
    expect ten_nights(ann, "&limit=1") == [earlier]
    expect ten_nights(ann, "&limit=1&earliest_check_in={july(thursday)}") == [as_requested]
  })
}

test "nobody is asked to move on dates when one of the two would take the whole trip" {
  with_server(() => {
    (ann, bo) = open_attic_and_barn(at_attic: (1, 7), at_barn: (1, 10))
    expect ten_nights(ann) == ["shifted 1: Barn 1..11, 124000 5%"]

    open_only(ann, 1, (1, 10))
    open_only(bo, 2, (6, 10))
    expect ten_nights(ann) == ["shifted 1: Attic 1..11, 103000 5%"]

    // On other dates, they're still a pair.
    open_only(bo, 2, (6, 14))
    expect ten_nights(ann) == [
      "shifted 1: Attic 1..11, 103000 5%",
      "shifted_split 2: Attic 2..11, Barn 11..12, 109000 22%",
    ]
  })
}

test "a third listing that takes the shifted dates doesn't hide a split on them" {
  with_server(() => {
    (ann, _) = open_attic_and_barn(at_attic: (1, 7), at_barn: (6, 10))
    villa = Listing {
      ..attic,
      name: "Villa",
      nightly_cents: 20_000,
      cleaning_fee_cents: 0,
      min_nights: 10,
    }

    open_only(ann, add_listing(ann, villa), (1, 10))
    expect ten_nights(ann) == [
      "shifted_split 1: Attic 1..8, Barn 8..11, 113000 17%",
      "shifted 1: Villa 1..11, 200000 5%",
    ]
  })
}

test "of a pair's shifts that tie, the earlier is offered, unless the traveler can't go then" {
  with_server(() => {
    (ann, bo) = open_attic_and_barn(at_attic: (-3, 4), at_barn: (5, 14))
    expect ann.patch("/listings/1", `{"arrival_days": ["wednesday", "friday"]}`).status() == 200
    expect bo.patch("/listings/2", `{"nightly_cents": 10000}`).status() == 200
    expect ten_nights(ann) == ["shifted_split -1: Attic -1..5, Barn 5..9, 107000 17%"]
    expect ten_nights(ann, "&earliest_check_in={july(thursday)}")
      == ["shifted_split 1: Attic 1..5, Barn 5..11, 107000 17%"]
  })
}

// ## The edges of what's loaded

test "the area of a search or a booking reaches exactly its radius, in every direction" {
  with_server(() => {
    (ann, center) = (add_member("ann"), geo.position(43.0, 5.0))
    inside = [(3000, 0, 0), (0, 3000, 0), (0, 0, 3000), (1000, -2000, 2000)]
    outside = [(3000, 1, 0), (0, 3000, 1), (1, 0, 3000), (1001, -2000, 2000)]
    for (x, y, z) in inside[..] + outside {
      for sign in [1, -1] {
        id = add_listing(ann, attic)
        expect write_directly([
          """
            update listing
            set x = {center.x + sign * x}, y = {center.y + sign * y}, z = {center.z + sign * z}
            where id = {id}
            """,
        ]) == "saved"
      }
    }

    expect offered(search(ann, 1, 3, "&radius_km=3"), "stays.0.listing_id") == "1 2 3 4 5 6 7 8"
    for id in 1..=16 {
      reply = book(ann, [stay(id, 1, 3)], 23_000, area: around_attic(3))
      expect if id <= 8 { reply.status() == 201 } else { is_outside_area(reply) }
    }
  })
}

test "a booking counts from as far away as the longest cleaning, on either side" {
  with_server(() => {
    ann = add_member("ann")
    id = add_listing(ann, Listing { ..attic, cleaning_days: 30 })

    // These leave only July 10 to 12.
    for (check_in, check_out) in [("2027-06-09", "2027-06-10"), ("2027-08-11", "2027-08-12")] {
      expect book(ann, [WantedStay { listing_id: id, check_in, check_out }], 13_000).status() == 201
    }

    for check_in in [9, 11] {
      expect book(ann, [stay(id, check_in, check_in + 2)], 23_000).text_at("code") == "cleaning"
    }

    for check_in in 2..=18 {
      reply = search(ann, check_in, check_in + 2, "&max_shift_days=7")
      expect offered(reply, "stays.0.check_in")
        == if 3 <= check_in <= 17 { `"2027-07-10"` } else { "" }
    }
  })
}

test "each of 501 listings has its own nights and bookings, though they're loaded in batches" {
  with_server(() => {
    ann = add_member("ann")
    for _ in 0..501 { _ = add_listing(ann, Listing { ..attic, arrival_days: [] }) }
    for id in [1, 249, 250, 251, 252, 500, 501] {
      _ = set_nights(ann, id, 3, 3, "\"arrival_days\": [\"saturday\"], \"nightly_cents\": {id}")
    }

    for id in [249, 252] {
      expect book(ann, [stay(id, 3, 4)], 3000 + id).status() == 201
    }

    for field in ["stays.0.listing_id", "stays.0.nights_cents"] {
      expect offered(search(ann, 3, 4), field) == "1 250 251 500 501"
    }
  })
}

test "a search or a booking may have 90 nights, and any that's on sale today in UTC" {
  with_server(() => {
    ann = add_member("ann")
    listing_id = add_listing(ann, attic)
    move_clock(14h + 55m)  // to just before midnight
    for (check_in, check_out, code) in [
      ("2027-02-28", "2027-03-02", "not_on_sale"),
      ("2030-02-27", "2030-03-01", "not_on_sale"),
      ("0000-01-01", "9999-12-31", "not_on_sale"),
      ("2027-03-01", "2027-05-31", "too_long"),
      ("2027-03-03", "2027-03-02", "bad_dates"),
    ] {
      expect search_dates(ann, check_in, check_out).text_at("code") == code
      expect book(ann, [WantedStay { listing_id, check_in, check_out }], 1).text_at("code") == code
    }

    for (check_in, check_out) in [("2027-03-01", "2027-05-30"), ("2029-11-30", "2030-02-28")] {
      expect offered(search_dates(ann, check_in, check_out), "total_cents") == "903000"
      expect book(ann, [WantedStay { listing_id, check_in, check_out }], 903_000).status() == 201
    }

    move_clock(5m)
    expect search_dates(ann, "2027-03-01", "2027-03-02").text_at("code") == "not_on_sale"
    expect offered(search_dates(ann, "2030-02-28", "2030-03-01"), "kind") == `"exact"`
  })
}
