// Hosts describe their places, and set the terms of their nights.
import ../main { with_server }
import ./helpers/places { Listing, attic, barn }
import ./helpers/requests { add_listing, add_member, early_july, post_listing, set_nights }

with main

// ## Listings

test "a new listing takes arrivals on any day, unless its host says otherwise" {
  with_server(() => {
    ann = add_member("ann")
    plain = post_listing(ann, attic)
    expect plain.int_at("arrival_days.size") == 7 and plain.int_at("min_nights") == 1
    weekly = post_listing(ann, Listing { ..barn, arrival_days: ["saturday"] })
    expect weekly.json_at("arrival_days") == `["saturday"]`
  })
}

test "a listing with a value out of range is refused" {
  with_server(() => {
    ann = add_member("ann")
    for listing in [
      Listing { ..attic, name: "" },
      Listing { ..attic, latitude: 90.5 },
      Listing { ..attic, min_nights: 0 },
      Listing { ..attic, cleaning_days: -1 },
      Listing { ..attic, arrival_days: ["someday"] },
      Listing { ..attic, amenities: ["WiFi"] },
      Listing { ..attic, nightly_cents: 0 },
    ] {
      expect post_listing(ann, listing).status() == 400
    }
  })
}

test "only its host changes a listing, and what a change leaves out is kept" {
  with_server(() => {
    (ann, bo) = (add_member("ann"), add_member("bo"))
    id = add_listing(ann, Listing { ..attic, min_nights: 3 })
    expect bo.patch("/listings/{id}", `{"nightly_cents": 1}`).status() == 404
    expect ann.patch("/listings/{id}", `{"min_nights": 0}`).status() == 400
    expect ann.patch("/listings/{id}", `{"arrival_days": ["friday"]}`).status() == 200

    seen = bo.get("/listings/{id}")
    expect seen.json_at("arrival_days") == `["friday"]`
    expect seen.int_at("min_nights") == 3 and seen.int_at("nightly_cents") == 10_000
    expect ann.get("/listings").int_at("items.size") == 1
    expect bo.get("/listings").int_at("items.size") == 0
  })
}

test "an unlisted listing is seen only by its host" {
  with_server(() => {
    (ann, bo) = (add_member("ann"), add_member("bo"))
    id = add_listing(ann, Listing { ..attic, is_listed: false })
    expect ann.get("/listings/{id}").status() == 200 and bo.get("/listings/{id}").status() == 404
  })
}

// ## Calendars

test "a night's own terms replace the usual ones, until they're set to null" {
  with_server(() => {
    (ann, bo) = (add_member("ann"), add_member("bo"))
    id = add_listing(ann, Listing { ..attic, arrival_days: ["thursday"] })
    high_season = `"nightly_cents": 15000, "min_nights": 7, "arrival_days": ["saturday"]`
    expect set_nights(ann, id, 2, 4, high_season).status() == 204
    expect early_july(bo, id, "nightly_cents") == "10000 15000 15000 15000 10000"
    expect early_july(bo, id, "takes_arrivals") == "true false true false false"

    expect set_nights(ann, id, 3, 5, `"nightly_cents": null, "arrival_days": null`).status() == 204
    expect early_july(bo, id, "nightly_cents") == "10000 15000 10000 10000 10000"
    expect early_july(bo, id, "takes_arrivals") == "true false false false false"
    expect early_july(bo, id, "min_nights") == "1 7 7 7 1"
  })
}

test "a new price doesn't reopen a closed night, and nor can another member" {
  with_server(() => {
    (ann, bo) = (add_member("ann"), add_member("bo"))
    id = add_listing(ann, attic)
    expect set_nights(ann, id, 2, 3, `"is_closed": true`).status() == 204
    expect set_nights(ann, id, 1, 5, `"nightly_cents": 500`).status() == 204
    expect set_nights(bo, id, 1, 5, `"is_closed": false`).status() == 404
    expect early_july(bo, id, "is_closed") == "false true true false false"
    expect set_nights(ann, id, 3, 3, `"is_closed": false`).status() == 204
    expect early_july(bo, id, "is_closed") == "false true false false false"
  })
}

test "a calendar runs from today for three years" {
  with_server(() => {
    ann = add_member("ann")
    path = "/listings/{add_listing(ann, attic)}/calendar"
    expect ann.get("{path}?first_night=2027-03-01&last_night=2030-02-27").int_at("nights.size")
      == 1095
    for (first, last, code) in [
      ("2027-02-28", "2027-03-02", "not_on_sale"),
      ("2027-03-01", "2030-02-28", "not_on_sale"),
      ("9999-12-31", "9999-12-31", "not_on_sale"),
      ("2027-03-03", "2027-03-02", "bad_dates"),
    ] {
      expect ann.get("{path}?first_night={first}&last_night={last}").text_at("code") == code
    }
  })
}
