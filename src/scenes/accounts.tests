// Accounts, and the ending of their tokens.
import server/scenarios { TestClient, anonymous }
import server/test_db
import ../main { with_server }
import ./helpers/places { attic }
import ./helpers/requests {
  add_booked_attic, add_listing, add_member, admin, book, issue_token, july, post_listing, stay,
  with_key,
}
import ./helpers/stored { count_bookings_and_stays, write_directly }
import ./helpers/timing { hold, race }
import ./helpers/writes { Write, new_staff }

with main

// ## Accounts

test "only staff hand out tokens, and a new token ends the last one" {
  with_server(() => {
    ann = add_member("ann")
    expect post_listing(ann, attic).status() == 201
    expect post_listing(anonymous(), attic).status() == 401
    expect ann.post("/accounts/2/token", "").status() == 403
    expect admin().post("/accounts/2/token", "").status() == 201
    expect post_listing(ann, attic).status() == 401
  })
}

// Another would go on working after ADMIN_TOKEN was changed.
test "nobody can issue the admin a token beside ADMIN_TOKEN" {
  with_server(() => {
    sam = add_member("sam", role: "staff")
    for staff in [admin(), sam] {
      reply = staff.post("/accounts/1/token", "")
      expect reply.status() == 409 and reply.text_at("code") == "is_admin"
    }

    expect sam.post("/accounts/2/token", "").status() == 201
    expect sam.get("/listings").status() == 401 and admin().get("/listings").status() == 200
  })
}

// ## Tokens that end during a request

// This is README.md's advice for a leak.
fn end_every_token() {
  expect write_directly(["update account set token_hash = null"]) == "saved"
}

test "a staff token that's ended while its request is held issues no token and adds no account" {
  with_server(() => {
    sam = add_member("sam", role: "staff")
    (path, body) = each(("/accounts/2/token", `{}`), ("/accounts", new_staff))
    if each(true, false) {
      var renewed = anonymous()
      expect hold(sam, "POST", path, body, () => renewed = issue_token(2)).status() == 401
      expect hold(renewed, "POST", "/accounts/2/token", `{}`, () => {}).status() == 201
    } else {
      expect hold(sam, "POST", path, body, end_every_token).status() == 401
      expect test_db.rows("select id from account where token_hash is not null").is_empty()
    }

    expect test_db.rows("select id from account").size == 2
  })
}

test "a member's token that's replaced while its request is held changes nothing and sees nothing" {
  with_server(() => {
    (ann, bo) = add_booked_attic()
    (member, id, method, path, body) = each(
      (bo, 3, "DELETE", "/bookings/1", `{}`),
      (bo, 3, "GET", "/bookings", `{}`),
      (ann, 2, "DELETE", "/listings/1/stays/1", `{}`),
      (ann, 2, "PATCH", "/listings/1", `{"nightly_cents": 1}`),
    )
    reply = hold(each(member, with_key(member, 1)), method, path, body, () => _ = issue_token(id))
    expect reply.status() == 401 and reply.body == member.get("/bookings").body
    expect count_bookings_and_stays() == (1, 1)
    expect admin().get("/listings/1").int_at("nightly_cents") == 10_000
  })
}

// Sam is staff, as account 2, hosts Attic, as listing 1, and has booking 1 there.
fn add_sam_with_booking() -> TestClient {
  sam = add_member("sam", role: "staff")
  expect book(sam, [stay(add_listing(sam, attic), 1, 5)], 43_000).int_at("id") == 1
  sam
}

test "once a token has been ended, no write that was under way with it changes a row" {
  set_time_limit(5m)
  write = each(Write.all)
  with_server(() => {
    (sam, is_by_hand) = (add_sam_with_booking(), each(false, true))
    before = test_db.read_rows()
    (reply, when_ended) = race(
      () => write.send(sam, night: 9, booking: () => 1),
      () => {
        if is_by_hand { end_every_token() } else { _ = issue_token(2) }
        test_db.read_rows()
      },
    )

    expect test_db.read_rows() == when_ended
    if reply.status() >= 300 {
      // Only Sam's account has changed.
      expect reply.status() == 401 and when_ended.size == before.size
      expect when_ended.count(row => not before.has(row)) == 1
    }
  })
}

test "once a token has been ended, no read that was under way with it shows anything newer" {
  set_time_limit(5m)
  nights: Text = "/listings/1/calendar?first_night={july(1)}&last_night={july(5)}"
  path = each(
    "/bookings",
    "/bookings/1",
    "/cancellations",
    "/listings",
    "/listings/1",
    "/listings/1/stays",
    nights,
  )
  with_server(() => {
    sam = add_sam_with_booking()
    before = sam.get(path)
    (reply, _) = race(
      () => sam.get(path),
      () => {
        expect write_directly([
          "update account set token_hash = null",
          "update listing set name = 'Loft'",
          "delete from booking",
          "insert into host_cancellation values (1, 2)",
        ]) == "saved"
      },
    )

    expect reply.status() == 401 or reply.body == before.body
  })
}

// The library admits its caller first, in a transaction that can't take a lock.
test "a body that's too large gets 413" {
  with_server(() => {
    sam = add_member("sam", role: "staff")
    expect sam.post(each("/listings", "/accounts"), " ".repeat(65_537)).status() == 413
  })
}
