// The server starts on the rows that older builds left.
import sql
import server/scenarios { TestClient, kill, start }
import server/test_db
import ../main { with_upgraded_server }
import ./helpers/requests { expected_booking, host_cancel, is_canceled_by_host, with_token }
import ./helpers/stored { count_bookings_and_stays, database_accepts, write_directly }

with main

// The rows in these tests give each account a token that's its id, 32 times over.
fn old_member(id: Int) -> TestClient { with_token("member {id}", "{id}".repeat(32)) }

test "a token that an older build stored for the admin stops working, and a member's is kept" {
  tokens: Sql = """
    insert into account (name, role) values ('ann', 'member');
    update account set token_hash = sha256(convert_to(repeat(id::text, 32), 'UTF8'))
    """
  with_upgraded_server(:admin_has_stored_token, tokens, () => {
    expect with_token("admin", "1".repeat(32)).get("/listings").status() == 401
    expect with_token("ann", "2".repeat(32)).get("/listings").status() == 200
    expect write_directly(["update account set token_hash = sha256('new') where id = 1"])
      == "it broke the rule admin_has_no_stored_token"
  })
}

// ## Bookings from before places were kept

// The rows that the build before places left, once Attic was booked, unlisted and renamed Loft.
// Accounts 2 to 4 are Attic's host, Barn's host and the traveler.
const rows_before_places: Sql = """
  insert into account (name, role) values ('ann', 'member'), ('bo', 'member'), ('cy', 'member');
  update account set token_hash = sha256(convert_to(repeat(id::text, 32), 'UTF8')) where id > 1;
  insert into listing (
    host_id, name, latitude, longitude, x, y, z, max_guests, amenities,
    nightly_cents, cleaning_fee_cents, min_nights, arrival_days, cleaning_days, is_listed)
  values
    (2, 'Loft', 43, 5, 4641724, 406098, 4345012, 2, array['wifi', 'crib'],
      10000, 3000, 1, array['wednesday'], 0, false),
    (3, 'Barn', 43.02, 5, 4640213, 405966, 4346638, 4, array['wifi'],
      12000, 4000, 1, array['tuesday'], 0, true);
  with added as (
    insert into booking (traveler_id, guests, check_in, check_out, total_cents)
    values (4, 2, '2027-03-31', '2027-04-10', 115000))
  insert into stay
  values (1, 1, '2027-03-31', '2027-04-06', 60000, 3000), (1, 2, '2027-04-06', '2027-04-10', 48000, 4000)
  """

const loft_place: Str =
  `{"name":"Loft","latitude":43,"longitude":5,"max_guests":2,"amenities":["wifi","crib"]}`

fn stored_places() -> List<Text> {
  test_db.rows("""
    select concat_ws(' ', name, latitude, longitude, max_guests, amenities) from stay order by check_in
    """)
    .filter_map(row => row[0])
}

test "an older booking takes its places at the first start, listed or not, and keeps them" {
  with_upgraded_server(:stays_have_no_places, rows_before_places, () => {
    (ann, cy) = (old_member(2), old_member(4))
    expected = expected_booking(loft_place)
    expect cy.get("/bookings/1").body == expected

    expect ann.patch("/listings/1", `{"name": "Garret"}`).status() == 200
    kill()
    start([])
    expect cy.get("/bookings/1").body == expected
    expect cy.delete("/bookings/1").status() == 204 and count_bookings_and_stays() == (0, 0)
  })
}

test "a stay that an older build saves gets its place, before the upgrade or after it" {
  with_upgraded_server(:stays_have_no_places, rows_before_places, () => {
    expect old_member(2).patch("/listings/1", `{"name": "Garret"}`).status() == 200
    expect database_accepts(10)
    expect stored_places()
      == [`Loft 43 5 2 {wifi,crib}`, `Barn 43.02 5 4 {wifi}`, `Garret 43 5 2 {wifi,crib}`]
  })
}

test "a host can cancel a booking that an older build saved" {
  with_upgraded_server(:stays_have_no_places, rows_before_places, () => {
    expect host_cancel(old_member(2), 1, 1).status() == 204
    expect is_canceled_by_host(old_member(4).get("/bookings/1"))
  })
}

// ## Cancellations from before their trips were kept

test "a cancellation that an older build saved has only its id" {
  rows: Sql = """
    insert into account (name, role, token_hash)
    values ('ann', 'member', sha256(convert_to(repeat('2', 32), 'UTF8')));
    insert into host_cancellation values (7, 2)
    """
  with_upgraded_server(:cancellations_have_only_ids, rows, () => {
    expect old_member(2).get("/cancellations").body == `{"items":[{"id":7}]}`
    expect is_canceled_by_host(old_member(2).get("/bookings/7"))
  })
}
