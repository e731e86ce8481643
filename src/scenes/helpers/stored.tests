// Reads and writes the scene's database directly, past the server.
import sql
import server/db
import server/test_db

// Sends these in one transaction as another program would, past the server's own checks. Returns
// "saved", or else the error.
pub fn write_directly(statements: [sql.Statement]) -> Text {
  with db.Pool = db.new_pool(), db.Db = test_db.of_scene() {
    db.transaction(tx => for statement in statements { tx.execute(statement) }) catch e {
      return "{e}"
    }
  }

  "saved"
}

// Writes a booking with one stay, of one night.
pub fn database_accepts(day_of_month: Int, booked_nights: Int = 1, total_cents: Int = 130) -> Bool {
  "saved" == write_directly([
    """
      with added as (
        insert into booking (traveler_id, guests, check_in, check_out, total_cents)
        select 1, 1, day, day + {booked_nights}::int, {total_cents}
        from (select date '2027-06-30' + {day_of_month}::int as day) first_night
        returning id, check_in)
      insert into stay select id, 1, check_in, check_in + 1, 100, 30 from added
      """,
  ])
}

pub fn copy_listing(id: Int, copies: Int) {
  expect write_directly([
    """
      insert into listing
      select nextval('listing_id_seq'), host_id, name, latitude, longitude, x, y, z, max_guests,
        amenities, nightly_cents, cleaning_fee_cents, min_nights, arrival_days, cleaning_days, is_listed
      from listing, generate_series(1, {copies}::int) where id = {id}
      """,
  ]) == "saved"
}

pub fn count_bookings_and_stays() -> (Int, Int) {
  (test_db.rows("select id from booking").size, test_db.rows("select booking_id from stay").size)
}

pub fn count_host_cancellations() -> Int { test_db.rows("select * from host_cancellation").size }
