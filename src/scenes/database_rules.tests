// The database keeps these rules by itself, whichever program writes to it.
import sql
import ../main { with_server }
import ./helpers/places { attic, cabin, lodge }
import ./helpers/requests { add_listing, add_member, book, july, stay }
import ./helpers/stored { count_bookings_and_stays, database_accepts, write_directly }

with main

test "the database itself refuses a shared night, a lost cleaning day, half a trip or a wrong total" {
  with_server(() => {
    ann = add_member("ann")
    id = add_listing(ann, attic)
    expect database_accepts(10) and not database_accepts(10)

    _ = ann.patch("/listings/{id}", `{"cleaning_days": 1}`)
    expect not database_accepts(9) and not database_accepts(11)
    expect not database_accepts(12, booked_nights: 2) and not database_accepts(12, total_cents: 100)
    expect database_accepts(8) and database_accepts(12)
  })
}

test "the database itself refuses to remove or change one half of a saved split stay" {
  with_server(() => {
    ann = add_member("ann")
    (attic_id, cabin_id, lodge_id) =
      (add_listing(ann, attic), add_listing(ann, cabin), add_listing(ann, lodge))
    booked = book(ann, [stay(attic_id, 1, 3), stay(cabin_id, 3, 5)], 46_000)
    for (half, check_in) in [(attic_id, july(1)), (cabin_id, july(3))] {
      changes: List<List<sql.Statement>> = [
        ["delete from stay where listing_id = {half}"],
        ["delete from stay"],
        ["update stay set check_in = check_in + 1 where listing_id = {half}"],
        ["update stay set check_out = check_out + 1 where listing_id = {half}"],
        ["update stay set cleaning_fee_cents = 0 where listing_id = {half}"],
        ["insert into stay select id, {lodge_id}, check_in, check_in + 1, 0, 0 from booking"],
        // After each of these, the booking would still add up.
        ["update stay set listing_id = {lodge_id} where listing_id = {half}"],
        ["update stay set name = 'Shed' where listing_id = {half}"],
        ["update stay set latitude = 48, longitude = 6 where listing_id = {half}"],
        ["update stay set max_guests = 1, amenities = array['pool'] where listing_id = {half}"],
        ["update booking set guests = 9"],
        [
          "delete from stay where listing_id = {half}",
          """
            update booking set total_cents = 23000,
              check_in = (select check_in from stay), check_out = (select check_out from stay)
            """,
        ],
        [
          "delete from stay where listing_id = {half}",
          """
            insert into stay
            select id, {lodge_id}, {check_in}::date, {check_in}::date + 2, 20000, 3000 from booking
            """,
        ],
      ]
      for change in changes {
        expect write_directly(change).starts_with("it broke the rule")
      }
    }

    expect ann.get("/bookings/{booked.int_at("id")}").body == booked.body
    expect write_directly(["delete from booking"]) == "saved"
    expect count_bookings_and_stays() == (0, 0)
  })
}

test "the database itself refuses new halves that have a gap or an overlap" {
  with_server(() => {
    ann = add_member("ann")
    (attic_id, cabin_id) = (add_listing(ann, attic), add_listing(ann, cabin))
    for gap in [1, -1, 0] {
      outcome = write_directly([
        """
          insert into booking (traveler_id, guests, check_in, check_out, total_cents)
          values (1, 1, '2027-07-01', '2027-07-05', 260)
          """,
        "insert into stay select id, {attic_id}, check_in, check_in + 2, 100, 30 from booking",
        "insert into stay select id, {cabin_id}, check_in + {2 + gap}::int, check_out, 100, 30 from booking",
      ])
      expect outcome == if gap == 0 { "saved" } else { "it broke the rule booking_is_whole" }
    }
  })
}
