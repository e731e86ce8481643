// What a traveler may see and cancel, which is their own bookings.
part of bookings

fn list_bookings(traveler: Member, edit tx: Tx, paging: Paging) -> Page<BookingView> {
  page = tx.page<Booking>(access.own_bookings(traveler), "id", paging.page())
  Page { items: with_stays(edit tx, traveler, page.items), next: page.next }
}

fn show_booking(traveler: Member, edit tx: Tx, id: Id<Bookings>) -> BookingView {
  booking = find_own_booking(edit tx, traveler, id)
  with_stays(edit tx, traveler, [booking])[0]
}

// Fails with 410 if it was theirs until a host canceled it, and with 404 for any other id.
fn find_own_booking(edit tx: Tx, traveler: Member, id: Id<Bookings>) -> Booking {
  if tx.find<Booking>(access.own_bookings(traveler), id) is some(booking) { return booking }

  _ = error.found(
    tx.one<Int>(
      "select booking_id from {access.host_cancellations_for(traveler)} where booking_id = {id}"
    )
  )
  fail error.new(410, "A host canceled this booking.", code: "canceled_by_host")
}

data StayRow is Row { booking_id: Id<Bookings>, stay: Stay }

fn with_stays(edit tx: Tx, traveler: Member, bookings: [Booking]) -> List<BookingView> {
  rows = tx.all<StayRow>("""
    select * from {access.own_stays(traveler)}
    where booking_id = any({bookings.map(booking => booking.id)}) order by check_in
    """)
  bookings.map(booking => BookingView {
    booking: format.Flat(booking),
    stays: rows.filter(found => found.booking_id == booking.id).map(found => found.stay),
  })
}

// Deleting a booking deletes its stays, so both halves go together.
fn traveler_cancel(traveler: Member, edit tx: Tx, id: Id<Bookings>) {
  booking = find_own_booking(edit tx, traveler, id)
  booking.check_not_begun(dates.today())
  tx.delete(access.own_bookings(traveler), booking)
}

fn list_host_cancellations(
  traveler: Member,
  edit tx: Tx,
  paging: Paging,
) -> Page<HostCancellation> {
  tx.page<HostCancellation>(access.host_cancellations_for(traveler), "booking_id", paging.page())
}
