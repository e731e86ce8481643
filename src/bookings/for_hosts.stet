// What a host may see and cancel, which is the stays at their own listings. They're never shown the
// traveler, or the rest of the trip.
part of bookings

// A host sees only the half of a split stay that's at their own listing.
data HostedStay is Json, Row {
  booking_id: Int,
  check_in: Date,
  check_out: Date,
  nights_cents: Int,
  cleaning_fee_cents: Int,
}

fn list_hosted_stays(host: Member, edit tx: Tx, id: Int, paging: Paging) -> Page<HostedStay> {
  _ = error.found(tx.one<Int>("select id from {access.own_listings(host)} where id = {id}"))
  tx.page<HostedStay>(
    access.stays_hosted_by(host).where("listing_id = {id}"),
    "check_out, booking_id",
    paging.page(),
  )
}

// This cancels the whole of a split stay, even if its other half has another host.
fn host_cancel(host: Member, edit tx: Tx, id: Int, booking_id: Id<Bookings>) {
  // It only writes to the rows that were looked up for this host, listing and booking.
  claim before save_host_cancellation(_, written, _, _) {
    any access.hosted_rows(_, caller, listing, wanted) returned some(hosted) {
      caller.id == host.id and listing == id and wanted == booking_id and identical(written, hosted)
    }
  }

  // A traveler is never turned out once their check-in day is over.
  claim before save_host_cancellation(_, _, canceled, _) {
    any dates.today() returned today { today <= canceled.check_in.day_number() }
  }

  // A refusal writes nothing.
  claim save_host_cancellation.calls.size == if succeeds { 1 } else { 0 }
  claim never uses Db.write except [save_host_cancellation]

  rows = error.found(access.hosted_rows(edit tx, host, id, booking_id))
  booking = error.found(tx.find<Booking>(rows.booking, booking_id))
  booking.check_not_begun(dates.today())
  places = tx.all<Text>("select name from {rows.stays} order by check_in")
  save_host_cancellation(edit tx, rows, booking, places)
}

fn save_host_cancellation(
  edit tx: Tx,
  rows: access.HostedRows,
  booking: Booking,
  places: List<Text>,
) {
  Booking { id, check_in, check_out, .. } = booking
  tx.delete(rows.booking, booking)
  tx.insert(rows.cancellation, HostCancellation { id, check_in, check_out, places })
}
