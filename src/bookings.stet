// A booking is a trip at one listing, or split between two. This file has the routes and what they
// share, and each file in bookings/ has one job.
import error
import format
import json { Json }
import sql { Row }
import time { Date }
import server/db { Db, Page, Tx }
import server/http { Created }
import server/row
import server/row_ids { Id }
import server/verbs { Verbs }
import ./access { Bookings, Member }
import ./dates
import ./inventory
import ./orders { Order, Visit }
import ./pages { Paging }
import ./rules/calendar { Day, Span }
import ./rules/quotes { Leg, Place, Quote }
import ./rules/units { Amenities }

part bookings/for_hosts, bookings/for_travelers, bookings/making, bookings/saving

pub fn add_routes(edit router: http.Router<access.Token>) {
  router.change("POST /bookings", book)
  router.query("GET /bookings", list_bookings)
  router.query("GET /bookings/:id", show_booking)
  router.change("DELETE /bookings/:id", traveler_cancel)
  router.query("GET /cancellations", list_host_cancellations)
  router.query("GET /listings/:id/stays", list_hosted_stays)
  router.change("DELETE /listings/:id/stays/:booking_id", host_cancel)
}

data Booking is Json, Row {
  id: Id<Bookings>,
  guests: Int,
  check_in: Date,
  check_out: Date,
  total_cents: Int,
}

// A listing as it was when it was booked.
data BookedPlace is Json, Row {
  name: Text,
  latitude: F64,
  longitude: F64,
  max_guests: Int,
  amenities: Amenities,
}

data Stay is Json, Row {
  listing_id: Int,
  place: BookedPlace,
  check_in: Date,
  check_out: Date,
  nights_cents: Int,
  cleaning_fee_cents: Int,
}

// A place is deleted with its booking, whose id already stops a retry from showing it after that.
Stay is row_ids.Searchable { skip place }

data BookingView is Json { booking: format.Flat<Booking>, stays: List<Stay> }

fn Booking.check_not_begun(self, today: Day) {
  if @check_in.day_number() < today {
    fail error.conflict("A trip can't be canceled after its check-in day.", code: "has_begun")
  }
}

// One that an older build saved has only its id.
data HostCancellation is Json {
  id: Id<Bookings>,
  check_in: Date?,
  check_out: Date?,
  places: List<Text>?,
}

HostCancellation is Row { id as "booking_id" }
