// Travelers book a trip, at one listing or split between two, and hosts see what's booked.
// Either may cancel it.
import error
import format
import json { Json }
import sql { Row }
import time { Date }
import server/db { Db, Page, Tx }
import server/http { Created }
import server/owned
import server/row
import server/row_ids { Id }
import server/verbs { Verbs }
import ./access { Bookings, Member }
import ./dates
import ./inventory
import ./orders { Order, Visit }
import ./rules/calendar { Day, Span }
import ./rules/quotes { Leg, Place, Quote }
import ./rules/units { Amenities }

part bookings/for_hosts, bookings/for_travelers

pub fn add_routes(edit router: http.Router<access.Token>) {
  router.change("POST /bookings", book)
  router.query("GET /bookings", list_bookings)
  router.query("GET /bookings/:id", show_booking)
  router.change("DELETE /bookings/:id", cancel)
  router.query("GET /cancellations", list_cancellations)
  router.query("GET /listings/:id/stays", list_hosted_stays)
  router.change("DELETE /listings/:id/stays/:booking_id", cancel_as_host)
}

const max_upcoming_bookings = 100

data Booking is Json, Row {
  id: Id<Bookings>,
  guests: Int,
  check_in: Date,
  check_out: Date,
  total_cents: Int,
}

// A listing as it was when it was booked.
data BookedPlace is Json, Row {
  name: Text,
  latitude: F64,
  longitude: F64,
  max_guests: Int,
  amenities: Amenities,
}

data Stay is Json, Row {
  listing_id: Int,
  place: BookedPlace,
  check_in: Date,
  check_out: Date,
  nights_cents: Int,
  cleaning_fee_cents: Int,
}

// A place is deleted with its booking, whose id already stops a retry from showing it after that.
Stay is row_ids.Searchable { skip place }

data BookingView is Json { booking: format.Flat<Booking>, stays: List<Stay> }

fn Booking.check_not_begun(self, today: Day) {
  if @check_in.day_number() < today {
    fail error.conflict("A trip can't be canceled after its check-in day.", code: "has_begun")
  }
}

// One that an older build saved has only its id.
data HostCancellation is Json {
  id: Id<Bookings>,
  check_in: Date?,
  check_out: Date?,
  places: List<Text>?,
}

HostCancellation is Row { id as "booking_id" }

type Paging = owned.Wanted<100>

// ## Booking

// This is one transaction, so a failure at any point leaves both halves free.
fn book(traveler: Member, edit tx: Tx, order: Order) -> Created<BookingView> {
  // What's saved keeps every rule, and has the party, listings, dates and total that were sent.
  claim before save(_, owner, guests, saved, checked) {
    owner.id == traveler.id
      and guests == order.guests
      and any load_visits(_, _, _) returned visits {
        identical(checked, visits[..])
          and order.is_loaded_as(visits)
          and order.keeps_rules(visits)
          and order.is_quoted_as(saved, visits)
      }
  }

  // No place on the booking is short of a bed, or of an amenity that the traveler required.
  claim before insert_stay(_, _, _, stay) {
    order.guests <= stay.place.max_guests
      and every wanted in order.amenities { stay.place.amenities.has(wanted) }
  }

  // No stay is saved at a listing that's outside the traveler's area.
  claim before insert_stay(_, _, _, stay) {
    any load_visits(_, _, _) returned visits {
      any visit in visits {
        visit.place.id == stay.listing_id and visit.is_in(order.area)
      }
    }
  }

  // Its nights are on sale as of today, and the traveler has room for another booking.
  claim before load_visits(_, _, day) {
    any dates.today() returned today { today == day }
  }

  claim before save(_, owner, _, _, _) {
    any dates.today() returned today { order.is_on_sale(today) }
      and any check_quota(_, checked) returned _ { checked.id == owner.id }
  }

  // An order that keeps every rule is saved, once, unless the quota or the database stops it.
  claim if fails {
    access.lock_listed failed _
      or load_visits failed _
      or check_quota failed _
      or save failed _
      or any load_visits(_, _, _) returned visits {
        order.is_loaded_as(visits) and not order.keeps_rules(visits)
      }
  }

  claim if succeeds { save.calls.size == 1 and save never failed }

  access.lock_listed(edit tx, order.stays.map(wanted => wanted.listing_id))
  visits = load_visits(edit tx, order, dates.today())
  quote = order.quote(visits)
  check_quota(edit tx, traveler)
  Created(save(edit tx, traveler, order.guests, quote, visits))
}

spec fn was_loaded(visit: Visit) -> Bool {
  any inventory.load(_, _, window) returned places {
    window == visit.span and places.has(visit.place)
  }
}

fn load_visits(edit tx: Tx, order: Order, today: Day) -> List<Visit> {
  claim if succeeds { order.is_loaded_as(result) and order.is_on_sale(today) }
  claim if fails and order.is_on_sale(today) { load_listed failed _ }
  claim if succeeds {
    every visit in result { was_loaded(visit) }
  }

  var visits = List<Visit>()
  for wanted in order.stays {
    span = dates.stay(wanted.check_in, wanted.check_out, today)
    visits.push(Visit { place: load_listed(edit tx, wanted.listing_id, span), span })
  }

  visits
}

fn load_listed(edit tx: Tx, id: Int, span: Span) -> Place {
  places = inventory.load(edit tx, access.listed().where("id = {id}"), span)
  places.first_where(place => place.id == id) else fail error.not_found("There's no listing {id}.")
}

fn check_quota(edit tx: Tx, traveler: Member) {
  upcoming = row.required(tx.one<Int>("""
    select count(*) from {access.own_bookings(traveler)}
    where check_out > {Date.from_day_number(dates.today())}
    """))
  if upcoming >= max_upcoming_bookings {
    fail error.conflict(
      "You may have {max_upcoming_bookings} upcoming bookings.",
      code: "too_many_bookings",
    )
  }
}

spec fn Stay.records(self, leg: Leg) -> Bool {
  @listing_id == leg.listing_id
    and leg.span.has_dates(@check_in, @check_out)
    and @nights_cents == leg.nights_cents
    and @cleaning_fee_cents == leg.cleaning_fee_cents
}

spec fn BookedPlace.is_copy_of(self, place: Place) -> Bool {
  @name == place.name
    and @latitude == place.latitude
    and @longitude == place.longitude
    and @max_guests == place.max_guests
    and @amenities == place.amenities
}

spec fn was_inserted(leg: Leg) -> Bool {
  any insert_stay(_, _, _, stay) returned _ { stay.records(leg) }
}

fn save(edit tx: Tx, traveler: Member, guests: Int, quote: Quote, visits: [Visit]) -> BookingView {
  proved require every leg in quote.legs() {
    any visit in visits { visit.place.id == leg.listing_id }
  }

  claim before insert_booking(_, owner, new) {
    owner.id == traveler.id
      and new.guests == guests
      and new.total_cents == quote.total_cents
      and quote.span().has_dates(new.check_in, new.check_out)
  }

  claim before insert_stay(_, _, id, stay) {
    last insert_booking returned booking
      and booking.id == id
      and (stay.records(quote.first) or (quote.second is some(second) and stay.records(second)))
  }

  // Each stay has the whole of its own listing's place, as that was when the order was checked.
  claim before insert_stay(_, _, _, stay) {
    any visit in visits {
      visit.place.id == stay.listing_id and stay.place.is_copy_of(visit.place)
    }
  }

  // It can't succeed with one half, and a failure undoes the transaction.
  claim if succeeds {
    was_inserted(quote.first) and was_inserted(quote.second else quote.first)
  }

  claim if fails { insert_booking failed _ or insert_stay failed _ }

  trip = quote.span()
  booking = insert_booking(edit tx, traveler, NewBooking {
    guests,
    check_in: trip.start_date(),
    check_out: trip.end_date(),
    total_cents: quote.total_cents,
  })

  // Listings are taken in one order, so that two split stays can't wait for each other.
  legs = quote.legs().sorted_by(leg => leg.listing_id)
  var stays = List<Stay>()
  for at, leg in legs {
    invariant every done in 0..at { was_inserted(legs[done]) }

    stays.push(insert_stay(edit tx, traveler, booking.id, Stay {
      listing_id: leg.listing_id,
      place: booked_place(visits, leg.listing_id),
      check_in: leg.span.start_date(),
      check_out: leg.span.end_date(),
      nights_cents: leg.nights_cents,
      cleaning_fee_cents: leg.cleaning_fee_cents,
    }))
  }

  BookingView { booking: format.Flat(booking), stays: stays.sorted_by(stay => stay.check_in) }
}

// This copies the listing that the order was checked against, and doesn't read it again.
fn booked_place(visits: [Visit], listing_id: Int) -> BookedPlace {
  proved require any visit in visits { visit.place.id == listing_id }

  visit = visits.first_where(visit => visit.place.id == listing_id)
    else panic("each leg was quoted for one of the visits")
  Place { name, latitude, longitude, max_guests, amenities, .. } = visit.place
  BookedPlace { name, latitude, longitude, max_guests, amenities }
}

data NewBooking { guests: Int, check_in: Date, check_out: Date, total_cents: Int }

fn insert_booking(edit tx: Tx, traveler: Member, new: NewBooking) -> Booking {
  row.required(tx.execute_one<Booking>("""
    insert into {access.own_bookings(traveler)} (guests, check_in, check_out, total_cents)
    values ({new.guests}, {new.check_in}, {new.check_out}, {new.total_cents})
    returning *
    """))
}

fn insert_stay(edit tx: Tx, traveler: Member, id: Id<Bookings>, stay: Stay) -> Stay {
  tx.execute_one<Stay>("""
    insert into {access.own_stays(traveler)} (
      booking_id, listing_id, check_in, check_out, nights_cents, cleaning_fee_cents,
      name, latitude, longitude, max_guests, amenities)
    values ({id}, {stay.listing_id}, {stay.check_in}, {stay.check_out},
      {stay.nights_cents}, {stay.cleaning_fee_cents}, {stay.place.name}, {stay.place.latitude},
      {stay.place.longitude}, {stay.place.max_guests}, {stay.place.amenities}::text[])
    on conflict do nothing returning *
    """)
    else fail orders.calendar_error(stay.listing_id, :booked)
}
