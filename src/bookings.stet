// Travelers book a trip, at one listing or split between two, and hosts see what's booked.
import error
import format
import json { Json }
import sql { Row }
import time { Date }
import server/db { Page, Tx }
import server/http { Created, SignedIn }
import server/owned
import server/row
import server/row_ids { Id }
import server/verbs { Verbs }
import ./access { Bookings }
import ./dates
import ./inventory
import ./rules/calendar { Refusal }
import ./rules/quotes { Leg, Party, Quote, SplitRefusal }
import ./rules/units { Amenities, GuestCount }

pub fn add_routes(edit router: http.Router<Text>) {
  router.change("POST /bookings", book)
  router.query("GET /bookings", list_bookings)
  router.query("GET /bookings/:id", show_booking)
  router.change("DELETE /bookings/:id", cancel)
  router.query("GET /listings/:id/stays", list_hosted_stays)
}

const max_upcoming_bookings = 100

data WantedStay { listing_id: Int, check_in: Date, check_out: Date }
type WantedStays = List<WantedStay> where 1 <= it.size <= 2, "must have one stay or two"

// `total_cents` is the total that the traveler was quoted, and agrees to.
data NewBooking is Json {
  guests: GuestCount,
  amenities: Amenities = [],
  stays: WantedStays,
  total_cents: Int,
}

data Booking is Json, Row {
  id: Id<Bookings>,
  guests: Int,
  check_in: Date,
  check_out: Date,
  total_cents: Int,
}

data Stay is Json, Row {
  listing_id: Int,
  check_in: Date,
  check_out: Date,
  nights_cents: Int,
  cleaning_fee_cents: Int,
}

data BookingView is Json { booking: format.Flat<Booking>, stays: List<Stay> }

// ## Booking

// This is one transaction, so a failure at any point leaves both halves free.
fn book(traveler: SignedIn<Text>, edit tx: Tx, new: NewBooking) -> Created<BookingView> {
  claim before save(_, _, _, saved) { saved.total_cents == new.total_cents }

  quote = quote_again(edit tx, Party { guests: new.guests, amenities: new.amenities }, new.stays)
  if quote.total_cents != new.total_cents {
    fail error.conflict("The total is now {quote.total_cents}.", code: "price_changed")
  }

  upcoming = row.required(tx.one<Int>("""
    select count(*) from {access.own_bookings(traveler)}
    where check_out > {Date.from_day_number(dates.today())}
    """))
  if upcoming >= max_upcoming_bookings {
    fail error.conflict(
      "You may have {max_upcoming_bookings} upcoming bookings.",
      code: "too_many_bookings",
    )
  }

  Created(save(edit tx, traveler, new.guests, quote))
}

// A search holds nothing, so every rule is tested again, on the calendars as they are now.
fn quote_again(edit tx: Tx, party: Party, stays: WantedStays) -> Quote {
  first = quote_leg(edit tx, party, stays[0])
  second = quote_leg(edit tx, party, stays.get(1) else return quotes.whole(first))
  if quotes.split_refusal(first, second) is some(refusal) { fail split_error(refusal) }

  quote = quotes.split(first, second)
  dates.check_length(quote.span())
  quote
}

fn quote_leg(edit tx: Tx, party: Party, wanted: WantedStay) -> Leg {
  stay = dates.stay(wanted.check_in, wanted.check_out, dates.today())
  places = inventory.load(edit tx, access.listed().where("id = {wanted.listing_id}"), stay)
  place = places.first() else fail error.not_found("There's no listing {wanted.listing_id}.")
  if not place.suits(party) {
    fail error.conflict("Listing {place.id} lacks the beds or an amenity.", code: "unsuitable")
  }

  if place.calendar.refusal(stay) is some(refusal) { fail calendar_error(place.id, refusal) }
  place.leg(party, stay)
}

fn calendar_error(listing_id: Int, refusal: Refusal) -> error.Error {
  reason: error.Sentence = match refusal {
    :booked => "Listing {listing_id} is booked on one of those nights."
    :cleaning => "Listing {listing_id} needs more time for cleaning between guests."
    :closed => "Listing {listing_id} is closed on one of those nights."
    :no_arrival => "Listing {listing_id} takes no arrivals on that day."
    :too_short => "Listing {listing_id} has a longer minimum stay."
  }

  error.conflict(reason, code: "{refusal}")
}

fn split_error(refusal: SplitRefusal) -> error.Error {
  reason: error.Sentence = match refusal {
    :not_consecutive => "The second stay has to begin on the day that the first ends."
    :same_listing => "The two stays have to be at different listings."
    :too_far => "The two listings have to be within {quotes.max_move_km} km of each other."
  }

  error.bad_request(reason, code: "{refusal}")
}

fn save(edit tx: Tx, traveler: SignedIn<Text>, guests: Int, quote: Quote) -> BookingView {
  trip = quote.span()
  booking = row.required(tx.execute_one<Booking>("""
    insert into {access.own_bookings(traveler)} (guests, check_in, check_out, total_cents)
    values ({guests}, {trip.start_date()}, {trip.end_date()}, {quote.total_cents})
    returning *
    """))

  // Listings are taken in one order, so that two split stays can't wait for each other.
  var stays = List<Stay>()
  for leg in quote.legs().sorted_by(leg => leg.listing_id) {
    stays.push(
      tx.execute_one<Stay>("""
        insert into {access.own_stays(traveler)}
          (booking_id, listing_id, check_in, check_out, nights_cents, cleaning_fee_cents)
        values ({booking.id}, {leg.listing_id}, {leg.span.start_date()}, {leg.span.end_date()},
          {leg.nights_cents}, {leg.cleaning_fee_cents})
        on conflict do nothing returning *
        """)
        else fail calendar_error(leg.listing_id, :booked)
    )
  }

  BookingView { booking: format.Flat(booking), stays: stays.sorted_by(stay => stay.check_in) }
}

// ## Looking and canceling

type Paging = owned.Wanted<100>

fn list_bookings(traveler: SignedIn<Text>, edit tx: Tx, paging: Paging) -> Page<BookingView> {
  page = tx.page<Booking>(access.own_bookings(traveler), "id", paging.page())
  Page { items: with_stays(edit tx, traveler, page.items), next: page.next }
}

fn show_booking(traveler: SignedIn<Text>, edit tx: Tx, id: Id<Bookings>) -> BookingView {
  booking = error.found(tx.find<Booking>(access.own_bookings(traveler), id))
  with_stays(edit tx, traveler, [booking])[0]
}

data StayRow is Row { booking_id: Id<Bookings>, stay: Stay }

fn with_stays(edit tx: Tx, traveler: SignedIn<Text>, bookings: [Booking]) -> List<BookingView> {
  rows = tx.all<StayRow>("""
    select * from {access.own_stays(traveler)}
    where booking_id = any({bookings.map(booking => booking.id)}) order by check_in
    """)
  bookings.map(booking => BookingView {
    booking: format.Flat(booking),
    stays: rows.filter(found => found.booking_id == booking.id).map(found => found.stay),
  })
}

// Deleting a booking deletes its stays, so both halves go together.
fn cancel(traveler: SignedIn<Text>, edit tx: Tx, id: Id<Bookings>) {
  bookings = access.own_bookings(traveler)
  booking = error.found(tx.find<Booking>(bookings, id))
  if booking.check_in.day_number() < dates.today() {
    fail error.conflict("A trip can't be canceled after its check-in day.", code: "has_begun")
  }

  tx.delete(bookings, booking)
}

// A host sees only the half of a split stay that's at their own listing.
data HostedStay is Json, Row {
  booking_id: Int,
  check_in: Date,
  check_out: Date,
  nights_cents: Int,
  cleaning_fee_cents: Int,
}

fn list_hosted_stays(
  host: SignedIn<Text>,
  edit tx: Tx,
  id: Int,
  paging: Paging,
) -> Page<HostedStay> {
  _ = error.found(tx.one<Int>("select id from {access.own_listings(host)} where id = {id}"))
  tx.page<HostedStay>(
    access.stays_hosted_by(host).where("listing_id = {id}"),
    "check_out, booking_id",
    paging.page(),
  )
}
