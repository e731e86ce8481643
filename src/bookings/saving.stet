// Inserts a booking whose order has been checked.
part of bookings

spec fn Stay.records(self, leg: Leg) -> Bool {
  @listing_id == leg.listing_id
    and leg.span.has_dates(@check_in, @check_out)
    and @nights_cents == leg.nights_cents
    and @cleaning_fee_cents == leg.cleaning_fee_cents
}

spec fn BookedPlace.is_copy_of(self, place: Place) -> Bool {
  @name == place.name
    and @latitude == place.latitude
    and @longitude == place.longitude
    and @max_guests == place.max_guests
    and @amenities == place.amenities
}

spec fn was_inserted(leg: Leg) -> Bool {
  any insert_stay(_, _, _, stay) returned _ { stay.records(leg) }
}

fn save(edit tx: Tx, traveler: Member, guests: Int, quote: Quote, visits: [Visit]) -> BookingView {
  proved require every leg in quote.legs() {
    any visit in visits { visit.place.id == leg.listing_id }
  }

  claim before insert_booking(_, owner, new) {
    owner.id == traveler.id
      and new.guests == guests
      and new.total_cents == quote.total_cents
      and quote.span().has_dates(new.check_in, new.check_out)
  }

  claim before insert_stay(_, _, id, stay) {
    last insert_booking returned booking
      and booking.id == id
      and (stay.records(quote.first) or (quote.second is some(second) and stay.records(second)))
  }

  // Each stay has the whole of its own listing's place, as that was when the order was checked.
  claim before insert_stay(_, _, _, stay) {
    any visit in visits {
      visit.place.id == stay.listing_id and stay.place.is_copy_of(visit.place)
    }
  }

  // It can't succeed with one half, and a failure undoes the transaction.
  claim if succeeds {
    was_inserted(quote.first) and was_inserted(quote.second else quote.first)
  }

  claim if fails { insert_booking failed _ or insert_stay failed _ }

  trip = quote.span()
  booking = insert_booking(edit tx, traveler, NewBooking {
    guests,
    check_in: trip.start_date(),
    check_out: trip.end_date(),
    total_cents: quote.total_cents,
  })

  // `access.lock_listed` already keeps two bookings from waiting for each other. This sort is only
  // needed while a build from before that lock may be serving. That one inserts in this order, so
  // inserting in another could deadlock with it.
  legs = quote.legs().sorted_by(leg => leg.listing_id)
  var stays = List<Stay>()
  for at, leg in legs {
    invariant every done in 0..at { was_inserted(legs[done]) }

    stays.push(insert_stay(edit tx, traveler, booking.id, Stay {
      listing_id: leg.listing_id,
      place: booked_place(visits, leg.listing_id),
      check_in: leg.span.start_date(),
      check_out: leg.span.end_date(),
      nights_cents: leg.nights_cents,
      cleaning_fee_cents: leg.cleaning_fee_cents,
    }))
  }

  BookingView { booking: format.Flat(booking), stays: stays.sorted_by(stay => stay.check_in) }
}

// This copies the listing that the order was checked against, and doesn't read it again.
fn booked_place(visits: [Visit], listing_id: Int) -> BookedPlace {
  proved require any visit in visits { visit.place.id == listing_id }

  visit = visits.first_where(visit => visit.place.id == listing_id)
    else panic("each leg was quoted for one of the visits")
  Place { name, latitude, longitude, max_guests, amenities, .. } = visit.place
  BookedPlace { name, latitude, longitude, max_guests, amenities }
}

data NewBooking { guests: Int, check_in: Date, check_out: Date, total_cents: Int }

fn insert_booking(edit tx: Tx, traveler: Member, new: NewBooking) -> Booking {
  row.required(tx.execute_one<Booking>("""
    insert into {access.own_bookings(traveler)} (guests, check_in, check_out, total_cents)
    values ({new.guests}, {new.check_in}, {new.check_out}, {new.total_cents})
    returning *
    """))
}

fn insert_stay(edit tx: Tx, traveler: Member, id: Id<Bookings>, stay: Stay) -> Stay {
  tx.execute_one<Stay>("""
    insert into {access.own_stays(traveler)} (
      booking_id, listing_id, check_in, check_out, nights_cents, cleaning_fee_cents,
      name, latitude, longitude, max_guests, amenities)
    values ({id}, {stay.listing_id}, {stay.check_in}, {stay.check_out},
      {stay.nights_cents}, {stay.cleaning_fee_cents}, {stay.place.name}, {stay.place.latitude},
      {stay.place.longitude}, {stay.place.max_guests}, {stay.place.amenities}::text[])
    on conflict do nothing returning *
    """)
    else fail orders.calendar_error(stay.listing_id, :booked)
}
