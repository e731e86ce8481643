// A traveler's order is checked against its listings as they are now, and then saved.
part of bookings

const max_upcoming_bookings = 100

// This is one transaction, so a failure at any point leaves both halves free.
fn book(traveler: Member, edit tx: Tx, order: Order) -> Created<BookingView> {
  // What's saved keeps every rule, and has the party, listings, dates and total that were sent.
  claim before save(_, owner, guests, saved, checked) {
    owner.id == traveler.id
      and guests == order.guests
      and any load_visits(_, _, _) returned visits {
        identical(checked, visits[..])
          and order.is_loaded_as(visits)
          and order.keeps_rules(visits)
          and order.is_quoted_as(saved, visits)
      }
  }

  // No place on the booking is short of a bed, or of an amenity that the traveler required.
  claim before insert_stay(_, _, _, stay) {
    order.guests <= stay.place.max_guests
      and every wanted in order.amenities { stay.place.amenities.has(wanted) }
  }

  // No stay is saved at a listing that's outside the traveler's area.
  claim before insert_stay(_, _, _, stay) {
    any load_visits(_, _, _) returned visits {
      any visit in visits {
        visit.place.id == stay.listing_id and visit.is_in(order.area)
      }
    }
  }

  // Its nights are on sale as of today, and the traveler has room for another booking.
  claim before load_visits(_, _, day) {
    any dates.today() returned today { today == day }
  }

  claim before save(_, owner, _, _, _) {
    any dates.today() returned today { order.is_on_sale(today) }
      and any check_quota(_, checked) returned _ { checked.id == owner.id }
  }

  // An order that keeps every rule is saved, once, unless the quota or the database stops it.
  claim if fails {
    access.lock_listed failed _
      or load_visits failed _
      or check_quota failed _
      or save failed _
      or any load_visits(_, _, _) returned visits {
        order.is_loaded_as(visits) and not order.keeps_rules(visits)
      }
  }

  claim if succeeds { save.calls.size == 1 and save never failed }

  access.lock_listed(edit tx, order.stays.map(wanted => wanted.listing_id))
  visits = load_visits(edit tx, order, dates.today())
  quote = order.quote(visits)
  check_quota(edit tx, traveler)
  Created(save(edit tx, traveler, order.guests, quote, visits))
}

spec fn was_loaded(visit: Visit) -> Bool {
  any inventory.load(_, _, window) returned places {
    window == visit.span and places.has(visit.place)
  }
}

fn load_visits(edit tx: Tx, order: Order, today: Day) -> List<Visit> {
  claim if succeeds { order.is_loaded_as(result) and order.is_on_sale(today) }
  claim if fails and order.is_on_sale(today) { load_listed failed _ }
  claim if succeeds {
    every visit in result { was_loaded(visit) }
  }

  var visits = List<Visit>()
  for wanted in order.stays {
    span = dates.stay(wanted.check_in, wanted.check_out, today)
    visits.push(Visit { place: load_listed(edit tx, wanted.listing_id, span), span })
  }

  visits
}

fn load_listed(edit tx: Tx, id: Int, span: Span) -> Place {
  places = inventory.load(edit tx, access.listed().where("id = {id}"), span)
  places.first_where(place => place.id == id) else fail error.not_found("There's no listing {id}.")
}

fn check_quota(edit tx: Tx, traveler: Member) {
  upcoming = row.required(tx.one<Int>("""
    select count(*) from {access.own_bookings(traveler)}
    where check_out > {Date.from_day_number(dates.today())}
    """))
  if upcoming >= max_upcoming_bookings {
    fail error.conflict(
      "You may have {max_upcoming_bookings} upcoming bookings.",
      code: "too_many_bookings",
    )
  }
}
