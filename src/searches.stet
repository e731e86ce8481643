// Travelers search an area for a stay.
import error
import format
import json { Json }
import time { Date }
import url
import server/db
import server/http { SignedIn }
import server/row
import server/slots
import server/verbs { Verbs }
import ./access
import ./dates
import ./inventory
import ./rules/geo { Latitude, Longitude, Position }
import ./rules/offers { Offer, OfferCount, MoveKm, Request, ShiftDays }
import ./rules/quotes { Leg, Party, Place }
import ./rules/search
import ./rules/units { Amenities, GuestCount }

pub fn add_routes(edit router: http.Router<Text>) {
  // The largest search computes for seconds. That happens on another thread.
  router.with(http.Options { cpu: 25s }, group => group.read("GET /search", search_stays))
}

// A larger search is refused, since leaving some listings out could hide the best offer.
const max_listings_searched = 10_000

// This bounds the memory that searches take, and leaves connections free for bookings.
const max_searches_at_once = 6

type RadiusKm = Int where 1 <= it <= 100

data Search is http.Query {
  latitude: Latitude,
  longitude: Longitude,
  radius_km: RadiusKm = 10,
  check_in: Date,
  check_out: Date,
  guests: GuestCount = 1,
  amenity: Amenities = [],
  max_shift_days: ShiftDays = 3,
  max_move_km: MoveKm = 5,
  limit: OfferCount = 20,
}

const search_names = format.names_of<Search, http.InQuery>()

// The library skips a query's unknown names, so `amenities=pool` would find places with no pool.
// This is the error that it gives for one in a body.
fn check_names(call: http.Request) {
  (_, query) = call.target().cut('?')
  for param in url.parse_query(query else "") {
    if not search_names.has(param.name) {
      fail error.with_field(
        error.bad_request("isn't a known field", code: "unknown_name"),
        param.name,
      )
    }
  }
}

type Kind = exact | shifted | split

data StayView {
  listing_id: Int,
  name: Text,
  check_in: Date,
  check_out: Date,
  nights_cents: Int,
  cleaning_fee_cents: Int,
}

data OfferView {
  kind: Kind,
  total_cents: Int,
  shift_days: Int,
  move_meters: Int?,
  departure_percent: Int,
  stays: List<StayView>,
}

data Results is Json { offers: List<OfferView> }

fn search_stays(_: SignedIn<Text>, call: http.Request, query: Search) -> Results {
  check_names(call)
  today = dates.today()
  request = Request {
    party: Party { guests: query.guests, amenities: query.amenity },
    stay: dates.stay(query.check_in, query.check_out, today),
    today,
    max_shift_days: query.max_shift_days,
    max_move_km: query.max_move_km,
    limit: query.limit,
  }

  slots.run_when_free(
    "search",
    () => max_searches_at_once,
    15s,
    () => find_offers(call, query, request),
  ) else fail error.new(429, "Too many searches are waiting.", code: "busy")
}

fn find_offers(call: http.Request, query: Search, request: Request) -> Results {
  // The database's connection is given back before the search, which can take a while.
  places = db.snapshot(tx => load_candidates(edit tx, query, request))
  found = call.compute(() => search.best_offers(places, request))
  Results { offers: found.map(offer => offer_view(offer, places)) }
}

fn load_candidates(edit tx: db.Tx, query: Search, request: Request) -> List<Place> {
  Position { x, y, z } = geo.position(query.latitude, query.longitude)
  radius = query.radius_km * 1000

  // The ranges let the index find a box around the area.
  candidates = access.listed().where("""
    x between {x - radius} and {x + radius}
    and y between {y - radius} and {y + radius}
    and z between {z - radius} and {z + radius}
    and (x - {x}) * (x - {x}) + (y - {y}) * (y - {y}) + (z - {z}) * (z - {z}) <= {radius * radius}
    and max_guests >= {request.party.guests} and amenities @> {request.party.amenities}::text[]
    """)

  if row.required(tx.one<Int>("select count(*) from {candidates}")) > max_listings_searched {
    fail error.new(
      422,
      "Over {max_listings_searched} listings match, so narrow the search.",
      code: "too_broad",
    )
  }

  inventory.load(edit tx, candidates, request.window())
}

fn offer_view(offer: Offer, places: [Place]) -> OfferView {
  move_meters =
    offer.quote.second.map(second => offer.quote.first.position.meters_to(second.position))
  OfferView {
    kind: if offer.is_exact() { :exact } else if move_meters is none { :shifted } else { :split },
    total_cents: offer.quote.total_cents,
    shift_days: offer.shift_days,
    move_meters,
    departure_percent: offer.rank.departure_percent,
    stays: offer.quote.legs().map(leg => stay_view(leg, places)),
  }
}

fn stay_view(leg: Leg, places: [Place]) -> StayView {
  place = places.first_where(each => each.id == leg.listing_id)
    else panic("each leg is at one of the places")
  StayView {
    listing_id: place.id,
    name: place.name,
    check_in: leg.span.start_date(),
    check_out: leg.span.end_date(),
    nights_cents: leg.nights_cents,
    cleaning_fee_cents: leg.cleaning_fee_cents,
  }
}
