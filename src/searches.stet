// Travelers search an area for a stay.
import error
import format
import json { Json }
import tasks
import time { Date }
import url
import server/db
import server/http
import server/row
import server/slots
import server/verbs { Verbs }
import ./access { Member }
import ./dates
import ./inventory
import ./rules/calendar { Day }
import ./rules/geo { Area, Latitude, Longitude, Position, RadiusKm }
import ./rules/offers { Offer, OfferCount, MoveKm, Request, ShiftDays }
import ./rules/quotes { Leg, Party, Place }
import ./rules/search
import ./rules/units { Amenities, GuestCount }

pub fn add_routes(edit router: http.Router<access.Token>) {
  // The largest search computes for seconds. That happens on another thread.
  router.with(http.Options { cpu: 25s }, group => group.read("GET /search", search_stays))
}

// This bounds the memory that searches take, and leaves connections free for bookings.
const max_searches_at_once = 6

// A member's other searches wait, so that they can't take every turn.
const max_searches_per_member = 2

// A hard search that waited for its turn can run out of time. It's stopped this much sooner, so
// that it's refused as busy and doesn't end in a server error.
const time_to_refuse = 500ms

// A query string is flat, so the rest of the search takes this apart by `area` and `request`.
data Search is http.Query {
  latitude: Latitude,
  longitude: Longitude,
  radius_km: RadiusKm = 10,
  check_in: Date,
  check_out: Date,
  guests: GuestCount = 1,
  amenity: Amenities = [],
  max_shift_days: ShiftDays = 3,
  earliest_check_in: Date?,
  latest_check_out: Date?,
  max_move_km: MoveKm = 5,
  limit: OfferCount = 20,
}

fn Search.area(self) -> Area {
  Area { latitude: @latitude, longitude: @longitude, radius_km: @radius_km }
}

// The request has the party, the dates and the limits that the traveler sent.
spec fn Search.asks_for(self, request: Request) -> Bool {
  request.party.guests == @guests
    and request.party.amenities == @amenity
    and request.stay.has_dates(@check_in, @check_out)
    and request.max_shift_days == @max_shift_days
    and request.earliest_check_in == @earliest_check_in?.day_number()
    and request.latest_check_out == @latest_check_out?.day_number()
    and request.max_move_km == @max_move_km
    and request.limit == @limit
}

fn Search.request(self, today: Day) -> Request {
  claim succeeds
    == (dates.can_be_sold(@check_in, @check_out, today)
      and (@earliest_check_in else @check_in).day_number() <= @check_in.day_number()
      and @check_out.day_number() <= (@latest_check_out else @check_out).day_number())
  claim if succeeds {
    @asks_for(result) and result.today == today and result.allows(result.stay)
  }

  request = Request {
    party: Party { guests: @guests, amenities: @amenity },
    stay: dates.stay(@check_in, @check_out, today),
    today,
    max_shift_days: @max_shift_days,
    earliest_check_in: @earliest_check_in?.day_number(),
    latest_check_out: @latest_check_out?.day_number(),
    max_move_km: @max_move_km,
    limit: @limit,
  }

  error.check(
    request.allows_own_stay(),
    "The stay has to be within the earliest check-in and the latest check-out.",
    code: "bad_dates",
  )
  request
}

const search_names = format.names_of<Search, http.InQuery>()

// The library skips a query's unknown names, so `amenities=pool` would find places with no pool.
// This is the error that it gives for one in a body.
fn check_names(call: http.Request) {
  (_, query) = call.target().cut('?')
  for param in url.parse_query(query else "") {
    if not search_names.has(param.name) {
      fail error.with_field(
        error.bad_request("isn't a known field", code: "unknown_name"),
        param.name,
      )
    }
  }
}

type Kind = exact | shifted | split | shifted_split

table kind_of(is_shifted: Bool, is_split: Bool) -> Kind {
  false | false => :exact
  true  | false => :shifted
  false | true  => :split
  true  | true  => :shifted_split
}

data StayView {
  listing_id: Int,
  name: Text,
  check_in: Date,
  check_out: Date,
  nights_cents: Int,
  cleaning_fee_cents: Int,
}

data OfferView {
  kind: Kind,
  total_cents: Int,
  shift_days: Int,
  move_meters: Int?,
  departure_percent: Int,
  stays: List<StayView>,
}

data Results is Json { offers: List<OfferView> }

fn search_stays(_: Member, call: http.Request, query: Search) -> Results {
  // It searches all that was loaded, for what the traveler sent.
  claim before search.best_offers(places, asked) {
    query.asks_for(asked)
      and dates.today returned asked.today
      and any inventory.load(_, _, window) returned loaded {
        window == asked.window() and loaded == places
      }
  }

  // The reply is what that search found.
  claim if succeeds {
    any find_offers(_, _, asked) returned found { query.asks_for(asked) and found == result }
  }

  check_names(call)
  request = query.request(dates.today())
  slots.run_when_free(
    "search",
    () => max_searches_at_once,
    15s,
    max_per_tenant: max_searches_per_member,
    () => tasks.limit_waits(tasks.deadline_left() - time_to_refuse, () => {
      find_offers(call, query.area(), request) catch e {
        if tasks.is_canceled() { fail busy() }
        fail e
      }
    }),
  ) else fail busy()
}

fn busy() -> error.Error {
  error.new(429, "Too many searches are waiting.", code: "busy")
}

fn find_offers(call: http.Request, area: Area, request: Request) -> Results {
  // The reply shows each offer that was found, in order, and nothing else.
  claim if succeeds {
    any search.best_offers(searched, asked) returned best {
      asked == request
        and result.offers.size == best.size
        and every at, offer in best { result.offers[at].shows(offer, searched) }
    }
  }

  // The database's connection is given back before the search, which can take a while.
  places = db.snapshot(tx => load_candidates(edit tx, area, request))
  found = call.compute(() => {
    check_split_work(places, request)
    search.best_offers(places, request)
  })

  Results { offers: found.map(offer => offer_view(offer, places)) }
}

fn load_candidates(edit tx: db.Tx, area: Area, request: Request) -> List<Place> {
  Position { x, y, z } = area.center()
  radius = area.radius_meters()

  // The ranges let the index find a box around the area.
  candidates = access.listed().where("""
    x between {x - radius} and {x + radius}
    and y between {y - radius} and {y + radius}
    and z between {z - radius} and {z + radius}
    and (x - {x}) * (x - {x}) + (y - {y}) * (y - {y}) + (z - {z}) * (z - {z}) <= {radius * radius}
    and max_guests >= {request.party.guests} and amenities @> {request.party.amenities}::text[]
    """)

  check_listing_count(row.required(tx.one<Int>("select count(*) from {candidates}")))
  inventory.load(edit tx, candidates, request.window())
}

// ## Searches that are too broad
// These are refused, since leaving some listings or dates out could hide the best offer.

const max_listings_searched = 10_000

fn check_listing_count(matching: Int) {
  if matching > max_listings_searched {
    fail too_broad("Over {max_listings_searched} listings match, so narrow the search.")
  }
}

fn check_split_work(places: [Place], request: Request) {
  if search.has_too_much_split_work(places, request) {
    fail too_broad(
      "Too many listings match to try splits on all of these dates, so narrow the search."
    )
  }
}

fn too_broad(reason: error.Sentence) -> error.Error { error.new(422, reason, code: "too_broad") }

// ## Showing offers

spec fn StayView.shows(self, leg: Leg, places: [Place]) -> Bool {
  @listing_id == leg.listing_id
    and any place in places { place.id == @listing_id and place.name == @name }
    and leg.span.has_dates(@check_in, @check_out)
    and @nights_cents == leg.nights_cents
    and @cleaning_fee_cents == leg.cleaning_fee_cents
}

spec fn OfferView.shows(self, offer: Offer, places: [Place]) -> Bool {
  first = offer.quote.first
  @total_cents == offer.quote.total_cents
    and @shift_days == offer.shift_days
    and @departure_percent == offer.rank.departure_percent
    and if offer.quote.second is some(second) {
      @kind == (if @shift_days == 0 { Kind.split } else { Kind.shifted_split })
        and @move_meters == first.position.meters_to(second.position)
        and @stays.size == 2
        and @stays[0].shows(first, places)
        and @stays[1].shows(second, places)
    } else {
      @kind == (if @shift_days == 0 { Kind.exact } else { Kind.shifted })
        and @move_meters is none
        and @stays.size == 1
        and @stays[0].shows(first, places)
    }
}

fn offer_view(offer: Offer, places: [Place]) -> OfferView {
  claim result.shows(offer, places)

  move_meters =
    offer.quote.second.map(second => offer.quote.first.position.meters_to(second.position))
  OfferView {
    kind: kind_of(offer.shift_days != 0, move_meters is not none),
    total_cents: offer.quote.total_cents,
    shift_days: offer.shift_days,
    move_meters,
    departure_percent: offer.rank.departure_percent,
    stays: offer.quote.legs().map(leg => stay_view(leg, places)),
  }
}

fn stay_view(leg: Leg, places: [Place]) -> StayView {
  claim result.shows(leg, places)

  place = places.first_where(each => each.id == leg.listing_id)
    else panic("each leg is at one of the places")
  StayView {
    listing_id: place.id,
    name: place.name,
    check_in: leg.span.start_date(),
    check_out: leg.span.end_date(),
    nights_cents: leg.nights_cents,
    cleaning_fee_cents: leg.cleaning_fee_cents,
  }
}
