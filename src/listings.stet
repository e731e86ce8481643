// Hosts describe their places, and set the rules that apply unless a date has its own.
import error
import format
import json { Json }
import sql { Row }
import server/db { Page, Tx }
import server/http { Created }
import server/row
import server/row_ids { Id }
import server/verbs { Verbs }
import ./access { Listings, Member }
import ./pages { Paging }
import ./rules/geo { Latitude, Longitude, Position }
import ./rules/units {
  Amenities, CleaningDays, FeeCents, GuestCount, Name, NightCount, NightlyCents, Weekday, Weekdays,
}

pub fn add_routes(edit router: http.Router<access.Token>) {
  router.change("POST /listings", add_listing)
  router.query("GET /listings", list_own_listings)
  router.query("GET /listings/:id", show_listing)
  router.change("PATCH /listings/:id", change_listing)
}

const max_listings_per_host = 1000

// All that a host may set.
data Details is Json, Row {
  name: Name,
  latitude: Latitude,
  longitude: Longitude,
  max_guests: GuestCount,
  amenities: Amenities = [],
  nightly_cents: NightlyCents,
  cleaning_fee_cents: FeeCents = 0,
  min_nights: NightCount = 1,
  arrival_days: Weekdays = copy Weekday.all,
  cleaning_days: CleaningDays = 0,
  is_listed: Bool = true,
}

data ListingView is Json { id: Id<Listings>, details: format.Flat<Details> }

data ListingRow is Row { id: Id<Listings>, details: Details, position: Position }

fn ListingRow.view(self) -> ListingView { ListingView { id: @id, details: format.Flat(@details) } }

fn add_listing(host: Member, edit tx: Tx, new: Details) -> Created<ListingView> {
  listings = access.own_listings(host)
  if row.required(tx.one<Int>("select count(*) from {listings}")) >= max_listings_per_host {
    fail error.conflict(
      "A host may have {max_listings_per_host} listings.",
      code: "too_many_listings",
    )
  }

  position = geo.position(new.latitude, new.longitude)
  id = row.required(tx.execute_one<Id<Listings>>("""
    insert into {listings} (
      host_id, name, latitude, longitude, x, y, z, max_guests, amenities, nightly_cents,
      cleaning_fee_cents, min_nights, arrival_days, cleaning_days, is_listed)
    values (
      {host.id}, {new.name}, {new.latitude}, {new.longitude},
      {position.x}, {position.y}, {position.z}, {new.max_guests}, {new.amenities}::text[],
      {new.nightly_cents}, {new.cleaning_fee_cents}, {new.min_nights}, {new.arrival_days}::text[],
      {new.cleaning_days}, {new.is_listed})
    returning id
    """))
  Created(ListingView { id, details: format.Flat(new) })
}

fn list_own_listings(host: Member, edit tx: Tx, paging: Paging) -> Page<ListingView> {
  page = tx.page<ListingRow>(access.own_listings(host), "id", paging.page())
  Page { items: page.items.map(listing => listing.view()), next: page.next }
}

fn show_listing(caller: Member, edit tx: Tx, id: Id<Listings>) -> ListingView {
  error.found(tx.find<ListingRow>(access.visible_listings(caller), id)).view()
}

// Stays that are already booked keep their dates, prices and places.
fn change_listing(
  host: Member,
  edit tx: Tx,
  id: Id<Listings>,
  patch: http.Patch<Details>,
) -> ListingView {
  listings = access.own_listings(host)
  before = error.found(tx.find<ListingRow>(listings, id))
  details = patch.applied_to(before.details)
  after = ListingRow { id, position: geo.position(details.latitude, details.longitude), details }

  // Writing the row is also what makes this take turns with bookings (access/listing_locks.stet).
  tx.save(listings, before, after)
  after.view()
}
