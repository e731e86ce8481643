// Which rows a caller may reach. A statement takes each table from one of these functions, and the
// library adds the owner's condition, so a handler can't forget it.
//
// Signing in and locking need more of the tables than any handler may have. So those files, in
// access/, are parts of this module, and what they use stays private to it.

import error
import json { Json }
import keys
import sql { Row }
import time { Date }
import server/auth
import server/db { Tx }
import server/http { SignedIn }
import server/owned
import server/row_ids
import server/tables
import server/verbs

part access/listing_locks, access/sign_in, access/token_locks

// Staff reach this table through `lock_accounts`.
pub type Accounts {}

Accounts is tables.OfMember {
  name = "account"
  member_column = "id"
}

// A listing is its host's to change, and anyone's to find.
pub type Listings {}

Listings is tables.Shared {
  name = "listing"
  fixed = ["host_id"]
}

pub Listings is row_ids.Table {
  Key = Int
  fn column() -> row_ids.Column { Listings.whole().ids_in("id") }
}

pub fn own_listings(host: Member) -> sql.Writable<Listings, sql.Everyone> {
  Listings.rows().restrict_to("host_id = {host.id}")
}

pub fn listed() -> sql.Rows<Listings> { Listings.rows().where("is_listed").read_only() }

// An unlisted listing is seen only by its host.
pub fn visible_listings(caller: Member) -> sql.Rows<Listings> {
  Listings.rows().where("is_listed or host_id = {caller.id}").read_only()
}

// The nights that have their own price or rules.
pub type SpecialNights {}
SpecialNights is tables.Shared { name = "special_night" }

// This reads just the one listing, or a host's changes to different calendars would conflict.
pub fn own_special_nights(host: Member, id: Int) -> sql.Writable<SpecialNights, sql.Everyone> {
  listing = own_listings(host).where("id = {id}")
  SpecialNights.rows().restrict_to("listing_id in (select listing.id from {listing})")
}

pub fn special_nights_of(listing_ids: [Int]) -> sql.Rows<SpecialNights> {
  SpecialNights.rows().where("listing_id = any({listing_ids})").read_only()
}

pub type Bookings {}

Bookings is tables.OfMember {
  name = "booking"
  member_column = "traveler_id"
}

pub Bookings is row_ids.Table {
  Key = Int
  fn column() -> row_ids.Column { Bookings.whole().ids_in("id") }
}

pub fn own_bookings(traveler: Member) -> sql.Writable<Bookings> {
  Bookings.writable(traveler.by.owner())
}

// A stay is the part of a booking that's at one listing.
pub type Stays {}
Stays is tables.Shared { name = "stay" }

pub fn own_stays(traveler: Member) -> sql.Writable<Stays, sql.Everyone> {
  Stays.rows().restrict_to("booking_id in (select booking.id from {own_bookings(traveler)})")
}

pub fn stays_hosted_by(host: Member) -> sql.Rows<Stays> {
  Stays.rows().where("listing_id in (select listing.id from {own_listings(host)})").read_only()
}

// Anyone may learn when a listing is taken, but not by whom or at what price.
pub data TakenDates is Row { listing_id: Int, check_in: Date, check_out: Date }

pub fn taken_dates(listing_ids: [Int]) -> sql.Rows<TakenDates> {
  "select listing_id, check_in, check_out from {Stays.rows()} where listing_id = any({listing_ids})"
}

// That a host canceled a booking is only told to its traveler.
pub type HostCancellations {}

HostCancellations is tables.OfMember {
  name = "host_cancellation"
  member_column = "traveler_id"
}

pub fn host_cancellations_for(traveler: Member) -> sql.Rows<HostCancellations> {
  HostCancellations.readable(traveler.by.owner())
}

// The rows of a traveler's that a host needs to cancel one booking. The host mustn't be shown them,
// since they tell of the traveler and the whole trip.
pub data HostedRows {
  booking: sql.Writable<Bookings>,
  stays: sql.Rows<Stays>,
  cancellation: sql.Writable<HostCancellations>,
}

// Returns none unless the listing is this host's, and the booking has a stay there.
pub fn hosted_rows(
  edit tx: Tx,
  host: Member,
  listing_id: Int,
  id: row_ids.Id<Bookings>,
) -> HostedRows? {
  stays = stays_hosted_by(host).where("listing_id = {listing_id}")
  _ = try tx.one<Int>("select booking_id from {stays} where booking_id = {id}")
  traveler = try owned.owner_by_row_in(edit tx, Bookings.whole(), "id", id)
  HostedRows {
    booking: Bookings.writable(traveler).restrict_to("id = {id}"),
    stays: Stays.rows().where("booking_id = {id}").read_only(),
    cancellation: HostCancellations.writable(traveler).restrict_to("booking_id = {id}"),
  }
}
