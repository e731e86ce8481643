// Who is calling, and which rows they may reach. A statement takes each table from one of these
// functions, and the library adds the owner's condition, so a handler can't forget it.

import json { Json }
import keys
import sql { Row }
import time { Date }
import server/auth
import server/db { Tx }
import server/http { SignedIn, Staff }
import server/owned
import server/row_ids
import server/tables

// ## Callers
// Any member may both host and travel. Staff also manage the accounts.

// In order of rank, since the library knows a role by its number.
pub type Role = member | staff
pub Role is Json
pub Role is Row

// The first migration adds this account, which is staff.
pub const admin_id = 1

data TokenOwner is Row { id: Int, role: Role }

// The admin's token is a setting. Every other is stored, as its hash.
pub fn sign_in(request: http.SignInRequest, admin_token: keys.Key) -> auth.SignIn<Text> {
  proof = auth.verify_key("ADMIN_TOKEN", request.bearer(), admin_token) catch e {
    return auth.key_unavailable(e)
  }

  if proof is not none {
    return auth.by_proof_lookup(proof, _ => :found("{admin_id}", Int(Role.staff)))
  }

  auth.by_hash(request.bearer(), hash => {
    owner = Accounts.whole().find_by_token<TokenOwner>("token_hash", hash) else return :unknown
    :found("{owner.id}", Int(owner.role))
  })
}

// ## Tables

pub type Accounts {}

Accounts is tables.OfMember {
  name = "account"
  member_column = "id"
}

pub fn accounts_for_staff(staff: Staff<Text>) -> sql.Writable<Accounts, sql.Everyone> {
  Accounts.whole().for_staff(staff)
}

// A listing is its host's to change, and anyone's to find.
pub type Listings {}

Listings is tables.Shared {
  name = "listing"
  fixed = ["host_id"]
}

pub Listings is row_ids.Table {
  Key = Int
  fn column() -> row_ids.Column { Listings.whole().ids_in("id") }
}

pub fn account_id(caller: SignedIn<Text>) -> Int {
  caller.id.to_int() else panic("sign_in names each caller by their account's id")
}

pub fn own_listings(host: SignedIn<Text>) -> sql.Writable<Listings, sql.Everyone> {
  Listings.rows().restrict_to("host_id = {account_id(host)}")
}

pub fn listed() -> sql.Rows<Listings> { Listings.rows().where("is_listed").read_only() }

// An unlisted listing is seen only by its host.
pub fn visible_listings(caller: SignedIn<Text>) -> sql.Rows<Listings> {
  Listings.rows().where("is_listed or host_id = {account_id(caller)}").read_only()
}

// The nights that have their own price or rules.
pub type SpecialNights {}
SpecialNights is tables.Shared { name = "special_night" }

pub fn own_special_nights(host: SignedIn<Text>) -> sql.Writable<SpecialNights, sql.Everyone> {
  SpecialNights.rows().restrict_to("listing_id in (select listing.id from {own_listings(host)})")
}

pub fn special_nights_of(listing_ids: [Int]) -> sql.Rows<SpecialNights> {
  SpecialNights.rows().where("listing_id = any({listing_ids})").read_only()
}

pub type Bookings {}

Bookings is tables.OfMember {
  name = "booking"
  member_column = "traveler_id"
}

pub Bookings is row_ids.Table {
  Key = Int
  fn column() -> row_ids.Column { Bookings.whole().ids_in("id") }
}

pub fn own_bookings(traveler: SignedIn<Text>) -> sql.Writable<Bookings> {
  Bookings.writable(traveler.owner())
}

// A stay is the part of a booking that's at one listing.
pub type Stays {}
Stays is tables.Shared { name = "stay" }

pub fn own_stays(traveler: SignedIn<Text>) -> sql.Writable<Stays, sql.Everyone> {
  Stays.rows().restrict_to("booking_id in (select booking.id from {own_bookings(traveler)})")
}

pub fn stays_hosted_by(host: SignedIn<Text>) -> sql.Rows<Stays> {
  Stays.rows().where("listing_id in (select listing.id from {own_listings(host)})").read_only()
}

// Anyone may learn when a listing is taken, but not by whom or at what price.
pub data TakenDates is Row { listing_id: Int, check_in: Date, check_out: Date }

pub fn taken_dates(listing_ids: [Int]) -> sql.Rows<TakenDates> {
  "select listing_id, check_in, check_out from {Stays.rows()} where listing_id = any({listing_ids})"
}

// That a host canceled a booking is only told to its traveler.
pub type HostCancellations {}

HostCancellations is tables.OfMember {
  name = "host_cancellation"
  member_column = "traveler_id"
}

pub fn cancellations_for(traveler: SignedIn<Text>) -> sql.Rows<HostCancellations> {
  HostCancellations.readable(traveler.owner())
}

// The two rows of a traveler's that a host needs to cancel one booking. The host mustn't be shown
// them, since they tell of the traveler and the whole trip.
pub data HostedRows {
  booking: sql.Writable<Bookings>,
  cancellation: sql.Writable<HostCancellations>,
}

// Returns none unless the listing is this host's, and the booking has a stay there.
pub fn hosted_rows(
  edit tx: Tx,
  host: SignedIn<Text>,
  listing_id: Int,
  id: row_ids.Id<Bookings>,
) -> HostedRows? {
  stays = stays_hosted_by(host).where("listing_id = {listing_id}")
  _ = try tx.one<Int>("select booking_id from {stays} where booking_id = {id}")
  traveler = try owned.owner_by_row_in(edit tx, Bookings.whole(), "id", id)
  HostedRows {
    booking: Bookings.writable(traveler).restrict_to("id = {id}"),
    cancellation: HostCancellations.writable(traveler).restrict_to("booking_id = {id}"),
  }
}
