// Who is calling, and which rows they may reach. A statement takes each table from one of these
// functions, and the library adds the owner's condition, so a handler can't forget it.

import error
import json { Json }
import keys
import sql { Row }
import time { Date }
import server/auth
import server/db { Tx }
import server/http { SignedIn }
import server/owned
import server/row_ids
import server/tables
import server/verbs

// ## Callers
// Any member may both host and travel. Staff also manage the accounts.

// In order of rank, since the library knows a role by its number.
pub type Role = member | staff
pub Role is Json
pub Role is Row

// The first migration adds this account, which is staff.
pub const admin_id = 1

// The admin's token is a setting. Every other is stored, as its hash.
pub type Token { pub readonly account_id: Int, stored_hash: [u8; 32]? }

// The library keeps a member's rows, stored replies and limits under this name.
pub fn Token.owner_id(self) -> Text { "{@account_id}" }

data TokenOwner is Row { id: Int, role: Role }

pub fn sign_in(request: http.SignInRequest, admin_token: keys.Key) -> auth.SignIn<Token> {
  proof = auth.verify_key("ADMIN_TOKEN", request.bearer(), admin_token) catch e {
    return auth.key_unavailable(e)
  }

  if proof is not none {
    admin = Token { account_id: admin_id, stored_hash: none }
    return auth.by_proof_lookup_with_id(proof, _ => :found(admin, Int(Role.staff)), Token.owner_id)
  }

  auth.by_hash_with_id(request.bearer(), hash => find_token(request, hash), Token.owner_id)
}

fn find_token(request: http.SignInRequest, hash: [u8; 32]) -> auth.LookupResult<Token> {
  owner = Accounts.whole().find_by_token<TokenOwner>("token_hash", hash) else return :unknown

  // The library then asks again once the body has come. Otherwise it would answer 503, and not 401,
  // if the token was ended while a body took over 3 seconds.
  if request.with_body() is none { return :down }
  :found(Token { account_id: owner.id, stored_hash: hash }, Int(owner.role))
}

// A token can be ended just after `sign_in` has found it. So a handler takes a Member or Staff,
// which looks for the token again in the handler's own transaction. A query then sees the database
// as it was while they had their token, and a change holds the token until it's saved or undone.
pub check Member { pub readonly id: Int, by: SignedIn<Token> }

pub Member is verbs.Caller<Token> {
  checks = ["token"]

  fn admit(take by: SignedIn<Token>, _given: (), edit tx: Tx) -> Member {
    if check_token(edit tx, by).may_write { hold_token(edit tx, by) }
    Member { id: by.id.account_id, by }
  }
}

// Staff can only reach rows through `lock_accounts`, and that's what holds their token.
pub check Staff { by: http.Staff<Token> }

pub Staff is verbs.Caller<Token> {
  checks = ["token"]

  fn admit(take by: http.Staff<Token>, _given: (), edit tx: Tx) -> Staff {
    _ = check_token(edit tx, http.caller_of_staff(by))
    Staff { by }
  }
}

// A transaction that can't write can't lock a row either.
data TxMode is Row { may_write: Bool }

fn check_token(edit tx: Tx, by: SignedIn<Token>) -> TxMode {
  tx.one<TxMode>("""
    select current_setting('transaction_read_only') = 'off' as may_write from {token_account(by)}
    """)
    else fail token_ended()
}

// If the token was ended after this transaction began, the lock is a conflict, so it begins again.
fn hold_token(edit tx: Tx, by: SignedIn<Token>) {
  _ = tx.one<Int>("select id from {token_account(by)} for share") else fail token_ended()
}

// The caller's account, for as long as it has the token that they signed in with. The admin's
// never has a stored one.
fn token_account(by: SignedIn<Token>) -> sql.Writable<Accounts> {
  Accounts.writable(by.owner()).where("token_hash is not distinct from {by.id.stored_hash}")
}

// These are the library's words for a token that it doesn't know.
fn token_ended() -> error.Error { error.new(401, "sign in to do this") }

// ## Tables

pub type Accounts {}

Accounts is tables.OfMember {
  name = "account"
  member_column = "id"
}

// Waits for the writes that hold a token, and makes later ones wait. A lock on one row wouldn't do,
// since Postgres lets those who share it pass a waiter, so a busy thief could hold it for good. The
// table is locked before the caller's own token, so that staff can't wait for each other.
pub fn lock_accounts(edit tx: Tx, staff: Staff) -> sql.Writable<Accounts, sql.Everyone> {
  tx.execute("lock table account in exclusive mode")
  hold_token(edit tx, http.caller_of_staff(staff.by))
  Accounts.whole().for_staff(staff.by)
}

// A listing is its host's to change, and anyone's to find.
pub type Listings {}

Listings is tables.Shared {
  name = "listing"
  fixed = ["host_id"]
}

pub Listings is row_ids.Table {
  Key = Int
  fn column() -> row_ids.Column { Listings.whole().ids_in("id") }
}

pub fn own_listings(host: Member) -> sql.Writable<Listings, sql.Everyone> {
  Listings.rows().restrict_to("host_id = {host.id}")
}

pub fn listed() -> sql.Rows<Listings> { Listings.rows().where("is_listed").read_only() }

// Keeps these listings as they are until the commit, since a host's change has to wait. If one was
// saved after this transaction began, the lock is a conflict, so it begins again. The lock isn't
// shared, or a stream of bookings could keep the host waiting for good. Listings are taken in one
// order, so that two split stays can't wait for each other.
pub fn lock_listed(edit tx: Tx, ids: [Int]) {
  listings = Listings.rows().where("is_listed and id = any({ids})")
  _ = tx.all<Int>("select id from {listings} order by id for no key update")
}

// An unlisted listing is seen only by its host.
pub fn visible_listings(caller: Member) -> sql.Rows<Listings> {
  Listings.rows().where("is_listed or host_id = {caller.id}").read_only()
}

// The nights that have their own price or rules.
pub type SpecialNights {}
SpecialNights is tables.Shared { name = "special_night" }

// This reads just the one listing, or a host's changes to different calendars would conflict.
pub fn own_special_nights(host: Member, id: Int) -> sql.Writable<SpecialNights, sql.Everyone> {
  listing = own_listings(host).where("id = {id}")
  SpecialNights.rows().restrict_to("listing_id in (select listing.id from {listing})")
}

pub fn special_nights_of(listing_ids: [Int]) -> sql.Rows<SpecialNights> {
  SpecialNights.rows().where("listing_id = any({listing_ids})").read_only()
}

pub type Bookings {}

Bookings is tables.OfMember {
  name = "booking"
  member_column = "traveler_id"
}

pub Bookings is row_ids.Table {
  Key = Int
  fn column() -> row_ids.Column { Bookings.whole().ids_in("id") }
}

pub fn own_bookings(traveler: Member) -> sql.Writable<Bookings> {
  Bookings.writable(traveler.by.owner())
}

// A stay is the part of a booking that's at one listing.
pub type Stays {}
Stays is tables.Shared { name = "stay" }

pub fn own_stays(traveler: Member) -> sql.Writable<Stays, sql.Everyone> {
  Stays.rows().restrict_to("booking_id in (select booking.id from {own_bookings(traveler)})")
}

pub fn stays_hosted_by(host: Member) -> sql.Rows<Stays> {
  Stays.rows().where("listing_id in (select listing.id from {own_listings(host)})").read_only()
}

// Anyone may learn when a listing is taken, but not by whom or at what price.
pub data TakenDates is Row { listing_id: Int, check_in: Date, check_out: Date }

pub fn taken_dates(listing_ids: [Int]) -> sql.Rows<TakenDates> {
  "select listing_id, check_in, check_out from {Stays.rows()} where listing_id = any({listing_ids})"
}

// That a host canceled a booking is only told to its traveler.
pub type HostCancellations {}

HostCancellations is tables.OfMember {
  name = "host_cancellation"
  member_column = "traveler_id"
}

pub fn host_cancellations_for(traveler: Member) -> sql.Rows<HostCancellations> {
  HostCancellations.readable(traveler.by.owner())
}

// The rows of a traveler's that a host needs to cancel one booking. The host mustn't be shown them,
// since they tell of the traveler and the whole trip.
pub data HostedRows {
  booking: sql.Writable<Bookings>,
  stays: sql.Rows<Stays>,
  cancellation: sql.Writable<HostCancellations>,
}

// Returns none unless the listing is this host's, and the booking has a stay there.
pub fn hosted_rows(
  edit tx: Tx,
  host: Member,
  listing_id: Int,
  id: row_ids.Id<Bookings>,
) -> HostedRows? {
  stays = stays_hosted_by(host).where("listing_id = {listing_id}")
  _ = try tx.one<Int>("select booking_id from {stays} where booking_id = {id}")
  traveler = try owned.owner_by_row_in(edit tx, Bookings.whole(), "id", id)
  HostedRows {
    booking: Bookings.writable(traveler).restrict_to("id = {id}"),
    stays: Stays.rows().where("booking_id = {id}").read_only(),
    cancellation: HostCancellations.writable(traveler).restrict_to("booking_id = {id}"),
  }
}
