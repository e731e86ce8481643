// A booking and a host's change to its listing take turns. Being serializable isn't enough, since
// the database may count a booking as earlier than a change that has already been answered. So both
// take the listing's own row, and whichever is second waits:
// - A booking calls `lock_listed` before it reads the listing.
// - A change to the listing updates that row anyway, as `listings.change_listing` saves it.
// - A change to terms in another table, such as the calendar, calls `touch_listing`.
part of access

// Keeps these listings as they are until the commit, since a host's change has to wait. If one was
// saved after this transaction began, the lock is a conflict, so it begins again. The lock isn't
// shared, or a stream of bookings could keep the host waiting for good. Listings are taken in one
// order, so that two split stays can't wait for each other.
pub fn lock_listed(edit tx: Tx, ids: [Int]) {
  listings = Listings.rows().where("is_listed and id = any({ids})")
  _ = tx.all<Int>("select id from {listings} order by id for no key update")
}

// A booking locks its listing's row and not the nights, so this writes to that row. Locking it
// wouldn't do, since a booking that had waited would go on with the nights as they were before.
pub fn touch_listing(edit tx: Tx, host: Member, id: Int) {
  _ = error.found(tx.execute_one<Int>("""
    update {own_listings(host)} set is_listed = is_listed where id = {id} returning id
    """))
}
