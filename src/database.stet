// The tables, and the rules that the database keeps by itself.
import server/db
import server/db_rules
import server/idempotency_sql

pub type Migrations {}

// At startup the server runs any of these that it hasn't run before. To change a table, add a step
// at the end, and never edit one that has run.
pub Migrations is db.Schema {
  steps = [
    // Another app has another id, so neither starts on the other's database. Only change it if you
    // copy this project to begin a new app.
    db.app_id("a8774d8612cd4b07"),
    idempotency_sql.create_table,
    db.step(
      "create_account",
      """
        create table account (
          id bigserial primary key,
          name text not null,
          role text not null,
          token_hash bytea unique);
        insert into account (name, role) values ('admin', 'staff')
        """,
    ),
    db.step(
      "create_listing",
      """
        create table listing (
          id bigserial primary key,
          host_id bigint not null references account,
          name text not null,
          latitude float8 not null,
          longitude float8 not null,
          x bigint not null,
          y bigint not null,
          z bigint not null,
          max_guests int not null,
          amenities text[] not null,
          nightly_cents bigint not null,
          cleaning_fee_cents bigint not null,
          min_nights int not null,
          arrival_days text[] not null,
          cleaning_days int not null,
          is_listed boolean not null);
        create index listing_by_host on listing (host_id, id);
        create index listing_by_position on listing (x, y, z)
        """,
    ),
    db.step(
      "create_special_night",
      """
        create table special_night (
          listing_id bigint not null references listing,
          night date not null,
          nightly_cents bigint,
          min_nights int,
          takes_arrivals boolean,
          is_closed boolean not null,
          primary key (listing_id, night))
        """,
    ),
    // The exclusion compares listings as ranges of one id, which needs no extension.
    db.step(
      "create_booking",
      """
        create table booking (
          id bigserial primary key,
          traveler_id bigint not null references account,
          guests int not null,
          check_in date not null,
          check_out date not null,
          total_cents bigint not null);
        create index booking_by_traveler on booking (traveler_id, id);
        create table stay (
          booking_id bigint not null references booking on delete cascade,
          listing_id bigint not null references listing,
          check_in date not null,
          check_out date not null check (check_in < check_out),
          nights_cents bigint not null,
          cleaning_fee_cents bigint not null,
          primary key (booking_id, listing_id),
          constraint one_party_a_night exclude using gist (
            int8range(listing_id, listing_id, '[]') with &&,
            daterange(check_in, check_out) with &&));
        create index stay_by_listing on stay (listing_id, check_out)
        """,
    ),
    // One or two stays with these ends and this many nights can have no gap and no overlap.
    db_rules.always(
      "booking_is_whole",
      "booking",
      """
        (select count(*) <= 2
            and min(stay.check_in) = booking.check_in
            and max(stay.check_out) = booking.check_out
            and sum(stay.check_out - stay.check_in) = booking.check_out - booking.check_in
            and sum(stay.nights_cents + stay.cleaning_fee_cents) = booking.total_cents
          from stay where stay.booking_id = booking.id)
        """,
    ),
    // This is only about new stays, since a host may ask for more cleaning days at any time.
    db_rules.on_insert(
      "stay_leaves_cleaning_days",
      "stay",
      """
        not exists (
          select 1 from stay other join listing on listing.id = new.listing_id
          where other.listing_id = new.listing_id and other.booking_id <> new.booking_id
            and other.check_out > new.check_in - listing.cleaning_days
            and other.check_in < new.check_out + listing.cleaning_days)
        """,
    ),
    // A saved booking can only be deleted, with all of its stays. Otherwise a write could drop one
    // half and shorten the booking to match, or move a stay into another's cleaning days.
    db_rules.on_update("booking_is_final", "booking", "false"),
    db_rules.on_update("stay_is_final", "stay", "false"),
    db_rules.on_delete(
      "stay_goes_with_booking",
      "stay",
      "not exists (select 1 from booking where booking.id = old.booking_id)",
    ),
    // The admin's one token is ADMIN_TOKEN, so changing that signs out all who had the account.
    db.step("end_admin_stored_token", "update account set token_hash = null where id = 1"),
    db_rules.always("admin_has_no_stored_token", "account", "id <> 1 or token_hash is null"),
    // A stay keeps a copy of the place that was booked. An older build may still be serving, and
    // writes none, so the trigger copies the listing as that build's transaction saw it.
    db.step(
      "add_stay_place",
      """
        alter table stay
          add column name text,
          add column latitude float8,
          add column longitude float8,
          add column max_guests int,
          add column amenities text[];
        create function copy_place() returns trigger language plpgsql as $$
          begin
            select name, latitude, longitude, max_guests, amenities
            into new.name, new.latitude, new.longitude, new.max_guests, new.amenities
            from listing where id = new.listing_id;
            return new;
          end $$;
        create trigger copy_missing_place before insert on stay
          for each row when (new.name is null) execute function copy_place()
        """,
    ),
    // Stays that were already saved take their listings' values now, and are then final again.
    db_rules.drop("stay_is_final"),
    db.step(
      "fill_stay_place",
      """
        update stay
        set name = listing.name, latitude = listing.latitude, longitude = listing.longitude,
          max_guests = listing.max_guests, amenities = listing.amenities
        from listing where listing.id = stay.listing_id and stay.name is null
        """,
    ),
    db_rules.on_update("stay_and_place_are_final", "stay", "false"),
    db.step(
      "require_stay_place",
      """
        alter table stay
          alter column name set not null,
          alter column latitude set not null,
          alter column longitude set not null,
          alter column max_guests set not null,
          alter column amenities set not null
        """,
    ),
    // All that's left of a booking that a host canceled, so that its traveler can be told why.
    db.step(
      "create_host_cancellation",
      """
        create table host_cancellation (
          booking_id bigint primary key,
          traveler_id bigint not null references account)
        """,
    ),
    // Ending tokens by hand takes the lock that `access.lock_accounts` does. So a busy thief can't
    // hold the update up, or make it fail with a deadlock.
    db.step(
      "lock_accounts_to_end_tokens",
      """
        create function lock_accounts() returns trigger language plpgsql as $$
          begin
            lock table account in exclusive mode;
            return null;
          end $$;
        create trigger lock_accounts before update of token_hash on account
          for each statement execute function lock_accounts()
        """,
    ),
    // These are null for a booking that an older build canceled.
    db.step(
      "add_canceled_trip",
      """
        alter table host_cancellation
          add column check_in date,
          add column check_out date,
          add column places text[]
        """,
    ),
    db.step(
      "index_host_cancellation",
      """
        create index concurrently if not exists host_cancellation_by_traveler
        on host_cancellation (traveler_id, booking_id)
        """,
    ),
  ]
}
