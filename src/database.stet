// The tables, and the rules that the database keeps by itself.
import server/db
import server/idempotency_sql

pub type Migrations {}

// At startup the server runs any of these that it hasn't run before. To change a table, add a step
// at the end, and never edit one that has run.
pub Migrations is db.Schema {
  steps = [
    // Another app has another id, so neither starts on the other's database. Only change it if you
    // copy this project to begin a new app.
    db.app_id("a8774d8612cd4b07"),
    idempotency_sql.create_table,
    db.step(
      "create_account",
      """
        create table account (
          id bigserial primary key,
          name text not null,
          role text not null,
          token_hash bytea unique);
        insert into account (name, role) values ('admin', 'staff')
        """,
    ),
    db.step(
      "create_listing",
      """
        create table listing (
          id bigserial primary key,
          host_id bigint not null references account,
          name text not null,
          latitude float8 not null,
          longitude float8 not null,
          x bigint not null,
          y bigint not null,
          z bigint not null,
          max_guests int not null,
          amenities text[] not null,
          nightly_cents bigint not null,
          cleaning_fee_cents bigint not null,
          min_nights int not null,
          arrival_days text[] not null,
          cleaning_days int not null,
          is_listed boolean not null);
        create index listing_by_host on listing (host_id, id);
        create index listing_by_position on listing (x, y, z)
        """,
    ),
    db.step(
      "create_special_night",
      """
        create table special_night (
          listing_id bigint not null references listing,
          night date not null,
          nightly_cents bigint,
          min_nights int,
          takes_arrivals boolean,
          is_closed boolean not null,
          primary key (listing_id, night))
        """,
    ),
  ]
}
