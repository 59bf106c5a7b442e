// The tables, and the rules that the database checks before every commit, whichever route made it.
import server/db
import server/idempotency_sql

pub type Migrations {}

// At startup the server runs any of these that it hasn't run before. To change a table, add a step
// at the end, and never edit one that has run.
pub Migrations is db.Schema {
  steps = [
    db.app_id("0e4120d13c181b24"),
    idempotency_sql.create_table,
    db.step(
      "create_account",
      """
        create table account (
          id bigserial primary key,
          name text not null,
          role text not null,
          token_hash bytea unique)
        """,
    ),
    db.step(
      "create_property",
      """
        create table customer (id bigserial primary key, name text not null, phone text not null);
        create table property (
          lot text primary key,
          address text not null,
          customer_id bigint not null references customer,
          is_retired boolean not null default false);
        create table access_note (
          id bigserial primary key,
          lot text not null references property,
          text text not null,
          written_for text not null references property);
        create index note_by_lot on access_note (lot, id)
        """,
    ),
  ]
}
