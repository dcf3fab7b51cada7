// The tables, and the rules that the database keeps whichever route writes to them.
import server/db
import server/idempotency_sql

pub type Migrations {}

// At startup the server runs any of these that it hasn't run before. To change a table, add a step
// at the end, and never edit one that has run.
pub Migrations is db.Schema {
  steps = [
    // Another app has another id, so neither starts on the other's database.
    db.app_id("0ef91b6b35023df7"),
    idempotency_sql.create_table,
    db.step(
      "create_account",
      """
        create table account (
          id bigserial primary key,
          name text not null,
          role text not null,
          token_hash bytea unique);
        insert into account (name, role) values ('admin', 'admin')
        """,
    ),
    db.step("create_volume", "create table volume (id bigserial primary key, title text not null)"),
    db.step(
      "create_leaf",
      """
        create table leaf (
          id bigserial primary key,
          volume_id bigint not null references volume,
          place bigint not null,
          numbering jsonb not null,
          unique (volume_id, id),
          constraint one_leaf_per_place unique (volume_id, place) deferrable)
        """,
    ),
    db.step(
      "create_session",
      """
        create table session (
          id bigserial primary key,
          volume_id bigint not null references volume,
          name text not null,
          state text not null default 'open' check (state in ('open', 'merged')),
          unique (volume_id, id));
        alter table leaf
          add column found_in bigint,
          add foreign key (volume_id, found_in) references session (volume_id, id)
        """,
    ),
  ]
}
