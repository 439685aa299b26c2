// The tables. `stet test` checks every statement in the program against them.
import server/db
import server/db_rules
import server/idempotency_sql
import ./access

pub type Migrations {}

// At startup the server runs any of these that it hasn't run before. To change a table, add a step
// at the end, and never edit one that has run. For a rule that spans rows, such as a total, add a
// step from server/db_rules (`stet doc SQL-RULES.checked`).
pub Migrations is db.Schema {
  steps = [
    // Another app has another id, so neither starts on the other's database. Only change it if you
    // copy this project to begin a new app.
    db.app_id("223032fed4bb6c1d"),
    idempotency_sql.create_table,
    db.step(
      "create_account",
      """
        create table account (
          id bigserial primary key,
          name text not null,
          role text not null,
          token_hash bytea unique);
        insert into account (name, role) values ('admin', 'coordinator')
        """,
    ),
    db.step(
      "create_area",
      "create table area (id bigserial primary key, name text not null unique)",
    ),
    db.step(
      "create_product_and_offer",
      """
        create table product (id bigserial primary key, name text not null unique);
        create table offer (
          id bigserial primary key,
          product_id bigint not null references product,
          minimum bigint not null check (minimum > 0),
          base_price bigint not null check (base_price > 0),
          discounts jsonb not null,
          unique (product_id, id))
        """,
    ),
    db_rules.on_update("offer_is_final", "offer", "false"),
  ]

  plain = access.plain_tables
}
