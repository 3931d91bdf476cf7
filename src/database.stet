// The tables, and the rules that the database itself keeps.
import server/db
import server/db_rules
import server/idempotency_sql

pub type Migrations {}

// At startup the server runs any of these that it hasn't run before. To change a table, add a step
// at the end, and never edit one that has run.
pub Migrations is db.Schema {
  steps = [
    // Another app has another id, so neither starts on the other's database.
    db.app_id("1f10a894d2e2f04c"),
    idempotency_sql.create_table,
    db.step(
      "create_account",
      """
        create table account (
          id bigserial primary key,
          name text not null,
          role text not null,
          token_hash bytea unique);
        insert into account (name, role) values ('admin', 'admin')
        """,
    ),
    db.step(
      "create_coefficient_revision",
      """
        create table coefficient_revision (
          revision bigint primary key,
          coefficients jsonb not null,
          made_by bigint not null references account,
          made_at timestamptz not null default now())
        """,
    ),
    db_rules.on_update("coefficients_never_change", "coefficient_revision", "false"),
    db_rules.on_delete("coefficients_are_kept", "coefficient_revision", "false"),
    // A second spelling of a number would look like an alternative to the part itself.
    db.step(
      "create_part",
      """
        create table part (
          number text primary key,
          revision bigint not null,
          is_discontinued boolean not null default false);
        create unique index part_number_in_any_case on part (lower(number));
        create table part_revision (
          number text not null references part,
          revision bigint not null,
          name text not null,
          price numeric(11, 2) not null,
          rating jsonb not null,
          made_by bigint not null references account,
          made_at timestamptz not null default now(),
          primary key (number, revision));
        alter table part add foreign key (number, revision) references part_revision
          deferrable initially deferred
        """,
    ),
    db_rules.on_update("part_revisions_never_change", "part_revision", "false"),
    db_rules.on_delete("part_revisions_are_kept", "part_revision", "false"),
    db.step(
      "create_sales_order",
      """
        create table sales_order (
          id bigserial primary key,
          reference text not null unique,
          status text not null default 'open',
          revision bigint not null default 1,
          height_m numeric(6, 3) not null,
          width_m numeric(4, 3) not null,
          speed_m_s numeric(4, 3) not null,
          traffic text not null,
          made_by bigint not null references account,
          made_at timestamptz not null default now());
        create index sales_order_by_status on sales_order (status, id)
        """,
    ),
    db_rules.on_update("closed_orders_never_change", "sales_order", "old.status = 'open'"),
  ]
}
