// The tables, and the rules that the database itself keeps.
import server/db
import server/db_rules
import server/idempotency_sql

pub type Migrations {}

// At startup the server runs any of these that it hasn't run before. To change a table, add a step
// at the end, and never edit one that has run.
pub Migrations is db.Schema {
  steps = [
    // Another app has another id, so neither starts on the other's database.
    db.app_id("1f10a894d2e2f04c"),
    idempotency_sql.create_table,
    db.step(
      "create_account",
      """
        create table account (
          id bigserial primary key,
          name text not null,
          role text not null,
          token_hash bytea unique);
        insert into account (name, role) values ('admin', 'admin')
        """,
    ),
    db.step(
      "create_coefficient_revision",
      """
        create table coefficient_revision (
          revision bigint primary key,
          coefficients jsonb not null,
          made_by bigint not null references account,
          made_at timestamptz not null default now())
        """,
    ),
    db_rules.on_update("coefficients_never_change", "coefficient_revision", "false"),
    db_rules.on_delete("coefficients_are_kept", "coefficient_revision", "false"),
    // A second spelling of a number would look like an alternative to the part itself.
    db.step(
      "create_part",
      """
        create table part (
          number text primary key,
          revision bigint not null,
          is_discontinued boolean not null default false);
        create unique index part_number_in_any_case on part (lower(number));
        create table part_revision (
          number text not null references part,
          revision bigint not null,
          name text not null,
          price numeric(11, 2) not null,
          rating jsonb not null,
          made_by bigint not null references account,
          made_at timestamptz not null default now(),
          primary key (number, revision));
        alter table part add foreign key (number, revision) references part_revision
          deferrable initially deferred
        """,
    ),
    db_rules.on_update("part_revisions_never_change", "part_revision", "false"),
    db_rules.on_delete("part_revisions_are_kept", "part_revision", "false"),
    db.step(
      "create_sales_order",
      """
        create table sales_order (
          id bigserial primary key,
          reference text not null unique,
          status text not null default 'open',
          revision bigint not null default 1,
          height_m numeric(6, 3) not null,
          width_m numeric(4, 3) not null,
          speed_m_s numeric(4, 3) not null,
          traffic text not null,
          made_by bigint not null references account,
          made_at timestamptz not null default now());
        create index sales_order_by_status on sales_order (status, id)
        """,
    ),
    db_rules.on_update("closed_orders_never_change", "sales_order", "old.status = 'open'"),
    // An approval has its own copy of the duty and the figures, and refers to revisions that never
    // change. It's in force until it's withdrawn.
    db.step(
      "create_approval",
      """
        create table approval (
          id bigserial primary key,
          order_id bigint not null references sales_order,
          order_revision bigint not null,
          coefficients_revision bigint not null references coefficient_revision,
          motor_number text not null,
          motor_revision bigint not null,
          gearbox_number text not null,
          gearbox_revision bigint not null,
          brake_number text not null,
          brake_revision bigint not null,
          height_m numeric(6, 3) not null,
          width_m numeric(4, 3) not null,
          speed_m_s numeric(4, 3) not null,
          traffic text not null,
          price numeric(11, 2) not null,
          needed_torque_nm numeric(12, 1) not null,
          delivered_torque_nm numeric(12, 1) not null,
          running_speed_m_s numeric(4, 3) not null,
          empty_stop_m numeric(6, 3) not null,
          loaded_stop_m numeric(6, 3) not null,
          min_stop_m numeric(6, 3) not null,
          max_stop_m numeric(6, 3) not null,
          approved_by bigint not null references account,
          approved_at timestamptz not null default now(),
          withdrawn_by bigint references account,
          withdrawn_at timestamptz,
          foreign key (motor_number, motor_revision) references part_revision,
          foreign key (gearbox_number, gearbox_revision) references part_revision,
          foreign key (brake_number, brake_revision) references part_revision,
          constraint has_enough_torque check (needed_torque_nm <= delivered_torque_nm),
          constraint stops_in_range check (min_stop_m <= empty_stop_m and loaded_stop_m <= max_stop_m));
        create index approval_by_order on approval (order_id, id);
        create unique index one_approval_in_force on approval (order_id) where withdrawn_at is null
        """,
    ),
    db_rules.on_update(
      "approvals_are_only_withdrawn",
      "approval",
      """
        old.withdrawn_at is null
        and (new.id, new.order_id, new.order_revision, new.coefficients_revision)
          = (old.id, old.order_id, old.order_revision, old.coefficients_revision)
        and (new.motor_number, new.motor_revision, new.gearbox_number, new.gearbox_revision)
          = (old.motor_number, old.motor_revision, old.gearbox_number, old.gearbox_revision)
        and (new.brake_number, new.brake_revision, new.price, new.approved_by, new.approved_at)
          = (old.brake_number, old.brake_revision, old.price, old.approved_by, old.approved_at)
        and (new.height_m, new.width_m, new.speed_m_s, new.traffic)
          = (old.height_m, old.width_m, old.speed_m_s, old.traffic)
        and (new.needed_torque_nm, new.delivered_torque_nm, new.running_speed_m_s)
          = (old.needed_torque_nm, old.delivered_torque_nm, old.running_speed_m_s)
        and (new.empty_stop_m, new.loaded_stop_m, new.min_stop_m, new.max_stop_m)
          = (old.empty_stop_m, old.loaded_stop_m, old.min_stop_m, old.max_stop_m)
        """,
    ),
    db_rules.on_delete("approvals_are_kept", "approval", "false"),
    db_rules.always(
      "approval_fits_its_order",
      "approval",
      """
        withdrawn_at is not null or exists (
          select 1 from sales_order
          where sales_order.id = approval.order_id
            and (sales_order.height_m, sales_order.width_m, sales_order.speed_m_s, sales_order.traffic)
              = (approval.height_m, approval.width_m, approval.speed_m_s, approval.traffic))
        """,
    ),
    db_rules.always(
      "completed_orders_are_approved",
      "sales_order",
      """
        status <> 'completed'
        or exists (select 1 from approval where order_id = sales_order.id and withdrawn_at is null)
        """,
    ),
    // What these two read never changes, so it's enough to check a new approval.
    db_rules.on_insert(
      "approval_fits_its_parts",
      "approval",
      """
        exists (
          select 1 from part_revision motor, part_revision gearbox, part_revision brake
          where motor.number = new.motor_number and motor.revision = new.motor_revision
            and gearbox.number = new.gearbox_number and gearbox.revision = new.gearbox_revision
            and brake.number = new.brake_number and brake.revision = new.brake_revision
            and motor.rating ->> 'kind' = 'motor'
            and gearbox.rating ->> 'kind' = 'gearbox'
            and brake.rating ->> 'kind' = 'brake'
            and motor.rating ->> 'gearbox_mount' = gearbox.rating ->> 'motor_mount'
            and motor.rating ->> 'brake_mount' = brake.rating ->> 'motor_mount'
            and (gearbox.rating ->> 'max_output_torque_nm')::numeric >= new.needed_torque_nm
            and motor.price + gearbox.price + brake.price = new.price)
        """,
    ),
    db_rules.on_insert(
      "approval_fits_its_coefficients",
      "approval",
      """
        exists (
          select 1 from coefficient_revision given
          where given.revision = new.coefficients_revision
            and abs(new.running_speed_m_s - new.speed_m_s)
              <= new.speed_m_s * (given.coefficients ->> 'speed_tolerance')::numeric
            and array[new.min_stop_m, new.max_stop_m]::numeric[] = (
              select array[(allowed ->> 'min_m')::numeric, (allowed ->> 'max_m')::numeric]
              from jsonb_array_elements(given.coefficients -> 'stop_ranges') allowed
              where (allowed ->> 'up_to_speed_m_s')::numeric >= new.speed_m_s
              order by (allowed ->> 'up_to_speed_m_s')::numeric limit 1))
        """,
    ),
    // An engineer's selection goes stale by the order's revision, so that has to move with the
    // duty.
    db_rules.on_update(
      "changes_of_duty_are_counted",
      "sales_order",
      """
        new.revision > old.revision
        or (new.revision, new.height_m, new.width_m, new.speed_m_s, new.traffic)
          = (old.revision, old.height_m, old.width_m, old.speed_m_s, old.traffic)
        """,
    ),
    // These only have to hold when it's made, since an approval outlasts later changes.
    //
    // Completing an order relies on this rule too. Nothing ties its read of the coefficients to a
    // row, so all writes of what it reads take turns: an order's status, a part's revision and the
    // coefficients. A completion that a revision overtakes is therefore run again. A rule that
    // replaces this one has to keep that, which test/overtaken.py checks.
    db_rules.on_insert(
      "approval_is_up_to_date",
      "approval",
      """
        exists (
          select 1 from sales_order
          where id = new.order_id and revision = new.order_revision and status = 'open')
        and not exists (select 1 from coefficient_revision where revision > new.coefficients_revision)
        and exists (
          select 1 from part
          where number = new.motor_number and revision = new.motor_revision and not is_discontinued)
        and exists (
          select 1 from part
          where number = new.gearbox_number and revision = new.gearbox_revision and not is_discontinued)
        and exists (
          select 1 from part
          where number = new.brake_number and revision = new.brake_revision and not is_discontinued)
        """,
    ),
    // A stored token would outlast a change of ADMIN_TOKEN.
    db.step(
      "first_admin_has_no_stored_token",
      """
        update account set token_hash = null where id = 1;
        alter table account add constraint first_admin_has_no_stored_token
          check (id <> 1 or token_hash is null)
        """,
    ),
    // All that's left of a removed part. A selection names a part by its number and revision, so no
    // later part may have the same two.
    db.step(
      "create_removed_part",
      """
        create table removed_part (
          number text not null,
          last_revision bigint not null,
          primary key (number, last_revision))
        """,
    ),
    db_rules.on_update("removals_never_change", "removed_part", "false"),
    db_rules.on_delete("removals_are_kept", "removed_part", "false"),
    db_rules.on_insert(
      "removed_revisions_are_not_reused",
      "part_revision",
      "not exists (select 1 from removed_part where number = new.number and last_revision >= new.revision)",
    ),
    // An approval's foreign keys keep the revisions that it has, and so their parts.
    db_rules.on_delete(
      "revisions_only_go_with_their_part",
      "part_revision",
      """
        not exists (select 1 from part where number = old.number)
        and exists (select 1 from removed_part where number = old.number and last_revision >= old.revision)
        """,
    ),
    db_rules.drop("part_revisions_are_kept"),
    // Without these, deleting each revision would read every approval.
    db.step(
      "index_approval_by_motor",
      "create index concurrently if not exists approval_by_motor on approval (motor_number, motor_revision)",
    ),
    db.step(
      "index_approval_by_gearbox",
      "create index concurrently if not exists approval_by_gearbox on approval (gearbox_number, gearbox_revision)",
    ),
    db.step(
      "index_approval_by_brake",
      "create index concurrently if not exists approval_by_brake on approval (brake_number, brake_revision)",
    ),
    // Unlike its number, a part's id is never reused. It takes three steps, since adding a
    // bigserial would rewrite the table.
    db.step(
      "add_part_id",
      """
        alter table part add column id bigint unique;
        create sequence part_id_seq owned by part.id;
        alter table part alter column id set default nextval('part_id_seq')
        """,
    ),
    db.step("fill_part_id", "update part set id = default where id is null"),
    db.step("require_part_id", "alter table part alter column id set not null"),
  ]
}
