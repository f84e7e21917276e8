// The tables, and the rules that the database itself keeps.
import server/db
import server/db_rules
import server/idempotency_sql

pub type Migrations {}

// At startup the server runs any of these that it hasn't run before. To change a table, add a step
// at the end, and never edit one that has run.
pub Migrations is db.Schema {
  steps = [
    // Another app has another id, so neither starts on the other's database. Only change it if you
    // copy this project to begin a new app.
    db.app_id("3c031dff1114e612"),
    idempotency_sql.create_table,
    db.step(
      "create_account",
      """
        create table account (
          id bigserial primary key,
          name text not null,
          role text not null,
          token_hash bytea unique);
        insert into account (name, role) values ('admin', 'admin')
        """,
    ),
    db.step(
      "create_part",
      "create table part (id bigserial primary key, number text not null unique, name text not null)",
    ),
    db.step(
      "create_store",
      "create table store (id bigserial primary key, name text not null unique)",
    ),
    db.step(
      "create_books",
      """
        create table books (id int primary key check (id = 1), closed_through int);
        insert into books (id) values (1)
        """,
    ),
    db.step(
      "create_movement",
      """
        create table movement (
          id bigserial primary key,
          part_id bigint not null references part,
          kind text not null,
          date date not null,
          store_id bigint not null references store,
          quantity int not null check (quantity > 0),
          cost numeric(11, 2) check (cost >= 0),
          to_store_id bigint references store check (to_store_id <> store_id),
          issue_id bigint,
          reference text,
          recorded_by bigint not null references account,
          recorded_at timestamptz not null default now(),
          canceled_by bigint references account,
          canceled_at timestamptz,
          unique (part_id, id),
          foreign key (part_id, issue_id) references movement (part_id, id),
          check (kind in ('receipt', 'issue', 'issue_return', 'transfer', 'scrap')),
          check ((kind = 'receipt') = (cost is not null)),
          check ((kind = 'transfer') = (to_store_id is not null)),
          check ((kind = 'issue_return') = (issue_id is not null)))
        """,
    ),
    db_rules.on_delete("movement_is_kept", "movement", "false"),
    db_rules.on_update(
      "movement_is_only_canceled",
      "movement",
      """
        old.canceled_at is null and new.canceled_at is not null
          and (new.part_id, new.kind, new.date, new.store_id, new.quantity,
            new.cost, new.to_store_id, new.issue_id)
          is not distinct from
            (old.part_id, old.kind, old.date, old.store_id, old.quantity,
            old.cost, old.to_store_id, old.issue_id)
        """,
    ),
    db.step(
      "create_machine",
      """
        create table machine (
          id bigserial primary key,
          serial text not null unique,
          customer text not null,
          in_service_until date);
        create table need (
          part_id bigint not null references part,
          machine_id bigint not null references machine,
          quantity int not null check (quantity > 0),
          noted_by bigint not null references account,
          primary key (part_id, machine_id));
        create index need_by_machine on need (machine_id, part_id)
        """,
    ),
    db.step(
      "create_policy",
      """
        create table policy (
          year int primary key,
          policy jsonb not null,
          set_by bigint not null references account)
        """,
    ),
    db.step(
      "create_closed_year",
      """
        create table closed_year (
          year int primary key,
          closed_by bigint not null references account,
          closed_at timestamptz not null default now(),
          cost numeric not null,
          reduction numeric not null,
          value numeric not null,
          last_reduction numeric not null,
          usage numeric not null,
          scrapping numeric not null,
          aging numeric not null,
          recovery numeric not null);
        create table closed_line (
          year int not null references closed_year deferrable initially deferred,
          part_id bigint not null references part,
          appraisal jsonb not null,
          cost numeric not null,
          reduction numeric not null,
          value numeric not null,
          last_reduction numeric not null,
          usage numeric not null,
          scrapping numeric not null,
          aging numeric not null,
          recovery numeric not null,
          primary key (year, part_id),
          constraint within_cost check (value between 0 and cost and value = cost - reduction),
          constraint explained check (last_reduction + usage + scrapping + aging + recovery = reduction))
        """,
    ),
    db_rules.on_insert(
      "year_starts_from_the_last",
      "closed_year",
      "new.last_reduction = coalesce((select reduction from closed_year where year = new.year - 1), 0)",
    ),
    db_rules.on_update("closed_year_is_final", "closed_year", "false"),
    db_rules.on_delete("closed_year_is_kept", "closed_year", "false"),
    db_rules.on_update("closed_line_is_final", "closed_line", "false"),
    db_rules.on_delete("closed_line_is_kept", "closed_line", "false"),
    db_rules.on_insert(
      "movement_is_in_an_open_year",
      "movement",
      "not exists (select from closed_year where year >= extract(year from new.date))",
    ),
    db_rules.on_update(
      "cancel_is_in_an_open_year",
      "movement",
      "not exists (select from closed_year where year >= extract(year from old.date))",
    ),
    db_rules.on_update(
      "cancel_keeps_the_record",
      "movement",
      """
        (new.id, new.reference, new.recorded_by, new.recorded_at)
        is not distinct from (old.id, old.reference, old.recorded_by, old.recorded_at)
        """,
    ),
    db_rules.on_insert(
      "totals_are_the_sum_of_the_lines",
      "closed_year",
      """
        (new.cost, new.reduction, new.value, new.last_reduction,
          new.usage, new.scrapping, new.aging, new.recovery)
        = (select coalesce(sum(cost), 0), coalesce(sum(reduction), 0), coalesce(sum(value), 0),
            coalesce(sum(last_reduction), 0), coalesce(sum(usage), 0), coalesce(sum(scrapping), 0),
            coalesce(sum(aging), 0), coalesce(sum(recovery), 0)
          from closed_line where year = new.year)
        """,
    ),
    db_rules.on_insert(
      "received_part_has_a_line",
      "closed_year",
      """
        not exists (
          select part_id from movement
          where kind = 'receipt' and canceled_at is null and extract(year from date) <= new.year
          except select part_id from closed_line where year = new.year)
        """,
    ),

    // A close saves its lines before it shuts the books. This runs once for each batch of them,
    // where a step from db_rules would run for each line, and slow a large close by a third.
    db.step(
      "line_is_in_an_open_year",
      """
        create function line_is_in_an_open_year() returns trigger language plpgsql as $$
        begin
          if (select closed_through from books for update) >= (select min(year) from added) then
            raise check_violation using constraint = 'line_is_in_an_open_year';
          end if;
          return null;
        end $$;
        create trigger line_is_in_an_open_year after insert on closed_line
          referencing new table as added
          for each statement execute function line_is_in_an_open_year()
        """,
    ),
    db_rules.on_insert(
      "year_follows_the_last",
      "closed_year",
      "new.year = coalesce((select max(year) + 1 from closed_year where year <> new.year), new.year)",
    ),
    db_rules.always(
      "books_end_at_the_last_close",
      "books",
      "closed_through is not distinct from (select max(year) from closed_year)",
    ),
    db.step(
      "first_admin_has_no_stored_token",
      """
        update account set token_hash = null where id = 1;
        alter table account add constraint first_admin_has_no_stored_token
          check (id <> 1 or token_hash is null)
        """,
    ),

    // A transaction can open the books and shut them again, but it can't hide a closed year.
    db.step(
      "line_is_after_every_closed_year",
      """
        create or replace function line_is_in_an_open_year() returns trigger language plpgsql as $$
        begin
          perform from books for update;
          if (select max(year) from closed_year) >= (select min(year) from added) then
            raise check_violation using constraint = 'line_is_in_an_open_year';
          end if;
          return null;
        end $$
        """,
    ),
    db_rules.on_delete("books_are_kept", "books", "false"),
    db_rules.on_insert(
      "policy_is_for_an_open_year",
      "policy",
      "not exists (select from closed_year where year >= new.year)",
    ),
    db_rules.on_update(
      "closed_policy_is_final",
      "policy",
      "not exists (select from closed_year where year >= least(old.year, new.year))",
    ),
    db_rules.on_delete(
      "closed_policy_is_kept",
      "policy",
      "not exists (select from closed_year where year >= old.year)",
    ),
    db.step(
      "movement_may_be_a_count",
      """
        alter table movement
          drop constraint movement_kind_check,
          drop constraint movement_quantity_check,
          add constraint known_kind
            check (kind in ('receipt', 'issue', 'issue_return', 'transfer', 'scrap', 'count')) not valid,
          add constraint only_a_count_is_zero
            check (quantity > 0 or (quantity = 0 and kind = 'count')) not valid
        """,
    ),
    db.step(
      "validate_movement_checks",
      "alter table movement validate constraint known_kind, validate constraint only_a_count_is_zero",
    ),
    db.step(
      "create_scrap_value",
      """
        create table scrap_value (
          part_id bigint primary key references part,
          scrap_value numeric(11, 2) not null check (scrap_value between 0 and 100000000),
          set_by bigint not null references account)
        """,
    ),
  ]
}
