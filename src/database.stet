// The tables, and the rules that the database itself enforces.
import server/db
import server/db_rules
import server/idempotency_sql

pub type Migrations {}

// At startup the server runs any of these that it hasn't run before. To change a table, add a step
// at the end, and never edit one that has run.
pub Migrations is db.Schema {
  steps = [
    db.app_id("02ca8e40d836f523"),
    idempotency_sql.create_table,
    db.step(
      "create_account",
      """
        create table account (
          id bigserial primary key,
          name text not null,
          role text not null,
          token_hash bytea unique);
        insert into account (name, role) values ('admin', 'staff')
        """,
    ),
    db.step(
      "create_event",
      """
        create table event (
          id bigserial primary key,
          name text not null,
          starts_at timestamptz not null,
          cutoff_at timestamptz not null check (cutoff_at <= starts_at),
          minimum_spend numeric(11, 2) not null check (minimum_spend >= 0));
        create table host (
          event_id bigint not null references event,
          account_id bigint not null references account,
          is_authorized boolean not null,
          meals_weight integer not null check (meals_weight >= 0),
          bottles_weight integer not null check (bottles_weight >= 0),
          extras_weight integer not null check (extras_weight >= 0),
          primary key (event_id, account_id));
        create index host_by_account on host (account_id, event_id)
        """,
    ),
    db.step(
      "create_menu_item",
      """
        create table menu_item (
          id bigserial primary key,
          event_id bigint not null references event,
          kind text not null check (kind in ('meal', 'bottle')),
          name text not null,
          price numeric(8, 2) not null check (price >= 0),
          unique (event_id, id))
        """,
    ),
    db.step(
      "create_signed_order",
      """
        create table signed_order (
          event_id bigint not null references event,
          version integer not null,
          signed_by bigint not null,
          signed_at timestamptz not null,
          primary key (event_id, version),
          foreign key (event_id, signed_by) references host);
        create table order_line (
          event_id bigint not null references event,
          version integer not null,
          item_id bigint not null,
          quantity integer not null check (quantity >= 0),
          primary key (event_id, version, item_id),
          foreign key (event_id, version) references signed_order,
          foreign key (event_id, item_id) references menu_item (event_id, id));
        create index order_line_by_item on order_line (event_id, item_id)
        """,
    ),
    db.step(
      "create_extra",
      """
        create table extra (
          id bigserial primary key,
          event_id bigint not null references event,
          name text not null,
          price numeric(8, 2) not null check (price >= 0),
          quantity integer not null check (quantity > 0),
          status text not null default 'pending'
            check (status in ('pending', 'approved', 'declined')),
          decided_by bigint check ((decided_by is null) = (status = 'pending')),
          decided_at timestamptz check ((decided_at is null) = (status = 'pending')),
          voided_at timestamptz,
          foreign key (event_id, decided_by) references host);
        create index extra_by_event on extra (event_id, id)
        """,
    ),
    db_rules.on_insert("extra_starts_pending", "extra", "new.status = 'pending'"),
    db_rules.on_update(
      "extra_keeps_its_terms",
      "extra",
      """
        new.event_id = old.event_id and new.name = old.name
          and new.price = old.price and new.quantity = old.quantity
        """,
    ),
    db_rules.on_update(
      "extra_decided_by_authorized_host",
      "extra",
      """
        (new.status = old.status and new.decided_by is not distinct from old.decided_by)
          or (old.status = 'pending' and exists (
            select 1 from host
            where event_id = new.event_id and account_id = new.decided_by and is_authorized))
        """,
    ),
    db.step(
      "create_serving",
      """
        create table serving (
          id bigserial primary key,
          event_id bigint not null references event,
          item_id bigint not null,
          quantity integer not null check (quantity > 0),
          replaces_item_id bigint check (replaces_item_id <> item_id),
          beyond_order integer not null check (beyond_order between 0 and quantity),
          recorded_at timestamptz not null default now(),
          voided_at timestamptz,
          unique (event_id, id),
          foreign key (event_id, item_id) references menu_item (event_id, id),
          foreign key (event_id, replaces_item_id) references menu_item (event_id, id));
        alter table extra
          add serving_id bigint,
          add unique (event_id, serving_id),
          add foreign key (event_id, serving_id) references serving (event_id, id)
        """,
    ),
    db.step(
      "create_deposit",
      """
        create table deposit (
          id bigserial primary key,
          event_id bigint not null references event,
          account_id bigint not null,
          amount numeric(11, 2) not null check (amount > 0),
          recorded_at timestamptz not null default now(),
          voided_at timestamptz,
          foreign key (event_id, account_id) references host);
        create index deposit_by_host on deposit (event_id, account_id)
        """,
    ),
    db.step("add_settled_at", "alter table event add settled_at timestamptz"),
    db_rules.on_update("settlement_is_final", "event", "old.settled_at is null"),

    // An order is only ever replaced by its next version, and the cutoff limits what that may be.
    db_rules.on_update("order_never_changes", "signed_order", "false"),
    db_rules.on_delete("order_is_kept", "signed_order", "false"),
    db_rules.on_update("order_line_never_changes", "order_line", "false"),
    db_rules.on_delete("order_line_is_kept", "order_line", "false"),
    db_rules.on_insert(
      "order_follows_the_last",
      "signed_order",
      """
        new.version = 1 or exists (
          select 1 from signed_order earlier
          where earlier.event_id = new.event_id and earlier.version = new.version - 1)
        """,
    ),
    db_rules.on_insert(
      "order_signed_by_authorized_host",
      "signed_order",
      """
        exists (
          select 1 from host
          where event_id = new.event_id and account_id = new.signed_by and is_authorized)
        """,
    ),
    db_rules.on_insert(
      "guarantee_never_falls",
      "signed_order",
      """
        exists (select 1 from event where id = new.event_id and new.signed_at < cutoff_at)
          or not exists (
            select 1 from order_line line
            where line.event_id = new.event_id and line.version in (new.version - 1, new.version)
            group by line.item_id
            having sum(case when line.version = new.version then quantity else -quantity end) < 0
              and 'meal' = (
                select kind from menu_item where event_id = new.event_id and id = line.item_id))
        """,
    ),

    // A record can be voided, once. It's never rewritten or removed.
    db_rules.on_update("menu_item_never_changes", "menu_item", "false"),
    db_rules.on_update(
      "serving_is_only_voided",
      "serving",
      """
        old.voided_at is null and new.id = old.id and new.event_id = old.event_id
          and new.item_id = old.item_id and new.quantity = old.quantity
          and new.replaces_item_id is not distinct from old.replaces_item_id
          and new.beyond_order = old.beyond_order and new.recorded_at = old.recorded_at
        """,
    ),
    db_rules.on_update(
      "deposit_is_only_voided",
      "deposit",
      """
        old.voided_at is null and new.id = old.id and new.event_id = old.event_id
          and new.account_id = old.account_id and new.amount = old.amount
          and new.recorded_at = old.recorded_at
        """,
    ),
    db_rules.on_update(
      "extra_stays_voided",
      "extra",
      "old.voided_at is null and new.serving_id is not distinct from old.serving_id",
    ),
    db_rules.on_delete("serving_is_kept", "serving", "false"),
    db_rules.on_delete("extra_is_kept", "extra", "false"),
    db_rules.on_delete("deposit_is_kept", "deposit", "false"),

    // Nothing is written to a settled event's records. A new table of them needs this trigger too.
    // It isn't from db_rules, where a rule with a subquery slows each write that it watches, and
    // this one watches them all. The lock makes a write and a settlement take turns.
    db.step(
      "freeze_settled_events",
      """
        create function refuse_if_settled() returns trigger language plpgsql as $$
        begin
          if (select count(settled_at) > 0 from (
            select settled_at from event where id in (old.event_id, new.event_id) for share) locked)
          then
            raise exception 'the event is settled';
          end if;
          return null;
        end $$;
        create trigger settled_is_frozen after insert or update or delete on host
          for each row execute function refuse_if_settled();
        create trigger settled_is_frozen after insert or update or delete on menu_item
          for each row execute function refuse_if_settled();
        create trigger settled_is_frozen after insert or update or delete on signed_order
          for each row execute function refuse_if_settled();
        create trigger settled_is_frozen after insert or update or delete on order_line
          for each row execute function refuse_if_settled();
        create trigger settled_is_frozen after insert or update or delete on serving
          for each row execute function refuse_if_settled();
        create trigger settled_is_frozen after insert or update or delete on extra
          for each row execute function refuse_if_settled();
        create trigger settled_is_frozen after insert or update or delete on deposit
          for each row execute function refuse_if_settled()
        """,
    ),
    db_rules.on_update(
      "settled_leaves_no_extra_pending",
      "event",
      """
        new.settled_at is null or not exists (
          select 1 from extra where event_id = new.id and status = 'pending' and voided_at is null)
        """,
    ),

    // The API knows a deposit by this, or by its id if it's older than this column.
    db.step("add_deposit_public_id", "alter table deposit add public_id bigint unique"),
    db_rules.on_update(
      "deposit_keeps_its_public_id",
      "deposit",
      "new.public_id is not distinct from old.public_id",
    ),

    // The admin's token is a setting, and one that was stored would outlive a change of that.
    db.step(
      "admin_has_no_stored_token",
      """
        update account set token_hash = null where id = 1;
        alter table account add constraint admin_has_no_stored_token
          check (id <> 1 or token_hash is null)
        """,
    ),
    db_rules.on_insert(
      "bottles_are_held_from_the_start",
      "signed_order",
      """
        exists (select 1 from event where id = new.event_id and new.signed_at < starts_at)
          or not exists (
            select 1 from order_line line
            where line.event_id = new.event_id and line.version in (new.version - 1, new.version)
            group by line.item_id
            having sum(case when line.version = new.version then quantity else -quantity end) < 0
              and 'bottle' = (
                select kind from menu_item where event_id = new.event_id and id = line.item_id))
        """,
    ),

    // This is a version and not a time, so no two clocks have to agree. A trigger fills it in,
    // since an item that was added without it would never be late.
    db.step(
      "add_menu_item_added_after_version",
      """
        alter table menu_item add added_after_version integer;
        create function set_added_after_version() returns trigger language plpgsql as $$
        begin
          new.added_after_version :=
            (select max(version) from signed_order where event_id = new.event_id);
          return new;
        end $$;
        create trigger added_after_version before insert on menu_item
          for each row execute function set_added_after_version()
        """,
    ),
    db_rules.on_insert(
      "late_dish_is_no_dearer",
      "serving",
      """
        not exists (
          select 1 from menu_item late
          where late.event_id = new.event_id and late.id = new.item_id and late.kind = 'meal'
            and late.added_after_version =
              (select max(version) from signed_order where event_id = new.event_id)
            and late.price > (
              select coalesce(max(dish.price), 0) from menu_item dish
              where dish.event_id = new.event_id and dish.kind = 'meal' and dish.id in (
                select item_id from order_line
                where event_id = new.event_id and version = late.added_after_version
                  and quantity > 0)))
        """,
    ),

    // A voided deposit is kept after its host is dropped, so this takes the foreign key's place.
    db_rules.always(
      "standing_deposit_has_its_host",
      "deposit",
      """
        voided_at is not null or exists (
          select 1 from host where event_id = deposit.event_id and account_id = deposit.account_id)
        """,
      message: "a host can't be dropped while they have a deposit that isn't voided",
    ),
    db.step(
      "voided_deposit_outlives_its_host",
      """
        alter table deposit
          drop constraint deposit_event_id_account_id_fkey,
          add foreign key (account_id) references account
        """,
    ),
    db.step(
      "add_event_rates",
      """
        alter table event
          add service_percent numeric(5, 3) not null default 0
            check (service_percent between 0 and 50),
          add tax_percent numeric(5, 3) not null default 0 check (tax_percent between 0 and 50)
        """,
    ),
    db.step(
      "add_signed_order_service_percent",
      """
        alter table signed_order add service_percent numeric(5, 3) not null default 0
          check (service_percent between 0 and 50)
        """,
    ),
    db_rules.on_insert(
      "order_has_the_events_service_rate",
      "signed_order",
      "exists (select 1 from event where id = new.event_id and service_percent = new.service_percent)",
    ),
    db.step(
      "create_discount",
      """
        create table discount (
          id bigserial primary key,
          event_id bigint not null references event,
          name text not null,
          part text not null check (part in ('meals', 'bottles', 'extras', 'top_up')),
          amount numeric(11, 2) not null check (amount > 0),
          recorded_at timestamptz not null default now(),
          voided_at timestamptz);
        create index discount_by_event on discount (event_id, id);
        create trigger settled_is_frozen after insert or update or delete on discount
          for each row execute function refuse_if_settled()
        """,
    ),
    db_rules.on_update(
      "discount_is_only_voided",
      "discount",
      """
        old.voided_at is null and new.id = old.id and new.event_id = old.event_id
          and new.name = old.name and new.part = old.part and new.amount = old.amount
          and new.recorded_at = old.recorded_at
        """,
    ),
    db_rules.on_delete("discount_is_kept", "discount", "false"),

    // These keep what was guaranteed or held, even if the event's dates are moved into the future.
    db.step(
      "add_event_floors",
      """
        alter table event
          add dishes_floor_version integer not null default 0,
          add bottles_floor_version integer not null default 0
        """,
    ),
    db_rules.on_update(
      "floors_never_go_back",
      "event",
      """
        new.dishes_floor_version >= old.dishes_floor_version
          and new.bottles_floor_version >= old.bottles_floor_version
        """,
    ),

    // This isn't from db_rules, which would watch each line of every order, and so slow the signing
    // on events that were never moved. The lock makes an order and a move take turns.
    db.step(
      "order_keeps_to_the_floors",
      """
        create function refuse_if_below_floor() returns trigger language plpgsql as $$
        declare
          dishes integer;
          bottles integer;
        begin
          select dishes_floor_version, bottles_floor_version into dishes, bottles
            from event where id = new.event_id for share;
          if dishes = 0 and bottles = 0 then return null; end if;
          if exists (
            select 1 from menu_item item
            where item.event_id = new.event_id
              and (
                select quantity from order_line
                where event_id = new.event_id and item_id = item.id
                  and version = case item.kind when 'meal' then dishes else bottles end)
              > coalesce((
                select quantity from order_line
                where event_id = new.event_id and item_id = item.id and version = new.version), 0))
          then
            raise exception 'the order is below a floor';
          end if;
          return null;
        end $$;
        create constraint trigger order_keeps_to_the_floors after insert on signed_order
          deferrable initially deferred for each row execute function refuse_if_below_floor()
        """,
    ),

    // The server goes by its own clock, so an honest move can break this if that's a little behind.
    db_rules.on_update(
      "move_keeps_what_was_held",
      "event",
      """
        (new.cutoff_at = old.cutoff_at or now() < old.cutoff_at or not exists (
          select 1 from signed_order where event_id = new.id and version > new.dishes_floor_version))
        and (new.starts_at = old.starts_at or now() < old.starts_at or not exists (
          select 1 from signed_order where event_id = new.id and version > new.bottles_floor_version))
        """,
      message: "the cutoff or the start has only just passed, so try again",
    ),

    // The settlement sets this, so it's false if that was made by a build which bills no shortfall.
    db.step(
      "add_event_settled_by_shortfall_rule",
      "alter table event add settled_by_shortfall_rule boolean not null default false",
    ),
  ]
}
