// The tables. `stet test` checks every statement in the program against them.
import server/db
import server/db_rules
import server/idempotency_sql
import server/jobs_sql
import ./access

pub type Migrations {}

// This is part of two migrations, so it mustn't be edited.
const leaves_no_group_out: Literal = """
  new.status <> 'done' or not exists (
    select 1 from merger_group join buying_group source on source.id = merger_group.group_id
    where merger_group.merger_id = new.id and source.id <> new.first_id
    and (source.status <> 'merged' or source.merged_into is distinct from new.first_id))
  """

// At startup the server runs any of these that it hasn't run before. To change a table, add a step
// at the end, and never edit one that has run. For a rule that spans rows, such as a total, add a
// step from server/db_rules (`stet doc SQL-RULES.checked`).
pub Migrations is db.Schema {
  steps = [
    // Another app has another id, so neither starts on the other's database. Only change it if you
    // copy this project to begin a new app.
    db.app_id("223032fed4bb6c1d"),
    idempotency_sql.create_table,
    db.step(
      "create_account",
      """
        create table account (
          id bigserial primary key,
          name text not null,
          role text not null,
          token_hash bytea unique);
        insert into account (name, role) values ('admin', 'coordinator')
        """,
    ),
    db.step(
      "create_area",
      "create table area (id bigserial primary key, name text not null unique)",
    ),
    db.step(
      "create_product_and_offer",
      """
        create table product (id bigserial primary key, name text not null unique);
        create table offer (
          id bigserial primary key,
          product_id bigint not null references product,
          minimum bigint not null check (minimum > 0),
          base_price bigint not null check (base_price > 0),
          discounts jsonb not null,
          unique (product_id, id))
        """,
    ),
    db_rules.on_update("offer_is_final", "offer", "false"),
    db.step(
      "create_host",
      """
        create table host (
          id bigserial primary key,
          member_id bigint not null references account,
          area_id bigint not null references area,
          address text not null,
          capacity bigint not null check (capacity > 0),
          left_at timestamptz,
          unique (id, area_id));
        create unique index host_by_member on host (member_id) where left_at is null;
        create index host_by_area on host (area_id) where left_at is null
        """,
    ),
    db.step(
      "create_group_and_order",
      """
        create table buying_group (
          id bigserial primary key,
          product_id bigint not null,
          offer_id bigint not null,
          status text not null default 'open',
          pickup_on date not null,
          host_id bigint,
          area_id bigint,
          units bigint not null default 0,
          unit_price bigint not null,
          foreign key (product_id, offer_id) references offer (product_id, id),
          foreign key (host_id, area_id) references host (id, area_id) match full);
        create index group_by_host on buying_group (host_id, status);
        create index group_by_status on buying_group (status, id);
        create index group_by_product on buying_group (product_id, status, id);
        create table member_order (
          group_id bigint not null references buying_group,
          member_id bigint not null references account,
          units bigint not null check (units > 0),
          areas bigint[] not null,
          latest_on date not null,
          primary key (group_id, member_id));
        create index order_by_member on member_order (member_id, group_id)
        """,
    ),
    db_rules.on_update(
      "price_never_rises",
      "buying_group",
      "new.unit_price <= old.unit_price or new.units = 0",
    ),
    db_rules.always(
      "units_add_up",
      "buying_group",
      "units = (select coalesce(sum(units), 0) from member_order where group_id = buying_group.id)",
    ),
    db_rules.always(
      "limits_are_kept",
      "buying_group",
      """
        not exists (
          select 1 from member_order where group_id = buying_group.id
          and (latest_on < buying_group.pickup_on or buying_group.area_id <> all(areas)))
        """,
    ),
    db_rules.always(
      "host_has_room",
      "host",
      """
        case when left_at is null then capacity else 0 end >= (
          select coalesce(sum(units), 0) from buying_group
          where host_id = host.id and status in ('open', 'placed'))
        """,
    ),
    db_rules.always(
      "goes_ahead_with_enough",
      "buying_group",
      """
        status not in ('placed', 'delivered')
        or units >= (select minimum from offer where id = buying_group.offer_id)
        """,
    ),
    jobs_sql.create_calls_table,
    db.step(
      "create_notice",
      """
        create table notice (
          id bigserial primary key,
          member_id bigint not null references account,
          sent_at timestamptz not null default now(),
          kind text not null,
          old_terms jsonb not null,
          new_terms jsonb not null);
        create index notice_by_member on notice (member_id, id)
        """,
    ),
    db.step("add_host_left_at", "alter table buying_group add column host_left_at timestamptz"),
    db.step(
      "create_merger",
      """
        alter table buying_group
          add column merged_into bigint references buying_group,
          add constraint merged_is_empty check (status <> 'merged' or units = 0);
        create table merger (
          id bigserial primary key,
          first_id bigint not null references buying_group,
          second_id bigint not null references buying_group,
          offer_id bigint not null references offer,
          unit_price bigint not null,
          pickup_on date not null,
          host_id bigint not null,
          area_id bigint not null,
          foreign key (host_id, area_id) references host (id, area_id),
          check (first_id < second_id))
        """,
    ),
    db_rules.on_update(
      "merger_keeps_price",
      "buying_group",
      """
        not exists (
          select 1 from buying_group target
          where target.id = new.merged_into and target.unit_price > old.unit_price)
        """,
    ),
    db.step(
      "create_answer",
      """
        alter table merger add column status text not null default 'done', add column reason text;
        alter table merger alter column status set default 'asking';
        create index merger_by_first on merger (first_id);
        create index merger_by_second on merger (second_id);
        create index merger_by_status on merger (status, host_id);
        create table answer (
          merger_id bigint not null references merger,
          member_id bigint not null references account,
          units bigint not null,
          agrees boolean not null,
          primary key (merger_id, member_id))
        """,
    ),
    db_rules.on_update(
      "combined_with_consent",
      "member_order",
      """
        exists (
          select 1 from answer join merger on merger.id = answer.merger_id
          where merger.first_id = new.group_id and merger.status = 'done'
          and answer.member_id = new.member_id and answer.agrees and answer.units = new.units)
        """,
    ),
    db_rules.always(
      "price_is_the_offers",
      "buying_group",
      """
        unit_price = (
          select least(base_price, (
            select min((discount ->> 'unit_price')::bigint)
            from jsonb_array_elements(offer.discounts) discount
            where (discount ->> 'from_units')::bigint <= buying_group.units))
          from offer where id = buying_group.offer_id)
        """,
    ),
    // price_never_rises lets off any empty group, even one that's then filled again.
    db_rules.on_update(
      "open_price_never_rises",
      "buying_group",
      "new.unit_price <= old.unit_price or new.status in ('canceled', 'merged')",
    ),
    // `merger_id` is the merger that last moved the pledge. An older build keeps no pledges, so its
    // changes to orders would be refused.
    db.step(
      "create_pledge",
      """
        create table pledge (
          id bigserial primary key,
          group_id bigint not null,
          member_id bigint not null,
          units bigint not null check (units > 0),
          areas bigint[] not null,
          latest_on date not null,
          merger_id bigint references merger,
          constraint pledge_has_order foreign key (group_id, member_id) references member_order
            deferrable initially deferred);
        create index pledge_by_order on pledge (group_id, member_id);
        insert into pledge (group_id, member_id, units, areas, latest_on)
        select group_id, member_id, units, areas, latest_on from member_order
        """,
    ).block_rollback(),
    db_rules.always(
      "order_is_as_pledged",
      "member_order",
      """
        (select sum(pledge.units) = member_order.units
           and bool_and(pledge.areas @> member_order.areas)
           and min(pledge.latest_on) = member_order.latest_on
         from pledge
         where pledge.group_id = member_order.group_id and pledge.member_id = member_order.member_id)
        """,
    ),
    db_rules.on_update(
      "pledge_follows_merger",
      "pledge",
      """
        new.member_id = old.member_id and new.units = old.units
        and new.areas = old.areas and new.latest_on = old.latest_on
        and exists (
          select 1 from merger
          join buying_group source on source.id = merger.second_id
          join buying_group target on target.id = merger.first_id
          where merger.id = new.merger_id and merger.status = 'done'
          and source.id = old.group_id and target.id = new.group_id
          and source.status = 'merged' and source.merged_into = target.id
          and source.product_id = target.product_id)
        """,
    ),
    // Pledges that one merger moved were one order already. Any others that share an order were
    // brought together by the latest merger, which needs a yes to this total.
    db_rules.always(
      "pledges_joined_with_consent",
      "member_order",
      """
        (select count(distinct coalesce(merger_id, -id)) from pledge
         where pledge.group_id = member_order.group_id and pledge.member_id = member_order.member_id
        ) <= 1
        or exists (
          select 1 from answer
          where answer.member_id = member_order.member_id
          and answer.agrees and answer.units = member_order.units
          and answer.merger_id = (
            select max(merger_id) from pledge
            where pledge.group_id = member_order.group_id and pledge.member_id = member_order.member_id))
        """,
    ),
    // Otherwise a delete and an insert would get around combined_with_consent. An order that a
    // merger has moved into the same place is let off.
    db_rules.on_delete(
      "order_is_not_replaced",
      "member_order",
      """
        not exists (
          select 1 from pledge
          where group_id = old.group_id and member_id = old.member_id and merger_id is null)
        """,
    ),
    db_rules.on_insert("pledge_begins_unmoved", "pledge", "new.merger_id is null"),
    // A placed purchase may lose its host afterward, and then waits for another.
    db_rules.on_update(
      "goes_ahead_with_host",
      "buying_group",
      "new.status = old.status or new.status not in ('placed', 'delivered') or new.host_id is not null",
    ),
    db_rules.on_insert("group_begins_open", "buying_group", "new.status = 'open'"),
    db_rules.on_update(
      "closed_group_is_fixed",
      "buying_group",
      """
        case when old.status = 'open' then new.status <> 'delivered' else
          new.units = old.units and new.offer_id = old.offer_id and new.pickup_on = old.pickup_on
          and (new.status = old.status
            or old.status = 'placed' and new.status in ('delivered', 'canceled'))
        end
        """,
    ),
    // The first coordinator signs in only by ADMIN_TOKEN, so that changing it ends all such access.
    db.step(
      "admin_has_no_stored_token",
      """
        update account set token_hash = null where id = 1;
        alter table account
          add constraint admin_has_no_stored_token check (id <> 1 or token_hash is null)
        """,
    ),
    // A member's count stays locked until the commit, so their notices appear in order of number.
    // It's a trigger so that it also numbers those of an older build that's still serving.
    db.step(
      "number_notices",
      """
        alter table notice add column number bigint;
        update notice set number = numbered.number
        from (select id, row_number() over (partition by member_id order by id) as number from notice) numbered
        where numbered.id = notice.id;
        alter table notice alter column number set not null, add unique (member_id, number);
        drop index notice_by_member;
        create table notice_count (member_id bigint primary key, sent bigint not null);
        insert into notice_count select member_id, count(*) from notice group by member_id;
        create function number_notice() returns trigger language plpgsql as $$
        begin
          insert into notice_count values (new.member_id, 1)
          on conflict (member_id) do update set sent = notice_count.sent + 1
          returning sent into new.number;
          return new;
        end $$;
        create trigger number_notice before insert on notice
        for each row execute function number_notice()
        """,
    ),
    // The rules for a merger look at its groups as the commit leaves them. So a group has to name
    // its target while it still has its members' price, and the target can't merge onward.
    db_rules.on_update(
      "merged_into_is_fixed",
      "buying_group",
      "old.status = 'open' or new.merged_into is not distinct from old.merged_into",
    ),
    db_rules.on_update(
      "pledge_moves_once",
      "pledge",
      "exists (select 1 from buying_group where id = new.group_id and status <> 'merged')",
    ),
    // Who has withdrawn from a merger's older group while it was waiting.
    db.step(
      "create_withdrawal",
      """
        create table withdrawal (
          merger_id bigint not null references merger,
          member_id bigint not null references account,
          primary key (merger_id, member_id))
        """,
    ),
    // All of a merger's groups. Its `first_id` is the target, and `second_id` the oldest of the
    // rest. An older build would only see those two. `moved_from` is the group that a pledge last
    // left, and is null if that was before this step.
    db.step(
      "create_merger_group",
      """
        create table merger_group (
          merger_id bigint not null references merger,
          group_id bigint not null references buying_group,
          primary key (merger_id, group_id));
        create index merger_by_group on merger_group (group_id);
        insert into merger_group select id, unnest(array[first_id, second_id]) from merger;
        alter table pledge add column moved_from bigint
        """,
    ).block_rollback(),
    db_rules.on_update(
      "pledge_follows_its_group",
      "pledge",
      """
        new.member_id = old.member_id and new.units = old.units
        and new.areas = old.areas and new.latest_on = old.latest_on
        and new.moved_from = old.group_id
        and exists (
          select 1 from merger
          join merger_group on merger_group.merger_id = merger.id
          join buying_group source on source.id = merger_group.group_id
          join buying_group target on target.id = merger.first_id
          where merger.id = new.merger_id and merger.status = 'done'
          and source.id = old.group_id and target.id = new.group_id
          and source.status = 'merged' and source.merged_into = target.id
          and source.product_id = target.product_id)
        """,
    ),
    db_rules.drop("pledge_follows_merger"),
    // A merger can now move pledges from several groups, and only those that it moved from the same
    // one were one order already.
    db_rules.always(
      "orders_joined_with_consent",
      "member_order",
      """
        (select count(distinct (coalesce(merger_id, -id), moved_from)) from pledge
         where pledge.group_id = member_order.group_id and pledge.member_id = member_order.member_id
        ) <= 1
        or exists (
          select 1 from answer
          where answer.member_id = member_order.member_id
          and answer.agrees and answer.units = member_order.units
          and answer.merger_id = (
            select max(merger_id) from pledge
            where pledge.group_id = member_order.group_id and pledge.member_id = member_order.member_id))
        """,
    ),
    db_rules.drop("pledges_joined_with_consent"),
    db_rules.on_insert("merger_begins_whole", "merger", leaves_no_group_out),
    db_rules.on_update("merger_ends_whole", "merger", leaves_no_group_out),
    // A target that had its minimum when the merger was started needn't be the oldest group.
    db.step(
      "add_target_is_ready",
      """
        alter table merger
          add column target_is_ready boolean not null default false,
          drop constraint merger_check,
          add constraint merger_check check (first_id < second_id or target_is_ready and first_id <> second_id)
        """,
    ),
    // As one of db_rules, this would be checked on every update, which slows a large departure by a
    // fifth. A departure changes a group's host but not its units, and a merger changes both at
    // once.
    db.step(
      "ready_group_keeps_terms",
      """
        create function refuse_if_was_ready() returns trigger language plpgsql as $$
        begin
          if old.units >= (select minimum from offer where id = old.offer_id) then
            raise check_violation using constraint = 'ready_group_keeps_terms';
          end if;
          return null;
        end $$;
        create constraint trigger terms_change after update on buying_group
        deferrable initially deferred for each row
        when (old.status = 'open' and (new.status = 'merged'
          or new.offer_id <> old.offer_id or new.pickup_on <> old.pickup_on
          or new.units <> old.units and new.host_id is distinct from old.host_id))
        execute function refuse_if_was_ready()
        """,
    ),
    // This changes no table. It marks the point from which a notice may be of a kind that an older
    // build can't read.
    db.step("new_address_notices", "select 1 as new_address_notices"),
    // An older build wouldn't record these dates, and can't read a new_date notice.
    db.step(
      "add_former_dates",
      "alter table buying_group add column former_dates date[] not null default array[]::date[]",
    ).block_rollback(),
    // A withdrawal that leaves a ready group short may give it a later date, and nothing else.
    db.step(
      "short_again_may_move_later",
      """
        create or replace function refuse_if_was_ready() returns trigger language plpgsql as $$
        declare
          needed bigint := (select minimum from offer where id = old.offer_id);
        begin
          if old.units >= needed and not (
            new.status = 'open' and new.units < needed and new.pickup_on > old.pickup_on
            and new.offer_id = old.offer_id and new.host_id is not distinct from old.host_id
          ) then
            raise check_violation using constraint = 'ready_group_keeps_terms';
          end if;
          return null;
        end $$
        """,
    ),
    db.step(
      "index_group_by_target",
      "create index group_by_target on buying_group (merged_into) where merged_into is not null",
    ),
  ]

  plain = access.plain_tables
}
