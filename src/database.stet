// The tables, and the rules that the database checks before every commit, whichever route made it.
import server/db
import server/db_rules
import server/idempotency_sql

pub type Migrations {}

// At startup the server runs any of these that it hasn't run before. To change a table, add a step
// at the end, and never edit one that has run.
pub Migrations is db.Schema {
  steps = [
    db.app_id("0e4120d13c181b24"),
    idempotency_sql.create_table,
    db.step(
      "create_account",
      """
        create table account (
          id bigserial primary key,
          name text not null,
          role text not null,
          token_hash bytea unique)
        """,
    ),
    db.step(
      "create_property",
      """
        create table customer (id bigserial primary key, name text not null, phone text not null);
        create table property (
          lot text primary key,
          address text not null,
          customer_id bigint not null references customer,
          is_retired boolean not null default false);
        create table access_note (
          id bigserial primary key,
          lot text not null references property,
          text text not null,
          written_for text not null references property);
        create index note_by_lot on access_note (lot, id)
        """,
    ),
    db.step(
      "create_connection",
      """
        create table connection (
          id bigserial primary key,
          location text not null,
          fed_by bigint references connection,
          upstream bigint[] not null,
          check (fed_by is not distinct from upstream[cardinality(upstream)]));
        create index connection_by_feeder on connection (fed_by);
        create table supply (
          connection_id bigint not null references connection,
          lot text not null references property,
          percent numeric(5, 2) not null check (percent between 0 and 100),
          primary key (connection_id, lot));
        create index supply_by_lot on supply (lot)
        """,
    ),
    db_rules.always(
      "shares_total_100",
      "connection",
      """
        (select coalesce(sum(percent), 100) from supply where connection_id = connection.id) = 100
        """,
    ),
    db_rules.always(
      "feeder_supplies_its_branches",
      "connection",
      """
        fed_by is null or not exists (
          select 1 from supply below where below.connection_id = connection.id and not exists (
            select 1 from supply above
            where above.connection_id = connection.fed_by and above.lot = below.lot))
        """,
      message: "A connection can only supply properties that the one feeding it supplies.",
    ),
    db.step(
      "create_meter",
      """
        create table meter (
          id bigserial primary key,
          connection_id bigint not null references connection,
          serial text not null,
          customer_id bigint not null references customer,
          is_active boolean not null default true);
        create index meter_by_connection on meter (connection_id, id);
        create unique index one_active_meter on meter (connection_id) where is_active;
        create unique index one_active_serial on meter (upper(trim(serial))) where is_active
        """,
    ),
    db_rules.always(
      "active_meter_has_shares",
      "meter",
      """
        not is_active or exists (select 1 from supply where connection_id = meter.connection_id)
        """,
      message: "A connection with an active meter has to supply a property.",
    ),
    db.step(
      "create_occupant",
      """
        create table occupant (
          id bigserial primary key,
          lot text not null references property,
          name text not null,
          phone text not null);
        create index occupant_by_lot on occupant (lot, id);
        create table protection (
          occupant_id bigint not null references occupant,
          ground text not null,
          primary key (occupant_id, ground))
        """,
    ),
    db_rules.always(
      "occupant_has_a_connection",
      "occupant",
      """
        exists (select 1 from supply where lot = occupant.lot)
        """,
      message: "An occupied property has to have a connection.",
    ),
    db.step(
      "create_notice",
      """
        create table notice (
          id bigserial primary key,
          connection_id bigint not null references connection,
          kind text not null check (kind in ('disconnection', 'works')),
          reason text not null,
          shutoff_on date not null,
          status text not null default 'standing'
            check (status in ('standing', 'finished', 'cancelled')),
          cancellation text,
          check ((status = 'cancelled') = (cancellation is not null)));
        create index notice_by_connection on notice (connection_id);
        create index notice_by_status on notice (status, id)
        """,
    ),
    db_rules.always(
      "protected_are_not_disconnected",
      "notice",
      """
        kind <> 'disconnection' or status <> 'standing' or not exists (
          select 1 from supply
          join occupant on occupant.lot = supply.lot
          join protection on protection.occupant_id = occupant.id
          where supply.connection_id = notice.connection_id)
        """,
      message: "That connection supplies someone who is protected against disconnection.",
    ),
    db.step(
      "create_change",
      """
        create table change (
          id bigserial primary key,
          developer_id bigint not null references account,
          plan jsonb not null,
          status text not null default 'submitted'
            check (status in ('submitted', 'approved', 'rejected', 'withdrawn')),
          submitted_at timestamptz not null default now(),
          decided_at timestamptz,
          decided_by text,
          reason text);
        create index change_by_developer on change (developer_id, id);
        create index change_by_status on change (status, id)
        """,
    ),
    db_rules.on_update("decision_is_final", "change", "old.status = 'submitted'"),
    db.step(
      "add_retired_by_change",
      """
        alter table property
          add retired_by_change bigint references change,
          add check (is_retired = (retired_by_change is not null))
        """,
    ),
    db_rules.always(
      "retired_lot_has_no_supply",
      "property",
      """
        not is_retired or not exists (select 1 from supply where lot = property.lot)
        """,
    ),
    // The rule that this replaces said the same of a whole connection. On a small table, Postgres
    // chose to compare every branch with all of its feeder's shares, for each share that was saved,
    // and kept that plan as the table grew. So this has no join, and only looks rows up by their
    // keys. A share of a connection from the main finds itself.
    db_rules.always(
      "feeder_supplies_each_lot",
      "supply",
      """
        exists (
          select 1 from supply above where above.lot = supply.lot and above.connection_id =
            (select coalesce(fed_by, id) from connection where id = supply.connection_id))
        """,
      message: "A connection can only supply properties that the one feeding it supplies.",
    ),
    db_rules.drop("feeder_supplies_its_branches"),
    // Nothing says where the pipes that are already registered end, so each is taken to end at the
    // lots that none of its branches supplies. An older build couldn't save a share after this.
    db.step(
      "add_ends_here",
      """
        alter table supply add ends_here boolean not null default true;
        alter table supply alter ends_here drop default;
        update supply set ends_here = false where (connection_id, lot) in (
          select fed_by, lot from supply join connection on id = connection_id)
        """,
    ).block_rollback(),
    // With feeder_supplies_each_lot, this gives a lot a share exactly when the pipe or one below it
    // ends there. So occupant_has_a_connection now means that a pipe ends at each home.
    db_rules.always(
      "each_share_leads_to_an_end",
      "supply",
      """
        ends_here or exists (
          select 1 from supply below where below.lot = supply.lot and supply.connection_id =
            (select fed_by from connection where id = below.connection_id))
        """,
      message: "A pipe has to end at each property that none of its branches supplies.",
    ),
    db_rules.on_update(
      "meter_passes_without_disconnection",
      "meter",
      """
        new.customer_id = old.customer_id or not exists (
          select 1 from notice where connection_id = new.connection_id
            and kind = 'disconnection' and status = 'standing')
        """,
    ),
    // An older build would forget who held a lot before a sale.
    db.step(
      "create_past_holding",
      """
        alter table property add held_since date not null default '-infinity';
        create table past_holding (
          lot text not null references property,
          customer_id bigint not null references customer,
          since date not null,
          until date not null check (since < until),
          primary key (lot, until))
        """,
    ).block_rollback(),
    db.step(
      "create_past_supply",
      """
        alter table supply add since date not null default '-infinity';
        alter table supply alter since drop default;
        create table past_supply (
          connection_id bigint not null references connection,
          lot text not null references property,
          percent numeric(5, 2) not null,
          ends_here boolean not null,
          since date not null,
          until date not null check (since < until));
        create index past_supply_by_connection on past_supply (connection_id, until);
        create index past_supply_by_lot on past_supply (lot, until);
        create table share_change (
          connection_id bigint not null references connection,
          changed_on date not null,
          primary key (connection_id, changed_on))
        """,
    ).block_rollback(),
    db.step(
      "create_reading",
      """
        create table reading (
          id bigserial primary key,
          meter_id bigint not null references meter,
          previous_on date check (previous_on < read_on),
          read_on date not null,
          litres bigint not null,
          price numeric(7, 4) not null,
          used bigint not null,
          charged bigint not null check (charged between 0 and used),
          cents bigint not null,
          unique (meter_id, read_on));
        create table charge (
          id bigserial primary key,
          reading_id bigint not null references reading,
          lot text not null references property,
          customer_id bigint not null references customer,
          litres bigint not null check (litres >= 0),
          cents bigint not null check (cents >= 0));
        create index charge_by_reading on charge (reading_id);
        create index charge_by_customer on charge (customer_id, id)
        """,
    ),
    db_rules.always(
      "charges_total_their_reading",
      "reading",
      """
        charged = (select coalesce(sum(litres), 0) from charge where reading_id = reading.id)
          and cents = (select coalesce(sum(cents), 0) from charge where reading_id = reading.id)
        """,
    ),
    db_rules.on_update("reading_is_final", "reading", "false"),
    db_rules.on_delete("reading_is_kept", "reading", "false"),
    db_rules.on_update("charge_is_final", "charge", "false"),
    db_rules.on_delete("charge_is_kept", "charge", "false"),
    // An older build would count a withdrawn reading, and show its credits as its own lines.
    db.step(
      "add_withdrawals",
      """
        alter table reading
          add is_withdrawn boolean not null default false,
          drop constraint reading_meter_id_read_on_key;
        create unique index one_reading_a_day on reading (meter_id, read_on) where not is_withdrawn;
        create index reading_by_meter on reading (meter_id, id);
        alter table charge
          add is_credit boolean not null default false,
          drop constraint charge_litres_check,
          drop constraint charge_cents_check,
          add constraint charge_litres_check check (is_credit or litres >= 0),
          add constraint charge_cents_check check (is_credit or cents >= 0)
        """,
    ).block_rollback(),
    // The lines total their reading, and each has one exact credit if that's withdrawn, or else
    // none. A reading has one line for each lot and holder, so those say which line a credit is
    // for. This is one rule because every rule adds to the cost of saving a line.
    db_rules.always(
      "lines_and_credits_add_up",
      "reading",
      """
        (select coalesce(sum(payers.litres), 0) = reading.charged
            and coalesce(sum(payers.cents), 0) = reading.cents
            and coalesce(bool_and(payers.is_rightly_credited), true)
          from (
            select sum(litres) filter (where not is_credit) as litres,
              sum(cents) filter (where not is_credit) as cents,
              case when reading.is_withdrawn
                then count(*) = 2 and count(*) filter (where is_credit) = 1
                  and sum(litres) = 0 and sum(cents) = 0
                else not bool_or(is_credit) end as is_rightly_credited
            from charge where reading_id = reading.id group by lot, customer_id) payers)
        """,
    ),
    db_rules.drop("charges_total_their_reading"),
    db_rules.on_update(
      "reading_is_final_until_withdrawn",
      "reading",
      """
        new.is_withdrawn and not old.is_withdrawn
          and (new.id, new.meter_id, new.previous_on, new.read_on)
            is not distinct from (old.id, old.meter_id, old.previous_on, old.read_on)
          and (new.litres, new.price, new.used, new.charged, new.cents)
            = (old.litres, old.price, old.used, old.charged, old.cents)
        """,
    ),
    db_rules.drop("reading_is_final"),
    // Someone who sold a lot on the day that they got it gains days if that sale moves. An older
    // build would forget them.
    db.step(
      "keep_holdings_of_no_days",
      """
        alter table past_holding
          drop constraint past_holding_pkey,
          add id bigserial primary key,
          drop constraint past_holding_check,
          add constraint past_holding_check check (since <= until);
        create index past_holding_by_lot on past_holding (lot, until)
        """,
    ).block_rollback(),
  ]
}
