// The tables, and the rules that the database keeps about their rows.
import server/db
import server/db_rules
import server/idempotency_sql

pub type Migrations {}

// At startup the server runs any of these that it hasn't run before. To change a table, add a step
// at the end, and never edit one that has run.
pub Migrations is db.Schema {
  steps = [
    db.app_id("ce01438c15e7eddf"),
    idempotency_sql.create_table,
    db.step(
      "create_account",
      """
        create table account (
          id bigserial primary key,
          name text not null,
          role text not null,
          token_hash bytea unique);
        insert into account (name, role) values ('admin', 'admin')
        """,
    ),
    db.step("create_station", "create table station (code text primary key, name text not null)"),
    db.step(
      "create_station_position",
      """
        create table station_position (
          id bigserial primary key,
          station text not null references station,
          latitude float8 not null check (latitude between -90 and 90),
          longitude float8 not null check (longitude between -180 and 180),
          starts_at timestamptz not null,
          ends_at timestamptz check (ends_at > starts_at));
        create index position_by_station on station_position (station, starts_at)
        """,
    ),
    db_rules.always(
      "one_position_at_a_time",
      "station_position",
      """
        not exists (
          select 1 from station_position other
          where other.station = station_position.station and other.id <> station_position.id
            and tstzrange(other.starts_at, other.ends_at)
              && tstzrange(station_position.starts_at, station_position.ends_at))
        """,
      message: "The station has another position during that time.",
    ),
    db.step(
      "create_fault",
      """
        create table fault (
          id bigserial primary key,
          station text not null references station,
          kind text not null check (kind in ('outage', 'clock')),
          starts_at timestamptz not null,
          ends_at timestamptz check (ends_at > starts_at));
        create index fault_by_station on fault (station, starts_at)
        """,
    ),
    db.step(
      "create_event",
      """
        create table event (
          id bigserial primary key,
          origin_time timestamptz not null,
          latitude float8 not null check (latitude between -90 and 90),
          longitude float8 not null check (longitude between -180 and 180),
          depth_km float8,
          magnitude float8);
        create index event_by_time on event (origin_time, id)
        """,
    ),
    db.step(
      "create_arrival",
      """
        create table arrival (
          event_id bigint not null references event on delete cascade,
          station text not null references station,
          phase text not null,
          time timestamptz not null,
          primary key (event_id, station, phase));
        create index arrival_by_station on arrival (station)
        """,
    ),
    // A wave crosses the Earth in less than an hour, so any other time is a slip or a bad clock.
    db_rules.always(
      "arrivals_follow_origin",
      "event",
      """
        not exists (
          select 1 from arrival
          where arrival.event_id = event.id
            and arrival.time not between event.origin_time and event.origin_time + interval '1 hour')
        """,
      message: "Each arrival has to be within an hour after the event's origin time.",
    ),
    // A stored token for the first admin would outlast a change of ADMIN_TOKEN.
    db.step(
      "first_admin_has_no_stored_token",
      """
        update account set token_hash = null where id = 1;
        alter table account add constraint first_admin_has_no_stored_token
          check (id <> 1 or token_hash is null)
        """,
    ),
    // Replies are in UTC, and RFC 3339 only has the years 0000 (which is 1 BC) to 9999. These leave
    // a row that's already stored as it is, until someone corrects it.
    db.step(
      "position_years",
      """
        alter table station_position add constraint position_years
          check (starts_at >= '0001-01-01Z BC' and coalesce(ends_at, starts_at) < '10000-01-01Z') not valid
        """,
    ),
    db.step(
      "fault_years",
      """
        alter table fault add constraint fault_years
          check (starts_at >= '0001-01-01Z BC' and coalesce(ends_at, starts_at) < '10000-01-01Z') not valid
        """,
    ),
    db.step(
      "event_years",
      """
        alter table event add constraint event_years
          check (origin_time >= '0001-01-01Z BC' and origin_time < '10000-01-01Z') not valid
        """,
    ),
    db.step(
      "arrival_years",
      """
        alter table arrival add constraint arrival_years
          check (time >= '0001-01-01Z BC' and time < '10000-01-01Z') not valid
        """,
    ),
    db.step("position_reach", "alter table station_position add column reach jsonb"),
    // A fault of a day at most can be found by its start. An index of periods would find any, but
    // is some fifty times slower to fill, and a long log is nearly all short faults.
    // `records.read_faults` repeats the conditions of both indexes, so that it can use them.
    db.step(
      "index_short_faults",
      """
        create index concurrently if not exists short_fault_by_start on fault (starts_at)
        where ends_at - starts_at <= interval '24 hours'
        """,
    ),
    db.step(
      "index_long_faults",
      """
        create index concurrently if not exists long_fault_by_period on fault
        using gist (tstzrange(starts_at, ends_at))
        where (ends_at - starts_at <= interval '24 hours') is not true
        """,
    ),
  ]
}
