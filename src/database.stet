// The tables, and the rules that the database keeps whoever writes to it.
import server/db
import server/idempotency_sql

pub type Migrations {}

// At startup the server runs any of these that it hasn't run before. To change a table, add a step
// at the end, and never edit one that has run.
pub Migrations is db.Schema {
  steps = [
    db.app_id("c9062e5359537688"),
    idempotency_sql.create_table,
    db.step(
      "create_person",
      """
        create table person (
          id bigserial primary key,
          name text not null,
          role text not null check (role in ('sentry', 'blaster', 'supervisor')),
          token_hash bytea unique)
        """,
    ),
    db.step(
      "create_blast",
      """
        create table blast (
          id bigserial primary key,
          name text not null,
          supervisor_id bigint not null references person,
          blaster_id bigint not null references person);
        create table zone (
          blast_id bigint not null references blast,
          number bigint not null,
          name text not null,
          primary key (blast_id, number));
        create table step (
          blast_id bigint not null references blast,
          number bigint not null,
          title text not null,
          primary key (blast_id, number));
        create table event (
          blast_id bigint not null references blast,
          number bigint not null,
          round bigint not null,
          at timestamptz not null,
          person_id bigint not null references person,
          kind text not null,
          max_age_seconds bigint check (max_age_seconds between 1 and 86400),
          primary key (blast_id, number));
        create index event_limits on event (blast_id, number) where max_age_seconds is not null
        """,
    ),
  ]
}
