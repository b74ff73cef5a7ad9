// The tables, and the rules that the database keeps whoever writes to it.
import server/db
import server/db_rules
import server/idempotency_sql

pub type Migrations {}

// At startup the server runs any of these that it hasn't run before. To change a table, add a step
// at the end, and never edit one that has run.
pub Migrations is db.Schema {
  steps = [
    db.app_id("c9062e5359537688"),
    idempotency_sql.create_table,
    db.step(
      "create_person",
      """
        create table person (
          id bigserial primary key,
          name text not null,
          role text not null check (role in ('sentry', 'blaster', 'supervisor')),
          token_hash bytea unique)
        """,
    ),
    db.step(
      "create_blast",
      """
        create table blast (
          id bigserial primary key,
          name text not null,
          supervisor_id bigint not null references person,
          blaster_id bigint not null references person);
        create table zone (
          blast_id bigint not null references blast,
          number bigint not null,
          name text not null,
          primary key (blast_id, number));
        create table step (
          blast_id bigint not null references blast,
          number bigint not null,
          title text not null,
          primary key (blast_id, number));
        create table event (
          blast_id bigint not null references blast,
          number bigint not null,
          round bigint not null,
          at timestamptz not null,
          person_id bigint not null references person,
          kind text not null,
          max_age_seconds bigint check (max_age_seconds between 1 and 86400),
          primary key (blast_id, number));
        create index event_limits on event (blast_id, number) where max_age_seconds is not null
        """,
    ),
    // History is never altered, and nor are the names and plans that give it its meaning.
    db_rules.on_update("event_is_final", "event", "false"),
    db_rules.on_delete("event_is_kept", "event", "false"),
    db_rules.on_update("blast_is_final", "blast", "false"),
    db_rules.on_update("zone_is_final", "zone", "false"),
    db_rules.on_delete("zone_is_kept", "zone", "false"),
    db_rules.on_update("step_is_final", "step", "false"),
    db_rules.on_delete("step_is_kept", "step", "false"),
    db_rules.on_update("person_is_final", "person", "new.name = old.name and new.role = old.role"),

    // A truncate isn't a delete, so the rules above don't see it.
    db.step(
      "refuse_truncate",
      """
        create function refuse_truncate() returns trigger language plpgsql
          as 'begin raise exception ''history is never altered''; end';
        create trigger event_is_whole before truncate on event execute function refuse_truncate()
        """,
    ),
    db.step(
      "add_assignments",
      """
        alter table event
          add column zone bigint,
          add column sentry_id bigint references person,
          add foreign key (blast_id, zone) references zone,
          add check ((kind = 'assigned') = (sentry_id is not null));
        create index event_assignments on event (blast_id, zone, number) where kind = 'assigned'
        """,
    ),
    db.step(
      "add_checklist",
      """
        alter table event
          add column step bigint,
          add foreign key (blast_id, step) references step,
          add check ((kind = 'step_done') = (step is not null));
        create index event_steps on event (blast_id, number) where kind = 'step_done';
        create unique index step_done_once on event (blast_id, round, step) where step is not null
        """,
    ),
    db.step(
      "add_reports",
      """
        create index event_reports on event (blast_id, zone, person_id, number)
          where zone is not null
        """,
    ),
    // No longer in force. `event_follows_in_its_round` takes its place, and a later step drops it.
    db_rules.on_insert(
      "event_follows_the_last",
      "event",
      """
        (new.number = 1 and new.round = 1 and new.kind = 'planned') or exists (
          select 1 from event prior
          where prior.blast_id = new.blast_id and prior.number = new.number - 1
            and new.round = prior.round
              + case when new.kind in ('withdrew', 'reset') then 1 else 0 end)
        """,
    ),
    // A second opinion on each grant, which shares nothing with the server's query or its rule.
    db_rules.on_insert(
      "grant_follows_the_checklist",
      "event",
      """
        new.kind <> 'granted' or not exists (
          select 1 from step where step.blast_id = new.blast_id and not exists (
            select 1 from event done
            where done.blast_id = new.blast_id and done.round = new.round
              and done.step = step.number))
        """,
    ),
    db_rules.on_insert(
      "grant_follows_every_all_clear",
      "event",
      """
        new.kind <> 'granted' or not exists (
          select 1 from zone where zone.blast_id = new.blast_id and (
            select said.kind = 'confirmed' and said.round = new.round and said.number > post.number
              and extract(epoch from new.at - said.at) between 0 and (
                select e.max_age_seconds from event e
                where e.blast_id = new.blast_id and e.max_age_seconds is not null
                order by e.number desc limit 1)
            from (
              select e.number, e.sentry_id from event e
              where e.blast_id = new.blast_id and e.zone = zone.number and e.kind = 'assigned'
              order by e.number desc limit 1) post
            cross join lateral (
              select e.kind, e.round, e.number, e.at from event e
              where e.blast_id = new.blast_id and e.zone = zone.number
                and e.person_id = post.sentry_id
              order by e.number desc limit 1) said
          ) is not true)
        """,
    ),
    db.step(
      "add_closing",
      "create unique index blast_closed_once on event (blast_id) where kind = 'closed'",
    ),
    // A foreign key isn't enough, since it lets one statement put a new row in an old one's place.
    db_rules.on_delete("person_is_kept", "person", "false"),
    db_rules.on_update("person_keeps_their_id", "person", "new.id = old.id"),
    db_rules.on_delete("blast_is_kept", "blast", "false"),

    // A plan is saved whole, in one transaction, and its first event seals it.
    db_rules.on_insert(
      "blast_is_planned_in_full",
      "blast",
      """
        exists (select 1 from zone where zone.blast_id = new.id)
          and exists (select 1 from step where step.blast_id = new.id)
          and exists (select 1 from event where event.blast_id = new.id)
        """,
    ),
    // A rule can't say this, since it's checked at the commit, when even a new plan has its event.
    // It looks for the blast too, in case another transaction is just about to commit that.
    db.step(
      "seal_plans",
      """
        create function refuse_addition() returns trigger language plpgsql as '
          begin
            if not exists (
              select 1 from blast where blast.id = new.blast_id
                and not exists (select 1 from event where event.blast_id = new.blast_id))
            then raise exception ''a plan is never added to'';
            end if;
            return new;
          end';
        create trigger zones_are_sealed before insert on zone
          for each row execute function refuse_addition();
        create trigger steps_are_sealed before insert on step
          for each row execute function refuse_addition()
        """,
    ),
    // A withdrawal or a reset can only stop a blast, so those aren't checked. Nor is an all-clear,
    // since a grant only counts one from the zone's own sentry.
    db_rules.on_insert(
      "event_is_in_the_right_name",
      "event",
      """
        exists (
          select 1 from blast where blast.id = new.blast_id
            and (new.kind not in ('granted', 'denied') or new.person_id = blast.blaster_id)
            and (new.person_id = blast.supervisor_id or (new.max_age_seconds is null
              and new.kind not in ('planned', 'assigned', 'limit_set', 'step_done', 'closed'))))
        """,
    ),
    db_rules.on_insert(
      "grant_is_for_an_open_blast",
      "event",
      """
        new.kind <> 'granted' or not exists (
          select 1 from event e where e.blast_id = new.blast_id and e.kind = 'closed')
        """,
    ),
    // The other rules go by a grant's own time, and by the events that there are at its commit.
    db_rules.on_insert(
      "grant_is_made_now",
      "event",
      """
        new.kind <> 'granted' or (new.at >= now() and not exists (
          select 1 from event e where e.blast_id = new.blast_id and e.number > new.number))
        """,
    ),
    // Otherwise a writer's own temporary table could stand in for one that these read.
    db.step(
      "pin_search_paths",
      """
        do $$ begin
          execute format(
            'alter function refuse_addition set search_path = %I, pg_temp', current_schema());
          execute format(
            'alter function refuse_truncate set search_path = %I, pg_temp', current_schema());
        end $$
        """,
    ).ignorable(),
    // A request leaves its stop here before it waits for its blast. This has no unique key and
    // doesn't refer to the blast's own row, since either could make it wait too.
    db.step(
      "create_stop",
      """
        create table stop (
          blast_id bigint not null,
          round bigint not null,
          zone bigint not null,
          person_id bigint not null references person,
          token_hash bytea not null,
          foreign key (blast_id, zone) references zone);
        create index stop_rounds on stop (blast_id, round, zone);
        create trigger stop_is_whole before truncate on stop execute function refuse_truncate()
        """,
    ),
    db_rules.on_update("stop_is_final", "stop", "false"),
    db_rules.on_delete("stop_is_kept", "stop", "false"),

    // A stop is dropped if its token has ended, and otherwise holds that until its commit. It locks
    // the person's row, so that it can go ahead of an admin who's still waiting.
    db.step(
      "check_stop_tokens",
      """
        create function drop_if_token_ended() returns trigger language plpgsql as '
          begin
            perform from person where id = new.person_id and token_hash = new.token_hash
              for key share;
            return case when found then new end;
          end';
        create trigger stop_has_a_live_token before insert on stop
          for each row execute function drop_if_token_ended();
        do $$ begin
          execute format(
            'alter function drop_if_token_ended set search_path = %I, pg_temp', current_schema());
        end $$
        """,
    ),
    // An all-clear is held to the limit in force when it was saved, and to every one set since.
    db_rules.on_insert(
      "grant_keeps_every_limit",
      "event",
      """
        new.kind <> 'granted' or not exists (
          select 1 from zone
          cross join lateral (
            select e.sentry_id from event e
            where e.blast_id = new.blast_id and e.zone = zone.number and e.kind = 'assigned'
            order by e.number desc limit 1) post
          cross join lateral (
            select e.number, e.at from event e
            where e.blast_id = new.blast_id and e.zone = zone.number
              and e.person_id = post.sentry_id
            order by e.number desc limit 1) said
          cross join lateral (
            select e.number from event e
            where e.blast_id = new.blast_id and e.max_age_seconds is not null
              and e.number < said.number
            order by e.number desc limit 1) in_force
          cross join lateral (
            select 1 from event e
            where e.blast_id = new.blast_id and e.max_age_seconds is not null
              and e.number >= in_force.number
              and e.max_age_seconds < extract(epoch from new.at - said.at)
            limit 1) outlived
          where zone.blast_id = new.blast_id)
        """,
    ),
    // An event's token is live while its count is still its person's. The database keeps both, so
    // that they're right whichever build or program writes. Older rows all start from 0.
    db.step(
      "count_ended_tokens",
      """
        alter table person add column tokens_ended bigint not null default 0;
        create function count_ended_token() returns trigger language plpgsql as '
          begin
            new.tokens_ended := old.tokens_ended + (
              old.token_hash is not null and old.token_hash is distinct from new.token_hash)::int;
            return new;
          end';
        create trigger ended_tokens_are_counted before update on person
          for each row execute function count_ended_token();
        do $$ begin
          execute format(
            'alter function count_ended_token set search_path = %I, pg_temp', current_schema());
        end $$
        """,
    ),
    db.step(
      "note_each_events_token",
      """
        alter table event add column tokens_ended bigint not null default 0;
        create function note_token() returns trigger language plpgsql as '
          begin
            new.tokens_ended := (select tokens_ended from person where id = new.person_id);
            return new;
          end';
        create trigger event_has_its_token before insert on event
          for each row execute function note_token();
        do $$ begin
          execute format('alter function note_token set search_path = %I, pg_temp', current_schema());
        end $$
        """,
    ),
    // Neither a stop nor the end of a token waits for the blast, so one can land between a grant's
    // decision and its commit. That's reported as a conflict, and so the request is judged again.
    db.step(
      "rejudge_overtaken_grants",
      """
        create function refuse_overtaken_grant() returns trigger language plpgsql as '
          begin
            if exists (select 1 from stop where blast_id = new.blast_id and round = new.round)
              or exists (
                select 1 from zone
                cross join lateral (
                  select e.sentry_id from event e
                  where e.blast_id = new.blast_id and e.zone = zone.number and e.kind = ''assigned''
                  order by e.number desc limit 1) post
                cross join lateral (
                  select e.tokens_ended from event e
                  where e.blast_id = new.blast_id and e.zone = zone.number
                    and e.person_id = post.sentry_id
                  order by e.number desc limit 1) said
                join person on person.id = post.sentry_id
                where zone.blast_id = new.blast_id and said.tokens_ended <> person.tokens_ended)
            then raise serialization_failure using message = ''an all-clear no longer stands'';
            end if;
            return null;
          end';
        create constraint trigger grant_is_not_overtaken after insert on event
          deferrable initially deferred for each row when (new.kind = 'granted')
          execute function refuse_overtaken_grant();
        do $$ begin
          execute format(
            'alter function refuse_overtaken_grant set search_path = %I, pg_temp', current_schema());
        end $$
        """,
    ),
    db.step(
      "add_waits",
      """
        alter table blast
          add column wait_seconds bigint not null default 300,
          add column misfire_wait_seconds bigint not null default 1800,
          add check (
            1 <= wait_seconds and misfire_wait_seconds between wait_seconds and 86400)
        """,
    ),
    db.step(
      "add_firing",
      """
        alter table event
          add column grant_number bigint,
          add check ((kind = 'not_fired') = (grant_number is not null));
        create index event_firing on event (blast_id, kind, number)
          where kind in ('granted', 'not_fired', 'fired', 'misfired', 'inspected', 'released');
        create index event_waits on event (blast_id, kind, at) where kind in ('fired', 'misfired')
        """,
    ),
    // Nothing is slipped into the past. A new round begins at each withdrawal, reset, shot, misfire
    // and `not_fired`, and only then. The rule that this replaces goes only once it's in force.
    db_rules.on_insert(
      "event_follows_in_its_round",
      "event",
      """
        (new.number = 1 and new.round = 1 and new.kind = 'planned') or exists (
          select 1 from event prior
          where prior.blast_id = new.blast_id and prior.number = new.number - 1
            and new.round = prior.round + case
              when new.kind in ('withdrew', 'reset', 'fired', 'misfired', 'not_fired') then 1
              else 0 end)
        """,
    ),
    db_rules.drop("event_follows_the_last"),
    // A stop doesn't wait for the blast, so it can land between a release's decision and its
    // commit. That's reported as a conflict, and so the request is judged again.
    db.step(
      "rejudge_overtaken_releases",
      """
        create function refuse_overtaken_release() returns trigger language plpgsql as '
          begin
            if exists (select 1 from stop where blast_id = new.blast_id and round = new.round)
            then raise serialization_failure using message = ''the inspection no longer stands'';
            end if;
            return null;
          end';
        create constraint trigger release_is_not_overtaken after insert on event
          deferrable initially deferred for each row when (new.kind = 'released')
          execute function refuse_overtaken_release();
        do $$ begin
          execute format(
            'alter function refuse_overtaken_release set search_path = %I, pg_temp',
            current_schema());
        end $$
        """,
    ),
    // A second opinion on what follows a grant. These also bind a copy that's on an older build.
    db_rules.on_insert(
      "firing_is_in_the_right_name",
      "event",
      """
        new.kind not in ('fired', 'misfired', 'not_fired', 'inspected', 'released') or exists (
          select 1 from blast where blast.id = new.blast_id and new.person_id =
            case when new.kind = 'released' then blast.supervisor_id else blast.blaster_id end)
        """,
    ),
    db_rules.on_insert(
      "every_grant_is_answered",
      "event",
      """
        new.kind not in ('released', 'closed') or coalesce((
          select e.kind from event e
          where e.blast_id = new.blast_id and e.number < new.number
            and e.kind in ('granted', 'fired', 'misfired', 'not_fired')
          order by e.number desc limit 1), '') <> 'granted'
        """,
    ),
    // After a shot it takes a misfire to fire again, and after either it takes a release to close.
    db_rules.on_insert(
      "every_shot_is_seen_through",
      "event",
      """
        new.kind not in ('granted', 'closed') or coalesce((
          select e.kind = case when new.kind = 'granted' then 'misfired' else 'released' end
          from event e
          where e.blast_id = new.blast_id and e.number < new.number
            and e.kind in ('fired', 'misfired', 'released')
          order by e.number desc limit 1), true)
        """,
    ),
    // No longer in force. `every_wait_is_kept_as_set` takes its place, and a later step drops it.
    db_rules.on_insert(
      "every_wait_is_kept",
      "event",
      """
        new.kind not in ('granted', 'inspected', 'released') or not exists (
          select 1 from blast join event e on e.blast_id = blast.id
          where blast.id = new.blast_id and e.kind in ('fired', 'misfired')
            and e.number < new.number
            and extract(epoch from new.at - e.at) < case
              when e.kind = 'fired' then blast.wait_seconds else blast.misfire_wait_seconds end)
        """,
    ),
    db_rules.on_insert(
      "release_follows_an_inspection",
      "event",
      """
        new.kind <> 'released' or exists (
          select 1 from event e
          where e.blast_id = new.blast_id and e.kind = 'inspected' and e.round = new.round
            and e.number < new.number)
        """,
    ),
    // A blast's own row keeps the waits that were planned.
    db.step(
      "add_wait_changes",
      """
        alter table event
          add column wait_seconds bigint,
          add column misfire_wait_seconds bigint,
          add column prior_wait_until timestamptz,
          add check ((kind = 'waits_set') = (wait_seconds is not null)),
          add check ((kind = 'waits_set') = (misfire_wait_seconds is not null)),
          add check (1 <= wait_seconds and misfire_wait_seconds between wait_seconds and 86400);
        create index event_wait_changes on event (blast_id, number) where kind = 'waits_set'
        """,
    ),
    // No grant, inspection or release is dated within a wait, going by those that were last set.
    // The rule that this replaces goes only once it's in force.
    db_rules.on_insert(
      "every_wait_is_kept_as_set",
      "event",
      """
        new.kind not in ('granted', 'inspected', 'released') or not exists (
          select 1 from blast
          left join (
            select e.wait_seconds, e.misfire_wait_seconds, e.prior_wait_until from event e
            where e.blast_id = new.blast_id and e.kind = 'waits_set' and e.number < new.number
            order by e.number desc limit 1) waits on true
          join event e on e.blast_id = blast.id
          where blast.id = new.blast_id and e.kind in ('fired', 'misfired')
            and e.number < new.number
            and (new.at < waits.prior_wait_until or extract(epoch from new.at - e.at) < case
              when e.kind = 'fired' then coalesce(waits.wait_seconds, blast.wait_seconds)
              else coalesce(waits.misfire_wait_seconds, blast.misfire_wait_seconds) end))
        """,
    ),
    db_rules.drop("every_wait_is_kept"),
    db_rules.on_insert(
      "waits_are_set_in_the_right_name",
      "event",
      """
        new.kind <> 'waits_set' or exists (
          select 1 from blast where blast.id = new.blast_id and new.person_id = blast.supervisor_id)
        """,
    ),
    // A change keeps the end that stood. Waits that were set after a release added nothing to that.
    db_rules.on_insert(
      "no_change_shortens_a_wait",
      "event",
      """
        new.kind <> 'waits_set' or not exists (
          select 1 from blast
          left join (
            select e.wait_seconds, e.misfire_wait_seconds, e.prior_wait_until,
              (select max(r.number) from event r
                where r.blast_id = e.blast_id and r.kind = 'released' and r.number < e.number
              ) as last_release
            from event e
            where e.blast_id = new.blast_id and e.kind = 'waits_set' and e.number < new.number
            order by e.number desc limit 1) waits on true
          join event e on e.blast_id = blast.id
          where blast.id = new.blast_id and e.kind in ('fired', 'misfired')
            and e.number < new.number
            and (new.prior_wait_until is null
              or new.prior_wait_until < waits.prior_wait_until
              or (e.number > coalesce(waits.last_release, 0)
                and extract(epoch from new.prior_wait_until - e.at) < case
                  when e.kind = 'fired' then coalesce(waits.wait_seconds, blast.wait_seconds)
                  else coalesce(waits.misfire_wait_seconds, blast.misfire_wait_seconds) end)))
        """,
    ),
    // An inspection was checked against the waits of its time. These may have been raised since.
    db_rules.on_insert(
      "inspection_outlasts_every_raise",
      "event",
      """
        new.kind <> 'released' or not exists (
          select 1
          from (
            select e.at from event e
            where e.blast_id = new.blast_id and e.kind = 'inspected' and e.number < new.number
            order by e.number desc limit 1) inspection
          cross join (
            select e.wait_seconds, e.misfire_wait_seconds, e.prior_wait_until from event e
            where e.blast_id = new.blast_id and e.kind = 'waits_set' and e.number < new.number
            order by e.number desc limit 1) waits
          cross join event e
          where e.blast_id = new.blast_id and e.kind in ('fired', 'misfired')
            and e.number < new.number
            and (inspection.at < waits.prior_wait_until
              or extract(epoch from inspection.at - e.at) < case
                when e.kind = 'fired' then waits.wait_seconds else waits.misfire_wait_seconds end))
        """,
    ),
    // A misfire, a shot or a reset leaves a stop too, which has no zone. The checks on a grant and
    // a release already count it.
    db.step("stop_whole_blasts", "alter table stop alter column zone drop not null"),

    // Such a stop can also overtake a closing.
    db.step(
      "rejudge_overtaken_closings",
      """
        create function refuse_overtaken_closing() returns trigger language plpgsql as '
          begin
            if exists (
              select 1 from stop where blast_id = new.blast_id and round = new.round and zone is null)
            then raise serialization_failure using message = ''the blast has been stopped'';
            end if;
            return null;
          end';
        create constraint trigger closing_is_not_overtaken after insert on event
          deferrable initially deferred for each row when (new.kind = 'closed')
          execute function refuse_overtaken_closing();
        do $$ begin
          execute format(
            'alter function refuse_overtaken_closing set search_path = %I, pg_temp',
            current_schema());
        end $$
        """,
    ),
    db.step(
      "index_rounds",
      """
        create index concurrently if not exists event_rounds on event (blast_id, number)
          where kind in ('planned', 'withdrew', 'reset', 'fired', 'misfired', 'not_fired')
        """,
    ),
    // The end of the blaster's token can overtake a release. This holds his row until the commit,
    // so the admin isn't answered in between.
    db.step(
      "rejudge_releases_on_ended_tokens",
      """
        create function refuse_ended_inspection() returns trigger language plpgsql as '
          begin
            if (
              select person.tokens_ended <> inspection.tokens_ended
              from (
                select e.person_id, e.tokens_ended from event e
                where e.blast_id = new.blast_id and e.kind = ''inspected'' and e.number < new.number
                order by e.number desc limit 1) inspection
              join person on person.id = inspection.person_id
              for share of person)
            then raise serialization_failure using message = ''the inspection no longer stands'';
            end if;
            return null;
          end';
        create constraint trigger release_has_a_live_inspection after insert on event
          deferrable initially deferred for each row when (new.kind = 'released')
          execute function refuse_ended_inspection();
        do $$ begin
          execute format(
            'alter function refuse_ended_inspection set search_path = %I, pg_temp', current_schema());
        end $$
        """,
    ),
  ]
}
