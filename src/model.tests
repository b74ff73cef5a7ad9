// Runs generated shifts on the server and on a plain model that's written from SPEC.md and NOTES.md
// alone. The model doesn't search a history. It just crosses out whatever no longer counts.
import json
import tasks
import server/scenarios { Reply, kill, move_clock, start, wait }
import ./scenes {
  Site, Worker, admin, hire, plan_body, planned_site, server_time, time_of, with_new_token,
  with_server,
}

with scenarios

// Sue and Bob run the first blast, and Sam and Bea the second. The sentries work on both.
type Sentry = ann | cy
type Post = road | path
type Asker = supervisor | blaster | sentry | other_supervisor | other_blaster

type Holder = sue | bob | sam | bea | ann | cy
type Stopper = reset | shot | misfire  // These stop a whole blast.

// The waits that suit the day, in seconds. These never come near a sum of pauses.
table Air | after_shot: Int | after_misfire: Int {
  windy   | 15              | 15
  usual   | 20              | 50
  still   | 55              | 90
}

type Move =
  | assign(Post, Sentry)
  | confirm(Post, Sentry)
  | confirm_late(Post, Sentry)    // It was sent before the latest reset.
  | confirm_slowly(Post, Sentry)  // It arrived 35 seconds ago, and has waited for the blast.
  | withdraw(Post, Sentry)
  | withdraw_unsaved(Post, Sentry)  // The blast stays locked until the request gives up.
  | unsaved(Stopper, Asker)
  | complete(is_second: Bool)
  | set_limit(is_short: Bool)
  | set_waits(Asker, Air)
  | reset(Asker)
  | fired(Asker)
  | misfired(Asker)
  | not_fired(Asker, is_latest: Bool)
  | inspect(Asker, is_late: Bool)
  | release(Asker, is_late: Bool)
  | close(Asker)
  | redo_checklist
  | all_confirm

type Action =
  | on_first(Move)
  | on_second(Move)
  | on_both(Move)
  | pause
  | set_clock_back
  | crash
  | new_token(Holder, is_revoked_first: Bool)

type Actions = List<Action> where it.size <= 16

// What a zone's sentry has said since they were posted there.
type Word = silent | clear(age: Int, limit: Int) | crossed_out | withdrew

data ModelZone {
  sentry: Sentry?,
  assigned_at: Moment? = none,
  word: Word = :silent,
  is_stopped: Bool = false,  // by a withdrawal that wasn't saved
  ever_posted: List<Sentry> = [],
  reported_at: Map<Sentry, Text> = Map(),  // as JSON
}

fn ModelZone.hold(self) -> Str? {
  if @sentry is none { return "unguarded" }
  if @is_stopped { return "withdrawn" }
  match @word {
    :silent => "unconfirmed"
    :crossed_out => "reset"
    :withdrew => "withdrawn"
    :clear(age, _) if age < 0 => "future_dated"
    :clear(age, limit) if age > limit => "stale"
    :clear(_, _) => none
  }
}

type Phase = preparing | authorised | fired | misfired | released

// Each blast is planned for the usual air.
const waits: Str = `"wait_seconds":20,"misfire_wait_seconds":50`

data Leaders { supervisor: Worker, blaster: Worker }

fn Leaders.with_renewed(self, renewed: Worker) -> Leaders {
  Leaders { supervisor: @supervisor.or_renewed(renewed), blaster: @blaster.or_renewed(renewed) }
}

// One blast. Its methods send a request, and check the reply against the model.
data Model {
  site: Site,
  own: Leaders,
  others: Leaders,  // the other blast's
  zones: List<ModelZone> = [ModelZone { sentry: none }, ModelZone { sentry: none }],
  steps_done: Int = 0,
  limit: Int = 60,
  resets: Int = 0,
  round_began_at: Moment,
  is_closed: Bool = false,
  is_stopped: Bool = false,  // by a reset, a shot or a misfire that wasn't saved
  phase: Phase = :preparing,
  phase_before_grant: Phase = :preparing,
  grant: Int? = none,
  air: Air = :usual,
  shots: List<Moment> = [],
  misfires: List<Moment> = [],
  wait_until: Moment? = none,
  inspected_at: Moment? = none,
  history: Text,  // as JSON, without the closing bracket
}

fn Model.new(site: Site, own: Leaders, others: Leaders) -> Model {
  history = site.history()
  Model {
    site,
    own,
    others,
    round_began_at: json.decode<Moment>(history.json_at("items.0.at")),
    history: history.json_at("items").trim_suffix("]"),
  }
}

fn Model.worker(self, sentry: Sentry) -> Worker {
  if sentry == :ann { @site.ann } else { @site.cy }
}

fn Model.asker(self, asker: Asker) -> Worker {
  match asker {
    :supervisor => @own.supervisor
    :blaster => @own.blaster
    :sentry => @site.ann
    :other_supervisor => @others.supervisor
    :other_blaster => @others.blaster
  }
}

// What stops a blast, or tells the crew to fire or to leave, is judged each time that it's sent. So
// the crew sends all of those with one key, and the model takes no notice of it.
fn reusing_key(worker: Worker) -> Worker { worker.with_key("always the same") }

fn Model.add_to_history(edit self, event: Str, by: Worker) {
  expect event.contains("\"person_id\":{by.id},")
  @history += ",{event.trim_suffix("}")},\"person_name\":\"{by.name}\"}"
}

// Expects this status, unless the blast is closed. Returns whether the request was accepted.
fn Model.expects(edit self, reply: Reply, by: Worker, status: Int) -> Bool {
  expect reply.status() == if @is_closed { 409 } else { status }
  if reply.status() == 201 { @add_to_history(reply.body, by) }
  reply.status() == 201
}

// Expects the first refusal whose condition holds, and otherwise an event of this kind.
fn Model.expects_first(
  edit self,
  reply: Reply,
  by: Worker,
  kind: Str,
  refusals: [(Bool, Str)],
) -> Bool {
  code = if @is_closed { "closed" } else { refusals.first_where(refusal => refusal.0)?.1 else "" }
  if not code.is_empty() {
    expect reply.text_at("code") == code
    expect reply.status()
      == if code is "not_blaster" | "not_supervisor" | "not_sentry" { 403 } else { 409 }
    return false
  }

  expect reply.status() == 201 and reply.text_at("kind") == kind
  @add_to_history(reply.body, by)
  true
}

// Holds the crew to today's waits. Nothing shortens a wait, and no inspection within one counts.
fn Model.apply_waits(edit self) {
  ends =
    @shots.map(at => at + 1s * @air.after_shot) + @misfires.map(at => at + 1s * @air.after_misfire)
  for end in ends {
    @wait_until = max(end, @wait_until else end)
    if @inspected_at is some(at) and at < end { @inspected_at = none }
  }
}

fn Model.is_waiting(self) -> Bool { @wait_until is some(end) and server_time() < end }

fn Model.expects_phase(self, reply: Reply, item: Str = "") {
  expect reply.text_at("{item}phase") == @phase.name
  expect reply.json_at("{item}wait_until") == json.encode(@wait_until)
}

fn Model.expects_all_clear(
  edit self,
  reply: Reply,
  post: Post,
  sentry: Sentry,
  sent: Moment,
  age: Int,
) {
  refusals = [
    (@zones[Int(post)].sentry != sentry, "not_sentry"),
    (sent < @round_began_at, "wrong_round"),
    (@zones[Int(post)].assigned_at is some(at) and sent < at, "too_early"),
  ]

  if not @expects_first(reply, @worker(sentry), "confirmed", refusals) { return }
  @zones[Int(post)].word = :clear(age, @limit)
  @zones[Int(post)].reported_at[sentry] = reply.json_at("at")
}

fn Model.start_again(edit self, event: Reply) {
  @resets += 1
  @round_began_at = time_of(event)
  @steps_done = 0
  @inspected_at = none
  @is_stopped = false
  for edit zone in @zones {
    zone.is_stopped = false
    if zone.word is :clear(_, _) { zone.word = :crossed_out }
  }
}

fn Model.play(edit self, move: Move) {
  (site, round, sent) = (copy @site, @resets + 1, server_time())
  supervisor = @asker(:supervisor)
  match move {
    :assign(post, sentry) => {
      reply = site.assign(Int(post) + 1, @worker(sentry), by: supervisor)
      if not @expects(reply, supervisor, 201) { return }
      edit zone = @zones[Int(post)]
      zone.sentry = sentry
      zone.assigned_at = time_of(reply)
      zone.word = :silent
      zone.ever_posted.push(sentry)
    }
    :confirm(post, sentry) => {
      reply = site.confirm(Int(post) + 1, @worker(sentry), round)
      @expects_all_clear(reply, post, sentry, sent, age: 0)
    }
    :confirm_slowly(post, sentry) => {
      move_clock(-35s)
      (replies, _) = tasks.all(
        () => site.queue(1s, 1, _ => site.confirm(Int(post) + 1, @worker(sentry), round)),
        () => {
          wait(500ms)
          move_clock(34.2s)  // With the rest of the lock, that makes just over 35.
        },
      )

      @expects_all_clear(replies[0], post, sentry, sent - 35s, age: 35)
    }
    :confirm_late(post, sentry) => {
      reply = site.confirm(Int(post) + 1, @worker(sentry), round - 1)
      is_own = @zones[Int(post)].sentry == sentry
      _ = @expects(reply, @worker(sentry), if is_own { 409 } else { 403 })
    }
    // It makes no difference whether the blast is closed.
    :withdraw(post, sentry) => {
      reply = site.withdraw(Int(post) + 1, reusing_key(@worker(sentry)))
      may = @zones[Int(post)].ever_posted.has(sentry)
      expect reply.status() == if may { 201 } else { 403 }
      if not may { return }
      @add_to_history(reply.body, @worker(sentry))
      @start_again(reply)
      edit zone = @zones[Int(post)]
      zone.reported_at[sentry] = reply.json_at("at")
      if zone.sentry == sentry { zone.word = :withdrew }
    }
    :withdraw_unsaved(post, sentry) => {
      expect site.locked(() => site.withdraw(Int(post) + 1, @worker(sentry))).status() == 503
      move_clock(-30s)  // That's how long it waited.
      edit zone = @zones[Int(post)]
      if zone.ever_posted.has(sentry) { zone.is_stopped = true }
    }
    :unsaved(stopper, asker) => {
      sender = reusing_key(@asker(asker))
      reply = site.locked(() => match stopper {
        :reset => site.reset(sender)
        :shot => site.fired(by: sender)
        :misfire => site.misfired(by: sender)
      })

      expect reply.status() == 503
      move_clock(-30s)
      is_allowed = match stopper {
        :reset => asker is :supervisor | :blaster
        :shot => asker == :blaster and @phase == :authorised
        :misfire => asker == :blaster and @grant is not none
      }

      if is_allowed and not @is_closed { @is_stopped = true }
    }
    :complete(is_second) => {
      step = if is_second { 2 } else { 1 }
      is_due = step == @steps_done + 1 and sent >= @round_began_at
      status = if step > @site.step_count { 404 } else if is_due { 201 } else { 409 }
      if @expects(site.complete(step, round, by: supervisor), supervisor, status) {
        @steps_done = step
      }
    }
    :set_limit(is_short) => {
      limit = if is_short { 30 } else { 60 }
      if not @expects(site.set_limit(limit, by: supervisor), supervisor, 201) { return }
      @limit = limit
      for edit zone in @zones {
        if zone.word is :clear(age, own) { zone.word = :clear(age, min(own, limit)) }
      }
    }
    :set_waits(asker, air) => {
      reply = site.set_waits(air.after_shot, air.after_misfire, by: @asker(asker))
      refusals = [(asker != :supervisor, "not_supervisor")]
      if not @expects_first(reply, @asker(asker), "waits_set", refusals) { return }
      @air = air
      if @phase != :released { @apply_waits() }
    }
    :reset(asker) => {
      reply = site.reset(reusing_key(@asker(asker)))
      status = if asker is :supervisor | :blaster { 201 } else { 403 }
      if @expects(reply, @asker(asker), status) { @start_again(reply) }
    }
    :fired(asker) => {
      reply = site.fired(by: reusing_key(@asker(asker)))
      refusals = [(asker != :blaster, "not_blaster"), (@phase != :authorised, "wrong_phase")]
      if not @expects_first(reply, @asker(asker), "fired", refusals) { return }
      @phase = :fired
      @shots.push(time_of(reply))
      @apply_waits()
      @start_again(reply)
    }
    :misfired(asker) => {
      reply = site.misfired(by: reusing_key(@asker(asker)))
      refusals = [(asker != :blaster, "not_blaster"), (@grant is none, "wrong_phase")]
      if not @expects_first(reply, @asker(asker), "misfired", refusals) { return }
      @phase = :misfired
      @misfires.push(time_of(reply))
      @apply_waits()
      @start_again(reply)
    }
    :not_fired(asker, is_latest) => {
      grant = (@grant else 0) - if is_latest { 0 } else { 1 }
      reply = site.not_fired(grant, by: @asker(asker))
      refusals = [
        (asker != :blaster, "not_blaster"),
        (@phase != :authorised, "wrong_phase"),
        (not is_latest, "wrong_grant"),
      ]

      if not @expects_first(reply, @asker(asker), "not_fired", refusals) { return }
      @phase = @phase_before_grant
      @start_again(reply)
    }
    :inspect(asker, is_late) => {
      reply = site.inspect(if is_late { round - 1 } else { round }, by: @asker(asker))
      refusals = [
        (asker != :blaster, "not_blaster"),
        (@phase is not :fired | :misfired, "wrong_phase"),
        (is_late or sent < @round_began_at, "wrong_round"),
        (@is_waiting(), "too_early"),
      ]

      if @expects_first(reply, @asker(asker), "inspected", refusals) {
        @inspected_at = time_of(reply)
      }
    }
    :release(asker, is_late) => {
      sender = reusing_key(@asker(asker))
      reply = site.release(if is_late { round - 1 } else { round }, by: sender)
      refusals = [
        (asker != :supervisor, "not_supervisor"),
        (@phase is not :fired | :misfired, "wrong_phase"),
        (is_late, "wrong_round"),
        (@inspected_at is none or @is_waiting(), "not_inspected"),
        (@is_stopped or @zones.any(zone => zone.is_stopped), "not_inspected"),
      ]

      if @expects_first(reply, @asker(asker), "released", refusals) { @phase = :released }
    }
    :close(asker) => {
      reply = site.close(by: @asker(asker))
      refusals = [
        (asker != :supervisor, "not_supervisor"),
        (@phase is not :preparing | :released or @is_stopped, "wrong_phase"),
      ]

      if @expects_first(reply, @asker(asker), "closed", refusals) { @is_closed = true }
    }
    :redo_checklist => for is_second in [false, true] { @play(:complete(is_second)) }
    :all_confirm => for post in Post.all {
      @play(:confirm(post, @zones[Int(post)].sentry else :ann))
    }
  }
}

fn Model.pass_time(edit self, seconds: Int) {
  for edit zone in @zones {
    if zone.word is :clear(age, limit) { zone.word = :clear(age + seconds, limit) }
  }
}

// Nobody's word that the ground is clear or safe outlasts their token.
fn Model.change_token(edit self, renewed: Worker) {
  @site = @site.with_renewed(renewed)
  @own = @own.with_renewed(renewed)
  @others = @others.with_renewed(renewed)
  if renewed.id == @own.blaster.id { @inspected_at = none }
  for sentry in Sentry.all {
    if @worker(sentry).id != renewed.id { continue }
    for edit zone in @zones {
      if zone.sentry == sentry and zone.word != :withdrew { zone.word = :silent }
    }
  }
}

fn Model.is_clear(self) -> Bool {
  not @is_closed
    and not @is_stopped
    and @phase is not :fired | :released
    and not @is_waiting()
    and @steps_done == @site.step_count
    and @zones.all(zone => zone.hold() is none)
}

// The whole JSON of its hold-ups.
fn Model.holdups(self) -> Text {
  var listed = List<Text>()
  for at, zone in @zones {
    hold = zone.hold() else continue
    var sentry = "null", reported_at = "null"
    if zone.sentry is some(posted) {
      sentry = "\{\"id\":{@worker(posted).id},\"name\":\"{@worker(posted).name}\"}"
      reported_at = zone.reported_at.get(posted) else "null"
    }

    name = if at == 0 { "Haul road" } else { "Footpath" }
    listed.push(
      "\{\"number\":{at + 1},\"name\":\"{name}\",\"sentry\":{sentry},"
        + "\"last_reported_at\":{reported_at},\"hold\":\"{hold}\"}"
    )
  }

  "\{\"steps_done\":{@steps_done},\"step_count\":{@site.step_count},\"zones\":[{listed.join(",")}]}"
}

fn Model.compare(edit self) {
  answer = @site.ask(by: reusing_key(@own.blaster))
  expect answer.status() == if @is_clear() { 200 } else { 409 }
  expect answer.json_at("granted") == "{@is_clear()}"
  expect answer.json_at("is_closed") == "{@is_closed}"
  expect answer.json_at("is_stopped") == "{@is_stopped}"
  expect answer.json_at("holdups") == @holdups()
  @add_to_history(answer.json_at("event"), @own.blaster)
  if @is_clear() {
    if @phase != :authorised { @phase_before_grant = @phase }
    @phase = :authorised
    @grant = answer.int_at("event.number")
  }

  @expects_phase(answer)

  // The history has just what it had at first, and each event that a reply has shown since.
  expect @site.history().json_at("items") == "{@history}]"
}

// The first blast is clear to fire. The second has its only step done, and one zone guarded.
fn begin_shift() -> List<Model> {
  crew = planned_site()
  expect crew.close().status() == 201
  first_id = crew.sue.client.post("/blasts", plan_body(crew.bob.id, waits: waits)).int_at("id")
  site = Site { ..copy crew, path: "/blasts/{first_id}" }
  (sam, bea) = (hire("Sam", "supervisor"), hire("Bea", "blaster"))
  plan = plan_body(bea.id, steps: ["Siren sounded"], waits: waits)
  id = sam.client.post("/blasts", plan).int_at("id")
  other = Site { ..copy site, path: "/blasts/{id}", step_count: 1 }

  (sues, sams) =
    (Leaders { supervisor: crew.sue, blaster: crew.bob }, Leaders { supervisor: sam, blaster: bea })
  var first = Model(site, sues, sams)
  var second = Model(other, sams, sues)
  for move in [Move.assign(:road, :ann), :assign(:path, :cy), :redo_checklist, :all_confirm] {
    first.play(move)
  }

  for move in [Move.assign(:road, :ann), :redo_checklist] { second.play(move) }
  [first, second]
}

fn run_shift(actions: [Action]) {
  var models = begin_shift()
  for action in actions {
    match action {
      :on_first(move) => models[0].play(move)
      :on_second(move) => models[1].play(move)
      :on_both(move) => for edit model in models { model.play(move) }

      // These never add up to near a limit, so the time that the requests take doesn't matter.
      :pause | :set_clock_back => {
        seconds = if action is :pause { 35 } else { -35 }
        move_clock(Duration.from_seconds(seconds))
        for edit model in models { model.pass_time(seconds) }
      }
      :new_token(holder, is_revoked_first) => {
        (site, sams) = (models[0].site, models[1].own)
        worker = [site.sue, site.bob, sams.supervisor, sams.blaster, site.ann, site.cy][Int(holder)]
        if is_revoked_first { _ = admin().delete("/people/{worker.id}/token") }
        renewed = with_new_token(worker.id, worker.name)
        for edit model in models { model.change_token(renewed) }
      }
      :crash => {
        kill()
        start([])
      }
    }

    for edit model in models { model.compare() }

    (listed, open) = (models[0].site.cy.client.get("/holdups"), models.filter(m => not m.is_closed))
    expect listed.int_at("items.size") == open.size
    for at, model in open {
      expect "/blasts/{listed.int_at("items.{at}.id")}" == model.site.path
      expect listed.int_at("items.{at}.round") == model.resets + 1
      expect listed.json_at("items.{at}.is_clear") == "{model.is_clear()}"
      expect listed.json_at("items.{at}.is_stopped") == "{model.is_stopped}"
      expect listed.json_at("items.{at}.holdups") == model.holdups()
      model.expects_phase(listed, "items.{at}.")
    }
  }
}

test "the server agrees with a plain model" (actions: Actions) {
  set_time_limit(5m)
  with_server(() => run_shift(actions))
}

// A generated shift is seldom long enough to bring a blast back to clear, or to give every reason.
test "the server agrees with the model through a long shift" {
  with_server(() => run_shift([
    :on_second(:assign(:path, :cy)),
    :on_second(:all_confirm),
    :on_second(:set_limit(is_short: true)),
    :pause,
    :on_first(:confirm(:road, :ann)),
    :on_second(:set_limit(is_short: false)),
    :on_second(:confirm_slowly(:path, :cy)),
    :on_second(:set_limit(is_short: true)),
    :set_clock_back,
    :pause,
    :pause,
    :on_both(:all_confirm),
    :on_both(:confirm_slowly(:road, :ann)),
    :on_first(:reset(:other_blaster)),
    :on_first(:reset(:blaster)),
    :on_first(:confirm_late(:road, :ann)),
    :on_first(:all_confirm),
    :on_first(:complete(is_second: true)),
    :on_first(:redo_checklist),
    :on_second(:assign(:road, :cy)),
    :on_first(:withdraw(:road, :cy)),
    :on_second(:confirm(:road, :cy)),
    :on_second(:withdraw(:road, :ann)),
    :on_second(:assign(:road, :ann)),
    :on_second(:withdraw(:path, :cy)),
    :on_second(:reset(:supervisor)),
    :crash,
    :on_second(:redo_checklist),
    :on_second(:all_confirm),
    :new_token(:cy, is_revoked_first: true),
    :on_both(:all_confirm),
    :on_first(:withdraw_unsaved(:road, :cy)),
    :on_second(:withdraw_unsaved(:road, :cy)),
    :on_second(:assign(:road, :ann)),
    :on_both(:all_confirm),
    :on_second(:withdraw(:path, :cy)),
    :new_token(:cy, is_revoked_first: false),
    :new_token(:ann, is_revoked_first: false),
    :on_first(:close(:blaster)),
    :on_first(:close(:supervisor)),
    :on_first(:not_fired(:blaster, is_latest: false)),
    :on_first(:not_fired(:blaster, is_latest: true)),
    :on_first(:close(:supervisor)),
    :on_both(:fired(:blaster)),
    :on_both(:reset(:blaster)),
    :on_both(:withdraw(:road, :ann)),
  ]))
}

// What a crew does from a grant on. Shifts of these alone get further than those of every move.
type Turn =
  | prepare
  | fire
  | misfire
  | stand_down
  | set_waits(Air)
  | wait_and_inspect
  | inspect
  | release
  | close
  | pause
  | set_clock_back
  | withdraw(is_saved: Bool)
  | unsaved(Stopper)
  | new_token(Holder)

type Turns = List<Turn> where it.size <= 12

fn actions_of(turn: Turn) -> List<Action> {
  inspect = Action.on_first(:inspect(:blaster, is_late: false))
  match turn {
    :prepare => [:on_first(:redo_checklist), :on_first(:all_confirm)]
    :fire => [:on_first(:fired(:blaster))]
    :misfire => [:on_first(:misfired(:blaster))]
    :stand_down => [:on_first(:not_fired(:blaster, is_latest: true))]
    :set_waits(air) => [:on_first(:set_waits(:supervisor, air))]
    :wait_and_inspect => [:pause, :pause, inspect]
    :inspect => [inspect]
    :release => [:on_first(:release(:supervisor, is_late: false))]
    :close => [:on_first(:close(:supervisor))]
    :pause => [:pause]
    :set_clock_back => [:set_clock_back]
    :withdraw(true) => [:on_first(:withdraw(:road, :ann))]
    :withdraw(false) => [:on_first(:withdraw_unsaved(:road, :ann))]
    :new_token(holder) => [:new_token(holder, is_revoked_first: false)]
    // Everyone sends it, and the blaster is last.
    :unsaved(stopper) => [
      Asker.sentry,
      :other_supervisor,
      :other_blaster,
      :supervisor,
      :blaster,
    ].map(asker => Action.on_first(:unsaved(stopper, asker)))
  }
}

// The first pause gets the blaster his grant, since he asks after every action.
fn run_turns(turns: [Turn]) {
  with_server(() => run_shift(([Turn.pause] + turns).flat_map(actions_of)))
}

test "the server agrees with the model from the grant on" (turns: Turns) {
  set_time_limit(5m)
  run_turns(turns)
}

test "the server agrees with the model through every phase" {
  run_turns([
    :stand_down,
    :prepare,
    :misfire,
    :pause,
    :prepare,
    :inspect,
    :wait_and_inspect,
    :prepare,
    :release,
    :stand_down,
    :close,
    :prepare,
    :fire,
    :wait_and_inspect,
    :withdraw(is_saved: false),
    :release,
    :withdraw(is_saved: true),
    :inspect,
    :release,
    :prepare,
    :misfire,
    :set_clock_back,
    :misfire,
    :wait_and_inspect,
    :wait_and_inspect,
    :release,
    :close,
    :misfire,
  ])
}

test "the server agrees with the model when a stop is all that's saved, in every phase" {
  set_time_limit(5m)
  before: List<Turn> = each(
    [],
    [:stand_down],
    [:stand_down, :close],
    [:misfire, :wait_and_inspect],
    [:fire, :wait_and_inspect],
    [:fire, :wait_and_inspect, :release],
  )

  after: List<Turn> = [:release, :close, :prepare, :withdraw(is_saved: true), :prepare]
  run_turns(before + [Turn.unsaved(each(Stopper.all))] + after)
}

test "the server agrees with the model when anyone's token ends, before or after the release" {
  set_time_limit(5m)
  ending = Turn.new_token(each(Holder.all))
  run_turns([
    each(Turn.fire, Turn.misfire),
    ending,
    :wait_and_inspect,
    ending,
    :release,
    :inspect,
    :release,
    ending,
    :close,
  ])
}

test "the server agrees with the model as the waits change in every phase" {
  run_turns([
    :set_waits(:still),
    :stand_down,
    :set_waits(:windy),
    :prepare,
    :misfire,
    :pause,
    :inspect,
    :set_waits(:usual),
    :set_waits(:windy),
    :prepare,
    :pause,
    :fire,
    :pause,
    :inspect,
    :set_waits(:still),
    :pause,
    :release,
    :set_waits(:windy),
    :inspect,
    :release,
    :set_waits(:still),
    :set_waits(:usual),
    :set_clock_back,
    :set_clock_back,
    :set_clock_back,
    :misfire,
    :set_waits(:windy),
    :wait_and_inspect,
    :wait_and_inspect,
    :release,
    :close,
    :set_waits(:still),
  ])
}
