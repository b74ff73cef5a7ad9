// Runs generated shifts on the server and on a plain model that's written from the spec alone. The
// model has no rounds or history. It just forgets whatever no longer counts.
import server/scenarios { kill, move_clock, start }
import ./scenes { Site, Worker, guarded_site, with_server }

with scenarios

type Sentry = ann | cy
type Post = road | path

type Action =
  | assign(Post, Sentry)
  | confirm(Post, Sentry)
  | confirm_late(Post, Sentry)  // It was sent before the latest reset.
  | withdraw(Post, Sentry)
  | complete(is_second: Bool)
  | set_limit(is_short: Bool)
  | pause
  | redo_checklist
  | all_confirm
  | crash

type Actions = List<Action> where it.size <= 12

data ModelZone { sentry: Sentry, former: List<Sentry> = [], age: Int? = 0 }

data Model {
  zones: List<ModelZone> = [ModelZone { sentry: :ann }, ModelZone { sentry: :cy }],
  steps_done: Int = 2,
  limit: Int = 60,
  resets: Int = 0,
}

fn Model.holding(self) -> List<Int> {
  [1, 2].filter(number => not (@zones[number - 1].age is some(age) and age <= @limit))
}

fn worker(site: Site, sentry: Sentry) -> Worker {
  if sentry == :ann { site.ann } else { site.cy }
}

fn Model.play(edit self, site: Site, action: Action) {
  round = @resets + 1
  match action {
    :assign(post, sentry) => {
      expect site.assign(Int(post) + 1, worker(site, sentry)).status() == 201
      edit zone = @zones[Int(post)]
      zone = ModelZone { sentry, former: zone.former + [zone.sentry], age: none }
    }
    :confirm(post, sentry) => {
      is_own = @zones[Int(post)].sentry == sentry
      status = site.confirm(Int(post) + 1, worker(site, sentry), round).status()
      expect status == if is_own { 201 } else { 403 }
      if is_own { @zones[Int(post)].age = 0 }
    }
    :confirm_late(post, sentry) => {
      status = site.confirm(Int(post) + 1, worker(site, sentry), round - 1).status()
      expect status == if @zones[Int(post)].sentry == sentry { 409 } else { 403 }
    }
    :withdraw(post, sentry) => {
      may = @zones[Int(post)].sentry == sentry or @zones[Int(post)].former.has(sentry)
      status = site.withdraw(Int(post) + 1, worker(site, sentry)).status()
      expect status == if may { 201 } else { 403 }
      if not may { return }
      @resets += 1
      @steps_done = 0
      for edit zone in @zones { zone.age = none }
    }
    :complete(is_second) => {
      step = if is_second { 2 } else { 1 }
      is_next = step == @steps_done + 1
      expect site.complete(step, round).status() == if is_next { 201 } else { 409 }
      if is_next { @steps_done = step }
    }
    :set_limit(is_short) => {
      @limit = if is_short { 30 } else { 60 }
      expect site.set_limit(@limit).status() == 201
    }
    // These never add up to near a limit, so the time that the requests take doesn't matter.
    :pause => {
      move_clock(35s)
      for edit zone in @zones { zone.age = zone.age.map(age => age + 35) }
    }
    :redo_checklist => for is_second in [false, true] { @play(site, :complete(is_second)) }
    :all_confirm => for post in Post.all { @play(site, :confirm(post, @zones[Int(post)].sentry)) }
    :crash => {
      kill()
      start([])
    }
  }
}

test "the server agrees with a plain model" (actions: Actions) {
  set_time_limit(5m)
  with_server(() => {
    site = guarded_site()
    site.clear()
    var model = Model {}, history = site.history().json_at("items")
    for action in actions {
      model.play(site, action)
      holding = model.holding()
      expect site.ask().status() == if model.steps_done == 2 and holding == [] { 200 } else { 409 }

      listed = site.sue.client.get("/holdups")
      expect listed.int_at("items.0.holdups.zones.size") == holding.size
      for at, number in holding {
        zone = "items.0.holdups.zones.{at}"
        expect listed.int_at("{zone}.number") == number
        expect listed.int_at("{zone}.sentry.id") == worker(site, model.zones[number - 1].sentry).id
      }

      // The history only grows at its end.
      later = site.history().json_at("items")
      expect later.starts_with(history.trim_suffix("]"))
      history = later
    }
  })
}
