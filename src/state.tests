// These tests break each rule in `State.rules` on purpose. The routes never do, so nothing else
// would notice if a rule were weakened or removed.
import ./content { Link }
import ./live { Status }
import ./plan { Progress, Stamp }

fn staged_id(n: Int) -> StagingId { content.new_staging_id(n.zero_pad(32)) }
fn live_id(n: Int) -> LiveId { content.new_live_id(n.zero_pad(32)) }

fn linking<Id: Copy>(target: Id) -> Fields<Id> {
  var fields: Fields<Id> = Map()
  fields["next"] = :link(Link { link: target })
  fields
}

fn put_staged(edit state: State, n: Int, version: Int, target: Int) {
  record = Staged { version, live_id: live_id(n), kind: :page, fields: linking(staged_id(target)) }
  state.staging.put(staged_id(n), record)
}

fn put_live(edit state: State, n: Int, version: Int, target: Int, status: Status = :published) {
  record = Live { version, kind: :page, status, fields: linking(live_id(target)), baseline: Map() }
  state.production.put(live_id(n), record)
}

fn stamp() -> Stamp { Stamp { member_id: "p", name: "pat", at: Moment.epoch() } }

fn put_plan(edit state: State, id: Str, take progress: Progress) {
  state.plans.put(id, Plan { prepared: stamp(), progress })
}

fn put_step(edit state: State, plan_id: Str) {
  before = live.never_published(:page)
  step = Step {
    is_selected: true,
    staging_id: staged_id(3),
    staged_version: 1,
    staged: Map(),
    before,
  }

  state.steps.put((plan_id, live_id(3)), step)
}

// Starts with records 1 and 2 live, and 3 and 4 only in staging. 2 links to 1, and 4 to 3. There's
// a plan in each state, which is also its id.
fn is_allowed(role: Role, make_edit: fn(edit State)) -> Bool {
  var before = State {}
  for (n, target) in [(1, 1), (2, 1), (3, 3), (4, 3)] {
    put_staged(edit before, n, 1, target)
    if n <= 2 { put_live(edit before, n, 1, target) }
  }

  put_plan(edit before, "prepared", :prepared)
  put_plan(edit before, "applied", :applied(stamp()))
  put_plan(edit before, "reversed", :reversed(stamp(), stamp()))

  var after = copy before, tx = saved_state.fake_tx("someone", Moment.epoch(), role.level)
  make_edit(edit after)
  saved_state.run_rules(before, after, edit tx)
  tx.broken_rule is none
}

test "a link in staging leads to a record in staging" {
  expect is_allowed(:editor, state => put_staged(edit state, 4, 2, target: 1))
  expect not is_allowed(:editor, state => put_staged(edit state, 4, 2, target: 9))
  expect is_allowed(:editor, state => state.staging.remove(staged_id(4)))
  expect not is_allowed(:editor, state => state.staging.remove(staged_id(3)))
}

test "a staging record's version rises, and it stays with its live record" {
  expect not is_allowed(:editor, state => put_staged(edit state, 4, 1, target: 1))
  expect not is_allowed(:editor, state => state.staging.remove(staged_id(2)))
  moved = Staged { version: 2, live_id: live_id(9), kind: :page, fields: Map() }
  expect not is_allowed(:editor, state => state.staging.put(staged_id(2), moved))
}

test "only a publisher changes production" {
  expect is_allowed(:publisher, state => put_live(edit state, 1, 2, target: 2))
  expect not is_allowed(:editor, state => put_live(edit state, 1, 2, target: 2))
}

test "a link in a live record leads to a live record" {
  expect not is_allowed(:publisher, state => put_live(edit state, 1, 2, target: 3))
  expect is_allowed(:publisher, state => put_live(edit state, 2, 2, 1, :taken_down))
  expect not is_allowed(:publisher, state => put_live(edit state, 1, 2, 1, :taken_down))
}

test "each change in production raises the record's version" {
  expect not is_allowed(:publisher, state => put_live(edit state, 1, 1, target: 2))
  expect not is_allowed(:publisher, state => state.production.remove(live_id(2)))
}

test "a plan is applied and reversed at most once, and is then kept" {
  expect is_allowed(:publisher, state => put_plan(edit state, "prepared", :applied(stamp())))
  expect not is_allowed(:publisher, state => put_plan(edit state, "applied", :prepared))
  expect not is_allowed(:publisher, state => state.plans.remove("applied"))

  reversed = Progress.reversed(stamp(), stamp())
  expect is_allowed(:publisher, state => put_plan(edit state, "applied", reversed))
  expect not is_allowed(:publisher, state => put_plan(edit state, "prepared", reversed))
  expect not is_allowed(:publisher, state => put_plan(edit state, "reversed", :applied(stamp())))
}

test "a plan's steps don't change once it's applied" {
  expect is_allowed(:publisher, state => put_step(edit state, "prepared"))
  expect not is_allowed(:publisher, state => put_step(edit state, "applied"))
}
