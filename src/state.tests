// These tests break each rule in `State.rules` on purpose. The routes never do, so nothing else
// would notice if a rule were weakened or removed.
import ./content { Link }
import ./live { Status }
import ./plan { Stamp }

fn staged_id(n: Int) -> StagingId { content.new_staging_id(n.zero_pad(32)) }
fn live_id(n: Int) -> LiveId { content.new_live_id(n.zero_pad(32)) }

fn linking<Id: Copy>(target: Id) -> Fields<Id> {
  var fields: Fields<Id> = Map()
  fields["next"] = :link(Link { link: target })
  fields
}

fn put_staged(edit state: State, n: Int, version: Int, target: Int) {
  record = Staged { version, live_id: live_id(n), kind: :page, fields: linking(staged_id(target)) }
  state.staging.put(staged_id(n), record)
}

fn put_live(edit state: State, n: Int, version: Int, target: Int, status: Status = :published) {
  record = Live { version, kind: :page, status, fields: linking(live_id(target)), baseline: Map() }
  state.production.put(live_id(n), record)
}

fn stamp() -> Stamp { Stamp { member_id: "p", name: "pat", at: Moment.epoch() } }

fn put_plan(edit state: State, id: Str, take progress: Progress) {
  state.plans.put(id, Plan { prepared: stamp(), progress })
}

fn put_step(edit state: State, plan_id: Str) {
  before = live.never_published(:page)
  step = Step {
    is_selected: true,
    staging_id: staged_id(3),
    staged_version: 1,
    staged: Map(),
    before,
  }

  state.steps.put((plan_id, live_id(3)), step)
}

// Starts with records 1 and 2 live, and 3 and 4 only in staging. 2 links to 1, and 4 to 3. There's
// a plan in each state, which is also its id.
fn is_allowed(role: Role, make_edit: fn(edit State)) -> Bool {
  is_allowed_after(_ => {}, role, make_edit)
}

fn is_allowed_after(set_up: fn(edit State), role: Role, make_edit: fn(edit State)) -> Bool {
  var before = State {}
  for (n, target) in [(1, 1), (2, 1), (3, 3), (4, 3)] {
    put_staged(edit before, n, 1, target)
    if n <= 2 { put_live(edit before, n, 1, target) }
  }

  put_plan(edit before, "prepared", :prepared)
  put_plan(edit before, "applied", :applied(stamp()))
  put_plan(edit before, "reversed", :reversed(stamp(), stamp()))
  set_up(edit before)

  var after = copy before, tx = saved_state.fake_tx("someone", Moment.epoch(), role.level)
  make_edit(edit after)
  saved_state.run_rules(before, after, edit tx)
  tx.broken_rule is none
}

test "a link in staging leads to a record in staging" {
  expect is_allowed(:editor, state => put_staged(edit state, 4, 2, target: 1))
  expect not is_allowed(:editor, state => put_staged(edit state, 4, 2, target: 9))
  expect is_allowed(:editor, state => state.staging.remove(staged_id(4)))
  expect not is_allowed(:editor, state => state.staging.remove(staged_id(3)))
}

test "a staging record's version rises, and it stays with its live record" {
  expect not is_allowed(:editor, state => put_staged(edit state, 4, 1, target: 1))
  expect not is_allowed(:editor, state => state.staging.remove(staged_id(2)))
  moved = Staged { version: 2, live_id: live_id(9), kind: :page, fields: Map() }
  expect not is_allowed(:editor, state => state.staging.put(staged_id(2), moved))
}

test "only a publisher changes production" {
  expect is_allowed(:publisher, state => put_live(edit state, 1, 2, target: 2))
  expect not is_allowed(:editor, state => put_live(edit state, 1, 2, target: 2))
}

test "a link in a live record leads to a live record" {
  expect not is_allowed(:publisher, state => put_live(edit state, 1, 2, target: 3))
  expect is_allowed(:publisher, state => put_live(edit state, 2, 2, 1, :taken_down))
  expect not is_allowed(:publisher, state => put_live(edit state, 1, 2, 1, :taken_down))
}

test "each change in production raises the record's version" {
  expect not is_allowed(:publisher, state => put_live(edit state, 1, 1, target: 2))
  expect not is_allowed(:publisher, state => state.production.remove(live_id(2)))
}

test "a plan is applied and reversed at most once, and is then kept" {
  expect is_allowed(:publisher, state => put_plan(edit state, "prepared", :applied(stamp())))
  expect not is_allowed(:publisher, state => put_plan(edit state, "applied", :prepared))
  expect not is_allowed(:publisher, state => state.plans.remove("applied"))

  reversed = Progress.reversed(stamp(), stamp())
  expect is_allowed(:publisher, state => put_plan(edit state, "applied", reversed))
  expect not is_allowed(:publisher, state => put_plan(edit state, "prepared", reversed))
  expect not is_allowed(:publisher, state => put_plan(edit state, "reversed", :applied(stamp())))
}

test "a plan's steps don't change once it's applied" {
  expect is_allowed(:publisher, state => put_step(edit state, "prepared"))
  expect not is_allowed(:publisher, state => put_step(edit state, "applied"))
}

// Edits a step that the prepared plan already had.
fn may_edit_step(role: Role, make_edit: fn(edit Step)) -> Bool {
  is_allowed_after(state => put_step(edit state, "prepared"), role, state => {
    expect state.steps.update(("prepared", live_id(3)), make_edit)
  })
}

test "only the choices in a plan's step change" {
  expect may_edit_step(:publisher, step => step.choices["a"] = :staging)
  expect may_edit_step(:publisher, step => step.takedown_choice = :staging)
  expect not may_edit_step(:publisher, step => step.staged_version = 2)
  expect not may_edit_step(:publisher, step => step.before.version = 1)
  expect not may_edit_step(:publisher, step => step.staged = linking(live_id(1)))
}

test "only a publisher resolves, applies or reverses a plan" {
  expect is_allowed(:editor, state => put_plan(edit state, "new", :prepared))
  expect is_allowed(:editor, state => put_step(edit state, "prepared"))
  expect is_allowed(:editor, state => state.plans.remove("prepared"))
  expect not is_allowed(:editor, state => put_plan(edit state, "prepared", :applied(stamp())))
  expect not may_edit_step(:editor, step => step.choices["a"] = :staging)
  for is_takedown in [false, true] {
    expect not is_allowed(:editor, state => {
      put_step(edit state, "prepared")
      expect state.steps.update(("prepared", live_id(3)), step => {
        if is_takedown { step.takedown_choice = :staging } else { step.choices["a"] = :staging }
      })
    })
  }
}

// Edits a live record, and raises its version.
fn edit_live(edit state: State, n: Int, make_edit: fn(edit Live)) {
  expect state.production.update(live_id(n), record => {
    record.version += 1
    make_edit(edit record)
  })
}

test "an emergency edit neither moves a baseline nor publishes a draft" {
  expect not is_allowed(
    :publisher,
    state => edit_live(edit state, 1, record => record.baseline = record.fields),
  )
  expect not is_allowed(
    :publisher,
    state => edit_live(edit state, 1, record => record.promoted_by = "applied"),
  )
  expect not is_allowed_after(
    state => put_live(edit state, 2, 1, 1, :taken_down),
    :publisher,
    state => put_live(edit state, 2, 2, target: 1),
  )

  made = Live { ..live.never_published(:page), version: 1, status: :published }
  expect is_allowed(:publisher, state => state.production.put(live_id(9), made))
  expect not is_allowed(:publisher, state => state.production.put(live_id(3), made))
  expect not is_allowed(:publisher, state => put_live(edit state, 9, 1, target: 1))
}

// Settles the only field of record 2, along with some other edit to it.
fn may_settle(role: Role, status: Status, also: fn(edit Live)) -> Bool {
  is_allowed_after(state => put_live(edit state, 2, 1, 1, status), role, state => {
    edit_live(edit state, 2, record => {
      record.baseline = record.fields
      record.settled.add("next")
      also(edit record)
    })
  })
}

test "a publisher settles a field at its live value, and visitors see no change" {
  expect may_settle(:publisher, :published, _ => {})
  expect not may_settle(:editor, :published, _ => {})
  expect not may_settle(:publisher, :taken_down, _ => {})
  expect not may_settle(:publisher, :published, record => record.baseline["next"] = :number(1))
  expect not may_settle(:publisher, :published, record => record.fields["a"] = :number(1))
  expect not may_settle(:publisher, :published, record => record.kind = :menu)
  expect not may_settle(:publisher, :published, record => record.status = :taken_down)
  expect not may_settle(:publisher, :published, record => record.promoted_by = "applied")
}

// Publishes a record in the name of the prepared plan, whose only step is for record 3.
fn may_promote(n: Int, take progress: Progress, set_up: fn(edit State)) -> Bool {
  promoted = Live {
    ..live.never_published(:page),
    version: 5,
    status: :published,
    promoted_by: "prepared",
  }

  is_allowed_after(
    state => {
      put_step(edit state, "prepared")
      set_up(edit state)
    },
    :publisher,
    state => {
      state.production.put(live_id(n), promoted)
      put_plan(edit state, "prepared", progress)
    },
  )
}

test "a record is promoted only by a plan that compared it as it is" {
  expect may_promote(3, :applied(stamp()), _ => {})
  expect not may_promote(3, :prepared, _ => {})
  expect not may_promote(4, :applied(stamp()), _ => {})
  expect not may_promote(3, :applied(stamp()), state => put_live(edit state, 3, 1, target: 1))
}

test "a baseline goes back only as the plan that set it is reversed" {
  for (owner, is_reversed) in [("applied", true), ("applied", false), ("other", true)] {
    allowed = is_allowed_after(
      state => edit_live(edit state, 1, record => record.promoted_by = owner),
      :publisher,
      state => {
        edit_live(edit state, 1, record => record.baseline = record.fields)
        if is_reversed { put_plan(edit state, "applied", :reversed(stamp(), stamp())) }
      },
    )

    expect allowed == (owner == "applied" and is_reversed)
  }
}

test "a discarded plan leaves no steps behind" {
  for removes_steps in [false, true] {
    allowed = is_allowed_after(state => put_step(edit state, "prepared"), :editor, state => {
      state.plans.remove("prepared")
      if removes_steps { state.steps.remove(("prepared", live_id(3))) }
    })

    expect allowed == removes_steps
  }
}
