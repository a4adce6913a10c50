// Makes a plan's steps, from the selected records and the missing ones that they need.
import error
import server/http
import ./content { LiveId, StagingId }
import ./live { Live }
import ./plan { Step, Steps }
import ./refusal
import ./scope
import ./state { State }

// A plan is applied in one change, and other writers wait for that.
const max_steps = 5_000
const max_plan_size = 20_000_000

// The options for a route that works on that much. The largest plan takes about half a second, and
// is too near the usual limit on memory.
pub const plan_sized = http.Options { cpu: 10s, memory: 1 << 30 }

// The step has the record as it is now in both environments, and nothing has been chosen.
pub spec fn is_snapshot(state: State, id: LiveId, step: Step) -> Bool {
  opaque

  state.staging.row(step.staging_id) is some(record)
    and record.live_id == id
    and step.staged_version == record.version
    and content.is_translation(
      record.fields,
      step.staged,
      (source, made) => state.are_counterparts(source, made),
    )
    and step.before == (state.production.row(id) else Live {
      version: 0,
      kind: record.kind,
      status: :unpublished,
      fields: Map(),
      baseline: Map(),
    })
    and step.choices.is_empty()
    and step.takedown_choice is none
}

// The step may link to this staging record, which isn't live.
spec fn is_missing(state: State, step: Step, id: StagingId) -> Bool {
  state.staging.row(id) is some(record)
    and step.may_link_to(record.live_id)
    and not state.has_live(record.live_id)
}

spec fn has_step(state: State, steps: Steps, id: StagingId) -> Bool {
  state.staging.row(id) is some(record) and steps.get(record.live_id)?.staging_id == id
}

pub fn steps_for(state: State, selection: [StagingId]) -> Steps {
  claim if succeeds {
    every id, step in result {
      is_snapshot(state, id, step) and step.is_selected == selection.has(step.staging_id)
    }
  }

  // It has each selected record, and each missing one that any of its records may link to.
  claim if succeeds and state.has_unique_live_ids() {
    (every id in selection { has_step(state, result, id) })
      and every _, step in result, id: StagingId {
        if is_missing(state, step, id) { has_step(state, result, id) }
      }
  }

  // It has no others.
  claim if succeeds and state.has_unique_live_ids() {
    every id, step in result {
      step.is_selected or (not state.has_live(id) and scope.is_needed(result, id))
    }
  }

  // It refuses only for a record that isn't in staging, or at a limit.
  claim if fails {
    (any id in selection { state.staging.row(id) is none }) or check_limits failed _
  }

  refusal.if_any(selection.filter(id => not state.staging.has(id)), :no_such_record)

  selected = Set.of(selection)
  var steps: Steps = Map(), size = 0, found = copy selected, waiting = selected.keys()
  while waiting.pop() is some(id) {
    invariant waiting.all_distinct(each => each)
    invariant every each: StagingId {
      if selected.has(each) or waiting.has(each) { found.has(each) }
    }

    invariant every key, made in steps {
      is_snapshot(state, key, made)
        and state.are_counterparts(made.staging_id, key)
        and made.is_selected == selection.has(made.staging_id)
        and found.has(made.staging_id)
        and not waiting.has(made.staging_id)
    }

    invariant if state.has_unique_live_ids() {
      every each in found { waiting.has(each) or has_step(state, steps, each) }
    }

    invariant every _, made in steps, each: StagingId {
      if is_missing(state, made, each) { found.has(each) }
    }

    invariant if state.has_unique_live_ids() {
      every each in found {
        selected.has(each)
          or (state.staging.row(each) is some(record)
            and not state.has_live(record.live_id)
            and scope.is_needed(steps, record.live_id))
      }
    }

    (live_id, step) = step_for(state, id, is_selected: selected.has(id))
    add_new(missing_for(state, step), edit found, edit waiting)
    size += step.size()
    check_limits(found.size, size)
    spec earlier = steps
    spec added = step
    steps[live_id] = step
    prove if state.has_unique_live_ids() {
      every each: LiveId {
        if scope.is_needed(earlier, each) or added.may_link_to(each) {
          scope.is_needed(steps, each)
        }
      }
    } by {
      scope.needs_grow(earlier, steps, live_id, added)
    }
  }

  steps
}

// A record that has gone from both places can't be gathered, so a link to it stays broken.
fn missing_for(state: State, step: Step) -> List<StagingId> {
  claim every id: StagingId { result.has(id) == is_missing(state, step, id) }

  step.needs()
    .filter_map(target => if state.is_live(target) { none } else { state.staging_id_of(target) })
}

// Adds each id that hasn't been found before to those that are waiting for a step.
fn add_new(ids: [StagingId], edit found: Set<StagingId>, edit waiting: List<StagingId>) {
  proved require waiting.all_distinct(id => id) and every id in waiting { found.has(id) }
  claim waiting.all_distinct(id => id)
  claim every id: StagingId { found.has(id) == ((old found).has(id) or ids.has(id)) }
  claim every id: StagingId {
    waiting.has(id) == ((old waiting).has(id) or (ids.has(id) and not (old found).has(id)))
  }

  for id in ids {
    if not found.has(id) {
      found.add(id)
      waiting.push(id)
    }
  }
}

// Only a plan has a selection, so a copy-back leaves `is_selected` out.
pub fn step_for(state: State, id: StagingId, is_selected: Bool = false) -> (LiveId, Step) {
  claim is_snapshot(state, result.0, result.1) and state.are_counterparts(id, result.0)
  claim result.1.staging_id == id and result.1.is_selected == is_selected

  record = state.staging.get(id) else panic("a gathered record isn't in staging")
  staged = state.with_live_ids(record.fields)
  before = state.production.get(record.live_id) else live.never_published(record.kind)
  (
    record.live_id,
    Step { is_selected, staging_id: id, staged_version: record.version, staged, before },
  )
}

pub fn check_limits(step_count: Int, size: Int) {
  claim succeeds == (step_count <= 5_000 and size <= 20_000_000)

  if step_count > max_steps or size > max_plan_size {
    fail error.new(
      413,
      "a plan may have {max_steps} records, whose sizes add up to {max_plan_size}",
      code: "too_large",
    )
  }
}
