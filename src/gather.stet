// Makes a plan's steps, from the selected records and the missing ones that they need.
import error
import ./content { LiveId, StagingId }
import ./live
import ./plan { Step, Steps }
import ./refusal
import ./state { State }

// A plan is applied in one change, and other writers wait for that.
const max_steps = 5_000
const max_plan_size = 20_000_000

pub fn steps_for(state: State, selection: [StagingId]) -> Steps {
  refusal.if_any(selection.filter(id => not state.staging.has(id)), :no_such_record)

  selected = Set.of(selection)
  var steps: Steps = Map(), size = 0, found = copy selected, waiting = selected.keys()
  while waiting.pop() is some(id) {
    (live_id, step) = step_for(state, id, is_selected: selected.has(id))
    for target in step.needs() {
      if state.is_live(target) { continue }

      // A record that has gone from both places can't be gathered, so the link stays broken.
      needed = state.staging_id_of(target) else continue
      if not found.has(needed) {
        found.add(needed)
        waiting.push(needed)
      }
    }

    size += step.size()
    check_limits(found.size, size)
    steps[live_id] = step
  }

  steps
}

fn step_for(state: State, id: StagingId, is_selected: Bool) -> (LiveId, Step) {
  record = state.staging.get(id) else panic("a gathered record isn't in staging")
  staged = state.with_live_ids(record.fields)
  before = state.production.get(record.live_id) else live.never_published(record.kind)
  (
    record.live_id,
    Step { is_selected, staging_id: id, staged_version: record.version, staged, before },
  )
}

fn check_limits(step_count: Int, size: Int) {
  if step_count > max_steps or size > max_plan_size {
    fail error.new(
      413,
      "a plan may have {max_steps} records, whose sizes add up to {max_plan_size}",
      code: "too_large",
    )
  }
}
