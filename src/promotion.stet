// Applies a plan to production, and reverses it. Either may fail after it has edited the state, so
// call them in a change, which then saves nothing.
import ./content { LiveId }
import ./plan { Step, Steps }
import ./production
import ./refusal
import ./state { State }

spec fn is_as_prepared(state: State, id: LiveId, step: Step) -> Bool {
  state.staging.row(step.staging_id)?.version == step.staged_version
    and (state.production.row(id)?.version else 0) == step.before.version
}

// Returns the ids of the plan's records that have changed, in staging or in production.
pub fn changed_since(state: State, steps: Steps) -> List<Text> {
  claim result.is_empty() == every id, step in steps { is_as_prepared(state, id, step) }

  var changed = List<Text>()
  for id, step in steps {
    if state.staging.read(step.staging_id, record => record.version) != step.staged_version {
      changed.push(Text(step.staging_id))
    }

    if (state.production.read(id, record => record.version) else 0) != step.before.version {
      changed.push(Text(id))
    }
  }

  changed
}

pub fn apply(edit state: State, plan_id: Str, steps: Steps) {
  claim if succeeds {
    every id, step in steps { is_as_prepared(old state, id, step) }
  }

  refusal.if_any(changed_since(state, steps), :stale)
  refusal.if_any(plan.open_conflicts(steps).map(conflict => conflict.record), :unresolved)

  written = plan.written(steps)
  for id in written { state.production.put(id, steps[id].after(plan_id)) }
  production.check_links(state, written)
}

// Staging is left alone, so the same changes can be promoted again.
pub fn reverse_plan(edit state: State, plan_id: Str, steps: Steps) {
  written = plan.written(steps)
  var superseded = List<LiveId>(), edited = List<LiveId>()
  for id in written {
    current = state.production.get(id) else panic("a promoted record has no row")
    if current.promoted_by != plan_id {
      superseded.push(id)
    } else if steps[id].undone(current) is some(undone) {
      state.production.put(id, undone)
    } else {
      edited.push(id)
    }
  }

  refusal.if_any(superseded, :superseded)
  refusal.if_any(edited, :edited_since)
  production.check_links(state, written)
}
