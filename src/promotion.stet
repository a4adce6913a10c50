// Applies a plan to production, and reverses it. Either may fail after it has edited the state, so
// call them in a change, which then saves nothing.
import ./content { FieldName, LiveId }
import ./plan { Step, Steps }
import ./production
import ./refusal
import ./scope
import ./state { State }
import ./undoing
import ./versions { Versions }

spec fn is_as_prepared(state: State, id: LiveId, step: Step) -> Bool {
  state.staging.row(step.staging_id)?.version == step.staged_version
    and (state.production.row(id)?.version else 0) == step.before.version
}

// Returns the ids of the plan's records that have changed, in staging or in production.
pub fn changed_since(state: State, steps: Steps) -> List<Text> {
  claim result.is_empty() == every id, step in steps { is_as_prepared(state, id, step) }

  versions.changed(state, steps.map((id, step) => Versions {
    staging_id: step.staging_id,
    staging_version: step.staged_version,
    live_id: id,
    live_version: step.before.version,
  }))
}

// Each link that the plan writes leads to a record that's live, or that the plan makes live.
spec fn leaves_links_whole(state: State, steps: Steps) -> Bool {
  every id: LiveId, name: FieldName, target: LiveId {
    if scope.is_written(steps, id)
        and steps.get(id) is some(step)
        and step.outcome(name) is some(value)
        and value.links_to(target) {
      state.has_live(target) or scope.is_written(steps, target)
    }
  }
}

pub fn apply(edit state: State, plan_id: Str, steps: Steps) {
  // A plan is refused just if it's stale, has an open conflict or would break a link.
  claim succeeds
    == ((every id, step in steps { is_as_prepared(old state, id, step) })
      and (every id: LiveId, field: FieldName? { not scope.awaits_choice(steps, id, field) })
      and leaves_links_whole(old state, steps))

  // Each record that it writes is saved as its step leaves it.
  claim if succeeds {
    every id, step in steps {
      if scope.is_written(steps, id) {
        state.production.row(id) is some(now) and step.is_applied_in(now, plan_id)
      }
    }
  }

  // Nothing else changes.
  claim every id: LiveId {
    scope.is_written(steps, id)
      or identical(state.production.row(id), (old state).production.row(id))
  }

  claim identical(state, State { ..old state, production: state.production })

  // No visitor meets a broken link, and no live record disappears.
  claim if succeeds {
    every id: LiveId {
      if scope.is_written(steps, id) { state.links_hold_at(id) }
    }
  }

  claim if succeeds and (old state).has_no_broken_live_link() { state.has_no_broken_live_link() }
  claim every id: LiveId {
    if (old state).has_live(id) { state.has_live(id) }
  }

  refusal.if_any(changed_since(state, steps), :stale)
  refusal.if_any(scope.open_conflicts(steps).map(conflict => conflict.record), :unresolved)

  written = scope.written(steps)
  for at, id in written {
    invariant every done in 0..at {
      state.production.row(written[done]) is some(now)
        and steps.get(written[done]) is some(step)
        and step.is_applied_in(now, plan_id)
    }

    invariant every other: LiveId {
      scope.is_written(steps, other)
        or identical(state.production.row(other), (old state).production.row(other))
    }

    state.production.put(id, steps[id].after(plan_id))
  }

  production.check_links(state, written)
}

// No later plan has promoted the record, and no later edit is in the way.
spec fn can_undo(state: State, plan_id: Str, id: LiveId, step: Step) -> Bool {
  state.production.row(id) is some(current)
    and current.promoted_by == plan_id
    and not undoing.is_blocked_by(step, current)
}

spec fn can_undo_all(state: State, plan_id: Str, steps: Steps) -> Bool {
  every id, step in steps {
    if scope.is_written(steps, id) { can_undo(state, plan_id, id, step) }
  }
}

spec fn is_undone(before: State, after: State, id: LiveId, step: Step) -> Bool {
  before.production.row(id) is some(was)
    and after.production.row(id) is some(now)
    and undoing.is_undone_in(step, was, now)
    and undoing.loses_no_edit(step, was, now)
}

// Staging is left alone, so the same changes can be promoted again.
pub fn reverse_plan(edit state: State, plan_id: Str, steps: Steps) {
  // A reversal is refused just if a record can't be undone, or undoing them all breaks a link.
  claim succeeds
    == (can_undo_all(old state, plan_id, steps) and every id: LiveId {
      if scope.is_written(steps, id) { state.links_hold_at(id) }
    })

  claim if can_undo_all(old state, plan_id, steps) {
    every id, step in steps {
      if scope.is_written(steps, id) { is_undone(old state, state, id, step) }
    }
  }

  // Nothing else changes.
  claim every id: LiveId {
    scope.is_written(steps, id)
      or identical(state.production.row(id), (old state).production.row(id))
  }

  claim identical(state, State { ..old state, production: state.production })

  // No visitor meets a broken link, or a record that had been taken down.
  claim if succeeds and (old state).has_no_broken_live_link() { state.has_no_broken_live_link() }
  claim if succeeds {
    every id: LiveId {
      if state.has_live(id) { (old state).has_live(id) }
    }
  }

  written = scope.written(steps)
  (were_live, were_down) =
    (written.filter(id => state.is_live(id)), written.filter(id => not state.is_live(id)))
  var superseded = List<LiveId>(), edited = List<LiveId>()
  for at, id in written {
    invariant every other: LiveId {
      written[..at].has(other)
        or identical(state.production.row(other), (old state).production.row(other))
    }

    invariant (superseded.is_empty() and edited.is_empty()) == every done in 0..at {
      steps.get(written[done]) is some(step) and can_undo(old state, plan_id, written[done], step)
    }

    invariant every done in 0..at {
      if steps.get(written[done]) is some(step)
          and can_undo(old state, plan_id, written[done], step) {
        is_undone(old state, state, written[done], step)
      }
    }

    current = state.production.get(id) else panic("a promoted record has no row")
    if current.promoted_by != plan_id {
      superseded.push(id)
    } else if undoing.undo(steps[id], current) is some(undone) {
      state.production.put(id, undone)
    } else {
      edited.push(id)
    }
  }

  refusal.if_any(superseded, :superseded)
  refusal.if_any(edited, :edited_since)

  // A record that was already down isn't being removed, so a link to it is reported as broken.
  production.check_links(state, were_live)
  production.check_links(state, were_down)
}
