// A plan as the API shows it.
import error
import format
import json { Json }
import ./content { FieldName, Kind, LiveId, StagingId, Value }
import ./merge { Change, Side }
import ./plan { Conflict, Plan, Stamp, Step }
import ./promotion
import ./state { State }

pub type Status = prepared | applied | reversed

pub data Summary {
  id: Text,
  version: Int,
  status: Status,
  prepared: Stamp,
  applied: Stamp? = none,
  reversed: Stamp? = none,
}

pub Summary is Json

pub data PlanView {
  summary: format.Flat<Summary>,
  stale: List<Text>,  // The records that have changed, if the plan is waiting to be applied.
  conflicts: List<Conflict>,
  records: List<StepView>,
}

pub PlanView is Json

pub type Action = create | update | restore | unchanged | skip

pub data StepView {
  staging_id: StagingId,
  live_id: LiveId,
  kind: Kind,
  selected: Bool,
  action: Action,
  takedown_choice: Side?,
  fields: List<FieldView>,
}

// All three values have live ids in their links, so that they can be compared by eye.
pub data FieldView {
  name: FieldName,
  change: Change,
  baseline: Value<LiveId>?,
  staging: Value<LiveId>?,
  production: Value<LiveId>?,
  choice: Side?,
}

pub fn summary(id: Str, header: Plan) -> Summary {
  base = Summary { id, version: header.version, status: :prepared, prepared: header.prepared }
  match header.progress {
    :prepared => base
    :applied(applied) => Summary { ..base, status: :applied, applied }
    :reversed(applied, reversed) => Summary { ..base, status: :reversed, applied, reversed }
  }
}

pub fn of(state: State, id: Str) -> PlanView {
  header = error.found(state.plans.get(id))
  steps = state.steps_of(id)
  written = Set.of(plan.written(steps))
  PlanView {
    summary: format.Flat(summary(id, header)),
    stale: if header.progress is :prepared { promotion.changed_since(state, steps) } else { [] },
    conflicts: plan.open_conflicts(steps),
    records: steps.map((live_id, step) => step_view(live_id, step, written.has(live_id))),
  }
}

fn action_of(step: Step, is_written: Bool) -> Action {
  match step.before.status {
    :unpublished => if is_written { :create } else { :skip }
    :taken_down => if is_written { :restore } else { :skip }
    :published => if step.merged() == step.before.fields { :unchanged } else { :update }
  }
}

fn step_view(live_id: LiveId, step: Step, is_written: Bool) -> StepView {
  comparison = step.comparison()
  changed = comparison.names().filter(name => comparison.change(name) is not :unchanged)
  StepView {
    staging_id: step.staging_id,
    live_id,
    kind: step.before.kind,
    selected: step.is_selected,
    action: action_of(step, is_written),
    takedown_choice: step.takedown_choice,
    fields: changed.map(name => FieldView {
      name,
      change: comparison.change(name),
      baseline: step.before.baseline.get(name),
      staging: step.staged.get(name),
      production: step.before.fields.get(name),
      choice: step.choices.get(name),
    }),
  }
}
