// A plan as the API shows it.
import error
import format
import json { Json }
import ./content { FieldName, Kind, LiveId, StagingId, Value }
import ./merge { Change, Comparison, Side }
import ./plan { Place, Plan, Stamp, Step, Steps }
import ./promotion
import ./scope
import ./state { State }

pub type Status = prepared | applied | reversed

pub data Summary {
  id: Text,
  version: Int,
  status: Status,
  prepared: Stamp,
  applied: Stamp? = none,
  reversed: Stamp? = none,
}

pub Summary is Json

pub data PlanView {
  summary: format.Flat<Summary>,
  stale: List<Text>,  // The records that have changed, if the plan is waiting to be applied.
  conflicts: List<Place>,
  records: List<StepView>,
}

pub PlanView is Json

pub type Action = create | update | restore | unchanged | skip

pub data StepView {
  staging_id: StagingId,
  live_id: LiveId,
  kind: Kind,
  selected: Bool,
  action: Action,
  takedown_choice: Side?,
  fields: List<FieldView>,
}

// All three values have live ids in their links, so that they can be compared by eye.
pub data FieldView {
  name: FieldName,
  change: Change,
  baseline: Value<LiveId>?,
  staging: Value<LiveId>?,
  production: Value<LiveId>?,
  choice: Side?,
}

pub fn summary(id: Str, header: Plan) -> Summary {
  base = Summary { id, version: header.version, status: :prepared, prepared: header.prepared }
  match header.progress {
    :prepared => base
    :applied(applied) => Summary { ..base, status: :applied, applied }
    :reversed(applied, reversed) => Summary { ..base, status: :reversed, applied, reversed }
  }
}

pub fn of(state: State, id: Str) -> PlanView {
  header = error.found(state.plans.get(id))
  steps = state.steps_of(id)
  PlanView {
    summary: format.Flat(summary(id, header)),
    stale: if header.progress is :prepared { promotion.changed_since(state, steps) } else { [] },
    conflicts: scope.open_conflicts(steps),
    records: step_views(steps),
  }
}

// The action says what applying the plan does to the record that visitors see.
spec fn shows_action(view: StepView, step: Step, is_written: Bool) -> Bool {
  changes_a_field = is_written
    and any name: FieldName { step.outcome(name) != step.before.fields.get(name) }
  match view.action {
    :create => is_written and step.before.status is :unpublished
    :restore => is_written and step.before.status is :taken_down
    :skip => not is_written and step.before.status is not :published
    :update => changes_a_field and step.before.status is :published
    :unchanged => not changes_a_field and step.before.status is :published
  }
}

// Each field that's listed has its true values, and none that would change is left out.
spec fn shows_fields(view: StepView, step: Step) -> Bool {
  (every field in view.fields {
    identical(field.baseline, step.before.baseline.get(field.name))
      and identical(field.staging, step.staged.get(field.name))
      and identical(field.production, step.before.fields.get(field.name))
      and field.choice == step.choice(field.name)
      and (field.change is :conflict) == step.has_conflict(field.name)
  })
    and every name: FieldName {
      step.outcome(name) == step.before.fields.get(name)
        or any field in view.fields { field.name == name }
    }
}

spec fn shows(view: StepView, step: Step, is_written: Bool) -> Bool {
  opaque

  view.staging_id == step.staging_id
    and view.kind == step.before.kind
    and view.selected == step.is_selected
    and view.takedown_choice == step.takedown_choice
    and shows_action(view, step, is_written)
    and shows_fields(view, step)
}

fn step_views(steps: Steps) -> List<StepView> {
  claim result.map(view => view.live_id) == steps.keys()
  claim every view in result {
    steps.get(view.live_id) is some(step)
      and shows(view, step, scope.is_written(steps, view.live_id))
  }

  written = Set.of(scope.written(steps))
  steps.map((live_id, step) => step_view(live_id, step, written.has(live_id)))
}

fn action_of(step: Step, is_written: Bool) -> Action {
  match step.before.status {
    :unpublished => if is_written { :create } else { :skip }
    :taken_down => if is_written { :restore } else { :skip }
    :published => if is_written and step.merged() != step.before.fields {
      :update
    } else {
      :unchanged
    }
  }
}

fn step_view(live_id: LiveId, step: Step, is_written: Bool) -> StepView {
  claim result.live_id == live_id and shows(result, step, is_written)

  comparison = step.comparison()
  changed = comparison.names().filter(name => comparison.change(name) is not :unchanged)
  StepView {
    staging_id: step.staging_id,
    live_id,
    kind: step.before.kind,
    selected: step.is_selected,
    action: action_of(step, is_written),
    takedown_choice: step.takedown_choice,
    fields: changed.map(name => field_view(comparison, name, step.choices.get(name))),
  }
}

pub fn field_view(comparison: Comparison, name: FieldName, choice: Side?) -> FieldView {
  FieldView {
    name,
    change: comparison.change(name),
    baseline: comparison.baseline.get(name),
    staging: comparison.staged.get(name),
    production: comparison.live.get(name),
    choice,
  }
}
