// Makes the steps of a plan that's prepared again from an earlier one.
import ./content { FieldName, LiveId, StagingId, Value }
import ./gather
import ./merge { Side }
import ./plan { Step, Steps }
import ./state { State }

// What the choice gives up is as the earlier step showed it, and so is the field's baseline. With
// no field, `staging` gives up a takedown. One whose version wasn't saved can't be new if the
// record has changed only once.
spec fn still_holds(earlier: Step, step: Step, field: FieldName?, side: Side) -> Bool {
  (was, now) = (earlier.before, step.before)
  name = field
    else return side is :production or (now.takedown_version else (now.version - 1)) <= was.version
  now.baseline.get(name) == was.baseline.get(name) and match side {
    :staging => now.fields.get(name) == was.fields.get(name)
    :production => step.staged.get(name) == earlier.staged.get(name)
  }
}

// The earlier choice, if there's still a conflict and the choice still holds.
spec fn carried_choice(earlier: Step, step: Step, field: FieldName?) -> Side? {
  side = earlier.choice(field) else return none
  if step.has_conflict(field) and still_holds(earlier, step, field, side) { side } else { none }
}

spec fn has_no_choices(step: Step) -> Bool {
  step.choices.is_empty() and step.takedown_choice is none
}

// The step is the fresh one, with just the choices that carry over from any earlier one.
spec fn is_refreshed(earlier: Step?, fresh: Step?, step: Step?) -> Bool {
  (some(was), some(made)) = (earlier, fresh) else return identical(step, fresh)
  step is some(now)
    and identical(now, Step { ..made, choices: now.choices, takedown_choice: now.takedown_choice })
    and every field: FieldName? { now.choice(field) == carried_choice(was, made, field) }
}

spec fn value_on(side: Side, step: Step, name: FieldName) -> Value<LiveId>? {
  if side is :staging { step.staged.get(name) } else { step.before.fields.get(name) }
}

// A change on either side is given up only if a publisher was shown that value, against that
// baseline, and chose the other side. Otherwise it goes live, or its conflict is open.
spec fn loses_no_unseen_change(earlier: Step?, step: Step) -> Bool {
  opaque

  every name: FieldName, side: Side {
    (value, baseline) = (value_on(side, step, name), step.before.baseline.get(name))
    value == baseline
      or step.outcome(name) == value
      or (side is :staging and step.is_open(name))
      or (earlier is some(was)
        and value_on(side, was, name) == value
        and was.before.baseline.get(name) == baseline
        and was.choices.get(name) is some(chosen)
        and chosen != side)
  }
}

pub fn steps_for(state: State, earlier: Steps) -> Steps {
  claim if fails { gather.steps_for failed _ }
  claim if succeeds {
    fresh = gather.steps_for(state, selection_of(earlier))
    every id: LiveId { is_refreshed(earlier.get(id), fresh.get(id), result.get(id)) }
  }

  claim if succeeds {
    every id, step in result { loses_no_unseen_change(earlier.get(id), step) }
  }

  // Gathering comes first, so that a record is listed even if the choices skip it.
  var steps = gather.steps_for(state, selection_of(earlier))
  spec fresh = steps
  prove every id, step in fresh {
    has_no_choices(step) and loses_no_unseen_change(earlier.get(id), step)
  }

  for id, was in earlier {
    invariant every key: LiveId {
      is_refreshed(
        if _rest.has(key) { none } else { earlier.get(key) },
        fresh.get(key),
        steps.get(key),
      )
    }

    if edit steps.get(id) is some(step) { carry_choices(was, edit step) }
  }

  steps
}

fn selection_of(steps: Steps) -> List<StagingId> {
  claim every id: StagingId {
    result.has(id) == any _, step in steps { step.is_selected and step.staging_id == id }
  }

  steps.filter_map((_, step) => if step.is_selected { step.staging_id } else { none })
}

// Returns the change that choosing this side gives up, as the field's baseline and the other side's
// value. Once the baseline has moved, even the same value is another change.
fn given_up(step: Step, name: FieldName, side: Side) -> (Value<LiveId>?, Value<LiveId>?) {
  lost = if side is :staging { step.before.fields.get(name) } else { step.staged.get(name) }
  (step.before.baseline.get(name), lost)
}

// A publisher gave up the change that the plan showed them, and not a later one. `choose` drops a
// choice whose conflict has gone.
fn carry_choices(earlier: Step, edit step: Step) {
  proved require has_no_choices(step)
  claim is_refreshed(earlier, old step, step) and loses_no_unseen_change(earlier, step)

  for name, side in earlier.choices {
    invariant identical(step, Step { ..old step, choices: step.choices })
    invariant every each: FieldName {
      step.choice(each)
        == if _rest.has(each) { none } else { carried_choice(earlier, old step, each) }
    }

    if given_up(step, name, side) == given_up(earlier, name, side) { _ = step.choose(name, side) }
  }

  side = earlier.takedown_choice else return
  if side is :production or not step.before.was_taken_down_again(since: earlier.before.version) {
    _ = step.choose(none, side)
  }
}
