// Makes the steps of a plan that's prepared again from an earlier one.
import ./content { StagingId }
import ./gather
import ./plan { Step, Steps }
import ./state { State }

pub fn steps_for(state: State, earlier: Steps) -> Steps {
  // Gathering comes first, so that a record is listed even if the choices skip it.
  var steps = gather.steps_for(state, selection_of(earlier))
  for id, was in earlier {
    if edit steps.get(id) is some(step) { carry_choices(was, edit step) }
  }

  steps
}

fn selection_of(steps: Steps) -> List<StagingId> {
  steps.filter_map((_, step) => if step.is_selected { step.staging_id } else { none })
}

// A publisher who chose `staging` gave up the emergency edit that the plan showed them, and not a
// later one. `choose` drops a choice whose conflict has gone.
fn carry_choices(earlier: Step, edit step: Step) {
  for name, side in earlier.choices {
    if side is :production or step.before.fields.get(name) == earlier.before.fields.get(name) {
      _ = step.choose(name, side)
    }
  }

  side = earlier.takedown_choice else return
  if side is :production or not step.before.was_taken_down_again(since: earlier.before.version) {
    _ = step.choose(none, side)
  }
}
