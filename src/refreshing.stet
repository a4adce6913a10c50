// Makes the steps of a plan that's prepared again from an earlier one.
import ./content { StagingId }
import ./gather
import ./plan { Steps }
import ./state { State }

pub fn steps_for(state: State, earlier: Steps) -> Steps {
  gather.steps_for(state, selection_of(earlier))
}

fn selection_of(steps: Steps) -> List<StagingId> {
  steps.filter_map((_, step) => if step.is_selected { step.staging_id } else { none })
}
