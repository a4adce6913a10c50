// Takes one step of an applied plan back, without losing an edit that was made since. Nothing here
// reads the stored records: promotion.reverse_plan does that, for each step that the plan wrote.
import ./content { FieldName, Fields, LiveId }
import ./live { Live }
import ./merge
import ./plan { Step }

// The field has an emergency edit, and it isn't just as the step left it.
spec fn has_later_edit(step: Step, current: Live, name: FieldName) -> Bool {
  (now, baseline) = (current.fields.get(name), current.baseline.get(name))
  now != baseline and (now != step.outcome(name) or baseline != step.staged.get(name))
}

// A later edit is in a reversal's way if the reversal would remove its record, or if it gave a
// third value to a field that the step changed. One with the step's own value is in the way if the
// reversal would change that, or undo the record's creation. A record that's down keeps them all.
pub spec fn is_blocked_by(step: Step, current: Live) -> Bool {
  current.is_published() and any name: FieldName {
    (was, wrote, now) = (step.before.fields.get(name), step.outcome(name), current.fields.get(name))
    if now != wrote {
      not step.before.is_published() or (was != wrote and now != was)
    } else {
      has_later_edit(step, current, name) and (was != wrote or step.before.status is :unpublished)
    }
  }
}

// The record is as it was before the step, but for later edits. One that's down stays down.
pub spec fn is_undone_in(step: Step, current: Live, undone: Live) -> Bool {
  undone.version > current.version
    and undone.kind == step.before.kind
    and undone.promoted_by == step.before.promoted_by
    and undone.status == (if current.is_published() { step.before.status } else { current.status })
    and are_fields_undone_in(step, current, undone)
}

// Copying back set the field's baseline, and production has that value.
spec fn has_settled_value(record: Live, name: FieldName) -> Bool {
  record.settled.has(name) and record.baseline.get(name) == record.fields.get(name)
}

// Each field goes back unless it has been edited since, and so does its baseline if the step moved
// that. But a settled value that stays as it is keeps its baseline.
spec fn are_fields_undone_in(step: Step, current: Live, undone: Live) -> Bool {
  opaque

  every name: FieldName {
    goes_back = current.fields.get(name) == step.outcome(name)
      and not (has_later_edit(step, current, name)
        and step.outcome(name) != step.before.fields.get(name))
    was_moved = step.staged.get(name) != step.before.baseline.get(name)
    stays_settled =
      has_settled_value(current, name) and undone.fields.get(name) == current.fields.get(name)
    source = if goes_back and was_moved and not stays_settled { step.before } else { current }
    undone.fields.get(name) == (if goes_back { step.before } else { current }).fields.get(name)
      and undone.baseline.get(name) == source.baseline.get(name)
      and undone.settled.has(name) == source.settled.has(name)
  }
}

// Each emergency edit keeps its value, whatever that is, and is still known as one, so no plan
// overwrites it without asking. The record only becomes new again if the step left that very edit.
pub spec fn loses_no_edit(step: Step, current: Live, undone: Live) -> Bool {
  opaque

  every name: FieldName {
    (now, baseline) = (current.fields.get(name), current.baseline.get(name))
    if now != baseline {
      undone.fields.get(name) == now
        and undone.baseline.get(name) != now
        and (undone.status == current.status
          or undone.status is not :unpublished
          or not has_later_edit(step, current, name))
    }
  }
}

// Returns the record with this step taken back, or none if that would lose a later emergency edit.
// A record that has since been taken down stays down, and keeps such edits for when it comes back.
pub fn undo(step: Step, current: Live) -> Live? {
  claim (result is none) == is_blocked_by(step, current)
  claim if result is some(undone) { is_undone_in(step, current, undone) }

  // A live record is never half reversed: each field that the step changed has its old value.
  claim if result is some(undone) and current.is_published() {
    every name: FieldName {
      step.outcome(name) == step.before.fields.get(name)
        or undone.fields.get(name) == step.before.fields.get(name)
    }
  }

  // No emergency edit is lost from a field.
  claim if result is some(undone) { loses_no_edit(step, current, undone) }

  // Nor is an edit lost by removing the record that has it.
  claim if result is some(undone) and current.is_published() and not undone.is_published() {
    current.fields == step.merged()
  }

  // A settled value that stays is still settled.
  claim if result is some(undone) {
    every name: FieldName {
      if has_settled_value(current, name) and undone.fields.get(name) == current.fields.get(name) {
        has_settled_value(undone, name)
      }
    }
  }

  before = step.before
  applied = step.merged()
  undoing = Undoing { before, applied, staged: step.staged, current }
  if current.is_published() and undoing.would_lose_edit() { return none }

  Live {
    ..before,
    version: current.version + 1,
    status: if current.is_published() { before.status } else { current.status },
    fields: merge.mixed(current.fields, before.fields, name => undoing.goes_back(name)),
    baseline: merge.mixed(
      current.baseline,
      before.baseline,
      name => undoing.restores_baseline(name),
    ),
    settled: current.settled
      .filter(name => not undoing.restores_baseline(name))
      .union(before.settled.filter(name => undoing.restores_baseline(name))),
    takedown_version: current.takedown_version,
  }
}

// One record as the step found it, as the step left it, and as it is now.
data Undoing {
  before: read Live,
  applied: read Fields<LiveId>,  // The fields that the step left.
  staged: read Fields<LiveId>,   // The baseline that it left.
  current: read Live,
}

// Two of these look for a correction, which is a later emergency edit with the step's own value, as
// when a publisher puts a price back after a later plan got it wrong. Only the field's baseline
// tells it from what the step wrote.
fn Undoing.would_lose_edit(self) -> Bool {
  @removes_edited_record() or @discards_corrected_record() or @overwrites_edited_field()
}

// The record wasn't live before the step, so it would go, along with the values it has had since.
fn Undoing.removes_edited_record(self) -> Bool {
  not @before.is_published() and @current.fields != @applied
}

// The step created the record, which would become new again and forget its correction. One that
// the step only brought back goes down again, and keeps it.
fn Undoing.discards_corrected_record(self) -> Bool {
  @before.status is :unpublished and (@applied.keys() + @current.baseline.keys()).any(name => {
    baseline = @current.baseline.get(name)
    baseline != @staged.get(name) and baseline != @current.fields.get(name)
  })
}

// A field would get its old value back, in place of a third value or a correction.
fn Undoing.overwrites_edited_field(self) -> Bool {
  (@applied.keys() + @before.fields.keys()).any(name => {
    was = @before.fields.get(name)
    wrote = @applied.get(name)
    if was == wrote { return false }  // The step left it alone.

    now = @current.fields.get(name)
    if now == was { return false }  // It has been put back by hand.

    has_third_value = now != wrote
    has_correction = not has_third_value and now != @current.baseline.get(name)
    has_third_value or has_correction
  })
}

// The field has the step's value, and putting the old one back loses no emergency edit.
fn Undoing.goes_back(self, name: FieldName) -> Bool {
  now = @current.fields.get(name)
  now == @applied.get(name)
    and (now == @current.baseline.get(name) or now == @before.fields.get(name))
}

// An edited field keeps its baseline, since the edit may have the old baseline's value. So does a
// settled value that was already live before the step, or it would be an emergency edit again.
fn Undoing.restores_baseline(self, name: FieldName) -> Bool {
  @goes_back(name)
    and @staged.get(name) != @before.baseline.get(name)
    and not (@current.is_settled(name) and @current.fields.get(name) == @before.fields.get(name))
}

// With no edit in between, a reversal gives back just what was there, at a later version.
pub proof fn undoing_restores(step: Step, plan_id: Str) {
  require step.before.version <= Int.max_value() - 2
  claim undo(step, step.after(plan_id)) is some(undone)
    and Live { ..undone, version: step.before.version } == step.before
}
