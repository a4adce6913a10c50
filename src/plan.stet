// A plan, and what it would do. A plan keeps its own copy of all that it compared, so nothing here
// reads the stored records.
import json { Json }
import ./content { FieldName, Fields, LiveId, StagingId }
import ./live { Live }
import ./merge { Comparison }

// Who did something, and when.
pub data Stamp { member_id: Text, name: Text, at: Moment }
pub Stamp is Json

// Each case has the stamps of all that has been done to the plan since it was prepared.
pub type Progress = prepared | applied(Stamp)

pub data Plan { prepared: Stamp, progress: Progress = :prepared }

// A plan has one step for each record.
pub data Step {
  is_selected: Bool,  // Otherwise it was gathered, because it wasn't live and another links to it.
  staging_id: StagingId,
  staged_version: Int,
  staged: Fields<LiveId>,
  before: Live,
}

pub type Steps = Map<LiveId, Step>

pub fn Step.comparison(self) -> Comparison {
  from self

  Comparison { baseline: @before.baseline, staged: @staged, live: @before.fields }
}

pub fn Step.size(self) -> Int {
  content.size_of(@staged) + content.size_of(@before.fields) + content.size_of(@before.baseline)
}

// Returns what the record may link to once it's promoted. That leaves out a link which staging
// still has, if an emergency edit has replaced it.
pub fn Step.needs(self) -> List<LiveId> {
  comparison = @comparison()
  var targets = content.links_in(comparison.merged(Map()))
  for name in comparison.conflicts() {
    if @staged.get(name) is some(value) { targets.append(value.links()) }
  }

  targets
}

// Returns the record as this step leaves it.
pub fn Step.after(self) -> Live {
  claim result.is_published() and result.version > @before.version
  claim result.baseline == @staged

  // A value that differs from its baseline is an emergency edit, and none is lost.
  claim every name: FieldName {
    if @before.fields.get(name) != @before.baseline.get(name) {
      result.fields.get(name) == @before.fields.get(name)
    }
  }

  Live {
    ..@before,
    version: @before.version + 1,
    status: :published,
    fields: @comparison().merged(Map()),
    baseline: @staged,
  }
}

// Returns the records that applying the plan changes in production.
pub fn written(steps: Steps) -> List<LiveId> {
  steps.filter_map((id, step) => {
    if step.before.is_published() and step.staged == step.before.baseline { none } else { id }
  })
}

// With no field, the conflict is that the record was taken down in production.
pub data Conflict { record: LiveId, field: FieldName? }
pub Conflict is Json

pub fn open_conflicts(steps: Steps) -> List<Conflict> {
  var open = List<Conflict>()
  for record, step in steps {
    if step.before.status is :taken_down { open.push(Conflict { record, field: none }) }
    for field in step.comparison().conflicts() { open.push(Conflict { record, field }) }
  }

  open
}
