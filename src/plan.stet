// A plan, and what it would do. A plan keeps its own copy of all that it compared, so nothing here
// reads the stored records.
import json { Json }
import ./content { FieldName, Fields, LiveId, StagingId }
import ./live { Live }
import ./merge { Comparison }

// Who did something, and when.
pub data Stamp { member_id: Text, name: Text, at: Moment }
pub Stamp is Json

pub data Plan { prepared: Stamp }

// A plan has one step for each record.
pub data Step {
  is_selected: Bool,  // Otherwise it was gathered, because it wasn't live and another links to it.
  staging_id: StagingId,
  staged_version: Int,
  staged: Fields<LiveId>,
  before: Live,
}

pub type Steps = Map<LiveId, Step>

pub fn Step.comparison(self) -> Comparison {
  from self

  Comparison { baseline: @before.baseline, staged: @staged, live: @before.fields }
}

pub fn Step.size(self) -> Int {
  content.size_of(@staged) + content.size_of(@before.fields) + content.size_of(@before.baseline)
}

// Returns what the record may link to once it's promoted. That leaves out a link which staging
// still has, if an emergency edit has replaced it.
pub fn Step.needs(self) -> List<LiveId> {
  comparison = @comparison()
  var targets = content.links_in(comparison.merged(Map()))
  for name in comparison.conflicts() {
    if @staged.get(name) is some(value) { targets.append(value.links()) }
  }

  targets
}

// With no field, the conflict is that the record was taken down in production.
pub data Conflict { record: LiveId, field: FieldName? }
pub Conflict is Json

pub fn open_conflicts(steps: Steps) -> List<Conflict> {
  var open = List<Conflict>()
  for record, step in steps {
    if step.before.status is :taken_down { open.push(Conflict { record, field: none }) }
    for field in step.comparison().conflicts() { open.push(Conflict { record, field }) }
  }

  open
}
