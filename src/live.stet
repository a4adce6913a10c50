// What production knows about one record.
import ./content { FieldName, Fields, Kind, LiveId }

// Only a `published` record can be read or linked to. One that's `taken_down` keeps its fields, so
// that bringing it back doesn't lose its emergency edits.
pub type Status = unpublished | published | taken_down

// `baseline` is what staging held at the last promotion, and not what went live then. So an
// emergency edit still differs from it afterward, and is recognized again by the next plan, until
// a publisher settles it by copying it back.
//
// The row is never removed, so a version is never used twice.
pub data Live {
  version: Int,
  kind: Kind,
  status: Status,
  fields: Fields<LiveId>,
  baseline: Fields<LiveId>,
  promoted_by: Text? = none,        // The latest plan that wrote it, and hasn't been reversed.
  settled: Set<FieldName> = Set(),  // The fields whose baselines were set by copying back.
  takedown_version: Int? = none,    // The version that its latest takedown gave it.
}

// Stands for a record that has no row yet. Against an empty baseline, all of its fields are new.
pub fn never_published(kind: Kind) -> Live {
  Live { version: 0, kind, status: :unpublished, fields: Map(), baseline: Map() }
}

pub fn Live.is_published(self) -> Bool { @status is :published }

// A publisher settled the field at the value that it has now.
pub fn Live.is_settled(self, name: FieldName) -> Bool {
  @settled.has(name) and @fields.get(name) == @baseline.get(name)
}

// Says whether a record that was down at that version has come back and been taken down again.
// Releases 1 to 3 didn't save a takedown's version, but coming back and going down take one each.
pub fn Live.was_taken_down_again(self, since: Int) -> Bool {
  if @takedown_version is some(latest) { latest > since } else { @version - since >= 2 }
}
