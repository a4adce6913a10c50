// The stored data, and the rules that every change to it has to follow.
import server/saved_state { Tx }
import server/store
import ./content { Fields, Kind, StagingId }

// A record in staging. Its version goes up with each change.
pub data Staged { version: Int = 1, kind: Kind, fields: Fields<StagingId> }

pub data StagedIndexes { links_to: store.Index<StagingId> }

pub StagedIndexes is store.Indexes<StagingId, Staged> {
  fn add_keys(edit self, _id: StagingId, record: Staged) {
    for target in content.links_in(record.fields) { @links_to.add(target) }
  }
}

pub type State {
  pub staging: store.Table<StagingId, Staged, store.InMemory, StagedIndexes> = store.Table(),
}

pub State is store.Tables

pub const database = saved_state.Database<State>.new()

pub State is saved_state.Stored {
  keeps_members = true

  fn rules(before: State, after: State, edit tx: Tx) {
    State { staging } = after  // A new table won't compile until it's listed here.

    staging_links_hold = staging.all_changes(before.staging, (id, _, row) => {
      record = row else return staging.count_by(it => it.links_to, id) == 0
      content.links_in(record.fields).all(target => staging.has(target))
    })

    tx.guard_rule("a link in staging leads to a record in staging", staging_links_hold)

    staging_versions_rise = staging.all_changes(before.staging, (_, was, now) => {
      if was is some(earlier) and now is some(later) {
        later.version > earlier.version
      } else {
        true
      }
    })

    tx.guard_rule("each change to a staging record raises its version", staging_versions_rise)
  }
}
