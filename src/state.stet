// The stored data, and the rules that every change to it has to follow.
import server/saved_state { Tx }
import server/store
import ./content { Fields, Kind, StagingId }

// A record in staging.
pub data Staged { kind: Kind, fields: Fields<StagingId> }

pub type State { pub staging: store.Table<StagingId, Staged> = store.Table() }
pub State is store.Tables

pub const database = saved_state.Database<State>.new()

pub State is saved_state.Stored {
  keeps_members = true

  fn rules(before: State, after: State, edit tx: Tx) {
    State { staging } = after  // A new table won't compile until it's listed here.

    staging_links_hold = staging.all_changes(before.staging, (_, _, row) => {
      record = row else return true
      content.links_in(record.fields).all(id => staging.has(id))
    })

    tx.guard_rule("a link in staging leads to a record in staging", staging_links_hold)
  }
}
