// Finds the records that have changed since a plan, or a publisher, saw them.
import ./content { LiveId, StagingId }
import ./state { State }

// One record's version in each environment. It's 0 in production if the record has never been live.
pub data Versions {
  staging_id: StagingId,
  staging_version: Int,
  live_id: LiveId,
  live_version: Int,
}

pub spec fn are_current(state: State, seen: Versions) -> Bool {
  state.staging.row(seen.staging_id)?.version == seen.staging_version
    and (state.production.row(seen.live_id)?.version else 0) == seen.live_version
}

// Returns a record's id in each environment where it has another version now.
pub fn changed(state: State, records: [Versions]) -> List<Text> {
  claim result.is_empty() == every seen in records { are_current(state, seen) }

  var ids = List<Text>()
  for seen in records {
    if state.staging.read(seen.staging_id, record => record.version) != seen.staging_version {
      ids.push(Text(seen.staging_id))
    }

    if (state.production.read(seen.live_id, record => record.version) else 0) != seen.live_version {
      ids.push(Text(seen.live_id))
    }
  }

  ids
}
