// The route that copies emergency edits back to staging, and settles them.
import json { Json }
import server/http { Request, Response }
import server/verbs { Verbs }
import ./content { FieldName, LiveId, StagingId }
import ./gather
import ./merge { Side }
import ./plan { Conflict, Resolution, Step, Steps }
import ./records
import ./refusal
import ./roles { Publisher }
import ./state { database, Staged, State }

pub fn add_routes(edit router: http.Router<Text>) {
  // A request can be as large as a plan.
  router.with(http.Options { cpu: 10s, memory: 1 << 30 }, group => {
    group.write("POST /copy-back", copy_back)
  })
}

// A record, with the versions at which the publisher saw it.
data Seen { live_id: LiveId, live_version: Int, staging_version: Int }

fn names_each_once(named: [Seen]) -> Bool {
  not named.is_empty() and Set.of(named.map(seen => seen.live_id)).size == named.size
}

type Selection = List<Seen>
  where names_each_once(it), "must name at least one record, and none twice"

data CopyBack is Json { records: Selection, resolutions: List<Resolution> = [] }

data FieldOf { record: LiveId, field: FieldName }
data Report is Json { settled: List<FieldOf> = [], conflicts: List<FieldOf> = [] }

fn copy_back(publisher: Publisher, request: Request, given: CopyBack) -> Response {
  // Only a field's last choice counts, so repeating one doesn't compare a long list again.
  choices = Map.of(
    given.resolutions,
    made => (Conflict { record: made.record, field: made.field }, made.choice),
  )
  database.write(request, publisher.caller, (state, _) => {
    check_versions(state, given.records)
    var steps = compare(state, given.records)
    choose(edit steps, choices)
    settle_all(edit state, steps)
    http.json_of(200, report(steps))
  })
}

fn copy_of(state: State, id: LiveId) -> StagingId {
  state.staging_id_of(id) else panic("a live record has no copy in staging")
}

fn check_versions(state: State, named: [Seen]) {
  missing = named.map(seen => seen.live_id).filter(id => not state.is_live(id))
  refusal.if_any(missing, :no_such_record, message: "a named record isn't live")

  var changed = List<Text>()
  for seen in named {
    staging_id = copy_of(state, seen.live_id)
    if state.staging.read(staging_id, record => record.version) != seen.staging_version {
      changed.push(Text(staging_id))
    }

    if state.production.read(seen.live_id, record => record.version) != seen.live_version {
      changed.push(Text(seen.live_id))
    }
  }

  refusal.if_any(changed, :stale, message: "records have changed, so read the differences again")
}

// Compares the records as a plan would, but gathers no others.
fn compare(state: State, named: [Seen]) -> Steps {
  var steps: Steps = Map(), size = 0
  for seen in named {
    (id, step) = gather.step_for(state, copy_of(state, seen.live_id), is_selected: true)
    size += step.size()
    gather.check_limits(named.size, size)
    steps[id] = step
  }

  steps
}

fn choose(edit steps: Steps, choices: Map<Conflict, Side>) {
  var misfits = List<LiveId>()
  for Conflict { record, field }, side in choices {
    if not (steps.has(record) and steps[record].choose(field, side)) { misfits.push(record) }
  }

  refusal.if_any(misfits, :no_such_conflict, message: "the named records have no such conflict")
}

fn settle_all(edit state: State, steps: Steps) {
  for id, step in steps {
    copy_to_staging(edit state, step)
    if step.settled() is some(record) { state.production.put(id, record) }
  }
}

fn copy_to_staging(edit state: State, step: Step) {
  record = state.staging.get(step.staging_id) else panic("a compared record isn't in staging")
  edits = state.with_staging_ids(step.before.fields)
  fields =
    merge.mixed(record.fields, edits, name => step.comparison().copies_back(name, step.choices))
  if fields == record.fields { return }

  records.check_size(fields)
  state.staging.put(step.staging_id, Staged { ..record, version: record.version + 1, fields })
}

fn report(steps: Steps) -> Report {
  var made = Report {}
  for record, step in steps {
    comparison = step.comparison()
    for field in comparison.differing() {
      if comparison.settles(field, step.choices) {
        made.settled.push(FieldOf { record, field })
      } else if comparison.change(field) is :conflict {
        made.conflicts.push(FieldOf { record, field })
      }
    }
  }

  made
}
