// The route that copies emergency edits back to staging, and settles them.
import json { Json }
import server/http { Request, Response }
import server/verbs { Verbs }
import ./content { FieldName, LiveId, StagingId }
import ./gather
import ./live { Live }
import ./merge { Side }
import ./plan { Place, Resolution, Step, Steps }
import ./production
import ./records
import ./refusal
import ./roles { Publisher }
import ./staging
import ./state { database, Staged, State }
import ./versions { Versions }

pub fn add_routes(edit router: http.Router<Text>) {
  router.with(gather.plan_sized, group => group.write("POST /copy-back", copy_back))
}

// A record, with the versions at which the publisher saw it.
data Seen { live_id: LiveId, live_version: Int, staging_version: Int }

fn names_each_once(named: [Seen]) -> Bool {
  not named.is_empty() and Set.of(named.map(seen => seen.live_id)).size == named.size
}

type Selection = List<Seen>
  where names_each_once(it), "must name at least one record, and none twice"

data CopyBack is Json { records: Selection, resolutions: List<Resolution> = [] }

data Report is Json { settled: List<Place> = [], conflicts: List<Place> = [] }

fn copy_back(publisher: Publisher, request: Request, given: CopyBack) -> Response {
  choices = plan.last_choices(given.resolutions)
  database.write(request, publisher.caller, (state, _) => {
    steps = steps_for(state, given.records, choices)
    copy_to_staging(edit state, steps)
    settle(edit state, steps)
    http.json_of(200, report(steps))
  })
}

// The step has a live record just as it is now in both environments.
spec fn is_current(state: State, id: LiveId, step: Step) -> Bool {
  state.staging.row(step.staging_id) is some(record)
    and record.live_id == id
    and record.version == step.staged_version
    and content.is_translation(
      record.fields,
      step.staged,
      (source, made) => state.are_counterparts(source, made),
    )
    and state.production.row(id) == step.before
    and step.before.status is :published
}

// Compares the named records as a plan would, but gathers no others.
fn steps_for(state: State, named: [Seen], choices: Map<Place, Side>) -> Steps {
  claim if succeeds {
    every seen in named {
      result.get(seen.live_id) is some(step)
        and step.before.version == seen.live_version
        and step.staged_version == seen.staging_version
    }
  }

  claim if succeeds {
    every id, step in result {
      is_current(state, id, step)
        and (any seen in named { seen.live_id == id })
        and every name: FieldName {
          step.choices.get(name) == choices.get(Place { record: id, field: name })
        }
    }
  }

  check_versions(state, named)
  var steps = compare(state, named)
  misfits = plan.choose_all(edit steps, choices)
  refusal.if_any(misfits, :no_such_conflict, message: "the named records have no such conflict")
  steps
}

spec fn is_as_seen(state: State, seen: Seen) -> Bool {
  state.production.row(seen.live_id)?.version == seen.live_version and every id: StagingId {
    if state.are_counterparts(id, seen.live_id) {
      state.staging.row(id)?.version == seen.staging_version
    }
  }
}

fn check_versions(state: State, named: [Seen]) {
  claim succeeds == every seen in named { state.has_live(seen.live_id) and is_as_seen(state, seen) }

  missing = named.map(seen => seen.live_id).filter(id => not state.is_live(id))
  refusal.if_any(missing, :no_such_record, message: "a named record isn't live")

  changed = versions.changed(state, named.map(seen => Versions {
    staging_id: state.copy_of(seen.live_id),
    staging_version: seen.staging_version,
    live_id: seen.live_id,
    live_version: seen.live_version,
  }))

  refusal.if_any(changed, :stale, message: "records have changed, so read the differences again")
}

fn compare(state: State, named: [Seen]) -> Steps {
  claim if succeeds {
    every id: LiveId {
      result.has(id) == any seen in named { seen.live_id == id }
    }
  }

  claim if succeeds {
    every id, step in result { gather.is_snapshot(state, id, step) }
  }

  var steps: Steps = Map(), size = 0
  for at, seen in named {
    invariant every id: LiveId {
      steps.has(id) == any done in 0..at { named[done].live_id == id }
    }

    (id, step) = gather.step_for(state, state.copy_of(seen.live_id))
    size += step.size()
    gather.check_limits(named.size, size)
    steps[id] = step
  }

  steps
}

// Production changed the field, and either staging didn't, or production won their conflict.
spec fn is_copied_back(step: Step, name: FieldName) -> Bool {
  baseline = step.before.baseline.get(name)
  step.before.fields.get(name) != baseline
    and (step.staged.get(name) == baseline
      or (step.has_conflict(name) and step.choice(name) == :production))
}

// Each field that's copied back has production's value, with staging's ids. The others are as they
// were.
spec fn is_copied(state: State, step: Step, was: Staged, now: Staged) -> Bool {
  now.live_id == was.live_id
    and now.kind == was.kind
    and now.version == (if now.fields == was.fields { was.version } else { was.version + 1 })
    and every name: FieldName {
      if is_copied_back(step, name) {
        content.is_same_field(
          step.before.fields.get(name),
          now.fields.get(name),
          (source, made) => state.are_counterparts(made, source),
        )
      } else {
        now.fields.get(name) == was.fields.get(name)
      }
    }
}

// Returns the step's staging record with the edits copied back, or none if that changes nothing.
fn copied(state: State, step: Step) -> Staged? {
  claim if succeeds {
    state.staging.row(step.staging_id) is some(was) and is_copied(state, step, was, result else was)
  }

  claim if succeeds and result is some(now) { is_valid_edit(state, step.staging_id, now) }

  record = state.staging.get(step.staging_id) else panic("a compared record isn't in staging")
  edits = state.with_staging_ids(step.before.fields)
  fields =
    merge.mixed(record.fields, edits, name => step.comparison().copies_back(name, step.choices))
  if fields == record.fields { return none }

  records.check_size(fields)
  staging.check_links(state, fields)
  Staged { ..record, version: record.version + 1, fields }
}

// This is what the store's rules ask of an edit in staging.
spec fn is_valid_edit(state: State, id: StagingId, now: Staged) -> Bool {
  state.staging.row(id) is some(was)
    and now.version > was.version
    and now.live_id == was.live_id
    and every target: StagingId {
      if content.has_link(now.fields, target) { state.staging.row(target) is not none }
    }
}

spec fn was_copied(before: State, after: State, step: Step) -> Bool {
  before.staging.row(step.staging_id) is some(was)
    and after.staging.row(step.staging_id) is some(now)
    and is_copied(before, step, was, now)
}

fn copy_to_staging(edit state: State, steps: Steps) {
  proved require every id, step in steps { state.are_counterparts(step.staging_id, id) }
  claim if succeeds {
    every _, step in steps { was_copied(old state, state, step) }
  }

  // An editor's unpromoted change is lost only if a publisher chose production for that field.
  claim if succeeds {
    every _, step in steps, name: FieldName {
      step.staged.get(name) == step.before.baseline.get(name)
        or step.choices.get(name) == :production
        or ((old state).staging.row(step.staging_id) is some(was)
          and state.staging.row(step.staging_id) is some(now)
          and now.fields.get(name) == was.fields.get(name))
    }
  }

  // Nothing else changes.
  claim identical(state, State { ..old state, staging: state.staging })
  claim every id: StagingId {
    identical(state.staging.row(id), (old state).staging.row(id))
      or (state.staging.row(id) is some(now)
        and steps.get(now.live_id)?.staging_id == id
        and is_valid_edit(old state, id, now))
  }

  before = copy state
  for _, step in steps {
    invariant every id, done in steps { _rest.has(id) or was_copied(before, state, done) }
    invariant every id: StagingId {
      identical(state.staging.row(id), before.staging.row(id))
        or (state.staging.row(id) is some(now)
          and steps.get(now.live_id)?.staging_id == id
          and not _rest.has(now.live_id)
          and is_valid_edit(before, id, now))
    }

    if copied(before, step) is some(record) { state.staging.put(step.staging_id, record) }
  }
}

// Each emergency edit is settled, but for an open conflict, and no other baseline moves.
spec fn is_settled_in(step: Step, record: Live) -> Bool {
  record.kind == step.before.kind
    and record.status == step.before.status
    and record.fields == step.before.fields
    and record.promoted_by == step.before.promoted_by
    and record.version
      == step.before.version + (if record.baseline == step.before.baseline { 0 } else { 1 })
    and every name: FieldName {
      if step.before.fields.get(name) != step.before.baseline.get(name) and not step.is_open(name) {
        record.baseline.get(name) == step.before.fields.get(name) and record.settled.has(name)
      } else {
        record.baseline.get(name) == step.before.baseline.get(name)
          and record.settled.has(name) == step.before.settled.has(name)
      }
    }
}

// Returns the live record as copying back leaves it, or none if there's nothing to settle.
fn settled(step: Step) -> Live? {
  claim is_settled_in(step, result else step.before)
  claim if result is some(record) { record.version > step.before.version }

  comparison = step.comparison()
  names = comparison.differing().filter(name => comparison.settles(name, step.choices))
  if names.is_empty() { return none }

  baseline = merge.mixed(
    step.before.baseline,
    step.before.fields,
    name => comparison.settles(name, step.choices),
  )
  prove baseline.get(names[0]) != step.before.baseline.get(names[0])
  Live {
    ..step.before,
    version: step.before.version + 1,
    baseline,
    settled: step.before.settled.union(Set.of(names)),
  }
}

fn settle(edit state: State, steps: Steps) {
  proved require every id, step in steps { state.production.row(id) == step.before }
  claim every id, step in steps {
    state.production.row(id) is some(now) and is_settled_in(step, now)
  }

  // Nothing else changes.
  claim identical(state, State { ..old state, production: state.production })
  claim every id: LiveId {
    identical(state.production.row(id), (old state).production.row(id))
      or (steps.get(id) is some(step)
        and state.production.row(id) is some(now)
        and now.version > step.before.version)
  }

  // Visitors see just what they did.
  claim every id: LiveId {
    (was, now) = ((old state).production.row(id), state.production.row(id))
    now?.status == was?.status and now?.kind == was?.kind and now?.fields == was?.fields
  }

  claim if succeeds {
    every id, _ in steps { state.links_hold_at(id) }
  }

  for id, step in steps {
    invariant every key, done in steps {
      _rest.has(key) or (state.production.row(key) is some(now) and is_settled_in(done, now))
    }

    invariant every key: LiveId {
      identical(state.production.row(key), (old state).production.row(key))
        or (not _rest.has(key)
          and steps.get(key) is some(done)
          and state.production.row(key) is some(now)
          and now.version > done.before.version)
    }

    if settled(step) is some(record) { state.production.put(id, record) }
  }

  production.check_links(state, steps.keys())
}

fn report(steps: Steps) -> Report {
  var made = Report {}
  for record, step in steps {
    comparison = step.comparison()
    for field in comparison.differing() {
      if comparison.settles(field, step.choices) {
        made.settled.push(Place { record, field })
      } else if comparison.change(field) is :conflict {
        made.conflicts.push(Place { record, field })
      }
    }
  }

  made
}
