// Finds which of a plan's steps count, given the choices so far, and so what applying the plan
// would write, and which conflicts it waits for.
import ./content { FieldName, LiveId }
import ./plan { Place, Step, Steps }
import ./reach

// The set has each selected record, and all that its own records may link to.
spec fn is_enough(ids: Set<LiveId>, steps: Steps) -> Bool {
  every id, step in steps {
    (ids.has(id) or not step.is_selected) and every target: LiveId {
      if ids.has(id) and step.may_link_to(target) { ids.has(target) }
    }
  }
}

// No set is enough without this record. So a circle of drafts can't vouch for itself.
pub spec fn is_needed(steps: Steps, id: LiveId) -> Bool {
  opaque

  every ids: Set<LiveId> {
    if is_enough(ids, steps) { ids.has(id) }
  }
}

// Once a selected or needed step is added, all that it may link to is needed, and nothing stops
// being needed.
pub proof fn needs_grow(earlier: Steps, later: Steps, added: LiveId, step: Step) {
  require not earlier.has(added)
  require every id: LiveId {
    identical(later.get(id), if id == added { some(step) } else { earlier.get(id) })
  }

  require step.is_selected or is_needed(earlier, added)
  claim is_needed(later, added)
  claim every id: LiveId {
    if is_needed(earlier, id) or step.may_link_to(id) { is_needed(later, id) }
  }

  prove every ids: Set<LiveId> {
    if is_enough(ids, later) { is_enough(ids, earlier) }
  }
}

// The record is needed, isn't kept down, and either isn't live or has changed in staging.
pub spec fn is_written(steps: Steps, id: LiveId) -> Bool {
  steps.get(id) is some(step)
    and is_needed(steps, id)
    and not step.is_kept_down()
    and (step.before.status is not :published or step.staged != step.before.baseline)
}

// A conflict only has to be resolved if its record could go live.
pub spec fn awaits_choice(steps: Steps, id: LiveId, field: FieldName?) -> Bool {
  steps.get(id) is some(step)
    and is_needed(steps, id)
    and not step.is_kept_down()
    and step.is_open(field)
}

// Returns the steps that count, given the choices so far. A record that was gathered for a link
// drops out if that link loses its conflict.
fn needed(steps: Steps) -> Set<LiveId> {
  claim every id: LiveId { result.has(id) == is_needed(steps, id) }

  selected = steps.filter_map((id, step) => if step.is_selected { id } else { none })
  links = Map.of_pairs(steps.map((id, step) => (id, step.needs())))
  prove every id: LiveId {
    selected.has(id) == (steps.get(id) is some(step) and step.is_selected)
  }

  prove every id: LiveId, target: LiveId {
    reach.leads(links, id, target) == (steps.get(id) is some(step) and step.may_link_to(target))
  }

  prove every ids: Set<LiveId> {
    if is_enough(ids, steps) { reach.is_closed(ids, selected, links) }
  }

  found = Set.of(reach.reachable(selected, links))
  prove is_enough(found, steps)
  found
}

// Returns the records that applying the plan changes in production.
pub fn written(steps: Steps) -> List<LiveId> {
  claim every id: LiveId { result.has(id) == is_written(steps, id) }
  claim result.all_distinct(id => id)

  wanted = needed(steps)
  steps.filter_map((id, step) => {
    is_up_to_date = step.before.is_published() and step.staged == step.before.baseline
    if wanted.has(id) and not is_up_to_date and not step.stays_down() { id } else { none }
  })
}

pub fn open_conflicts(steps: Steps) -> List<Place> {
  claim every conflict: Place {
    result.has(conflict) == awaits_choice(steps, conflict.record, conflict.field)
  }

  wanted = needed(steps)
  var open = List<Place>()
  for record, step in steps {
    invariant every conflict: Place {
      open.has(conflict)
        == (not _rest.has(conflict.record)
          and awaits_choice(steps, conflict.record, conflict.field))
    }

    if not wanted.has(record) or step.stays_down() { continue }
    if step.before.status is :taken_down and step.takedown_choice is none {
      open.push(Place { record, field: none })
    }

    open.append(step.open_fields().map(field => Place { record, field }))
  }

  open
}
