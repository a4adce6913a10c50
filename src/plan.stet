// A plan and its steps, with a publisher's choices, and what each step would make of its record. A
// step keeps its own copy of all that it compared, so nothing here reads the stored records.
// scope.stet finds the steps that count, and undoing.stet takes one back.
//
// A reversal works out again what its plan wrote. So a release that changes how steps are merged
// has to keep the old way for plans that are already applied.
import json { Json }
import ./content { FieldName, Fields, LiveId, StagingId, Value }
import ./live { Live }
import ./merge { Choices, Comparison, Side }

// Who did something, and when.
pub data Stamp { member_id: Text, name: Text, at: Moment }
pub Stamp is Json

// Each case has the stamps of all that has been done to the plan since it was prepared.
pub type Progress = prepared | applied(Stamp) | reversed(applied: Stamp, reversed: Stamp)

// The version goes up when a choice changes, so a publisher can be sure to apply what they saw.
pub data Plan { version: Int = 1, prepared: Stamp, progress: Progress = :prepared }

// A plan has one step for each record. A copy-back compares records as steps too, but saves none.
pub data Step {
  is_selected: Bool,  // Otherwise it was gathered, because it wasn't live and another links to it.
  staging_id: StagingId,
  staged_version: Int,
  staged: Fields<LiveId>,
  before: Live,
  choices: Choices = Map(),
  takedown_choice: Side? = none,  // `staging` brings a record that was taken down back.
}

pub type Steps = Map<LiveId, Step>

pub fn Step.comparison(self) -> Comparison {
  from self

  Comparison { baseline: @before.baseline, staged: @staged, live: @before.fields }
}

pub fn Step.size(self) -> Int {
  content.size_of(@staged) + content.size_of(@before.fields) + content.size_of(@before.baseline)
}

// The value that a field has in production once the step is applied.
pub spec fn Step.outcome(self, name: FieldName) -> Value<LiveId>? {
  (baseline, staged, live) =
    (@before.baseline.get(name), @staged.get(name), @before.fields.get(name))
  if staged != baseline and (live == baseline or @choices.get(name) == :staging) {
    staged
  } else {
    live
  }
}

pub fn Step.merged(self) -> Fields<LiveId> {
  claim every name: FieldName { result.get(name) == @outcome(name) }

  @comparison().merged(@choices)
}

pub fn Step.stays_down(self) -> Bool {
  @before.status is :taken_down and @takedown_choice == :production
}

// A publisher has chosen not to bring the record back.
pub spec fn Step.is_kept_down(self) -> Bool {
  @before.status is :taken_down and @takedown_choice is some(:production)
}

// With no field, the conflict is that the record was taken down.
pub spec fn Step.has_conflict(self, field: FieldName?) -> Bool {
  name = field else return @before.status is :taken_down
  (baseline, staged, live) =
    (@before.baseline.get(name), @staged.get(name), @before.fields.get(name))
  staged != baseline and live != baseline and staged != live
}

pub spec fn Step.choice(self, field: FieldName?) -> Side? {
  if field is some(name) { @choices.get(name) } else { @takedown_choice }
}

pub spec fn Step.is_open(self, field: FieldName?) -> Bool {
  @has_conflict(field) and @choice(field) is none
}

// The record will link to the target, or would if staging won a conflict that's still open.
pub spec fn Step.may_link_to(self, target: LiveId) -> Bool {
  opaque

  not @is_kept_down() and any name: FieldName {
    (@outcome(name) is some(value) and value.links_to(target))
      or (@is_open(name) and @staged.get(name) is some(value) and value.links_to(target))
  }
}

pub fn Step.open_fields(self) -> List<FieldName> {
  claim every name: FieldName { result.has(name) == @is_open(name) }

  @comparison().conflicts().filter(name => not @choices.has(name))
}

// Returns what the record may link to once it's promoted, whichever way its open conflicts go. That
// leaves out a link which staging still has, if an emergency edit has replaced it.
pub fn Step.needs(self) -> List<LiveId> {
  claim every target: LiveId { result.has(target) == @may_link_to(target) }

  if @stays_down() { return [] }

  var targets = content.links_in(@merged())
  open = @open_fields()
  for at, name in open {
    invariant every target: LiveId {
      targets.has(target)
        == (content.has_link(@merged(), target) or any done in 0..at {
          @staged.get(open[done]) is some(value) and value.links_to(target)
        })
    }

    if @staged.get(name) is some(value) { targets.append(value.links()) }
  }

  targets
}

// The record is live with the step's outcome, and staging's values are its new baseline.
pub spec fn Step.is_applied_in(self, record: Live, plan_id: Str) -> Bool {
  record.status is :published
    and record.version > @before.version
    and record.kind == @before.kind
    and record.baseline == @staged
    and record.promoted_by == plan_id
    and every name: FieldName { record.fields.get(name) == @outcome(name) }
}

// Returns the record as this step leaves it.
pub fn Step.after(self, plan_id: Str) -> Live {
  claim @is_applied_in(result, plan_id)

  // A plan settles nothing.
  claim every name: FieldName {
    result.settled.has(name)
      == (@before.settled.has(name) and @staged.get(name) == @before.baseline.get(name))
  }

  // A value that differs from its baseline is an emergency edit. It's lost only if staging has
  // changed the field too, and a publisher chose that. Every other field gets staging's value.
  claim every name: FieldName {
    if @before.fields.get(name) != @before.baseline.get(name) {
      result.fields.get(name) == @before.fields.get(name)
        or (@choices.get(name) == :staging and @staged.get(name) != @before.baseline.get(name))
    } else {
      result.fields.get(name) == @staged.get(name)
    }
  }

  Live {
    ..@before,
    version: @before.version + 1,
    status: :published,
    fields: @merged(),
    baseline: @staged,
    promoted_by: plan_id,
    settled: @before.settled.filter(name => @staged.get(name) == @before.baseline.get(name)),
  }
}

// A field of a record. With no field, it stands for the record's having been taken down.
pub data Place { record: LiveId, field: FieldName? }
pub Place is Json

pub data Resolution { record: LiveId, field: FieldName?, choice: Side }

// Only a place's last choice counts, so repeating one doesn't compare a long list again.
pub fn last_choices(resolutions: [Resolution]) -> Map<Place, Side> {
  Map.of(resolutions, made => (Place { record: made.record, field: made.field }, made.choice))
}

// Returns false if the step has no such conflict. A later choice replaces an earlier one.
pub fn Step.choose(edit self, field: FieldName?, side: Side) -> Bool {
  claim result == (old self).has_conflict(field)
  claim every other: FieldName? {
    @choice(other) == if result and other == field { some(side) } else { (old self).choice(other) }
  }

  claim identical(self, Step { ..old self, choices: @choices, takedown_choice: @takedown_choice })

  if field is some(name) {
    if @comparison().change(name) is not :conflict { return false }
    @choices[name] = side
  } else {
    if @before.status is not :taken_down { return false }
    @takedown_choice = side
  }

  true
}

// The step is as it was, but for the choices that are given.
spec fn has_choices(was: Step?, now: Step?, given: fn(FieldName) -> Side?) -> Bool {
  earlier = was else return now is none
  now is some(later)
    and identical(later, Step {
      ..earlier,
      choices: later.choices,
      takedown_choice: later.takedown_choice,
    })
    and every name: FieldName {
      later.choice(name) == (given(name) else earlier.choice(name))
    }
}

// Makes each choice, and returns the records of those that fit no conflict.
pub fn choose_all(edit steps: Steps, choices: Map<Place, Side>) -> List<LiveId> {
  claim if result.is_empty() {
    every id: LiveId {
      has_choices((old steps).get(id), steps.get(id), name => choices.get(Place {
        record: id,
        field: name,
      }))
    }
  }

  var misfits = List<LiveId>()
  for Place { record, field }, side in choices {
    invariant if misfits.is_empty() {
      every id: LiveId {
        has_choices((old steps).get(id), steps.get(id), name => {
          place = Place { record: id, field: name }
          if _rest.has(place) { none } else { choices.get(place) }
        })
      }
    }

    if not (steps.has(record) and steps[record].choose(field, side)) { misfits.push(record) }
  }

  misfits
}
