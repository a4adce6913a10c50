// The stored data, and the rules that every change to it has to follow.
import server/saved_state { Tx }
import server/store
import ./content { Fields, Kind, LiveId, StagingId }
import ./live { Live }
import ./plan { Plan, Progress, Step, Steps }
import ./roles { Role }

// A record in staging. Its version goes up with each change.
//
// Its live id is reserved when it's made. So a link can be translated before its target is live,
// which is all that a circle needs, and two plans can't publish one record under two ids.
pub data Staged { version: Int = 1, live_id: LiveId, kind: Kind, fields: Fields<StagingId> }

pub data StagedIndexes { live_id: store.Index<LiveId>, links_to: store.Index<StagingId> }

pub StagedIndexes is store.Indexes<StagingId, Staged> {
  fn add_keys(edit self, _id: StagingId, record: Staged) {
    claim every key: LiveId {
      @live_id.has(key) == ((old @live_id).has(key) or key == record.live_id)
    }

    @live_id.add_unique(record.live_id)
    for target in content.links_in(record.fields) { @links_to.add(target) }
  }
}

pub data LiveIndexes { links_to: store.Index<LiveId> }

pub LiveIndexes is store.Indexes<LiveId, Live> {
  fn add_keys(edit self, _id: LiveId, record: Live) {
    claim every key: LiveId {
      @links_to.has(key)
        == ((old @links_to).has(key)
          or (record.status is :published and content.has_link(record.fields, key)))
    }

    if not record.is_published() { return }
    targets = content.links_in(record.fields)
    for at, target in targets {
      invariant every key: LiveId {
        @links_to.has(key) == ((old @links_to).has(key) or targets[..at].has(key))
      }

      @links_to.add(target)
    }
  }
}

pub type State {
  pub staging: store.Table<StagingId, Staged, store.InMemory, StagedIndexes> = store.Table(),
  pub production: store.Table<LiveId, Live, store.InMemory, LiveIndexes> = store.Table(),
  pub plans: store.Table<Text, Plan> = store.Table(),

  // By plan and record. Each step has copies of its record and is kept for good, so these would
  // outgrow any memory.
  pub steps: store.Table<(Text, LiveId), Step, store.OnDisk> = store.Table(),
}

pub State is store.Tables

pub const database = saved_state.Database<State>.new()

pub spec fn State.has_live(self, id: LiveId) -> Bool {
  @production.row(id) is some(record) and record.status is :published
}

pub spec fn State.has_live_link(self, source: LiveId, target: LiveId) -> Bool {
  @production.row(source) is some(record)
    and record.status is :published
    and content.has_link(record.fields, target)
}

// No broken link in production leads from this record, or to it.
pub spec fn State.links_hold_at(self, id: LiveId) -> Bool {
  every other: LiveId {
    (@has_live(other) or not @has_live_link(id, other))
      and (@has_live(id) or not @has_live_link(other, id))
  }
}

pub spec fn State.has_no_broken_live_link(self) -> Bool {
  every source: LiveId, target: LiveId {
    if @has_live_link(source, target) { @has_live(target) }
  }
}

pub fn State.is_live(self, id: LiveId) -> Bool {
  claim result == @has_live(id)

  @production.read(id, record => record.is_published()) == true
}

pub fn State.staging_id_of(self, id: LiveId) -> StagingId? {
  claim every other: StagingId { (result == other) == @are_counterparts(other, id) }

  // This is called for each link, and `find` would copy the whole record.
  ids = @staging.all_with_key(it => it.live_id, id).keys()
  if ids.size > 1 { panic("two staging records share a live id") }
  ids.first()
}

// Returns the staging id of a record that's live, whose copy can't be deleted.
pub fn State.copy_of(self, id: LiveId) -> StagingId {
  claim every other: StagingId { (result == other) == @are_counterparts(other, id) }

  @staging_id_of(id) else panic("a live record has no copy in staging")
}

pub spec fn State.are_counterparts(self, staging_id: StagingId, live_id: LiveId) -> Bool {
  @staging.row(staging_id)?.live_id == live_id
}

// The store's unique index refuses any change that would make this false.
pub spec fn State.has_unique_live_ids(self) -> Bool {
  every one: StagingId, other: StagingId {
    if @staging.row(one) is some(record) and @are_counterparts(other, record.live_id) {
      one == other
    }
  }
}

pub fn State.with_live_ids(self, fields: Fields<StagingId>) -> Fields<LiveId> {
  claim content.is_translation(fields, result, (source, made) => @are_counterparts(source, made))

  content.translated(fields, target => {
    @staging.read(target, linked => linked.live_id) else panic("a link in staging is broken")
  })
}

pub fn State.with_staging_ids(self, fields: Fields<LiveId>) -> Fields<StagingId> {
  claim content.is_translation(fields, result, (source, made) => @are_counterparts(made, source))

  content.translated(fields, target => @copy_of(target))
}

pub fn State.steps_of(self, plan_id: Str) -> Steps {
  claim every id: LiveId { identical(result.get(id), @steps.row((plan_id, id))) }

  rows = @steps.all().under(plan_id).to_list()
  prove every row in rows {
    row.0.0 == plan_id and identical(@steps.row(row.0), some(row.1))
  }

  prove every id: LiveId {
    if @steps.row((plan_id, id)) is not none {
      any row in rows { row.0.1 == id }
    }
  }

  Map.of_pairs(rows.map(((key, step)) => (key.1, step)))
}

pub State is saved_state.Stored {
  keeps_members = true

  fn rules(before: State, after: State, edit tx: Tx) {
    // A new table won't compile until it's listed here.
    State { staging: _, production: _, plans: _, steps: _ } = after

    kept_staging_links = tx.keeps_rule(
      "a link in staging leads to a record in staging",
      staging_links_hold(before, after),
    )
    proved require kept_staging_links

    kept_staging_versions = tx.keeps_rule(
      "a staging record's version rises, and it stays with its live record",
      staging_versions_rise(before, after),
    )
    proved require kept_staging_versions

    // A proof doesn't know the role from a route's type of caller, so this is only guarded.
    by_publisher =
      after.production.all_changes(before.production, (_, _, _) => tx.role >= Role.publisher.level)
    tx.guard_rule("only a publisher changes production", by_publisher)

    kept_live_links = tx.keeps_rule(
      "a link in a live record leads to a live record",
      live_links_hold(before, after),
    )
    proved require kept_live_links

    kept_live_versions = tx.keeps_rule(
      "each change in production raises the record's version",
      live_versions_rise(before, after),
    )
    proved require kept_live_versions

    kept_order = tx.keeps_rule(
      "a plan is applied and reversed at most once, and is then kept",
      plans_move_in_order(before, after),
    )
    proved require kept_order

    kept_steps = tx.keeps_rule(
      "a plan's steps don't change once it's applied",
      applied_steps_are_fixed(before, after),
    )
    proved require kept_steps

    kept_together =
      tx.keeps_rule("a discarded plan leaves no steps behind", steps_go_with_plans(before, after))
    proved require kept_together

    tx.guard_rule("only the choices in a plan's step change", only_choices_change(before, after))
    tx.guard_rule(
      "only a publisher resolves, applies or reverses a plan",
      tx.role >= Role.publisher.level or decides_nothing(before, after),
    )
    tx.guard_rule(
      "a record is promoted only by a plan that compared it as it is",
      promotions_follow_plans(before, after),
    )
  }
}

fn staging_links_hold(before: State, after: State) -> Bool {
  after.staging.all_changes(before.staging, (id, _, row) => {
    record = row else return after.staging.count_by(it => it.links_to, id) == 0
    content.links_in(record.fields).all(target => after.staging.has(target))
  })
}

fn staging_versions_rise(before: State, after: State) -> Bool {
  after.staging.all_changes(before.staging, (_, was, now) => match (was, now) {
    (some(earlier), some(later)) =>
      later.version > earlier.version and later.live_id == earlier.live_id
    (some(earlier), none) => not after.is_live(earlier.live_id)
    (none, _) => true
  })
}

fn live_links_hold(before: State, after: State) -> Bool {
  after.production.all_changes(before.production, (id, _, row) => {
    if row is some(record) and record.is_published() {
      content.links_in(record.fields).all(target => after.is_live(target))
    } else {
      not after.is_linked_to(id)
    }
  })
}

fn State.is_linked_to(self, id: LiveId) -> Bool {
  claim result == any source: LiveId { @has_live_link(source, id) }

  @production.count_by(it => it.links_to, id) > 0
}

fn live_versions_rise(before: State, after: State) -> Bool {
  after.production.all_changes(before.production, (_, was, now) => {
    now is some(later) and later.version > (was?.version else 0)
  })
}

fn plans_move_in_order(before: State, after: State) -> Bool {
  after.plans.all_changes(before.plans, (_, was, now) => match (was?.progress, now?.progress) {
    (none, some(:prepared)) | (some(:prepared), none) | (some(:prepared), some(:prepared)) => true
    (some(:prepared), some(:applied(_))) | (some(:applied(_)), some(:reversed(_, _))) => true
    else => false
  })
}

fn applied_steps_are_fixed(before: State, after: State) -> Bool {
  after.steps.all_changes(before.steps, ((id, _), _, _) => {
    before.plans.get(id)?.progress is none | some(:prepared)
  })
}

fn only_choices_change(before: State, after: State) -> Bool {
  after.steps.all_changes(before.steps, (_, was, now) => {
    (some(earlier), some(later)) = (was, now) else return true
    later == Step { ..earlier, choices: later.choices, takedown_choice: later.takedown_choice }
  })
}

// The change may prepare or discard a plan, but makes no choice, and edits no plan.
fn decides_nothing(before: State, after: State) -> Bool {
  after.plans.all_changes(before.plans, (_, was, now) => was is none or now is none)
    and after.steps.all_changes(before.steps, (_, was, now) => {
      step = now else return true
      was is none and step.choices.is_empty() and step.takedown_choice is none
    })
}

// An emergency edit is known only by differing from its baseline. So a route that moved a baseline
// would let the next plan overwrite the edit, and nobody would be asked.
fn promotions_follow_plans(before: State, after: State) -> Bool {
  after.production.all_changes(before.production, (id, was, now) => {
    later = now else return true
    if later.promoted_by is some(plan_id) and before.progress_of(plan_id) is some(:prepared) {
      compared = after.steps.read(
        (plan_id, id),
        step => step.before == (was else live.never_published(later.kind)),
      )
      return compared == true and after.progress_of(plan_id) is some(:applied(_))
    }

    // A record that's made in production has a new id, which no draft has reserved.
    earlier = was else return later.baseline == later.fields and before.staging_id_of(id) is none
    if earlier.promoted_by is some(plan_id)
        and after.progress_of(plan_id) is some(:reversed(_, _)) {
      return true
    }

    (later.baseline == earlier.baseline or only_settles(earlier, later))
      and later.promoted_by == earlier.promoted_by
      and (earlier.is_published() or not later.is_published())
  })
}

// Visitors see the same record, and each baseline that moved was settled at the live value.
fn only_settles(earlier: Live, later: Live) -> Bool {
  names = earlier.baseline.keys() + later.baseline.keys()
  earlier.is_published()
    and later.is_published()
    and later.kind == earlier.kind
    and later.fields == earlier.fields
    and names.all(name => {
      later.baseline.get(name) == earlier.baseline.get(name)
        or (later.baseline.get(name) == later.fields.get(name) and later.settled.has(name))
    })
}

fn State.progress_of(self, plan_id: Str) -> Progress? {
  @plans.read(plan_id, header => header.progress)
}

fn steps_go_with_plans(before: State, after: State) -> Bool {
  after.plans.all_changes(
    before.plans,
    (id, _, now) => now is not none or after.steps.count_under(id) == 0,
  )
}
