// A slow, plain version of a small site, for histories.tests to compare the server with. It uses
// none of the server's code. A record is its position, so nothing has to be translated.
import json { Json }

pub const field_names: List<Text> = ["a", "b"]

pub data Link { link: Int, label: Text? = none }

pub type Entry = text(Text) | link(Link)
pub Entry is Json { tag = :untagged }

pub type Cell = text(Text) | number(Int) | flag(Bool) | link(Link) | list(List<Entry>)
pub Cell is Json { tag = :untagged }

pub type Row = Map<Text, Cell>

pub data Staging { fields: Row, version: Int = 1, is_deleted: Bool = false }

pub data Production {
  fields: Row = Map(),
  version: Int = 0,
  baseline: Row = Map(),
  is_live: Bool = false,
  was_taken_down: Bool = false,
  last_plan: Int? = none,
  settled: Set<Text> = Set(),  // the fields whose baselines came from copying back
}

pub data Record {
  kind: Text,
  staging: Staging,
  production: Production = Production {},
  takedowns: Int = 0,
  hotfixes: List<Text> = [],  // the field of each emergency edit so far
}

// With no field, the conflict is that the record was taken down.
pub data Conflict is Json { record: Int, field: Text? }

pub type Side = staging | production
pub Side is Json

pub data Choice { conflict: Conflict, side: Side }

pub data Plan {
  selected: List<Int>,
  seen: List<Record>,  // the site as it was when the plan was prepared
  choices: Map<Conflict, Side> = Map(),
  version: Int = 1,
  status: Text = "prepared",
  writes: List<(Int, Production)> = [],  // each record's position, and what the plan left there
}

pub data Report is Json { settled: List<Conflict>, conflicts: List<Conflict> }

pub data Site {
  records: List<Record> = [],
  plans: List<Plan> = [],
  report: Report? = none,  // the reply to the latest copy-back
}

pub data Seen { at: Int, live_version: Int, staging_version: Int }

pub type Move =
  | add_draft(kind: Text, fields: Row)
  | edit_draft(at: Int, name: Text, cell: Cell?)
  | delete_draft(Int)
  | add_live(kind: Text, fields: Row)
  | hotfix(at: Int, name: Text, cell: Cell?)
  | take_down(Int)
  | prepare(List<Int>)
  | refresh(Int)
  | resolve(number: Int, choices: List<Choice>)
  | discard(Int)
  | apply(Int)
  | undo(Int)
  | copy_back(named: List<Seen>, choices: List<Choice>)

// A refusal's code, and the records that it names in each environment.
pub data Refusal { code: Text, staged: List<Int> = [], live: List<Int> = [] }

fn refuse_if(condition: Bool, code: Str) {
  if condition { fail Refusal { code } }
}

fn refuse_any(code: Str, staged: List<Int> = [], live: List<Int> = []) {
  if staged.size + live.size > 0 { fail Refusal { code, staged, live } }
}

fn targets(row: Row) -> List<Int> {
  row.values().flat_map(cell => match cell {
    :link(to) => [to.link]
    :list(entries) => entries.filter_map(entry => if entry is :link(to) { to.link } else { none })
    else => List<Int>()
  })
}

fn with_cell(row: Row, name: Str, cell: Cell?) -> Row {
  var changed = row.filter((other, _) => other != name)
  if cell is some(value) { changed[name] = value }
  changed
}

pub fn Site.positions(self, is_wanted: fn(Int, Record) -> Bool) -> List<Int> {
  List.filled_by(@records.size, at => at).filter(at => is_wanted(at, @records[at]))
}

// Returns the refusal, if there is one. The site is then as it was.
pub fn Site.make(edit self, move: Move) -> Refusal? {
  var changed = copy self
  changed.change(move) catch refusal { return refusal }
  changed.check_links(self) catch refusal { return refusal }
  self = changed
  none
}

fn Site.change(edit self, move: Move) {
  match move {
    :add_draft(kind, fields) => @records.push(Record { kind, staging: Staging { fields } })
    :edit_draft(at, name, cell) => {
      edit draft = @records[at].staging
      refuse_if(draft.is_deleted, "not_found")
      if draft.fields.get(name) != cell { draft.version += 1 }
      draft.fields = with_cell(draft.fields, name, cell)
    }
    :delete_draft(at) => {
      refuse_if(@records[at].staging.is_deleted, "not_found")
      refuse_if(@records[at].production.is_live, "live")
      @records[at].staging.is_deleted = true
    }
    :add_live(kind, fields) => {
      production = Production { fields, version: 1, baseline: fields, is_live: true }
      @records.push(Record { kind, staging: Staging { fields }, production })
    }
    :hotfix(at, name, cell) => {
      edit record = @records[at].production
      refuse_if(not record.is_live, "not_found")
      if record.fields.get(name) == cell { return }
      record.version += 1
      record.fields = with_cell(record.fields, name, cell)
      @records[at].hotfixes.push(name)
    }
    :take_down(at) => {
      edit record = @records[at].production
      refuse_if(not record.is_live, "not_found")
      record = Production {
        ..record,
        version: record.version + 1,
        is_live: false,
        was_taken_down: true,
      }

      @records[at].takedowns += 1
    }
    :prepare(selected) => {
      refuse_any("no_such_record", staged: selected.filter(at => @records[at].staging.is_deleted))
      @plans.push(Plan { selected, seen: @records })
    }
    :refresh(number) => @refresh(number)
    :resolve(number, choices) => @plans[number].resolve(choices)
    :discard(number) => {
      @plans[number].check_is_waiting()
      @plans[number].status = "discarded"
    }
    :apply(number) => @apply(number)
    :undo(number) => @undo(number)
    :copy_back(named, choices) => @copy_back(named, choices)
  }
}

// Returns each broken link's source and target.
fn Site.broken_links(self, fields_of: fn(Record) -> Row?) -> List<(Int, Int)> {
  var broken = List<(Int, Int)>()
  for source, record in @records {
    for to in targets(fields_of(record) else continue) {
      if fields_of(@records[to]) is none { broken.push((source, to)) }
    }
  }

  broken
}

// Removing a target names those that link to it, and linking to what isn't there names the target.
fn Site.check_links(self, before: Site) {
  live =
    @broken_links(record => if record.production.is_live { record.production.fields } else { none })
  refuse_any(
    "linked_to",
    live: live.filter(((_, to)) => before.records[to].production.is_live).map(link => link.0),
  )
  refuse_any("broken_link", live: live.map(link => link.1))

  staged =
    @broken_links(record => if record.staging.is_deleted { none } else { record.staging.fields })
  refuse_any(
    "linked_to",
    staged: staged
      .filter(((_, to)) => not before.records[to].staging.is_deleted)
      .map(link => link.0),
  )
  refuse_any("broken_link", staged: staged.map(link => link.1))
}

fn Record.change(self, name: Str) -> Text {
  (baseline, staged, live) =
    (@production.baseline.get(name), @staging.fields.get(name), @production.fields.get(name))
  if staged == live {
    return if staged == baseline { "unchanged" } else { "same_in_both" }
  }

  if live == baseline { return "staging_only" }
  if staged == baseline { "production_only" } else { "conflict" }
}

// Returns the record's live fields after the plan, if its open conflicts all go to one side.
fn Plan.promoted(self, at: Int, open_side: Side) -> Row {
  record = @seen[at]
  var row = copy record.production.fields
  for name in field_names {
    side = @choices.get(Conflict { record: at, field: name }) else open_side
    if record.change(name) == "staging_only"
        or (record.change(name) == "conflict" and side is :staging) {
      row = with_cell(row, name, record.staging.fields.get(name))
    }
  }

  row
}

fn Plan.keeps_down(self, at: Int) -> Bool {
  @choices.get(Conflict { record: at, field: none }) == :production
}

// Returns the selected records, and those that they may lead to through drafts that aren't live.
fn Plan.needed(self) -> List<Int> {
  var found = Set.of(@selected).keys()
  for _ in @seen {
    for at in found.filter(each => not @keeps_down(each)) {
      for to in targets(@promoted(at, :staging)) + targets(@promoted(at, :production)) {
        if not @seen[to].production.is_live and not @seen[to].staging.is_deleted {
          found.push_unique(to)
        }
      }
    }
  }

  found.filter(at => not @keeps_down(at)).sorted()
}

pub fn Plan.touched(self) -> List<Int> { Plan { ..self, choices: Map() }.needed() }

pub fn Plan.conflicts(self) -> List<Conflict> {
  var found = List<Conflict>()
  for record in @touched() {
    if @seen[record].production.was_taken_down { found.push(Conflict { record, field: none }) }
    for field in field_names {
      if @seen[record].change(field) == "conflict" { found.push(Conflict { record, field }) }
    }
  }

  found
}

pub fn Plan.open_conflicts(self) -> List<Conflict> {
  needed = @needed()
  @conflicts().filter(conflict => needed.has(conflict.record) and not @choices.has(conflict))
}

fn Plan.check_is_waiting(self) {
  refuse_if(@status == "discarded", "not_found")
  refuse_if(@status != "prepared", "already_applied")
}

fn Plan.resolve(edit self, choices: [Choice]) {
  @check_is_waiting()
  (conflicts, earlier) = (@conflicts(), copy @choices)
  refuse_any(
    "no_such_conflict",
    live: choices
      .filter(choice => not conflicts.has(choice.conflict))
      .map(choice => choice.conflict.record),
  )
  for Choice { conflict, side } in choices { @choices[conflict] = side }
  if @choices != earlier { @version += 1 }
}

// Returns what has changed in the place of this conflict since the plan was prepared.
pub fn Site.news(self, plan: Plan, conflict: Conflict) -> List<Text> {
  (was, now) = (plan.seen[conflict.record], @records[conflict.record])
  name = conflict.field else return if was.takedowns == now.takedowns { [] } else { ["production"] }
  (shown, current) = (was.shown(name, none), now.shown(name, none))
  var changed = List<Text>()
  if shown.baseline != current.baseline { changed.push("baseline") }
  if shown.staging != current.staging { changed.push("staging") }
  if shown.production != current.production { changed.push("production") }
  changed
}

fn Site.refresh(edit self, number: Int) {
  earlier = copy @plans[number]
  earlier.check_is_waiting()
  @change(:prepare(earlier.selected))

  latest = @plans.size - 1
  conflicts = @plans[latest].conflicts()
  @plans[latest].choices = earlier.choices.filter((conflict, side) => {
    (news, loser) =
      (@news(earlier, conflict), if side is :staging { "production" } else { "staging" })
    conflicts.has(conflict) and not news.has("baseline") and not news.has(loser)
  })
}

// What a publisher is shown of one of a plan's records.
pub data Shown is Json {
  staging_id: Int,
  live_id: Int,
  kind: Text,
  selected: Bool,
  action: Text,
  takedown_choice: Side?,
  fields: List<ShownField>,
}

pub data ShownField {
  name: Text,
  change: Text,
  baseline: Cell?,
  staging: Cell?,
  production: Cell?,
  choice: Side?,
}

fn Record.shown(self, name: Str, choice: Side?) -> ShownField {
  ShownField {
    name,
    change: @change(name),
    baseline: @production.baseline.get(name),
    staging: @staging.fields.get(name),
    production: @production.fields.get(name),
    choice,
  }
}

fn Plan.action(self, at: Int) -> Text {
  production = @seen[at].production
  if production.is_live {
    return if @promoted(at, :production) == production.fields { "unchanged" } else { "update" }
  }

  if not @needed().has(at) {
    "skip"
  } else if production.was_taken_down {
    "restore"
  } else {
    "create"
  }
}

pub fn Plan.shown(self) -> List<Shown> {
  @touched().map(at => {
    record = @seen[at]
    fields = field_names.map(name => record.shown(name, @choices.get(Conflict {
      record: at,
      field: name,
    })))

    Shown {
      staging_id: at,
      live_id: at,
      kind: record.kind,
      selected: @selected.has(at),
      action: @action(at),
      takedown_choice: @choices.get(Conflict { record: at, field: none }),
      // A field that both sides have removed has nothing to show.
      fields: fields.filter(
        field => field.change != "unchanged"
          and (field.staging is not none or field.production is not none)
      ),
    }
  })
}

// Returns the plan's records that have changed in staging, and those that have in production.
pub fn Site.stale(self, plan: Plan) -> (List<Int>, List<Int>) {
  (
    plan.touched().filter(at => @records[at].staging != plan.seen[at].staging),
    plan.touched().filter(at => @records[at].production != plan.seen[at].production),
  )
}

fn Site.apply(edit self, number: Int) {
  plan = copy @plans[number]
  plan.check_is_waiting()
  (staged, live) = @stale(plan)
  refuse_any("stale", staged, live)
  refuse_any("unresolved", live: plan.open_conflicts().map(conflict => conflict.record))

  @plans[number].status = "applied"
  for at in plan.needed() {
    Record { staging, production, .. } = copy @records[at]
    if production.is_live and staging.fields == production.baseline { continue }
    @records[at].production = Production {
      fields: plan.promoted(at, :production),
      version: production.version + 1,
      baseline: staging.fields,
      is_live: true,
      last_plan: number,
      settled: production.settled.filter(
        name => staging.fields.get(name) == production.baseline.get(name)
      ),
    }

    @plans[number].writes.push((at, @records[at].production))
  }
}

// The field has had an emergency edit since the plan, and that isn't settled.
pub fn Site.has_edit_since(self, plan: Plan, at: Int, name: Text) -> Bool {
  Record { production, hotfixes, .. } = @records[at]
  hotfixes[plan.seen[at].hotfixes.size..].has(name)
    and production.fields.get(name) != production.baseline.get(name)
}

fn Site.undo(edit self, number: Int) {
  plan = copy @plans[number]
  refuse_if(plan.status == "discarded", "not_found")
  refuse_if(plan.status == "prepared", "not_applied")
  refuse_if(plan.status == "reversed", "already_reversed")
  refuse_any(
    "superseded",
    live: plan.writes
      .map(write => write.0)
      .filter(at => @records[at].production.last_plan != number),
  )

  var edited = List<Int>()
  for (at, after) in plan.writes {
    (before, now) = (plan.seen[at].production, copy @records[at].production)
    var fields = copy now.fields, baseline = copy now.baseline, settled = copy now.settled
    for name in field_names {
      (was, wrote, has) = (before.fields.get(name), after.fields.get(name), now.fields.get(name))
      is_creation = not before.is_live and not before.was_taken_down
      if has == wrote and @has_edit_since(plan, at, name) and (was != has or is_creation) {
        if now.is_live { edited.push(at) }
      } else if has == wrote {
        fields = with_cell(fields, name, was)
        if was == has and settled.has(name) and baseline.get(name) == has { continue }
        if after.baseline.get(name) != before.baseline.get(name) {
          baseline = with_cell(baseline, name, before.baseline.get(name))
          settled.retain(other => other != name)
          if before.settled.has(name) { settled.add(name) }
        }
      } else if now.is_live and (not before.is_live or (was != wrote and was != has)) {
        edited.push(at)
      }
    }

    status = if now.is_live { before } else { now }
    @records[at].production = Production {
      ..status,
      fields,
      version: now.version + 1,
      baseline,
      last_plan: before.last_plan,
      settled,
    }
  }

  refuse_any("edited_since", live: edited)
  @plans[number].status = "reversed"
}

pub data Difference is Json {
  staging_id: Int,
  live_id: Int,
  kind: Text,
  status: Text,
  staging_version: Int,
  live_version: Int?,
  fields: List<ShownField>,
}

pub fn Site.differences(self, side: Side?) -> List<Difference> {
  var found = List<Difference>()
  for at, record in @records {
    Record { kind, staging, production, .. } = record
    fields =
      field_names.map(name => record.shown(name, none)).filter(field => field.change != "unchanged")
    if staging.is_deleted or (production.is_live and fields.is_empty()) { continue }

    status = if production.is_live {
      "live"
    } else if production.was_taken_down {
      "taken_down"
    } else {
      "new"
    }

    words = fields.map(field => field.change) + [Text(status)]
    if side == :staging and not words.any(word => word is "new" | "staging_only" | "conflict") {
      continue
    }

    if side == :production and words.all(word => word is "new" | "live" | "staging_only") {
      continue
    }

    found.push(Difference {
      staging_id: at,
      live_id: at,
      kind,
      status,
      staging_version: staging.version,
      live_version: if production.is_live { production.version } else { none },
      fields,
    })
  }

  found
}

pub fn Site.conflicts_in(self, named: [Seen]) -> List<Conflict> {
  named
    .flat_map(seen => field_names.map(field => Conflict { record: seen.at, field }))
    .filter(each => each.field is some(name) and @records[each.record].change(name) == "conflict")
}

fn Site.copy_back(edit self, named: [Seen], choices: [Choice]) {
  refuse_any(
    "no_such_record",
    live: named.map(seen => seen.at).filter(at => not @records[at].production.is_live),
  )
  refuse_any(
    "stale",
    named
      .filter(seen => seen.staging_version != @records[seen.at].staging.version)
      .map(seen => seen.at),
    named
      .filter(seen => seen.live_version != @records[seen.at].production.version)
      .map(seen => seen.at),
  )
  conflicts = @conflicts_in(named)
  misfits = choices.filter(choice => not conflicts.has(choice.conflict))
  refuse_any("no_such_conflict", live: misfits.map(choice => choice.conflict.record))

  var report = Report { settled: [], conflicts: [] }
  for seen in named {
    was = copy @records[seen.at]
    edit now = @records[seen.at]
    for name in field_names {
      (place, change) = (Conflict { record: seen.at, field: name }, was.change(name))
      side = choices.last_where(choice => choice.conflict == place)?.side
      if change == "unchanged" or change == "staging_only" { continue }
      if change == "conflict" and side is none {
        report.conflicts.push(place)
        continue
      }

      report.settled.push(place)
      value = was.production.fields.get(name)
      now.production.baseline = with_cell(now.production.baseline, name, value)
      now.production.settled.add(name)
      now.production.version = was.production.version + 1
      if side != :staging {
        now.staging.fields = with_cell(now.staging.fields, name, value)
      }
    }

    if now.staging.fields != was.staging.fields { now.staging.version += 1 }
  }

  @report = report
}
