// A slow, plain version of a small site, for histories.tests to compare the server with. It uses
// none of the server's code. A record is its position, so nothing has to be translated.
import json { Json }

pub const field_names: List<Text> = ["a", "b"]

pub data Link { link: Int, label: Text? = none }

pub type Entry = text(Text) | link(Link)
pub Entry is Json { tag = :untagged }

pub type Cell = text(Text) | number(Int) | flag(Bool) | link(Link) | list(List<Entry>)
pub Cell is Json { tag = :untagged }

pub type Row = Map<Text, Cell>

pub data Staging { fields: Row, version: Int = 1, is_deleted: Bool = false }

pub data Production {
  fields: Row = Map(),
  version: Int = 0,
  baseline: Row = Map(),
  is_live: Bool = false,
  was_taken_down: Bool = false,
  last_plan: Int? = none,
}

pub data Record { kind: Text, staging: Staging, production: Production = Production {} }

pub data Plan {
  selected: List<Int>,
  staging_wins: Bool,       // in each conflict over a field
  restores: Bool,           // each record that was taken down
  seen: List<Record> = [],  // the site as it was when the plan was prepared
  is_applied: Bool = false,
  is_reversed: Bool = false,
  writes: List<(Int, Production)> = [],  // each record's position, and what the plan left there
}

pub data Site { records: List<Record> = [], plans: List<Plan> = [] }

pub type Move =
  | add_draft(kind: Text, fields: Row)
  | edit_draft(at: Int, name: Text, cell: Cell?)
  | delete_draft(Int)
  | add_live(kind: Text, fields: Row)
  | hotfix(at: Int, name: Text, cell: Cell?)
  | take_down(Int)
  | prepare(Plan)
  | apply(Int)
  | undo(Int)

// A refusal's code, and the records that it names in each environment.
pub data Refusal { code: Text, staged: List<Int> = [], live: List<Int> = [] }

fn refuse_if(condition: Bool, code: Str) {
  if condition { fail Refusal { code } }
}

fn refuse_any(code: Str, staged: List<Int> = [], live: List<Int> = []) {
  if staged.size + live.size > 0 { fail Refusal { code, staged, live } }
}

fn targets(row: Row) -> List<Int> {
  row.values().flat_map(cell => match cell {
    :link(to) => [to.link]
    :list(entries) => entries.filter_map(entry => if entry is :link(to) { to.link } else { none })
    else => List<Int>()
  })
}

fn with_cell(row: Row, name: Str, cell: Cell?) -> Row {
  var changed = row.filter((other, _) => other != name)
  if cell is some(value) { changed[name] = value }
  changed
}

pub fn Site.positions(self, is_wanted: fn(Int, Record) -> Bool) -> List<Int> {
  List.filled_by(@records.size, at => at).filter(at => is_wanted(at, @records[at]))
}

// Returns the refusal, if there is one. The site is then as it was.
pub fn Site.make(edit self, move: Move) -> Refusal? {
  var changed = copy self
  changed.change(move) catch refusal { return refusal }
  changed.check_links(self) catch refusal { return refusal }
  self = changed
  none
}

fn Site.change(edit self, move: Move) {
  match move {
    :add_draft(kind, fields) => @records.push(Record { kind, staging: Staging { fields } })
    :edit_draft(at, name, cell) => {
      edit draft = @records[at].staging
      refuse_if(draft.is_deleted, "not_found")
      if draft.fields.get(name) != cell { draft.version += 1 }
      draft.fields = with_cell(draft.fields, name, cell)
    }
    :delete_draft(at) => {
      refuse_if(@records[at].staging.is_deleted, "not_found")
      refuse_if(@records[at].production.is_live, "live")
      @records[at].staging.is_deleted = true
    }
    :add_live(kind, fields) => {
      production = Production { fields, version: 1, baseline: fields, is_live: true }
      @records.push(Record { kind, staging: Staging { fields }, production })
    }
    :hotfix(at, name, cell) => {
      edit record = @records[at].production
      refuse_if(not record.is_live, "not_found")
      if record.fields.get(name) != cell { record.version += 1 }
      record.fields = with_cell(record.fields, name, cell)
    }
    :take_down(at) => {
      edit record = @records[at].production
      refuse_if(not record.is_live, "not_found")
      record = Production {
        ..record,
        version: record.version + 1,
        is_live: false,
        was_taken_down: true,
      }
    }
    :prepare(plan) => {
      refuse_any(
        "no_such_record",
        staged: plan.selected.filter(at => @records[at].staging.is_deleted),
      )
      @plans.push(Plan { ..plan, seen: @records })
    }
    :apply(number) => @apply(number)
    :undo(number) => @undo(number)
  }
}

// Returns each broken link's source and target.
fn Site.broken_links(self, fields_of: fn(Record) -> Row?) -> List<(Int, Int)> {
  var broken = List<(Int, Int)>()
  for source, record in @records {
    for to in targets(fields_of(record) else continue) {
      if fields_of(@records[to]) is none { broken.push((source, to)) }
    }
  }

  broken
}

// Removing a target names those that link to it, and linking to what isn't there names the target.
fn Site.check_links(self, before: Site) {
  live =
    @broken_links(record => if record.production.is_live { record.production.fields } else { none })
  refuse_any(
    "linked_to",
    live: live.filter(((_, to)) => before.records[to].production.is_live).map(link => link.0),
  )
  refuse_any("broken_link", live: live.map(link => link.1))

  staged =
    @broken_links(record => if record.staging.is_deleted { none } else { record.staging.fields })
  refuse_any(
    "linked_to",
    staged: staged
      .filter(((_, to)) => not before.records[to].staging.is_deleted)
      .map(link => link.0),
  )
  refuse_any("broken_link", staged: staged.map(link => link.1))
}

fn promoted(record: Record, staging_wins: Bool) -> Row {
  Record { staging, production, .. } = record
  var row = copy production.fields
  for name in field_names {
    is_hotfixed = production.fields.get(name) != production.baseline.get(name)
    if staging.fields.get(name) != production.baseline.get(name)
        and (staging_wins or not is_hotfixed) {
      row = with_cell(row, name, staging.fields.get(name))
    }
  }

  row
}

// Returns the selected records, and those that they lead to through drafts that aren't live.
fn Plan.gathered(self, links: fn(Int) -> List<Int>) -> List<Int> {
  var found = copy @selected
  for _ in @seen {
    for at in copy found {
      for to in links(at) {
        if not @seen[to].production.is_live and not @seen[to].staging.is_deleted {
          found.push_unique(to)
        }
      }
    }
  }

  found.sorted()
}

pub fn Plan.touched(self) -> List<Int> {
  @gathered(at => targets(promoted(@seen[at], true)) + targets(promoted(@seen[at], false)))
}

fn Plan.keeps_down(self, at: Int) -> Bool { @seen[at].production.was_taken_down and not @restores }

fn Plan.needed(self) -> List<Int> {
  @gathered(at => if @keeps_down(at) { [] } else { targets(promoted(@seen[at], @staging_wins)) })
    .filter(at => not @keeps_down(at))
}

// Returns the plan's records that have changed in staging, and those that have in production.
pub fn Site.stale(self, plan: Plan) -> (List<Int>, List<Int>) {
  (
    plan.touched().filter(at => @records[at].staging != plan.seen[at].staging),
    plan.touched().filter(at => @records[at].production != plan.seen[at].production),
  )
}

fn Site.apply(edit self, number: Int) {
  plan = copy @plans[number]
  refuse_if(plan.is_applied, "already_applied")
  (staged, live) = @stale(plan)
  refuse_any("stale", staged, live)

  @plans[number].is_applied = true
  for at in plan.needed() {
    Record { staging, production, .. } = copy @records[at]
    if production.is_live and staging.fields == production.baseline { continue }
    @records[at].production = Production {
      fields: promoted(@records[at], plan.staging_wins),
      version: production.version + 1,
      baseline: staging.fields,
      is_live: true,
      last_plan: number,
    }

    @plans[number].writes.push((at, @records[at].production))
  }
}

fn Site.undo(edit self, number: Int) {
  plan = copy @plans[number]
  refuse_if(not plan.is_applied, "not_applied")
  refuse_if(plan.is_reversed, "already_reversed")
  refuse_any(
    "superseded",
    live: plan.writes
      .map(write => write.0)
      .filter(at => @records[at].production.last_plan != number),
  )

  var edited = List<Int>()
  for (at, after) in plan.writes {
    (before, now) = (plan.seen[at].production, copy @records[at].production)
    var fields = copy now.fields
    for name in field_names {
      (was, wrote, has) = (before.fields.get(name), after.fields.get(name), now.fields.get(name))
      if has == wrote {
        fields = with_cell(fields, name, was)
      } else if now.is_live and (not before.is_live or (was != wrote and was != has)) {
        edited.push(at)
      }
    }

    status = if now.is_live { before } else { now }
    @records[at].production = Production {
      ..status,
      fields,
      version: now.version + 1,
      baseline: before.baseline,
      last_plan: before.last_plan,
    }
  }

  refuse_any("edited_since", live: edited)
  @plans[number].is_reversed = true
}
