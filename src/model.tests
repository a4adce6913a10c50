// A slow, plain version of a small site, for main.tests to compare the server with. It uses none of
// the server's code. A record is its position, so nothing has to be translated.
pub const record_count = 4

pub type Cell = absent | number(Int) | link(Int)
pub type Row = [Cell; 2]

pub data Record {
  staged: Row = [:absent, :absent],
  baseline: Row = [:absent, :absent],
  live: Row = [:absent, :absent],
  is_live: Bool = false,
  was_taken_down: Bool = false,
  last_plan: Int? = none,
}

pub data Plan {
  selected: List<Int>,
  staging_wins: Bool,  // in each conflict over a field
  restores: Bool,      // each record that was taken down
  touched: List<Int> = [],
  is_stale: Bool = false,
  is_applied: Bool = false,
  is_reversed: Bool = false,
  writes: List<(Int, Record, Record)> = [],  // each record's position, and it before and after
}

pub data Site {
  records: List<Record> = List.filled(record_count, Record {}),
  plans: List<Plan> = [],
}

fn targets(row: Row) -> List<Int> {
  row.filter_map(cell => if cell is :link(to) { to } else { none })
}

fn promoted(record: Record, staging_wins: Bool) -> Row {
  var row = record.live
  for at in 0..2 {
    is_hotfixed = record.live[at] != record.baseline[at]
    if record.staged[at] != record.baseline[at] and (staging_wins or not is_hotfixed) {
      row[at] = record.staged[at]
    }
  }

  row
}

// Saves the new records, unless a live link would be broken.
fn Site.save(edit self, records: List<Record>) -> Bool {
  if records.any(
    record => record.is_live and targets(record.live).any(to => not records[to].is_live)
  ) {
    return false
  }

  for edit plan in @plans {
    if plan.touched.any(at => records[at] != @records[at]) { plan.is_stale = true }
  }

  @records = records
  true
}

// Each of these returns whether it's allowed.
pub fn Site.edit_staging(edit self, at: Int, field: Int, cell: Cell) -> Bool {
  var records = copy @records
  records[at].staged[field] = cell
  @save(records)
}

pub fn Site.hotfix(edit self, at: Int, field: Int, cell: Cell) -> Bool {
  var records = copy @records
  records[at].live[field] = cell
  records[at].is_live and @save(records)
}

pub fn Site.take_down(edit self, at: Int) -> Bool {
  var records = copy @records
  records[at].is_live = false
  records[at].was_taken_down = true
  @records[at].is_live and @save(records)
}

// Returns the selected records, and those that they lead to through records that aren't live.
fn Site.gathered(self, selected: [Int], links: fn(Record) -> List<Int>) -> List<Int> {
  var found: List<Int> = copy selected
  for _ in 0..record_count {
    for at in copy found {
      for to in links(@records[at]) {
        if not @records[to].is_live { found.push_unique(to) }
      }
    }
  }

  found.sorted()
}

pub fn Site.prepare(edit self, plan: Plan) {
  touched = @gathered(
    plan.selected,
    record => targets(promoted(record, true)) + targets(promoted(record, false)),
  )
  @plans.push(Plan { ..plan, touched })
}

pub fn Site.apply(edit self, number: Int) -> Bool {
  plan = copy @plans[number]
  if plan.is_applied or plan.is_stale { return false }

  needed = @gathered(plan.selected, record => {
    if record.was_taken_down and not plan.restores {
      []
    } else {
      targets(promoted(record, plan.staging_wins))
    }
  })

  var records = copy @records, writes = List<(Int, Record, Record)>()
  for at in needed {
    record = @records[at]
    if not plan.touched.has(at) or (record.was_taken_down and not plan.restores) { continue }
    if record.is_live and record.staged == record.baseline { continue }
    live = promoted(record, plan.staging_wins)
    records[at] = Record {
      staged: record.staged,
      baseline: record.staged,
      live,
      is_live: true,
      last_plan: number,
    }

    writes.push((at, record, records[at]))
  }

  if not @save(records) { return false }
  @plans[number] = Plan { ..plan, is_applied: true, writes }
  true
}

pub fn Site.undo(edit self, number: Int) -> Bool {
  plan = copy @plans[number]
  if not plan.is_applied or plan.is_reversed { return false }

  var records = copy @records
  for (at, before, after) in plan.writes {
    now = @records[at]
    if now.last_plan != number { return false }

    var live = now.live
    for field in 0..2 {
      if now.live[field] == after.live[field] {
        live[field] = before.live[field]
      } else if now.is_live {
        if not before.is_live { return false }
        if before.live[field] != after.live[field] and before.live[field] != now.live[field] {
          return false
        }
      }
    }

    status = if now.is_live { before } else { now }
    records[at] = Record {
      ..status,
      staged: now.staged,
      baseline: before.baseline,
      live,
      last_plan: before.last_plan,
    }
  }

  if not @save(records) { return false }
  @plans[number].is_reversed = true
  true
}
