// Takes the server and the model through the same random histories, and compares them at each move.
import json { Json }
import random { Rng }
import server/scenarios { Reply, TestClient, kill, start }
import ./helpers { add_member, field, path_of, plan_for, with_server }
import ./model {
  Cell, Choice, Conflict, Entry, Link, Move, Record, Refusal, Row, Seen, Shown, Side, Site,
  field_names,
}

with scenarios

const history_size = 300
const max_records = 10  // so that a position is one digit

fn pick<T: Copy>(edit rng: Rng, items: [T]) -> T { items[rng.below(items.size)] }

// Mostly returns one of the likely positions, so that most moves are allowed.
fn any_position(edit rng: Rng, site: Site, likely: [Int]) -> Int {
  if likely.is_empty() or rng.below(6) == 0 {
    rng.below(site.records.size)
  } else {
    pick(edit rng, likely)
  }
}

fn any_link(edit rng: Rng, site: Site, likely: [Int]) -> Link {
  Link {
    link: any_position(edit rng, site, likely),
    label: pick<Text?>(edit rng, [none, none, "x", "y"]),
  }
}

fn any_entry(edit rng: Rng, site: Site, likely: [Int]) -> Entry {
  if rng.below(2) == 0 { :text("x") } else { :link(any_link(edit rng, site, likely)) }
}

fn any_cell(edit rng: Rng, site: Site, likely: [Int]) -> Cell? {
  match rng.below(10) {
    0 | 1 => none
    2..=4 => Cell.number(rng.below(2))
    5 => pick<Cell>(edit rng, [:text("x"), :flag(true), :flag(false)])
    6..=8 => Cell.link(any_link(edit rng, site, likely))
    else => Cell.list(List.filled_by(rng.below(4), _ => any_entry(edit rng, site, likely)))
  }
}

fn any_row(edit rng: Rng, site: Site, likely: [Int]) -> Row {
  var row: Row = Map()
  for name in field_names {
    if any_cell(edit rng, site, likely) is some(cell) { row[name] = cell }
  }

  row
}

// Mostly chooses sides for some of these conflicts, and may choose twice for one.
fn any_choices(edit rng: Rng, site: Site, conflicts: [Conflict]) -> List<Choice> {
  List.filled_by(1 + rng.below(3), _ => {
    guess = Conflict {
      record: rng.below(site.records.size),
      field: pick<Text?>(edit rng, [none, "a"]),
    }

    conflict = if conflicts.is_empty() or rng.below(12) == 0 {
      guess
    } else {
      pick(edit rng, conflicts)
    }

    Choice { conflict, side: pick(edit rng, Side.all) }
  })
}

// Mostly names live records at their current versions.
fn any_copy_back(edit rng: Rng, site: Site, live: [Int]) -> Move {
  positions = Set.of(List.filled_by(1 + rng.below(3), _ => any_position(edit rng, site, live)))
  named = positions.keys().map(at => Seen {
    at,
    live_version: site.records[at].production.version - Int(rng.below(16) == 0),
    staging_version: site.records[at].staging.version - Int(rng.below(16) == 0),
  })

  conflicts = site.conflicts_in(named)
  has_choices = if conflicts.is_empty() { rng.below(8) == 0 } else { rng.below(4) > 0 }
  :copy_back(named, if has_choices { any_choices(edit rng, site, conflicts) } else { [] })
}

// Mostly picks a plan that's waiting with choices, or one that's gone.
fn any_refresh(edit rng: Rng, site: Site) -> Move {
  numbers = List.filled_by(site.plans.size, number => number)
  likely = numbers.filter(number => {
    plan = site.plans[number]
    plan.status == "discarded" or (plan.status == "prepared" and not plan.choices.is_empty())
  })

  :refresh(pick(edit rng, if likely.is_empty() or rng.below(6) == 0 { numbers } else { likely }))
}

// Returns a place in a live record for which a waiting plan chose staging, so that an emergency
// edit there comes after the choice.
fn any_overruled(edit rng: Rng, site: Site, live: [Int]) -> Conflict? {
  overruled = site.plans
    .filter(plan => plan.status == "prepared")
    .flat_map(plan => plan.choices.filter((_, side) => side is :staging).keys())
    .filter(conflict => live.has(conflict.record))
  if overruled.is_empty() { none } else { pick(edit rng, overruled) }
}

fn any_move(edit rng: Rng, site: Site) -> Move {
  kind = pick<Text>(edit rng, ["page", "form", "menu"])
  if site.records.size < 3 { return :add_draft(kind, Map()) }

  drafts = site.positions((_, record) => not record.staging.is_deleted)
  live = site.positions((_, record) => record.production.is_live)
  (draft, published) = (any_position(edit rng, site, drafts), any_position(edit rng, site, live))
  name = pick(edit rng, field_names)
  has_room = site.records.size < max_records and drafts.size < 5
  recent = site.plans.size - 1 - rng.below(4)
  match rng.below(54) {
    0 if has_room => :add_draft(kind, any_row(edit rng, site, drafts))
    1 if has_room => :add_live(kind, any_row(edit rng, site, live))
    2 | 3 => :delete_draft(draft)
    4..=6 => :take_down(published)
    7..=16 => :edit_draft(draft, name, any_cell(edit rng, site, drafts))
    17..=25 => :hotfix(published, name, any_cell(edit rng, site, live))
    26 if recent >= 0 => :discard(recent)
    27 if recent >= 0 =>
      :resolve(recent, any_choices(edit rng, site, site.plans[recent].conflicts()))
    28 | 29 if recent >= 0 => :apply(recent)
    30..=34 if recent >= 0 => :undo(recent)
    40..=44 => any_copy_back(edit rng, site, live)
    45..=49 if recent >= 0 => any_refresh(edit rng, site)
    50..=53 if any_overruled(edit rng, site, live) is some(Conflict { record, field: place }) => {
      edited = place else return :take_down(record)
      :hotfix(record, edited, any_cell(edit rng, site, live))
    }
    else => :prepare([draft, any_position(edit rng, site, drafts)])
  }
}

// Resolves more of the latest plan, or applies it.
fn next_for_plan(edit rng: Rng, site: Site) -> Move {
  number = site.plans.size - 1
  open = site.plans[number].open_conflicts()
  if open.is_empty() or rng.below(8) == 0 {
    :apply(number)
  } else {
    :resolve(number, any_choices(edit rng, site, open))
  }
}

// Promotes two values in turn, puts the first one back by hand, and reverses both plans.
fn any_correction(edit rng: Rng, site: Site, at: Int) -> List<Move> {
  (name, number) = (pick(edit rng, field_names), site.plans.size)
  (right, wrong) = (any_cell(edit rng, site, [at]), Cell.number(2))
  var moves: List<Move> = [
    :edit_draft(at, name, right),
    :prepare([at]),
    :apply(number),
    :edit_draft(at, name, wrong),
    :prepare([at]),
    :apply(number + 1),
    :hotfix(at, name, right),
  ]
  if rng.below(3) == 0 { moves.push(:take_down(at)) }
  moves + [Move.undo(number + 1), Move.undo(number)]
}

// Chooses a side in a conflict, changes some of its three values, and refreshes the plan.
fn any_outdated_choice(edit rng: Rng, site: Site, at: Int) -> List<Move> {
  (name, number) = (pick(edit rng, field_names), site.plans.size)
  (staged, live, other) = (Cell.number(3), Cell.number(4), Cell.number(5))
  conflict = Conflict { record: at, field: name }
  var moves: List<Move> = [
    :edit_draft(at, name, staged),
    :hotfix(at, name, live),
    :prepare([at]),
    :resolve(number, [Choice { conflict, side: pick(edit rng, Side.all) }]),
  ]

  // A plan or a copy-back moves the baseline, and then both sides go back to what they had.
  if rng.below(2) == 0 {
    moves.extend([Move.edit_draft(at, name, other), :hotfix(at, name, other)])
    if rng.below(2) == 0 {
      moves.extend([Move.prepare([at]), :apply(number + 1)])
    } else {
      Record { staging, production, .. } = site.records[at]
      seen = Seen { at, live_version: production.version + 2, staging_version: staging.version + 2 }
      moves.push(:copy_back([seen], []))
    }

    moves.extend([Move.edit_draft(at, name, staged), :hotfix(at, name, live)])
  }

  if rng.below(3) == 0 { moves.push(:edit_draft(at, name, Cell.number(6))) }
  if rng.below(3) == 0 { moves.push(:hotfix(at, name, Cell.number(7))) }
  moves + [Move.refresh(number)]
}

// Refreshes a choice for a record that's down, after another plan has brought it back for a while.
fn any_second_takedown(edit rng: Rng, site: Site, at: Int) -> List<Move> {
  (number, conflict) = (site.plans.size, Conflict { record: at, field: none })
  [
    :take_down(at),
    :prepare([at]),
    :resolve(number, [Choice { conflict, side: pick(edit rng, Side.all) }]),
    :prepare([at]),
    :resolve(number + 1, [Choice { conflict, side: :staging }]),
    :apply(number + 1),
    :take_down(at),
    :refresh(number),
  ]
}

// Mostly returns one move, and sometimes a run of them that chance would seldom put together.
fn any_moves(edit rng: Rng, site: Site) -> List<Move> {
  drafts = site.positions((_, record) => not record.staging.is_deleted)
  live = site.positions((_, record) => record.production.is_live)
  match rng.below(50) {
    0 if not drafts.is_empty() => any_correction(edit rng, site, pick(edit rng, drafts))
    1 if not live.is_empty() => any_outdated_choice(edit rng, site, pick(edit rng, live))
    2 if not live.is_empty() => any_second_takedown(edit rng, site, pick(edit rng, live))
    else => [any_move(edit rng, site)]
  }
}

// Returns each move, with the model's refusal of it, and the site that it leaves.
fn history(seed: u32) -> List<(Move, Refusal?, Site)> {
  var rng = random.new(seed), site = Site {}, moves = List<(Move, Refusal?, Site)>()
  while moves.size < history_size {
    // Most plans are seen through at once, and the others after more has happened.
    is_pressing = moves.last() is some((:prepare(_) | :refresh(_) | :resolve(_, _), none, _))
      and rng.below(6) > 0
    next: List<Move> = if is_pressing {
      [next_for_plan(edit rng, site)]
    } else {
      any_moves(edit rng, site)
    }

    for move in next {
      refusal = site.make(move)
      moves.push((move, refusal, site))
    }
  }

  moves
}

// The real server, with its ids for the model's records and its paths for the model's plans.
data Server {
  client: TestClient,
  staging_ids: List<Text> = [],
  live_ids: List<Text> = [],
  plans: List<Text> = [],
}

// Writes the value as JSON, with an id for each link's position.
fn with_ids<T: Json>(value: T, ids: [Text]) -> Text {
  var text = json.encode(value)
  for at, id in ids { text = text.replace("\"link\":{at}", "\"link\":\"{id}\"") }
  text
}

// Puts a position for each of these ids. One from the other environment stays, and can't be read.
fn with_positions(body: Str, ids: [Text]) -> Text {
  var text = Text(body)
  for at, id in ids { text = text.replace("\"{id}\"", "{at}") }
  text
}

fn Server.add(edit self, is_live: Bool, kind: Str, fields: Row) -> Reply {
  (path, ids) = if is_live { ("production", @live_ids) } else { ("staging", @staging_ids) }
  reply =
    @client.post("/{path}/records", "\{\"kind\":\"{kind}\",\"fields\":{with_ids(fields, ids)}}")
  if reply.status() == 201 {
    staged = if is_live { @client.get("/staging/copies/{reply.text_at("id")}") } else { reply }
    @staging_ids.push(staged.text_at("id"))
    @live_ids.push(staged.text_at("live_id"))
  }

  reply
}

fn Server.patch(self, ids: [Text], at: Int, name: Str, cell: Cell?) -> Reply {
  helpers.patch(@client, ids[at], field(name, with_ids(cell, ids)))
}

fn Server.keep_plan(edit self, take reply: Reply) -> Reply {
  if reply.status() == 201 { @plans.push(helpers.plan_path(reply)) }
  reply
}

data Resolution is Json { record: Text, field: Text?, choice: Side }

fn Server.resolutions(self, choices: [Choice]) -> List<Resolution> {
  choices.map(choice => Resolution {
    record: @live_ids[choice.conflict.record],
    field: choice.conflict.field,
    choice: choice.side,
  })
}

fn Server.resolve(self, number: Int, choices: [Choice]) -> Reply {
  @client.post("{@plans[number]}/resolve", field("resolutions", json.encode(@resolutions(choices))))
}

fn Server.copy_back(self, named: [Seen], choices: [Choice]) -> Reply {
  records =
    named.map(seen => helpers.seen_at(@live_ids[seen.at], seen.live_version, seen.staging_version))
  helpers.copy_back_at(@client, records, @resolutions(choices).map(made => json.encode(made)))
}

// Returns the reply, and the status that it has if the move is allowed.
fn Server.make(edit self, move: Move) -> (Reply, Int) {
  match move {
    :add_draft(kind, fields) => (@add(false, kind, fields), 201)
    :edit_draft(at, name, cell) => (@patch(@staging_ids, at, name, cell), 200)
    :delete_draft(at) => (@client.delete(path_of(@staging_ids[at])), 204)
    :add_live(kind, fields) => (@add(true, kind, fields), 201)
    :hotfix(at, name, cell) => (@patch(@live_ids, at, name, cell), 200)
    :take_down(at) => (@client.delete(path_of(@live_ids[at])), 204)
    :prepare(selected) => (@keep_plan(plan_for(@client, selected.map(at => @staging_ids[at]))), 201)
    :refresh(number) => (@keep_plan(helpers.refresh(@client, @plans[number])), 201)
    :resolve(number, choices) => (@resolve(number, choices), 200)
    :discard(number) => (@client.delete(@plans[number]), 204)
    :apply(number) => (helpers.apply(@client, @plans[number]), 200)
    :undo(number) => (helpers.undo(@client, @plans[number]), 200)
    :copy_back(named, choices) => (@copy_back(named, choices), 200)
  }
}

fn Server.ids(self, staged: [Int], live: [Int]) -> List<Text> {
  Set.of(staged.map(at => @staging_ids[at]) + live.map(at => @live_ids[at])).keys().sorted()
}

data Refused is Json { error: Text, records: List<Text> = [] }

fn Server.expect_refusal(self, reply: Reply, refusal: Refusal) {
  expect reply.status() == if refusal.code == "not_found" { 404 } else { 409 }
  refused = json.decode<Refused>(reply.body)
  expect (refused.error, refused.records.sorted())
    == (refusal.code, @ids(refusal.staged, refusal.live))
}

data Listed { id: Int, version: Int, kind: Text, fields: Row }
data Listing is Json { records: List<Listed> }

fn Server.listed(self, environment: Str, ids: [Text]) -> List<Listed> {
  json.decode<Listing>(with_positions(@client.get("/{environment}/records").body, ids)).records
}

fn Server.expect_records(self, site: Site) {
  var drafts = List<Listed>(), live = List<Listed>()
  for id, record in site.records {
    Record { kind, staging, production, .. } = record
    if not staging.is_deleted {
      drafts.push(Listed { id, version: staging.version, kind, fields: staging.fields })
    }

    if production.is_live {
      live.push(Listed { id, version: production.version, kind, fields: production.fields })
    }
  }

  expect @listed("staging", @staging_ids) == drafts
  expect @listed("production", @live_ids) == live
}

// Links that are compared have live ids, so `staging_id` is the only place for a staging id.
fn Server.compared(self, reply: Reply) -> Text {
  var body = with_positions(reply.body, @live_ids)
  for at, id in @staging_ids {
    body = body.replace("\"staging_id\":\"{id}\"", "\"staging_id\":{at}")
  }

  body
}

data Differences is Json { records: List<model.Difference> }

fn Server.expect_differences(self, site: Site, side: Side?) {
  query = if side is some(wanted) { "?side={wanted.name}" } else { "" }
  reply = @client.get("/differences{query}")
  expect json.decode<Differences>(@compared(reply)).records == site.differences(side)
}

data PlanView is Json {
  version: Int,
  status: Text,
  conflicts: List<Conflict>,
  records: List<Shown>,
}

data Staleness is Json { stale: List<Text> }

fn Server.expect_plan(self, reply: Reply, site: Site, plan: model.Plan) {
  if plan.status == "discarded" {
    expect reply.status() == 404
    return
  }

  var view = json.decode<PlanView>(@compared(reply))
  for edit record in view.records { record.fields.sort_by(shown => shown.name[..]) }
  view.conflicts.sort_by(conflict => (conflict.record, conflict.field else ""))
  expect (view.version, view.status) == (plan.version, plan.status)
  expect view.conflicts == plan.open_conflicts()
  expect view.records == plan.shown()

  (staged, live) = site.stale(plan)
  expect json.decode<Staleness>(reply.body).stale.sorted()
    == if plan.status == "prepared" { @ids(staged, live) } else { [] }
}

fn compare(seed: u32) {
  with_server(() => {
    var server = Server { client: add_member("pat", :publisher) }, rng = random.new(seed)
    for (move, refusal, site) in history(seed) {
      (reply, status) = server.make(move)
      if refusal is some(expected) {
        server.expect_refusal(reply, expected)
      } else {
        expect reply.status() == status
        if move is :prepare(_) | :refresh(_) {
          server.expect_plan(reply, site, site.plans[site.plans.size - 1])
        }

        if move is :resolve(number, _) { server.expect_plan(reply, site, site.plans[number]) }
        if move is :copy_back(_, _) {
          expect json.decode<model.Report>(server.compared(reply)) == site.report
        }
      }

      if rng.below(40) == 0 {
        kill()
        start([])
      }

      server.expect_records(site)
      server.expect_differences(site, pick<Side?>(edit rng, [none, none, :staging, :production]))
      recent = site.plans.size - 1 - rng.below(3)
      if recent >= 0 {
        server.expect_plan(server.client.get(server.plans[recent]), site, site.plans[recent])
      }
    }
  })
}

test "the server agrees with a plain model of a site" (seed: u32) {
  set_time_limit(5m)
  compare(seed)
}

const fixed_seeds: u32 = 12

test "the server agrees with the model on the fixed histories" {
  set_time_limit(5m)
  compare(u32(each(0..fixed_seeds)))
}

// A move, the model's refusal of it, and the site on each side of it.
data Turn { move: read Move, refusal: Refusal?, before: read Site, after: read Site }

// Visits each turn of the fixed histories. The tests below say what those have to reach, or a
// change to the odds of the moves could leave a case out, and no test would fail.
fn each_fixed_turn(visit: fn(Turn)) {
  empty = Site {}
  for seed in 0..fixed_seeds {
    moves = history(seed)
    for at, (move, refusal, after) in moves {
      visit(Turn { move, refusal, before: if at == 0 { empty } else { moves[at - 1].2 }, after })
    }
  }
}

test "the fixed histories reach each refusal, each action and mixed choices" {
  set_time_limit(2m)
  var refusals = Set<Text>(), actions = Set<Text>(), has_mixed_choices = false
  each_fixed_turn(turn => {
    if turn.refusal is some(made) {
      refusals.add(made.code)
    } else if turn.move is :apply(number) {
      for record in turn.after.plans[number].shown() {
        actions.add(record.action)
        sides = record.fields.filter_map(shown => shown.choice)
        if sides.has(:staging) and sides.has(:production) { has_mixed_choices = true }
      }
    }
  })

  expect refusals.keys().sorted() == [
    "already_applied", "already_reversed", "broken_link", "edited_since", "linked_to", "live",
    "no_such_conflict", "no_such_record", "not_applied", "not_found", "stale", "superseded",
    "unresolved",
  ]
  expect actions.keys().sorted() == ["create", "restore", "skip", "unchanged", "update"]
  expect has_mixed_choices
}

test "the fixed histories copy back each kind of change, and reach each of its 409s" {
  set_time_limit(2m)
  var reached = Set<Text>()
  each_fixed_turn(turn => {
    :copy_back(named, choices) = turn.move else return
    if turn.refusal is some(made) {
      reached.add(made.code)
      return
    }

    for choice in choices { reached.add("chose {choice.side.name}") }
    for record in turn.before.differences(none) {
      if named.any(seen => seen.at == record.live_id) {
        reached.extend(record.fields.map(shown => shown.change))
      }
    }
  })

  expect reached.keys().sorted() == [
    "chose production", "chose staging", "conflict", "no_such_conflict", "no_such_record",
    "production_only", "same_in_both", "staging_only", "stale",
  ]
}

test "the fixed histories carry and drop each kind of choice, and reach a refresh's refusals" {
  set_time_limit(2m)
  var reached = Set<Text>()
  each_fixed_turn(turn => {
    :refresh(number) = turn.move else return
    if turn.refusal is some(made) {
      reached.add(made.code)
      return
    }

    site = turn.after
    refreshed = site.plans[site.plans.size - 1]
    for conflict, side in site.plans[number].choices {
      kind = if conflict.field is none { "takedown" } else { "field" }
      if refreshed.choices.has(conflict) {
        reached.add("{kind} keeps {side.name}")
      } else if not refreshed.conflicts().has(conflict) {
        reached.add("{kind} has gone")
      } else if site.news(site.plans[number], conflict) is [only] {
        reached.add("{kind} drops {side.name} for a change of {only}")
      }
    }
  })

  expect reached.keys().sorted() == [
    "already_applied",
    "field drops production for a change of baseline",
    "field drops production for a change of staging",
    "field drops staging for a change of baseline",
    "field drops staging for a change of production",
    "field has gone",
    "field keeps production",
    "field keeps staging",
    "no_such_record",
    "not_found",
    "takedown drops staging for a change of production",
    "takedown has gone",
    "takedown keeps production",
    "takedown keeps staging",
  ]
}

test "the fixed histories reverse plans over an emergency edit that has the plan's value" {
  set_time_limit(2m)
  var reached = Set<Text>()
  each_fixed_turn(turn => {
    :undo(number) = turn.move else return
    if turn.refusal is some(made) and made.code != "edited_since" { return }
    site = turn.before
    plan = site.plans[number]
    for (record, after) in plan.writes {
      (before, now) = (plan.seen[record].production, site.records[record].production)
      if now.fields != after.fields { continue }
      for name in field_names.filter(name => site.has_edit_since(plan, record, name)) {
        if not before.is_live and not before.was_taken_down {
          reached.add(if now.is_live { "creation" } else { "down" })
        } else if before.fields.get(name) != after.fields.get(name) {
          reached.add(if now.is_live { "update" } else { "down" })
        }
      }
    }
  })

  expect reached.keys().sorted() == ["creation", "down", "update"]
}
