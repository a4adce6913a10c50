// Takes the server and the model through the same random histories, and compares them at each move.
import json { Json }
import random { Rng }
import server/scenarios { Reply, TestClient, kill, start }
import ./helpers { add_member, choose, field, path_of, plan_for, with_server }
import ./model { Cell, Entry, Link, Move, Refusal, Row, Site, field_names }

with scenarios

const history_size = 150
const max_records = 10  // so that a position is one digit

fn pick<T: Copy>(edit rng: Rng, items: [T]) -> T { items[rng.below(items.size)] }

// Mostly returns one of the likely positions, so that most moves are allowed.
fn any_position(edit rng: Rng, site: Site, likely: [Int]) -> Int {
  if likely.is_empty() or rng.below(6) == 0 {
    rng.below(site.records.size)
  } else {
    pick(edit rng, likely)
  }
}

fn any_link(edit rng: Rng, site: Site, likely: [Int]) -> Link {
  Link {
    link: any_position(edit rng, site, likely),
    label: pick<Text?>(edit rng, [none, none, "x", "y"]),
  }
}

fn any_entry(edit rng: Rng, site: Site, likely: [Int]) -> Entry {
  if rng.below(2) == 0 { :text("x") } else { :link(any_link(edit rng, site, likely)) }
}

fn any_cell(edit rng: Rng, site: Site, likely: [Int]) -> Cell? {
  match rng.below(10) {
    0 | 1 => none
    2..=4 => Cell.number(rng.below(2))
    5 => pick<Cell>(edit rng, [:text("x"), :flag(true), :flag(false)])
    6..=8 => Cell.link(any_link(edit rng, site, likely))
    else => Cell.list(List.filled_by(rng.below(4), _ => any_entry(edit rng, site, likely)))
  }
}

fn any_row(edit rng: Rng, site: Site, likely: [Int]) -> Row {
  var row: Row = Map()
  for name in field_names {
    if any_cell(edit rng, site, likely) is some(cell) { row[name] = cell }
  }

  row
}

fn any_move(edit rng: Rng, site: Site) -> Move {
  kind = pick<Text>(edit rng, ["page", "form", "menu"])
  if site.records.size < 3 { return :add_draft(kind, Map()) }

  drafts = site.positions((_, record) => not record.staging.is_deleted)
  live = site.positions((_, record) => record.production.is_live)
  (draft, published) = (any_position(edit rng, site, drafts), any_position(edit rng, site, live))
  name = pick(edit rng, field_names)
  has_room = site.records.size < max_records and drafts.size < 5

  // Most plans are applied at once, and the others after more has happened.
  recent = site.plans.size - 1 - rng.below(4)
  match rng.below(32) {
    0 if has_room => :add_draft(kind, any_row(edit rng, site, drafts))
    1 if has_room => :add_live(kind, any_row(edit rng, site, live))
    2 | 3 => :delete_draft(draft)
    4..=6 => :take_down(published)
    7..=13 => :edit_draft(draft, name, any_cell(edit rng, site, drafts))
    14..=19 => :hotfix(published, name, any_cell(edit rng, site, live))
    20..=25 if recent >= 0 => if rng.below(3) == 0 { :apply(recent) } else { :undo(recent) }
    else => :prepare(model.Plan {
      selected: Set.of([draft, any_position(edit rng, site, drafts)]).keys(),
      staging_wins: rng.below(2) == 0,
      restores: rng.below(3) > 0,
    })
  }
}

// Returns each move, with the model's refusal of it, and the site that it leaves.
fn history(seed: u32) -> List<(Move, Refusal?, Site)> {
  var rng = random.new(seed), site = Site {}, moves = List<(Move, Refusal?, Site)>()
  for _ in 0..history_size {
    is_pressing = moves.last() is some((:prepare(_), none, _)) and rng.below(4) > 0
    move = if is_pressing { Move.apply(site.plans.size - 1) } else { any_move(edit rng, site) }
    refusal = site.make(move)
    moves.push((move, refusal, site))
  }

  moves
}

// The real server, with its ids for the model's records and its paths for the model's plans.
data Server {
  client: TestClient,
  staging_ids: List<Text> = [],
  live_ids: List<Text> = [],
  plans: List<Text> = [],
}

// Writes the value as JSON, with an id for each link's position.
fn with_ids<T: Json>(value: T, ids: [Text]) -> Text {
  var text = json.encode(value)
  for at, id in ids { text = text.replace("\"link\":{at}", "\"link\":\"{id}\"") }
  text
}

// Puts a position for each of these ids. One from the other environment stays, and can't be read.
fn with_positions(body: Str, ids: [Text]) -> Text {
  var text = Text(body)
  for at, id in ids { text = text.replace("\"{id}\"", "{at}") }
  text
}

fn Server.add(edit self, is_live: Bool, kind: Str, fields: Row) -> Reply {
  (path, ids) = if is_live { ("production", @live_ids) } else { ("staging", @staging_ids) }
  reply =
    @client.post("/{path}/records", "\{\"kind\":\"{kind}\",\"fields\":{with_ids(fields, ids)}}")
  if reply.status() == 201 {
    staged = if is_live { @client.get("/staging/copies/{reply.text_at("id")}") } else { reply }
    @staging_ids.push(staged.text_at("id"))
    @live_ids.push(staged.text_at("live_id"))
  }

  reply
}

fn Server.patch(self, ids: [Text], at: Int, name: Str, cell: Cell?) -> Reply {
  helpers.patch(@client, ids[at], field(name, with_ids(cell, ids)))
}

// Prepares the plan, and resolves its conflicts as it says.
fn Server.prepare(edit self, plan: model.Plan) -> Reply {
  made = plan_for(@client, plan.selected.map(at => @staging_ids[at]))
  if made.status() != 201 { return made }

  path = "/plans/{made.text_at("id")}"
  view = json.parse(made.body)
  for conflict in view.at("conflicts").items() {
    name = conflict.at("field").opt_text()
    takes_staging = if name is none { plan.restores } else { plan.staging_wins }
    side = if takes_staging { "staging" } else { "production" }
    expect choose(@client, path, conflict.at("record").text(), name, side).status() == 200
  }

  @plans.push(path)
  made
}

// Returns the reply, and the status that it has if the move is allowed.
fn Server.make(edit self, move: Move) -> (Reply, Int) {
  match move {
    :add_draft(kind, fields) => (@add(false, kind, fields), 201)
    :edit_draft(at, name, cell) => (@patch(@staging_ids, at, name, cell), 200)
    :delete_draft(at) => (@client.delete(path_of(@staging_ids[at])), 204)
    :add_live(kind, fields) => (@add(true, kind, fields), 201)
    :hotfix(at, name, cell) => (@patch(@live_ids, at, name, cell), 200)
    :take_down(at) => (@client.delete(path_of(@live_ids[at])), 204)
    :prepare(plan) => (@prepare(plan), 201)
    :apply(number) => (helpers.apply(@client, @plans[number]), 200)
    :undo(number) => (helpers.undo(@client, @plans[number]), 200)
  }
}

fn Server.ids(self, staged: [Int], live: [Int]) -> List<Text> {
  Set.of(staged.map(at => @staging_ids[at]) + live.map(at => @live_ids[at])).keys().sorted()
}

data Refused is Json { error: Text, records: List<Text> = [] }

fn Server.expect_refusal(self, reply: Reply, refusal: Refusal) {
  expect reply.status() == if refusal.code == "not_found" { 404 } else { 409 }
  refused = json.decode<Refused>(reply.body)
  expect (refused.error, refused.records.sorted())
    == (refusal.code, @ids(refusal.staged, refusal.live))
}

data Listed { id: Int, version: Int, kind: Text, fields: Row }
data Listing is Json { records: List<Listed> }

fn Server.listed(self, environment: Str, ids: [Text]) -> List<Listed> {
  json.decode<Listing>(with_positions(@client.get("/{environment}/records").body, ids)).records
}

fn Server.expect_records(self, site: Site) {
  var drafts = List<Listed>(), live = List<Listed>()
  for id, record in site.records {
    model.Record { kind, staging, production } = record
    if not staging.is_deleted {
      drafts.push(Listed { id, version: staging.version, kind, fields: staging.fields })
    }

    if production.is_live {
      live.push(Listed { id, version: production.version, kind, fields: production.fields })
    }
  }

  expect @listed("staging", @staging_ids) == drafts
  expect @listed("production", @live_ids) == live
}

fn compare(seed: u32) {
  with_server(() => {
    var server = Server { client: add_member("pat", :publisher) }, crashes = random.new(seed)
    for (move, refusal, site) in history(seed) {
      (reply, status) = server.make(move)
      if refusal is some(expected) {
        server.expect_refusal(reply, expected)
      } else {
        expect reply.status() == status
        if move is :prepare(_) and site.plans.last() is some(plan) {
          expect helpers.column(reply, "staging_id") == server.ids(plan.touched(), [])
        }
      }

      if crashes.below(40) == 0 {
        kill()
        start([])
      }

      server.expect_records(site)
    }
  })
}

test "the server agrees with a plain model of a site" (seed: u32) {
  set_time_limit(5m)
  compare(seed)
}
