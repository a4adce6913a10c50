// Tests of the whole server: against a model, with several callers at once, and with faults.
import json
import random
import tasks
import server/access_test { Customer }
import server/request_search
import server/scenarios { TestClient, kill, start }
import ./helpers {
  add_live, add_member, apply, fields_of, live_count, prepare, promote, set, signed_in, choose,
  field, link, live_id, patch, path_of, plan_for, stage, undo, with_server,
}
import ./model { Cell, Site, record_count }

with scenarios

fn json_of(cell: Cell, ids: [Text]) -> Text {
  match cell {
    :absent => "null"
    :number(number) => "{number}"
    :link(to) => link(ids[to])
  }
}

fn any_cell(edit rng: random.Rng) -> Cell {
  match rng.below(5) {
    0 => :absent
    1 | 2 => :number(rng.below(2))
    else => :link(rng.below(record_count))
  }
}

fn expect_same_production(client: TestClient, site: Site, live_ids: [Text]) {
  listed = json.parse(client.get("/production/records").body)
  var ids = List<Text>()
  for shown in listed.at("records").items() {
    ids.push(shown.at("id").text())
    record =
      site.records[live_ids.find(shown.at("id").text()) else panic("an unknown record is live")]
    fields = shown.at("fields").tree()
    for at, cell in record.live {
      expect (fields.get("f{at}")?.json() else "null") == json_of(cell, live_ids)
    }
  }

  expect live_ids.map(id => ids.has(id)) == site.records.map(record => record.is_live)
}

// Prepares the plan, resolves its conflicts as it says, and returns its path.
fn prepare_like(client: TestClient, plan: model.Plan, staging_ids: [Text]) -> Text {
  made = plan_for(client, plan.selected.map(at => staging_ids[at]))
  expect helpers.column(made, "staging_id") == plan.touched.map(at => staging_ids[at])

  path = "/plans/{made.text_at("id")}"
  view = json.parse(made.body)
  for conflict in view.at("conflicts").items() {
    name = conflict.at("field").opt_text()
    takes_staging = if name is none { plan.restores } else { plan.staging_wins }
    side = if takes_staging { "staging" } else { "production" }
    expect choose(client, path, conflict.at("record").text(), name, side).status() == 200
  }

  path
}

test "the server agrees with a plain model of a site" (seed: u32) {
  set_time_limit(5m)
  with_server(() => {
    pat = add_member("pat", :publisher)
    staging_ids = List.filled_by(record_count, _ => stage(pat, `{}`))
    live_ids = staging_ids.map(id => live_id(pat, id))
    var rng = random.new(seed), site = Site {}, paths = List<Text>()
    for _ in 0..80 {
      (at, column, cell) = (rng.below(record_count), rng.below(2), any_cell(edit rng))

      // Most plans are applied at once, and the others after more has happened.
      recent = paths.size - 1 - rng.below(4)
      (reply, is_allowed) = match rng.below(14) {
        0..=3 => (
          patch(pat, staging_ids[at], field("f{column}", json_of(cell, staging_ids))),
          site.edit_staging(at, column, cell),
        )
        4..=6 => (
          patch(pat, live_ids[at], field("f{column}", json_of(cell, live_ids))),
          site.hotfix(at, column, cell),
        )
        7 => (pat.delete(path_of(live_ids[at])), site.take_down(at))
        8 if recent >= 0 => (apply(pat, paths[recent]), site.apply(recent))
        9 | 10 if recent >= 0 => (undo(pat, paths[recent]), site.undo(recent))
        else => {
          selected = Set.of([at, rng.below(record_count)]).keys()
          site.prepare(model.Plan {
            selected,
            staging_wins: rng.below(2) == 0,
            restores: rng.below(3) > 0,
          })

          number = paths.size
          paths.push(prepare_like(pat, site.plans[number], staging_ids))
          if rng.below(3) == 0 { continue }
          (apply(pat, paths[number]), site.apply(number))
        }
      }

      expect if is_allowed { reply.status() is 200 | 204 } else { reply.status() is 404 | 409 }
      if rng.below(40) == 0 {
        kill()
        start([])
      }

      expect_same_production(pat, site, live_ids)
    }
  })
}

// Stages two pages that link to each other, and returns their ids.
fn stage_circle(client: TestClient) -> (Text, Text) {
  first = stage(client, `{}`)
  second = stage(client, field("next", link(first)))
  set(client, first, field("next", link(second)))
  (first, second)
}

test "when publishers apply overlapping plans at once, only one gets through" {
  with_server(() => {
    (pat, sam) = (add_member("pat", :publisher), add_member("sam", :publisher))
    (first, second) = stage_circle(pat)
    (one, other) = (prepare(pat, [first]), prepare(sam, [second]))
    tries = [(pat, one), (sam, one), (sam, other)]
    statuses =
      simulate(only: [], () => tasks.map_index(3, i => apply(tries[i].0, tries[i].1).status()))
    expect statuses.sorted() == [200, 409, 409] and live_count(pat) == 2
  })
}

test "an emergency edit that races with a promotion or a reversal is never lost" {
  with_server(() => {
    (pat, sam) = (add_member("pat", :publisher), add_member("sam", :publisher))
    (page, staged) = add_live(pat, `{"a":1}`)
    set(pat, staged, `{"a":2}`)
    is_reversal = each(false, true)
    plan = if is_reversal { promote(pat, [staged]) } else { prepare(pat, [staged]) }
    statuses = simulate(only: [], () => tasks.map_index(2, i => {
      if i == 0 { return patch(sam, page, `{"a":3}`).status() }
      if is_reversal { undo(pat, plan).status() } else { apply(pat, plan).status() }
    }))

    expect statuses[0] == 200 and fields_of(pat, page) == `{"a":3}`
    done = if is_reversal { "reversed" } else { "applied" }
    expect (statuses[1] == 200) == (pat.get(plan).text_at("status") == done)
  })
}

// This runs many times, with a crash, a power loss or a bad disk at each write and sync in turn.
test "whatever fails, a plan is applied and reversed whole or not at all" {
  with_server(() => {
    pat = add_member("pat", :publisher)
    plan = prepare(pat, [stage_circle(pat).0])
    (applier, reverser) =
      (pat.with_header("idempotency-key", "a"), pat.with_header("idempotency-key", "r"))
    (applied, reversed) = simulate(() => (apply(applier, plan), undo(reverser, plan)))

    status = pat.get(plan).text_at("status")
    expect live_count(pat) == if status == "applied" { 2 } else { 0 }
    if applied.end is :status(200) { expect status != "prepared" }
    if reversed.end is :status(200) { expect status == "reversed" }

    // A client that got no reply tries again.
    expect apply(applier, plan).status() == 200 and undo(reverser, plan).status() == 200
    expect live_count(pat) == 0
  })
}

// The next two tests find each route by themselves. This leaves plans in each state for them.
fn set_up_team(name: Str) -> Customer {
  (ed, pat) = (add_member("{name}-ed", :editor), add_member("{name}-pat", :publisher))
  (admin, spare) = (signed_in("admin"), signed_in("{name}-ed"))
  (page, staged) = add_live(pat, field("title", json.quote(name)))
  (first, _) = stage_circle(ed)
  _ = undo(pat, promote(pat, [first]))
  _ = promote(pat, [first])
  set(ed, staged, field("title", link(first)))
  set(pat, page, `{"title":"Recall"}`)
  resolved = prepare(ed, [staged])
  for side in ["staging", "production"] { _ = choose(pat, resolved, page, "title", side) }
  keep = json.object().put("record", page).put("field", "title").put("choice", "production")
  _ = pat.post("{resolved}/resolve?version=3", field("resolutions", "[{keep.finish()}]"))
  _ = pat.post("{prepare(ed, [stage(ed, `{}`)])}/apply?version=1", "")
  _ = ed.delete(path_of(stage(ed, `{}`)))
  _ = pat.delete("{path_of(add_live(pat, `{}`).0)}?version=1")
  _ = pat.patch("{path_of(add_live(pat, `{"a":1}`).0)}?version=1", `{"fields":{"a":1}}`)
  _ = stage(ed, `{}`)
  _ = spare.post("/logout", "")

  Customer {
    people: [admin, pat, ed],
    refused: [
      (ed, "POST PATCH DELETE /production/*"),
      (ed, "POST /plans/:id/*"),
      (ed, "/members/*"),
      (pat, "/members/*"),
      (spare, "/* except /login /healthz"),
    ],
  }
}

test "each route refuses strangers, and the roles that may not use it" {
  set_time_limit(5m)
  access_test.run(with_server, set_up_team, [:shared("/*")])
}

test "no sequence of requests breaks a rule" (seed: request_search.Seed) {
  set_time_limit(5m)
  request_search.run(with_server, seed, set_up_team)
}
