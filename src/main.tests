// Tests of the whole server: against a model, with several callers at once, and with faults.
import json
import random
import server/scenarios { TestClient, kill, start }
import ./helpers {
  add_member, apply, choose, field, link, live_id, patch, path_of, plan_for, stage, undo,
  with_server,
}
import ./model { Cell, Site, record_count }

with scenarios

fn json_of(cell: Cell, ids: [Text]) -> Text {
  match cell {
    :absent => "null"
    :number(number) => "{number}"
    :link(to) => link(ids[to])
  }
}

fn any_cell(edit rng: random.Rng) -> Cell {
  match rng.below(5) {
    0 => :absent
    1 | 2 => :number(rng.below(2))
    else => :link(rng.below(record_count))
  }
}

fn expect_same_production(client: TestClient, site: Site, live_ids: [Text]) {
  listed = json.parse(client.get("/production/records").body)
  var ids = List<Text>()
  for shown in listed.at("records").items() {
    ids.push(shown.at("id").text())
    record =
      site.records[live_ids.find(shown.at("id").text()) else panic("an unknown record is live")]
    fields = shown.at("fields").tree()
    for at, cell in record.live {
      expect (fields.get("f{at}")?.json() else "null") == json_of(cell, live_ids)
    }
  }

  expect live_ids.map(id => ids.has(id)) == site.records.map(record => record.is_live)
}

// Prepares the plan, resolves its conflicts as it says, and returns its path.
fn prepare_like(client: TestClient, plan: model.Plan, staging_ids: [Text]) -> Text {
  made = plan_for(client, plan.selected.map(at => staging_ids[at]))
  expect helpers.column(made, "staging_id") == plan.touched.map(at => staging_ids[at])

  path = "/plans/{made.text_at("id")}"
  view = json.parse(made.body)
  for conflict in view.at("conflicts").items() {
    name = conflict.at("field").opt_text()
    takes_staging = if name is none { plan.restores } else { plan.staging_wins }
    side = if takes_staging { "staging" } else { "production" }
    expect choose(client, path, conflict.at("record").text(), name, side).status() == 200
  }

  path
}

test "the server agrees with a plain model of a site" (seed: u32) {
  set_time_limit(5m)
  with_server(() => {
    pat = add_member("pat", :publisher)
    staging_ids = List.filled_by(record_count, _ => stage(pat, `{}`))
    live_ids = staging_ids.map(id => live_id(pat, id))
    var rng = random.new(seed), site = Site {}, paths = List<Text>()
    for _ in 0..80 {
      (at, column, cell) = (rng.below(record_count), rng.below(2), any_cell(edit rng))

      // Most plans are applied at once, and the others after more has happened.
      recent = paths.size - 1 - rng.below(4)
      (reply, is_allowed) = match rng.below(14) {
        0..=3 => (
          patch(pat, staging_ids[at], field("f{column}", json_of(cell, staging_ids))),
          site.edit_staging(at, column, cell),
        )
        4..=6 => (
          patch(pat, live_ids[at], field("f{column}", json_of(cell, live_ids))),
          site.hotfix(at, column, cell),
        )
        7 => (pat.delete(path_of(live_ids[at])), site.take_down(at))
        8 if recent >= 0 => (apply(pat, paths[recent]), site.apply(recent))
        9 | 10 if recent >= 0 => (undo(pat, paths[recent]), site.undo(recent))
        else => {
          selected = Set.of([at, rng.below(record_count)]).keys()
          site.prepare(model.Plan {
            selected,
            staging_wins: rng.below(2) == 0,
            restores: rng.below(3) > 0,
          })

          number = paths.size
          paths.push(prepare_like(pat, site.plans[number], staging_ids))
          if rng.below(3) == 0 { continue }
          (apply(pat, paths[number]), site.apply(number))
        }
      }

      expect if is_allowed { reply.status() is 200 | 204 } else { reply.status() is 404 | 409 }
      if rng.below(40) == 0 {
        kill()
        start([])
      }

      expect_same_production(pat, site, live_ids)
    }
  })
}
