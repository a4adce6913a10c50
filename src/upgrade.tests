// Starts the server on data that was saved when plans were kept in memory (saved/0003).
//
// One page was promoted with a price of 100, and then of 200. Its price was then set to 250 in
// production and 300 in staging. Two more plans for it are waiting, and staging has been chosen in
// the first of them. A fifth plan made another page, and was reversed.
import json
import server/scenarios { kill, start }
import ./helpers { apply, choose, expect_refusal, fields_of, signed_in, undo }
import ./main

with scenarios

const old_files: [(Str, [u8])] = embed "../test/old_data/data/"

// The reply that the old program gave for each plan, one to a line.
const old_replies: [u8] = embed "../test/old_data/plans.jsonl"

fn with_old_data(scene: fn()) { with_files(old_files, scene) }

// The scene starts the server itself. That adds a new admin, since a scene can't check the old
// one's real password hash.
fn with_files(files: [(Str, [u8])], scene: fn()) {
  settings: [Str] = ["ADMIN_NAME=ann", "ADMIN_PASSWORD=ann password"]
  scenarios.run(main.main, autostart: false, settings: settings, () => {
    for (name, contents) in files { scenarios.write_file("data/{name}", contents) }
    scene()
  })
}

fn old_reply(at: Int) -> Text { old_replies.utf8_lossy().lines()[at] }
fn old_plan(at: Int) -> Text { "/plans/{json.parse(old_reply(at)).at("id").text()}" }

test "old plans read as they did, whatever fails while they're moved" {
  with_old_data(() => {
    simulate(() => start([]))
    start([])  // A start that fails to save the new admin goes on without one.

    admin = signed_in("ann")
    for at in 0..5 { expect admin.get(old_plan(at)).body == old_reply(at) }
  })
}

test "an old plan keeps its choices, and is applied and reversed as it would have been" {
  with_old_data(() => {
    start([])
    if each(false, true) {
      kill()
      start([])
    }

    admin = signed_in("ann")
    third = admin.get(old_plan(2))
    page = third.text_at("records.0.live_id")
    expect third.int_at("conflicts.size") == 0
    expect apply(admin, old_plan(2)).status() == 200 and fields_of(admin, page) == `{"price":300}`
    expect undo(admin, old_plan(2)).status() == 200 and fields_of(admin, page) == `{"price":250}`
    expect_refusal(undo(admin, old_plan(1)), "edited_since", [page])

    helpers.set(admin, page, `{"price":200}`)
    expect undo(admin, old_plan(1)).status() == 200 and fields_of(admin, page) == `{"price":100}`
  })
}

test "an old plan can be resolved or discarded" {
  with_old_data(() => {
    start([])
    admin = signed_in("ann")
    page = admin.get(old_plan(3)).text_at("conflicts.0.record")
    expect admin.delete(old_plan(2)).status() == 204
    expect choose(admin, old_plan(3), page, "price", "production").status() == 200

    kill()
    start([])
    expect admin.get(old_plan(2)).status() == 404
    expect apply(admin, old_plan(3)).status() == 200 and fields_of(admin, page) == `{"price":250}`
  })
}

test "an old plan is refreshed with its choice, and reads as it did" {
  with_old_data(() => {
    start([])
    admin = signed_in("ann")
    made = helpers.refresh(admin, old_plan(2))
    for at in 0..5 { expect admin.get(old_plan(at)).body == old_reply(at) }
    expect apply(admin, helpers.plan_path(made)).status() == 200
    expect fields_of(admin, made.text_at("records.0.live_id")) == `{"price":300}`
  })
}

test "an old emergency edit is listed and copied back, and the applied plans read as they did" {
  with_old_data(() => {
    start([])
    admin = signed_in("ann")
    found = admin.get("/differences?side=production")
    expect helpers.changes(found) == ["price conflict"]
    (page, staged) = (found.text_at("records.0.live_id"), found.text_at("records.0.staging_id"))
    keep = helpers.choice(page, "price", "production")
    expect helpers.copy_back_now(admin, [page], [keep]).status() == 200

    kill()
    start([])
    expect fields_of(admin, staged) == `{"price":250}`
    expect helpers.changes(admin.get("/differences?side=production")) == []
    for at in [0, 1, 4] { expect admin.get(old_plan(at)).body == old_reply(at) }
    expect_refusal(apply(admin, old_plan(2)), "stale", [staged, page])
    expect_refusal(undo(admin, old_plan(1)), "edited_since", [page])
  })
}

// This is from a later release (saved/0006), whose reversals only looked at a field's value.
const files_0006: [(Str, [u8])] = embed "../test/data_0006/"

// That release promoted the prices 100 and 1, took a correction to 100, and reversed the second
// plan.
test "a correction that an earlier release saved stops the reversal of that release's plan" {
  with_files(files_0006, () => {
    start([])
    admin = signed_in("ann")
    creation = "/plans/06647694c24898e53d11626627900792"
    (page, staged): (Text, Text) =
      ("[REDACTED]", "stg_06647694c240c8e558d5d44f75e91014")
    expect_refusal(undo(admin, creation), "edited_since", [page])

    again = helpers.promote(admin, [staged])
    expect fields_of(admin, page) == `{"price":100}`
    expect undo(admin, again).status() == 200 and fields_of(admin, page) == `{"price":100}`

    expect helpers.copy_back_now(admin, [page]).status() == 200
    expect undo(admin, creation).status() == 200
    _ = helpers.promote(admin, [staged])
    expect fields_of(admin, page) == `{"price":100}`
  })
}

// That release reversed a page's creation after its banner was removed in production. The removal
// stayed as an emergency edit, and this plan then created the page again.
test "an emergency edit from before an old plan doesn't stop its creation being reversed" {
  with_files(files_0006, () => {
    start([])
    admin = signed_in("ann")
    creation = "/plans/06647694c2aa40b07590737d248a230c"
    expect helpers.changes(admin.get(creation)) == ["title staging_only, banner production_only"]
    expect undo(admin, creation).status() == 200
  })
}
