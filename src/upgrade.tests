// Starts the server on data that releases 1 and 4 saved. README.md lists the releases.
import json
import server/scenarios { kill, start }
import ./helpers { apply, choose, expect_refusal, fields_of, signed_in, undo }
import ./main

with scenarios

// The scene starts the server itself. That adds a new admin, since a scene can't check the saved
// one's real password hash.
fn with_files(files: [(Str, [u8])], scene: fn()) {
  settings: [Str] = ["ADMIN_NAME=ann", "ADMIN_PASSWORD=ann password"]
  scenarios.run(main.main, autostart: false, settings: settings, () => {
    for (name, contents) in files { scenarios.write_file("data/{name}", contents) }
    scene()
  })
}

// Release 1 kept plans in memory. It promoted one page with a price of 100, and then of 200. The
// price was then set to 250 in production and 300 in staging. Two more plans for it are waiting,
// and staging has been chosen in the first of them. A fifth plan made another page, and was
// reversed.
const release_1: [(Str, [u8])] = embed "../test/release_1/data/"

// The reply that release 1 gave for each plan, one to a line.
const saved_replies: [u8] = embed "../test/release_1/plans.jsonl"

fn saved_reply(at: Int) -> Text { saved_replies.utf8_lossy().lines()[at] }
fn saved_plan(at: Int) -> Text { "/plans/{json.parse(saved_reply(at)).at("id").text()}" }

test "release 1's plans read as they did, whatever fails while they're moved" {
  with_files(release_1, () => {
    simulate(() => start([]))
    start([])  // A start that fails to save the new admin goes on without one.

    admin = signed_in("ann")
    for at in 0..5 { expect admin.get(saved_plan(at)).body == saved_reply(at) }
  })
}

test "a plan from release 1 keeps its choices, and is applied and reversed as it would have been" {
  with_files(release_1, () => {
    start([])
    if each(false, true) {
      kill()
      start([])
    }

    admin = signed_in("ann")
    third = admin.get(saved_plan(2))
    page = third.text_at("records.0.live_id")
    expect third.int_at("conflicts.size") == 0
    expect apply(admin, saved_plan(2)).status() == 200 and fields_of(admin, page) == `{"price":300}`
    expect undo(admin, saved_plan(2)).status() == 200 and fields_of(admin, page) == `{"price":250}`
    expect_refusal(undo(admin, saved_plan(1)), "edited_since", [page])

    helpers.set(admin, page, `{"price":200}`)
    expect undo(admin, saved_plan(1)).status() == 200 and fields_of(admin, page) == `{"price":100}`
  })
}

test "a plan from release 1 can be resolved or discarded" {
  with_files(release_1, () => {
    start([])
    admin = signed_in("ann")
    page = admin.get(saved_plan(3)).text_at("conflicts.0.record")
    expect admin.delete(saved_plan(2)).status() == 204
    expect choose(admin, saved_plan(3), page, "price", "production").status() == 200

    kill()
    start([])
    expect admin.get(saved_plan(2)).status() == 404
    expect apply(admin, saved_plan(3)).status() == 200 and fields_of(admin, page) == `{"price":250}`
  })
}

test "a plan from release 1 is refreshed with its choice, and reads as it did" {
  with_files(release_1, () => {
    start([])
    admin = signed_in("ann")
    made = helpers.refresh(admin, saved_plan(2))
    for at in 0..5 { expect admin.get(saved_plan(at)).body == saved_reply(at) }
    expect apply(admin, helpers.plan_path(made)).status() == 200
    expect fields_of(admin, made.text_at("records.0.live_id")) == `{"price":300}`
  })
}

test "an emergency edit from release 1 is listed and copied back, and the applied plans read as they did" {
  with_files(release_1, () => {
    start([])
    admin = signed_in("ann")
    found = admin.get("/differences?side=production")
    expect helpers.changes(found) == ["price conflict"]
    (page, staged) = (found.text_at("records.0.live_id"), found.text_at("records.0.staging_id"))
    keep = helpers.choice(page, "price", "production")
    expect helpers.copy_back_now(admin, [page], [keep]).status() == 200

    kill()
    start([])
    expect fields_of(admin, staged) == `{"price":250}`
    expect helpers.changes(admin.get("/differences?side=production")) == []
    for at in [0, 1, 4] { expect admin.get(saved_plan(at)).body == saved_reply(at) }
    expect_refusal(apply(admin, saved_plan(2)), "stale", [staged, page])
    expect_refusal(undo(admin, saved_plan(1)), "edited_since", [page])
  })
}

// Release 4's reversals only looked at a field's value. test/release_4_admins.py uses this too.
const release_4: [(Str, [u8])] = embed "../test/release_4/data/"

// Release 4 promoted the prices 100 and 1, took a correction to 100, and reversed the second plan.
test "a correction that release 4 saved stops the reversal of that release's plan" {
  with_files(release_4, () => {
    start([])
    admin = signed_in("ann")
    creation = "/plans/06647694c24898e53d11626627900792"
    (page, staged): (Text, Text) =
      ("[REDACTED]", "stg_06647694c240c8e558d5d44f75e91014")
    expect_refusal(undo(admin, creation), "edited_since", [page])

    again = helpers.promote(admin, [staged])
    expect fields_of(admin, page) == `{"price":100}`
    expect undo(admin, again).status() == 200 and fields_of(admin, page) == `{"price":100}`

    expect helpers.copy_back_now(admin, [page]).status() == 200
    expect undo(admin, creation).status() == 200
    _ = helpers.promote(admin, [staged])
    expect fields_of(admin, page) == `{"price":100}`
  })
}

// Release 4 reversed a page's creation after its banner was removed in production. The removal
// stayed as an emergency edit, and this plan then created the page again.
test "an emergency edit from before a plan of release 4 doesn't stop its creation being reversed" {
  with_files(release_4, () => {
    start([])
    admin = signed_in("ann")
    creation = "/plans/06647694c2aa40b07590737d248a230c"
    expect helpers.changes(admin.get(creation)) == ["title staging_only, banner production_only"]
    expect undo(admin, creation).status() == 200
  })
}
