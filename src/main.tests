// Tests of the whole server: with several callers at once, with faults, and as each role.
import json
import tasks
import server/access_test { Customer }
import server/request_search
import server/scenarios { TestClient, kill, set_disk_fault, start }
import ./helpers {
  add_live, add_member, apply, choice, choose, copy_back_at, field, fields_of, link, live_count,
  page_in_conflict, patch, path_of, plan_choosing, plan_for, plan_path, prepare, promote,
  promoted_page, refresh, seen_now, set, signed_in, stage, undo, version_of, with_server,
}

with scenarios

// Stages two pages that link to each other, and returns their ids.
fn stage_circle(client: TestClient) -> (Text, Text) {
  first = stage(client, `{}`)
  second = stage(client, field("next", link(first)))
  set(client, first, field("next", link(second)))
  (first, second)
}

test "when publishers apply overlapping plans at once, only one gets through" {
  with_server(() => {
    (pat, sam) = (add_member("pat", :publisher), add_member("sam", :publisher))
    (first, second) = stage_circle(pat)
    (one, other) = (prepare(pat, [first]), prepare(sam, [second]))
    tries = [(pat, one), (sam, one), (sam, other)]
    statuses =
      simulate(only: [], () => tasks.map_index(3, i => apply(tries[i].0, tries[i].1).status()))
    expect statuses.sorted() == [200, 409, 409] and live_count(pat) == 2
  })
}

test "an emergency edit that races with a promotion or a reversal is never lost" {
  with_server(() => {
    (pat, sam) = (add_member("pat", :publisher), add_member("sam", :publisher))
    (page, staged) = add_live(pat, `{"a":1}`)
    set(pat, staged, `{"a":2}`)
    is_reversal = each(false, true)
    plan = if is_reversal { promote(pat, [staged]) } else { prepare(pat, [staged]) }
    statuses = simulate(only: [], () => tasks.map_index(2, i => {
      if i == 0 { return patch(sam, page, `{"a":3}`).status() }
      if is_reversal { undo(pat, plan).status() } else { apply(pat, plan).status() }
    }))

    expect statuses[0] == 200 and fields_of(pat, page) == `{"a":3}`
    done = if is_reversal { "reversed" } else { "applied" }
    expect (statuses[1] == 200) == (pat.get(plan).text_at("status") == done)
  })
}

test "a choice that races with applying a plan is either refused or stops it" {
  with_server(() => {
    (pat, sam) = (add_member("pat", :publisher), add_member("sam", :publisher))
    (page, staged) = page_in_conflict(pat, is_promoted: false)
    plan = prepare(pat, [staged])
    seen = choose(pat, plan, page, "title", "production").int_at("version")
    statuses = simulate(only: [], () => tasks.map_index(2, i => {
      if i == 0 { return choose(sam, plan, page, "title", "staging").status() }
      pat.post("{plan}/apply?version={seen}", "").status()
    }))

    expect statuses.sorted() == [200, 409] and fields_of(pat, page) == `{"title":"Hello"}`
  })
}

test "an emergency edit that races with refreshing and applying a plan is never lost" {
  with_server(() => {
    (pat, sam) = (add_member("pat", :publisher), add_member("sam", :publisher))
    (page, staged) = page_in_conflict(pat, is_promoted: false)
    plan = plan_choosing(pat, staged, "title", "staging")
    statuses = simulate(only: [], () => tasks.map_index(3, i => {
      if i == 0 { return patch(sam, page, `{"title":"Recall"}`).status() }
      apply(pat, plan_path(refresh(pat, plan))).status()
    }))

    expect statuses[0] == 200 and fields_of(pat, page) == `{"title":"Recall"}`
    expect pat.get("/plans").int_at("plans.size") == 3
  })
}

test "a plan that's refreshed as it's discarded gives all of its choices, or no plan" {
  with_server(() => {
    (pat, sam) = (add_member("pat", :publisher), add_member("sam", :publisher))
    (_, staged) = page_in_conflict(pat, is_promoted: false)
    plan = plan_choosing(pat, staged, "title", "staging")
    replies = simulate(only: [], () => tasks.map_index(2, i => {
      if i == 0 { sam.delete(plan) } else { refresh(pat, plan) }
    }))

    expect replies[0].status() == 204
    expect (replies[1].status(), pat.get("/plans").int_at("plans.size")) is (201, 1) | (404, 0)
    if replies[1].status() == 201 {
      expect pat.get(plan_path(replies[1])).text_at("records.0.fields.0.choice") == "staging"
    }
  })
}

test "an edit on either side that races with copying back is neither lost nor settled" {
  with_server(() => {
    (pat, sam) = (add_member("pat", :publisher), add_member("sam", :publisher))
    (page, staged) = add_live(pat, `{"a":1}`)
    set(pat, page, `{"a":2}`)
    (seen, edited) = (seen_now(pat, page), each(page, staged))
    statuses = simulate(only: [], () => tasks.map_index(3, i => {
      if i == 0 {
        patch(sam, edited, `{"a":3}`).status()
      } else {
        copy_back_at(pat, [seen]).status()
      }
    }))

    expect statuses[0] == 200 and fields_of(pat, edited) == `{"a":3}`
    was_copied = statuses[1..].has(200)
    expect statuses.count(status => status == 409) == if was_copied { 1 } else { 2 }
    expect pat.get("/differences").int_at("records.0.fields.0.baseline")
      == if was_copied { 2 } else { 1 }
  })
}

test "a blank version stops each write that takes one" {
  with_server(() => {
    pat = add_member("pat", :publisher)
    plan = prepare(pat, [stage(pat, `{}`)])
    blank = each("?version=", "?version")
    for id in [stage(pat, `{}`), add_live(pat, `{}`).0] {
      expect pat.patch("{path_of(id)}{blank}", `{"fields":{"a":1}}`).status() == 400
      expect pat.delete("{path_of(id)}{blank}").status() == 400
    }

    expect pat.post("{plan}/resolve{blank}", `{"resolutions":[]}`).status() == 400
    expect pat.post("{plan}/apply{blank}", "").status() == 400
  })
}

test "a repeated version is refused, but one that's misspelt or that a route doesn't take is ignored" {
  with_server(() => {
    pat = add_member("pat", :publisher)
    (page, staged) = promoted_page(pat, `{"title":"Hi"}`)
    retitle = `{"fields":{"title":"Hello"}}`
    expect pat.patch("{path_of(page)}?version=1&version=1", retitle).status() == 400
    expect fields_of(pat, page) == `{"title":"Hi"}` and version_of(pat, page) == 1
    expect pat.patch("{path_of(page)}?verison=9", retitle).status() == 200

    set(pat, staged, `{"note":"New"}`)
    plan = prepare(pat, [staged])
    made = pat.post("{plan}/refresh?version=9", "")
    expect made.status() == 201 and pat.delete("{plan}?version=9").status() == 204
    expect apply(pat, plan_path(made)).status() == 200
    expect pat.post("{plan_path(made)}/reverse?version=9", "").status() == 200
    expect fields_of(pat, page) == `{"title":"Hello"}`
  })
}

test "a publisher who is demoted changes production no more, even with a request under way" {
  with_server(() => {
    (admin, pat) = (signed_in("admin"), add_member("pat", :publisher))
    member = "/members/{admin.get("/members").text_at("members.1.id")}"
    plan = prepare(pat, [stage(pat, `{}`)])
    statuses = simulate(only: [], () => tasks.map_index(2, i => {
      if i == 0 {
        admin.patch(member, `{"role":"editor"}`).status()
      } else {
        apply(pat, plan).status()
      }
    }))

    expect statuses[0] == 200 and (statuses[1], live_count(admin)) is (200, 1) | (403, 0)
    expect helpers.post_page(pat, "production", `{}`).status() == 403
  })
}

// This runs many times, with a crash, a power loss or a bad disk at each write and sync in turn.
test "whatever fails, a plan is applied and reversed whole or not at all" {
  with_server(() => {
    pat = add_member("pat", :publisher)
    plan = prepare(pat, [stage_circle(pat).0])
    (applier, reverser) =
      (pat.with_header("idempotency-key", "a"), pat.with_header("idempotency-key", "r"))
    (applied, reversed) = simulate(() => (apply(applier, plan), undo(reverser, plan)))

    status = pat.get(plan).text_at("status")
    expect live_count(pat) == if status == "applied" { 2 } else { 0 }
    if applied.end is :status(200) { expect status != "prepared" }
    if reversed.end is :status(200) { expect status == "reversed" }

    // A client that got no reply tries again.
    expect apply(applier, plan).status() == 200 and undo(reverser, plan).status() == 200
    expect live_count(pat) == 0
  })
}

fn prices_of(client: TestClient, pages: [(Text, Text)]) -> List<Int> {
  pages.map(((page, _)) => client.get(path_of(page)).int_at("fields.price"))
}

test "a reversal that the disk has no room for gets 507, and changes nothing" {
  with_server(() => {
    pat = if each(false, true) { signed_in("admin") } else { add_member("pat", :publisher) }
    pages = List.filled_by(8, _ => add_live(pat, `{"price":100}`))
    for (_, staged) in pages { set(pat, staged, `{"price":1}`) }
    plan = promote(pat, pages.map(page => page.1))
    for (page, _) in pages {
      set(pat, page, field("terms", json.quote("x".repeat(490_000))))
    }

    set_disk_fault(:full)
    expect undo(pat, plan).status() == 507
    expect prices_of(pat, pages) == List.filled(8, 1)

    set_disk_fault(:ok)
    kill()
    start([])
    expect prices_of(pat, pages) == List.filled(8, 1)
    expect undo(pat, plan).status() == 200 and prices_of(pat, pages) == List.filled(8, 100)
  })
}

test "whatever fails, a plan is prepared and discarded along with all of its records" {
  with_server(() => {
    pat = add_member("pat", :publisher)
    (first, _) = stage_circle(pat)
    older = prepare(pat, [first])
    (made, discarded) = simulate(() => (plan_for(pat, [first]), pat.delete(older)))

    listed = pat.get("/plans")
    paths =
      List.filled_by(listed.int_at("plans.size"), at => "/plans/{listed.text_at("plans.{at}.id")}")
    for path in paths { expect pat.get(path).int_at("records.size") == 2 }
    if made.end is :status(201) { expect paths.has("/plans/{made.text_at("id")}") }
    if discarded.end is :status(204) { expect not paths.has(older) }
  })
}

test "whatever fails, a plan is refreshed along with its choices, and only once for a key" {
  with_server(() => {
    pat = add_member("pat", :publisher)
    (_, staged) = page_in_conflict(pat, is_promoted: false)
    plan = plan_choosing(pat, staged, "title", "staging")
    (before, refresher) = (pat.get(plan).body, pat.with_header("idempotency-key", "f"))
    reply = simulate(() => refresh(refresher, plan))
    if reply.end is :status(201) { expect pat.get(plan_path(reply)).body == reply.body }

    // A client that got no reply tries again.
    made = plan_path(refresh(refresher, plan))
    expect pat.get(made).text_at("records.0.fields.0.choice") == "staging"
    expect pat.get("/plans").int_at("plans.size") == 2 and pat.get(plan).body == before
  })
}

test "whatever fails, records are copied back and settled together or not at all" {
  with_server(() => {
    pat = add_member("pat", :publisher)
    pages = List.filled_by(2, _ => add_live(pat, `{"a":1}`))
    for (page, _) in pages { set(pat, page, `{"a":2}`) }
    seen = pages.map(((page, _)) => seen_now(pat, page))
    copier = pat.with_header("idempotency-key", "c")
    reply = simulate(() => copy_back_at(copier, seen))

    is_done = pat.get("/differences").int_at("records.size") == 0
    if reply.end is :status(200) { expect is_done }
    for (page, staged) in pages {
      expect fields_of(pat, page) == `{"a":2}`
      expect fields_of(pat, staged) == if is_done { `{"a":2}` } else { `{"a":1}` }
      expect version_of(pat, page) == if is_done { 3 } else { 2 }
    }

    // A client that got no reply tries again.
    expect copy_back_at(copier, seen).int_at("settled.size") == 2
  })
}

// The next two tests find each route by themselves. This leaves plans in each state for them.
fn set_up_team(name: Str) -> Customer {
  (ed, pat) = (add_member("{name}-ed", :editor), add_member("{name}-pat", :publisher))
  (admin, spare) = (signed_in("admin"), signed_in("{name}-ed"))
  (page, staged) = add_live(pat, field("title", json.quote(name)))
  (first, _) = stage_circle(ed)
  _ = undo(pat, promote(pat, [first]))
  _ = promote(pat, [first])
  set(ed, staged, field("title", link(first)))
  set(pat, page, `{"title":"Recall"}`)
  resolved = prepare(ed, [staged])
  for side in ["staging", "production"] { _ = choose(pat, resolved, page, "title", side) }
  keep = choice(page, "title", "production")
  _ = pat.post("{resolved}/resolve?version=3", field("resolutions", "[{keep}]"))
  _ = refresh(pat, resolved)
  _ = pat.post("{prepare(ed, [stage(ed, `{}`)])}/apply?version=1", "")
  _ = ed.delete(path_of(stage(ed, `{}`)))
  _ = pat.delete("{path_of(add_live(pat, `{}`).0)}?version=1")
  _ = pat.patch("{path_of(add_live(pat, `{"a":1}`).0)}?version=1", `{"fields":{"a":1}}`)
  _ = stage(ed, `{}`)
  _ = ed.get("/differences?side=staging")
  (edited, its_copy) = add_live(pat, `{}`)
  set(pat, edited, `{"a":1}`)
  set(ed, its_copy, `{"a":2}`)
  _ = helpers.copy_back_now(pat, [edited], [choice(edited, "a", "production")])
  _ = spare.post("/logout", "")

  Customer {
    people: [admin, pat, ed],
    refused: [
      (ed, "POST PATCH DELETE /production/*"),
      (ed, "POST /plans/:id/*"),
      (ed, "POST /copy-back"),
      (ed, "/members/*"),
      (pat, "/members/*"),
      (spare, "/* except /login /healthz"),
    ],
  }
}

test "each route refuses strangers, and the roles that may not use it" {
  set_time_limit(5m)
  access_test.run(with_server, set_up_team, [:shared("/*")])
}

test "no sequence of requests breaks a rule" (seed: request_search.Seed) {
  set_time_limit(5m)
  request_search.run(with_server, seed, set_up_team)
}
