import json
import server/scenarios { Reply, TestClient, kill, start }
import ./helpers {
  add_live, add_member, apply, bring_back, choose, column, copy_back_now, expect_refusal, field,
  fields_of, link, live_id, page_in_conflict, path_of, plan_choosing, plan_path, prepare, promote,
  promoted_page, refresh, set, stage, take_down, undo, with_server,
}
import ./live { Live }

with scenarios

test "a refreshed plan gathers what its selection needs now" {
  with_server(() => {
    (ed, pat) = (add_member("ed", :editor), add_member("pat", :publisher))
    (_, page) = promoted_page(pat, `{}`)
    old_form = stage(ed, `{}`)
    set(ed, page, field("form", link(old_form)))
    plan = prepare(ed, [page])
    new_form = stage(ed, `{}`)
    set(ed, page, field("form", link(new_form)))
    expect ed.delete(path_of(old_form)).status() == 204

    made = refresh(pat, plan)
    expect made.status() == 201 and made.text_at("prepared.name") == "pat"
    expect column(made, "staging_id") == [page, new_form]
    expect column(made, "action") == ["update", "create"]
    expect [0, 1].map(at => made.json_at("records.{at}.selected")) == ["true", "false"]
    expect ed.get(plan_path(made)).body == made.body

    // The editor prepared the old plan, but not this one.
    expect ed.delete(plan_path(made)).status() == 403
    expect pat.delete(plan_path(made)).status() == 204
    expect column(ed.get(plan), "staging_id") == [page, old_form]
  })
}

test "only a publisher refreshes, and only a waiting plan whose selection is still in staging" {
  with_server(() => {
    (ed, pat) = (add_member("ed", :editor), add_member("pat", :publisher))
    (a, b) = (stage(ed, `{}`), stage(ed, `{}`))
    plan = prepare(ed, [a, b])
    expect refresh(ed, plan).status() == 403
    expect ed.delete(path_of(b)).status() == 204
    expect_refusal(refresh(pat, plan), "no_such_record", [b])
    expect pat.get("/plans").int_at("plans.size") == 1
    expect pat.delete(plan).status() == 204 and refresh(pat, plan).status() == 404

    applied = promote(pat, [a])
    while_live = refresh(pat, applied)
    expect undo(pat, applied).status() == 200
    once_reversed = refresh(pat, applied)
    expect ed.delete(path_of(a)).status() == 204
    for reply in [while_live, once_reversed, refresh(pat, applied)] {
      expect reply.status() == 409 and reply.text_at("error") == "already_applied"
    }
  })
}

test "a selection that has outgrown a plan is refused, unless one of its records is missing" {
  with_server(() => {
    pat = add_member("pat", :publisher)
    full = field("a", json.quote("x".repeat(499_899)))
    small = stage(pat, `{}`)
    plan = prepare(pat, List.filled_by(13, _ => add_live(pat, full).1) + [stage(pat, full), small])
    expect refresh(pat, plan).status() == 201

    set(pat, small, `{"a":1}`)
    refused = refresh(pat, plan)
    expect refused.status() == 413 and refused.text_at("error") == "too_large"
    expect pat.delete(path_of(small)).status() == 204
    expect_refusal(refresh(pat, plan), "no_such_record", [small])
    expect pat.get("/plans").int_at("plans.size") == 2
  })
}

fn expect_one_conflict(plan: Reply, record: Str, name: Str?) {
  var conflict = json.object().put("record", record)
  if name is some(named) { conflict = conflict.put("field", named) }
  expect plan.json_at("conflicts") == "[{conflict.finish()}]"
}

test "a stale plan is refreshed with its choices, and then applied and reversed" {
  with_server(() => {
    pat = add_member("pat", :publisher)
    ((a, staged_a), (b, staged_b)) = (page_in_conflict(pat), page_in_conflict(pat))
    plan = prepare(pat, [staged_a, staged_b])
    _ = choose(pat, plan, a, "title", "staging")
    _ = choose(pat, plan, b, "title", "production")
    set(pat, staged_b, `{"note":"New"}`)
    expect_refusal(apply(pat, plan), "stale", [staged_b])

    untouched = [plan, "/staging/records", "/production/records"]
    before = untouched.map(path => pat.get(path).body)
    made = refresh(pat, plan)
    expect made.status() == 201 and plan_path(made) != plan and made.int_at("version") == 1
    expect made.json_at("stale") == "[]" and made.json_at("conflicts") == "[]"
    expect column(made, "fields.0.choice") == ["staging", "production"]
    expect untouched.map(path => pat.get(path).body) == before

    kill()
    start([])
    expect apply(pat, plan_path(made)).status() == 200
    expect fields_of(pat, a) == `{"title":"Welcome"}`
    expect fields_of(pat, b) == `{"title":"Hello","note":"New"}`
    expect undo(pat, plan_path(made)).status() == 200
    for page in [a, b] { expect fields_of(pat, page) == `{"title":"Hello"}` }
  })
}

test "a reworded field keeps its choice, and a new conflict is open" {
  with_server(() => {
    pat = add_member("pat", :publisher)
    (page, staged) = promoted_page(pat, `{"title":"Hi","phone":"111"}`)
    set(pat, staged, `{"title":"Welcom","phone":"222"}`)
    set(pat, page, `{"title":"Hello"}`)
    first = plan_choosing(pat, staged, "title", "staging")
    set(pat, staged, `{"title":"Welcome"}`)
    set(pat, page, `{"phone":"999"}`)

    made = refresh(pat, first)
    expect made.text_at("records.0.fields.0.choice") == "staging"
    expect_one_conflict(made, page, "phone")
    second = plan_path(made)
    expect_refusal(apply(pat, second), "unresolved", [page])
    _ = choose(pat, second, page, "phone", "production")
    expect apply(pat, plan_path(refresh(pat, second))).status() == 200
    expect fields_of(pat, page) == `{"title":"Welcome","phone":"999"}`
  })
}

test "a choice whose conflict has gone is dropped" {
  with_server(() => {
    pat = add_member("pat", :publisher)
    (page, staged) = page_in_conflict(pat)
    plan = plan_choosing(pat, staged, "title", "staging")
    set(pat, staged, `{"title":"Hi"}`)

    made = refresh(pat, plan)
    expect column(made, "action") == ["unchanged"]
    expect made.json_at("records.0.fields.0")
      == `{"name":"title","change":"production_only","baseline":"Hi","staging":"Hi","production":"Hello"}`

    set(pat, staged, `{"title":"Welcome"}`)
    expect_one_conflict(refresh(pat, plan_path(made)), page, "title")
  })
}

test "a later emergency edit isn't overwritten by an earlier choice" {
  with_server(() => {
    pat = add_member("pat", :publisher)
    (page, staged) = page_in_conflict(pat)
    overwriting = plan_choosing(pat, staged, "title", "staging")
    keeping = plan_choosing(pat, staged, "title", "production")
    set(pat, page, field("title", each(`"Recall"`, "null")))
    edited = fields_of(pat, page)

    made = refresh(pat, overwriting)
    expect_one_conflict(made, page, "title")
    expect_refusal(apply(pat, plan_path(made)), "unresolved", [page])
    expect apply(pat, plan_path(refresh(pat, keeping))).status() == 200
    expect fields_of(pat, page) == edited
  })
}

test "a choice of staging still holds if production's value was changed and changed back" {
  with_server(() => {
    pat = add_member("pat", :publisher)
    (page, staged) = page_in_conflict(pat)
    plan = plan_choosing(pat, staged, "title", "staging")
    for title in [`"Recall"`, `"Hello"`] { set(pat, page, field("title", title)) }
    expect apply(pat, plan_path(refresh(pat, plan))).status() == 200
    expect fields_of(pat, page) == `{"title":"Welcome"}`
  })
}

test "a draft that a carried choice skips is still listed, so the choice can be changed" {
  with_server(() => {
    pat = add_member("pat", :publisher)
    (page, staged) = page_in_conflict(pat)
    offer = stage(pat, `{}`)
    set(pat, staged, field("title", link(offer)))
    plan = plan_choosing(pat, staged, "title", "production")

    made = refresh(pat, plan)
    expect column(made, "staging_id") == [staged, offer]
    expect column(made, "action") == ["unchanged", "skip"]
    _ = choose(pat, plan_path(made), page, "title", "staging")
    expect apply(pat, plan_path(made)).status() == 200
    expect fields_of(pat, page) == field("title", link(live_id(pat, offer)))
  })
}

test "the choice for a record that was taken down carries over" {
  with_server(() => {
    pat = add_member("pat", :publisher)
    ((a, staged_a), (b, staged_b)) = (promoted_page(pat, `{}`), promoted_page(pat, `{}`))
    for page in [a, b] { take_down(pat, page) }
    plan = prepare(pat, [staged_a, staged_b])
    _ = choose(pat, plan, a, none, "staging")
    _ = choose(pat, plan, b, none, "production")
    set(pat, staged_a, `{"title":"Back"}`)

    made = refresh(pat, plan)
    expect made.json_at("conflicts") == "[]" and column(made, "action") == ["restore", "skip"]
    expect apply(pat, plan_path(made)).status() == 200
    expect fields_of(pat, a) == `{"title":"Back"}` and pat.get(path_of(b)).status() == 404
  })
}

test "a page whose emergency edit links to a record that has gone comes back once that's overruled" {
  with_server(() => {
    pat = add_member("pat", :publisher)
    (page, staged) = promoted_page(pat, `{"form":"None"}`)
    (form, staged_form) = promoted_page(pat, `{}`)
    set(pat, page, field("form", link(form)))
    for id in [page, form] { take_down(pat, id) }
    expect pat.delete(path_of(staged_form)).status() == 204
    plan = plan_choosing(pat, staged, none, "staging")
    expect_refusal(apply(pat, plan), "broken_link", [form])

    set(pat, staged, `{"form":"Closed"}`)
    made = refresh(pat, plan)
    expect_one_conflict(made, page, "form")
    _ = choose(pat, plan_path(made), page, "form", "staging")
    expect apply(pat, plan_path(made)).status() == 200
    expect fields_of(pat, page) == `{"form":"Closed"}`
  })
}

test "a later takedown isn't undone by an earlier choice" {
  with_server(() => {
    pat = add_member("pat", :publisher)
    (page, staged) = promoted_page(pat, `{}`)
    take_down(pat, page)
    restoring = plan_choosing(pat, staged, none, "staging")
    keeping = plan_choosing(pat, staged, none, "production")
    other = bring_back(pat, staged)
    expect not refresh(pat, keeping).contains("takedown_choice")

    take_down(pat, page)
    if each(false, true) { expect undo(pat, other).status() == 200 }
    made = refresh(pat, restoring)
    expect_one_conflict(made, page, none)
    expect_refusal(apply(pat, plan_path(made)), "unresolved", [page])
    expect column(refresh(pat, keeping), "takedown_choice") == ["production"]
  })
}

test "reversals don't spoil a choice to bring a record back" {
  with_server(() => {
    pat = add_member("pat", :publisher)
    staged = stage(pat, `{"a":1}`)
    first = promote(pat, [staged])
    set(pat, staged, `{"a":2}`)
    second = promote(pat, [staged])
    take_down(pat, live_id(pat, staged))
    plan = plan_choosing(pat, staged, none, "staging")
    other = bring_back(pat, staged)

    for reversed in [other, second, first] {
      expect undo(pat, reversed).status() == 200
      expect column(refresh(pat, plan), "takedown_choice") == ["staging"]
    }
  })
}

// Says whether a record that release 1, 2 or 3 took down, at version 2, has gone down again.
fn went_down_again(version: Int) -> Bool {
  Live { ..live.never_published(:page), version, status: :taken_down }.was_taken_down_again(2)
}

expect [2, 3, 4].map(version => went_down_again(version)) == [false, false, true]

test "a choice that was already used doesn't overwrite a second emergency edit" {
  with_server(() => {
    pat = add_member("pat", :publisher)
    (page, staged) = page_in_conflict(pat)
    first = plan_choosing(pat, staged, "title", "staging")
    expect apply(pat, plan_path(refresh(pat, first))).status() == 200
    set(pat, page, `{"title":"Hello"}`)
    set(pat, staged, `{"title":"Welcome!"}`)

    made = refresh(pat, first)
    expect_one_conflict(made, page, "title")
    expect_refusal(apply(pat, plan_path(made)), "unresolved", [page])
    expect fields_of(pat, page) == `{"title":"Hello"}`
  })
}

test "a choice holds again once the plan that used it is reversed" {
  with_server(() => {
    pat = add_member("pat", :publisher)
    (_, staged) = page_in_conflict(pat)
    side = each("staging", "production")
    first = plan_choosing(pat, staged, "title", side)
    second = plan_path(refresh(pat, first))
    expect apply(pat, second).status() == 200 and undo(pat, second).status() == 200
    expect column(refresh(pat, first), "fields.0.choice") == [Text(side)]
  })
}

test "neither side's choice carries over once copying back has moved the baseline" {
  with_server(() => {
    pat = add_member("pat", :publisher)
    (page, staged) = page_in_conflict(pat)
    plan = plan_choosing(pat, staged, "title", each("staging", "production"))
    set(pat, page, `{"title":"Recall"}`)
    expect copy_back_now(pat, [page], [helpers.choice(page, "title", "staging")]).status() == 200
    set(pat, page, `{"title":"Hello"}`)
    expect_one_conflict(refresh(pat, plan), page, "title")
  })
}

test "a choice of production doesn't throw away a later rewrite in staging" {
  with_server(() => {
    pat = add_member("pat", :publisher)
    (page, staged) = page_in_conflict(pat)
    set(pat, staged, `{"title":"Welcom"}`)
    first = plan_choosing(pat, staged, "title", "production")
    set(pat, staged, field("title", each(`"A rewrite"`, "null")))
    rewritten = fields_of(pat, staged)

    made = refresh(pat, first)
    expect_one_conflict(made, page, "title")
    expect_refusal(apply(pat, plan_path(made)), "unresolved", [page])
    expect copy_back_now(pat, [page]).json_at("conflicts") == made.json_at("conflicts")
    expect fields_of(pat, staged) == rewritten

    set(pat, staged, `{"title":"Welcom"}`)
    set(pat, page, `{"title":"Hello!"}`)
    expect apply(pat, plan_path(refresh(pat, first))).status() == 200
    expect fields_of(pat, page) == `{"title":"Hello!"}`
  })
}
