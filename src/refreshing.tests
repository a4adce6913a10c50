import json
import server/scenarios
import ./helpers {
  add_live, add_member, apply, column, expect_refusal, field, link, path_of, plan_path, prepare,
  promote, promoted_page, refresh, set, stage, undo, with_server,
}

with scenarios

test "a refreshed plan gathers what its selection needs now" {
  with_server(() => {
    (ed, pat) = (add_member("ed", :editor), add_member("pat", :publisher))
    (_, page) = promoted_page(pat, `{}`)
    old_form = stage(ed, `{}`)
    set(ed, page, field("form", link(old_form)))
    plan = prepare(ed, [page])
    new_form = stage(ed, `{}`)
    set(ed, page, field("form", link(new_form)))
    expect ed.delete(path_of(old_form)).status() == 204

    made = refresh(pat, plan)
    expect made.status() == 201 and made.text_at("prepared.name") == "pat"
    expect column(made, "staging_id") == [page, new_form]
    expect column(made, "action") == ["update", "create"]
    expect [0, 1].map(at => made.json_at("records.{at}.selected")) == ["true", "false"]
    expect ed.get(plan_path(made)).body == made.body

    // The editor prepared the old plan, but not this one.
    expect ed.delete(plan_path(made)).status() == 403
    expect pat.delete(plan_path(made)).status() == 204
    expect column(ed.get(plan), "staging_id") == [page, old_form]
  })
}

test "only a publisher refreshes, and only a waiting plan whose selection is still in staging" {
  with_server(() => {
    (ed, pat) = (add_member("ed", :editor), add_member("pat", :publisher))
    (a, b) = (stage(ed, `{}`), stage(ed, `{}`))
    plan = prepare(ed, [a, b])
    expect refresh(ed, plan).status() == 403
    expect ed.delete(path_of(b)).status() == 204
    expect_refusal(refresh(pat, plan), "no_such_record", [b])
    expect pat.get("/plans").int_at("plans.size") == 1
    expect pat.delete(plan).status() == 204 and refresh(pat, plan).status() == 404

    applied = promote(pat, [a])
    while_live = refresh(pat, applied)
    expect undo(pat, applied).status() == 200
    once_reversed = refresh(pat, applied)
    expect ed.delete(path_of(a)).status() == 204
    for reply in [while_live, once_reversed, refresh(pat, applied)] {
      expect reply.status() == 409 and reply.text_at("error") == "already_applied"
    }
  })
}

test "a selection that has outgrown a plan is refused, unless one of its records is missing" {
  with_server(() => {
    pat = add_member("pat", :publisher)
    full = field("a", json.quote("x".repeat(499_899)))
    small = stage(pat, `{}`)
    plan = prepare(pat, List.filled_by(13, _ => add_live(pat, full).1) + [stage(pat, full), small])
    expect refresh(pat, plan).status() == 201

    set(pat, small, `{"a":1}`)
    refused = refresh(pat, plan)
    expect refused.status() == 413 and refused.text_at("error") == "too_large"
    expect pat.delete(path_of(small)).status() == 204
    expect_refusal(refresh(pat, plan), "no_such_record", [small])
    expect pat.get("/plans").int_at("plans.size") == 2
  })
}
