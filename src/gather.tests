import json
import server/scenarios
import ./helpers {
  add_live, add_member, column, expect_refusal, field, fields_of, link, live_count, live_id,
  path_of, plan_for, post_page, promote, set, stage, take_down, with_server,
}

with scenarios

test "a plan gathers the missing records, round a circle, and nothing else" {
  with_server(() => {
    ed = add_member("ed", :editor)
    (thanks, _unrelated) = (stage(ed, `{}`), stage(ed, `{}`))
    form = stage(ed, field("then", link(thanks)))
    page = stage(ed, field("body", "[\"Write to us: \",{link(form)}]"))
    set(ed, thanks, field("back", link(page)))
    _menu = stage(ed, field("first", link(page)))

    made = plan_for(ed, [page, page])
    expect made.status() == 201 and column(made, "staging_id") == [thanks, form, page]
    expect column(made, "action") == ["create", "create", "create"]
    expect made.json_at("records.0.selected") == "false"
      and made.json_at("records.2.selected") == "true"
    expect ed.get("/plans/{made.text_at("id")}").body == made.body
    expect ed.get("/plans").text_at("plans.0.prepared.name") == "ed"
    expect live_count(ed) == 0
  })
}

test "a record that's already live isn't gathered, and nor is what its draft links to" {
  with_server(() => {
    pat = add_member("pat", :publisher)
    (_, form) = add_live(pat, `{}`)
    set(pat, form, field("then", link(stage(pat, `{}`))))
    page = stage(pat, field("form", link(form)))
    expect column(plan_for(pat, [page]), "staging_id") == [page]
  })
}

test "a link that an emergency edit removed doesn't bring its target back" {
  with_server(() => {
    pat = add_member("pat", :publisher)
    (offer, _) = add_live(pat, `{}`)
    (menu, staged_menu) = add_live(pat, field("first", link(offer)))
    set(pat, menu, `{"first":null}`)
    take_down(pat, offer)
    expect column(plan_for(pat, [staged_menu]), "action") == ["unchanged"]
  })
}

test "a respelled staging id or a draft's live id in a text goes live as it is, without the draft" {
  with_server(() => {
    pat = add_member("pat", :publisher)
    draft = stage(pat, `{}`)
    reserved = live_id(pat, draft)
    texts = json.object()
      .put("capitals", draft.upper_ascii())
      .put("escaped", draft.replace("_", "%5F"))
      .put("live", "/go/{reserved}")
      .finish()
    staged = post_page(pat, "staging", texts)
    expect staged.status() == 201

    plan = promote(pat, [staged.text_at("id")])
    expect column(pat.get(plan), "staging_id") == [staged.text_at("id")]
    expect fields_of(pat, staged.text_at("live_id")) == texts
    expect pat.get(path_of(reserved)).status() == 404
  })
}

test "a plan shows each field that differs, and lists the conflicts" {
  with_server(() => {
    pat = add_member("pat", :publisher)
    (page, staged) = add_live(pat, `{"a":1,"b":1,"c":1,"d":1}`)
    set(pat, staged, `{"a":2,"c":2}`)
    set(pat, page, `{"b":3,"c":null}`)

    made = plan_for(pat, [staged])
    expect made.json_at("conflicts")
      == "[{json.object().put("record", page).put("field", "c").finish()}]"
    expect made.int_at("records.0.fields.size") == 3
    expect made.text_at("records.0.fields.0.change") == "staging_only"
    expect made.text_at("records.0.fields.1.change") == "production_only"
    expect made.json_at("records.0.fields.2")
      == `{"name":"c","change":"conflict","baseline":1,"staging":2}`
  })
}

test "a selection has to name records in staging" {
  with_server(() => {
    ed = add_member("ed", :editor)
    unknown = "stg_{"0".repeat(32)}"
    expect_refusal(plan_for(ed, [stage(ed, `{}`), unknown]), "no_such_record", [unknown])
    expect plan_for(ed, []).status() == 400
    expect ed.get("/plans").int_at("plans.size") == 0
  })
}

test "a plan's size counts each record in staging, in production and at its last promotion" {
  with_server(() => {
    pat = add_member("pat", :publisher)
    full = field("a", json.quote("x".repeat(499_899)))
    ids = List.filled_by(13, _ => add_live(pat, full).1) + [stage(pat, full)]
    expect plan_for(pat, ids).status() == 201
    expect plan_for(pat, ids + [stage(pat, `{"a":1}`)]).status() == 413
  })
}
