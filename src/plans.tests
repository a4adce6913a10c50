import server/scenarios
import ./helpers {
  add_live, add_member, choose, column, expect_refusal, field, fields_of, link, live_count, live_id,
  plan_choosing, promote, set, stage, take_down, with_server,
}

with scenarios

test "a publisher chooses a side for each conflict, and isn't asked again" {
  with_server(() => {
    (ed, pat) = (add_member("ed", :editor), add_member("pat", :publisher))
    (page, staged) = add_live(pat, `{"a":1,"b":1,"c":1}`)
    set(ed, staged, `{"a":2,"b":2}`)
    set(pat, page, `{"a":3,"b":3,"c":3}`)

    path = helpers.prepare(ed, [staged])
    expect choose(ed, path, page, "a", "staging").status() == 403
    for name in [some("c"[..]), none] {
      expect_refusal(choose(pat, path, page, name, "staging"), "no_such_conflict", [page])
    }

    expect choose(pat, path, page, "a", "staging").int_at("conflicts.size") == 1
    expect_refusal(helpers.apply(pat, path), "unresolved", [page])
    expect choose(pat, path, page, "b", "production").int_at("conflicts.size") == 0
    expect helpers.apply(pat, path).status() == 200
    expect fields_of(pat, page) == `{"a":2,"b":3,"c":3}`
    expect choose(pat, path, page, "b", "staging").text_at("error") == "already_applied"

    _ = promote(pat, [staged])
    expect fields_of(pat, page) == `{"a":2,"b":3,"c":3}`
  })
}

test "a publisher can insist on the choices that they saw" {
  with_server(() => {
    (pat, sam) = (add_member("pat", :publisher), add_member("sam", :publisher))
    (page, staged) = add_live(pat, `{"a":1}`)
    set(pat, staged, `{"a":2}`)
    set(pat, page, `{"a":3}`)

    path = helpers.prepare(pat, [staged])
    seen = choose(pat, path, page, "a", "production").int_at("version")
    expect choose(sam, path, page, "a", "production").int_at("version") == seen
    _ = choose(sam, path, page, "a", "staging")
    expect pat.post("{path}/resolve?version={seen}", `{"resolutions":[]}`).status() == 409
    expect pat.post("{path}/resolve?version={seen + 1}", `{"resolutions":[]}`).status() == 200
    expect pat.post("{path}/apply?version={seen}", "").text_at("error") == "wrong_version"
    expect pat.post("{path}/apply?version={seen + 1}", "").status() == 200
    expect fields_of(pat, page) == `{"a":2}`
  })
}

test "drafts stay in staging if the link that needed them loses its conflict" {
  with_server(() => {
    pat = add_member("pat", :publisher)
    (menu, staged_menu) = add_live(pat, `{"first":"Soon"}`)
    offer = stage(pat, `{}`)
    terms = stage(pat, field("back", link(offer)))
    set(pat, offer, field("terms", link(terms)))
    set(pat, staged_menu, field("first", link(offer)))
    set(pat, menu, `{"first":"Canceled"}`)

    path = helpers.prepare(pat, [staged_menu])
    expect column(choose(pat, path, menu, "first", "staging"), "action")
      == ["update", "create", "create"]
    expect column(choose(pat, path, menu, "first", "production"), "action")
      == ["unchanged", "skip", "skip"]
    expect helpers.apply(pat, path).status() == 200 and live_count(pat) == 1
  })
}

test "a record that was taken down comes back only by choice, and with its emergency edits" {
  with_server(() => {
    pat = add_member("pat", :publisher)
    (form, staged_form) = add_live(pat, `{"to":"wrong"}`)
    set(pat, form, `{"to":"right"}`)
    take_down(pat, form)

    alone = plan_choosing(pat, staged_form, none, "production")
    expect helpers.apply(pat, alone).status() == 200 and live_count(pat) == 0

    page = stage(pat, field("form", link(staged_form)))
    path = helpers.prepare(pat, [page])
    expect_refusal(helpers.apply(pat, path), "unresolved", [form])
    _ = choose(pat, path, form, none, "production")
    expect_refusal(helpers.apply(pat, path), "broken_link", [form])
    expect column(choose(pat, path, form, none, "staging"), "action") == ["restore", "create"]
    expect helpers.apply(pat, path).status() == 200
    expect fields_of(pat, form) == `{"to":"right"}`
    expect fields_of(pat, live_id(pat, page)) == field("form", link(form))
  })
}

test "plans are listed newest first, with who prepared, applied and reversed each" {
  with_server(() => {
    (ed, pat) = (add_member("ed", :editor), add_member("pat", :publisher))
    page = stage(ed, `{}`)
    (older, newer) = (helpers.prepare(ed, [page]), helpers.prepare(ed, [page]))
    _ = helpers.apply(pat, older)
    _ = helpers.undo(add_member("sam", :publisher), older)

    first = ed.get("/plans?limit=1")
    expect first.int_at("plans.size") == 1 and "/plans/{first.text_at("plans.0.id")}" == newer
    second = ed.get("/plans?from={first.text_at("next")}")
    expect ["prepared", "applied", "reversed"].map(deed => second.text_at("plans.0.{deed}.name"))
      == ["ed", "pat", "sam"]
  })
}
