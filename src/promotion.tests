import server/scenarios
import ./helpers {
  add_live, add_member, expect_refusal, field, fields_of, link, live_count, live_id, path_of,
  prepare, promote, set, stage, with_server,
}

with scenarios

test "records in a circle go live with live ids, once, and only by a publisher" {
  with_server(() => {
    (ed, pat) = (add_member("ed", :editor), add_member("pat", :publisher))
    page = stage(ed, `{}`)
    menu = stage(ed, field("items", "[{link(page)}]"))
    set(ed, page, "\{\"menu\":{link(menu)},\"top\":{link(page)}}")

    path = prepare(ed, [page])
    expect helpers.apply(ed, path).status() == 403
    expect helpers.apply(pat, path).text_at("applied.name") == "pat"
    expect helpers.apply(pat, path).text_at("error") == "already_applied"

    (live_page, live_menu) = (live_id(ed, page), live_id(ed, menu))
    expect fields_of(ed, live_page) == "\{\"menu\":{link(live_menu)},\"top\":{link(live_page)}}"
    expect fields_of(ed, live_menu) == field("items", "[{link(live_page)}]")
    expect live_count(ed) == 2 and not ed.get("/production/records").contains("stg_")
  })
}

test "an emergency edit outlasts one promotion after another" {
  with_server(() => {
    pat = add_member("pat", :publisher)
    page = stage(pat, `{"phone":"111","rank":0,"banner":"Sale"}`)
    _ = promote(pat, [page])
    set(pat, live_id(pat, page), `{"phone":"999","banner":null}`)
    for rank in 1..=3 {
      set(pat, page, field("rank", "{rank}"))
      _ = promote(pat, [page])
      expect fields_of(pat, live_id(pat, page)) == "\{\"phone\":\"999\",\"rank\":{rank}}"
    }

    set(pat, page, `{"phone":"222"}`)
    expect_refusal(helpers.apply(pat, prepare(pat, [page])), "unresolved", [live_id(pat, page)])
  })
}

test "a plan is refused once one of its records has changed, even if it was changed back" {
  with_server(() => {
    pat = add_member("pat", :publisher)
    (page, staged_page) = add_live(pat, `{"a":1}`)
    form = stage(pat, `{"a":1}`)
    set(pat, staged_page, field("form", link(form)))
    for id in [page, staged_page, form] {
      path = prepare(pat, [staged_page])
      set(pat, id, `{"a":2}`)
      set(pat, id, `{"a":1}`)
      expect pat.get(path).text_at("stale.0") == id
      expect_refusal(helpers.apply(pat, path), "stale", [id])
    }

    expect fields_of(pat, page) == `{"a":1}` and live_count(pat) == 1
  })
}

test "a plan is refused if its record was deleted, or another plan has published it" {
  with_server(() => {
    pat = add_member("pat", :publisher)
    (draft, form) = (stage(pat, `{}`), stage(pat, `{}`))
    page = stage(pat, field("form", link(form)))
    (for_draft, for_page) = (prepare(pat, [draft]), prepare(pat, [page]))
    expect pat.delete(path_of(draft)).status() == 204
    _ = promote(pat, [form])
    expect_refusal(helpers.apply(pat, for_draft), "stale", [draft])
    expect_refusal(helpers.apply(pat, for_page), "stale", [live_id(pat, form)])
  })
}

test "a live record that a plan only links to may be edited, but not taken down" {
  with_server(() => {
    pat = add_member("pat", :publisher)
    for is_taken_down in [false, true] {
      (form, staged_form) = add_live(pat, `{}`)
      path = prepare(pat, [stage(pat, field("form", link(staged_form)))])
      set(pat, form, `{"a":1}`)
      if is_taken_down {
        expect pat.delete(path_of(form)).status() == 204
        expect_refusal(helpers.apply(pat, path), "broken_link", [form])
      } else {
        expect helpers.apply(pat, path).status() == 200
      }
    }

    expect live_count(pat) == 2
  })
}

test "a plan can be discarded by its maker or a publisher, until it's applied" {
  with_server(() => {
    (ed, pat) = (add_member("ed", :editor), add_member("pat", :publisher))
    page = stage(ed, `{}`)
    expect ed.delete(prepare(pat, [page])).status() == 403
    for client in [ed, pat] {
      path = prepare(ed, [page])
      expect client.delete(path).status() == 204 and helpers.apply(pat, path).status() == 404
    }

    expect pat.delete(promote(pat, [page])).status() == 409
  })
}
