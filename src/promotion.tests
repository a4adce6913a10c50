import server/scenarios { TestClient }
import ./helpers {
  add_live, add_member, bring_back, changes, copy_back_now, expect_refusal, field, fields_of, link,
  live_count, live_id, path_of, prepare, promote, promoted_page, set, stage, take_down, undo,
  with_server,
}

with scenarios

test "records in a circle go live with live ids, once, and only by a publisher" {
  with_server(() => {
    (ed, pat) = (add_member("ed", :editor), add_member("pat", :publisher))
    page = stage(ed, `{}`)
    menu = stage(ed, field("items", "[{link(page)}]"))
    set(ed, page, "\{\"menu\":{link(menu)},\"top\":{link(page)}}")

    path = prepare(ed, [page])
    expect helpers.apply(ed, path).status() == 403
    expect helpers.apply(pat, path).text_at("applied.name") == "pat"
    expect helpers.apply(pat, path).text_at("error") == "already_applied"

    (live_page, live_menu) = (live_id(ed, page), live_id(ed, menu))
    expect fields_of(ed, live_page) == "\{\"menu\":{link(live_menu)},\"top\":{link(live_page)}}"
    expect fields_of(ed, live_menu) == field("items", "[{link(live_page)}]")
    expect live_count(ed) == 2 and not ed.get("/production/records").contains("stg_")
  })
}

test "an emergency edit outlasts one promotion after another" {
  with_server(() => {
    pat = add_member("pat", :publisher)
    page = stage(pat, `{"phone":"111","rank":0,"banner":"Sale"}`)
    _ = promote(pat, [page])
    set(pat, live_id(pat, page), `{"phone":"999","banner":null}`)
    for rank in 1..=3 {
      set(pat, page, field("rank", "{rank}"))
      _ = promote(pat, [page])
      expect fields_of(pat, live_id(pat, page)) == "\{\"phone\":\"999\",\"rank\":{rank}}"
    }

    set(pat, page, `{"phone":"222"}`)
    expect_refusal(helpers.apply(pat, prepare(pat, [page])), "unresolved", [live_id(pat, page)])
  })
}

test "a plan is refused once one of its records has changed, even if it was changed back" {
  with_server(() => {
    pat = add_member("pat", :publisher)
    (page, staged_page) = add_live(pat, `{"a":1}`)
    form = stage(pat, `{"a":1}`)
    set(pat, staged_page, field("form", link(form)))
    for id in [page, staged_page, form] {
      path = prepare(pat, [staged_page])
      set(pat, id, `{"a":2}`)
      set(pat, id, `{"a":1}`)
      expect pat.get(path).text_at("stale.0") == id
      expect_refusal(helpers.apply(pat, path), "stale", [id])
    }

    expect fields_of(pat, page) == `{"a":1}` and live_count(pat) == 1
  })
}

test "a plan is refused if its record was deleted, or another plan has published it" {
  with_server(() => {
    pat = add_member("pat", :publisher)
    (draft, form) = (stage(pat, `{}`), stage(pat, `{}`))
    page = stage(pat, field("form", link(form)))
    (for_draft, for_page) = (prepare(pat, [draft]), prepare(pat, [page]))
    expect pat.delete(path_of(draft)).status() == 204
    _ = promote(pat, [form])
    expect_refusal(helpers.apply(pat, for_draft), "stale", [draft])
    expect_refusal(helpers.apply(pat, for_page), "stale", [live_id(pat, form)])
  })
}

test "a live record that a plan only links to may be edited, but not taken down" {
  with_server(() => {
    pat = add_member("pat", :publisher)
    for is_taken_down in [false, true] {
      (form, staged_form) = add_live(pat, `{}`)
      path = prepare(pat, [stage(pat, field("form", link(staged_form)))])
      set(pat, form, `{"a":1}`)
      if is_taken_down {
        take_down(pat, form)
        expect_refusal(helpers.apply(pat, path), "broken_link", [form])
      } else {
        expect helpers.apply(pat, path).status() == 200
      }
    }

    expect live_count(pat) == 2
  })
}

test "a plan can be discarded by its maker or a publisher, until it's applied" {
  with_server(() => {
    (ed, pat) = (add_member("ed", :editor), add_member("pat", :publisher))
    page = stage(ed, `{}`)
    expect ed.delete(prepare(pat, [page])).status() == 403
    for client in [ed, pat] {
      path = prepare(ed, [page])
      expect client.delete(path).status() == 204 and helpers.apply(pat, path).status() == 404
    }

    expect pat.delete(promote(pat, [page])).status() == 409
  })
}

test "a reversal removes what the plan created, and it can all be promoted again" {
  with_server(() => {
    (ed, pat) = (add_member("ed", :editor), add_member("pat", :publisher))
    (menu, staged_menu) = add_live(pat, `{"title":"Old"}`)
    page = stage(ed, field("menu", link(staged_menu)))
    set(ed, staged_menu, "\{\"title\":null,\"first\":{link(page)}}")

    path = prepare(ed, [staged_menu])
    expect undo(pat, path).text_at("error") == "not_applied"
    _ = helpers.apply(pat, path)
    expect undo(ed, path).status() == 403
    expect undo(pat, path).text_at("reversed.name") == "pat"
    expect fields_of(ed, menu) == `{"title":"Old"}` and live_count(ed) == 1
    expect undo(pat, path).text_at("error") == "already_reversed"
    expect helpers.apply(pat, path).text_at("error") == "already_applied"

    _ = promote(pat, [staged_menu])
    expect fields_of(ed, menu) == field("first", link(live_id(ed, page))) and live_count(ed) == 2
  })
}

test "a reversal keeps later edits to other fields, and won't overwrite one" {
  with_server(() => {
    pat = add_member("pat", :publisher)
    (page, staged) = add_live(pat, `{"a":1,"b":1}`)
    set(pat, staged, `{"a":2}`)
    path = promote(pat, [staged])
    set(pat, page, `{"a":3,"b":3}`)
    expect_refusal(undo(pat, path), "edited_since", [page])

    set(pat, page, `{"a":2}`)
    expect undo(pat, path).status() == 200 and fields_of(pat, page) == `{"a":1,"b":3}`
  })
}

test "a reversal won't remove a record that has since been edited or linked to" {
  with_server(() => {
    pat = add_member("pat", :publisher)
    staged = stage(pat, `{}`)
    (path, page) = (promote(pat, [staged]), live_id(pat, staged))
    set(pat, page, `{"note":"Recall"}`)
    expect_refusal(undo(pat, path), "edited_since", [page])

    set(pat, page, `{"note":null}`)
    (menu, _) = add_live(pat, field("first", link(page)))
    expect_refusal(undo(pat, path), "linked_to", [menu])
    expect live_count(pat) == 2
  })
}

test "a reversal brings back neither a record that was taken down, nor a link to it" {
  with_server(() => {
    pat = add_member("pat", :publisher)
    (offer, staged_offer) = add_live(pat, `{"a":1}`)
    (_, staged_menu) = add_live(pat, field("first", link(offer)))
    set(pat, staged_menu, `{"first":null}`)
    set(pat, staged_offer, `{"a":2}`)
    (for_menu, for_offer) = (promote(pat, [staged_menu]), promote(pat, [staged_offer]))
    take_down(pat, offer)

    expect_refusal(undo(pat, for_menu), "broken_link", [offer])
    expect undo(pat, for_offer).status() == 200 and live_count(pat) == 1
  })
}

test "a record that's down keeps its emergency edits when the plan that created it is reversed" {
  with_server(() => {
    pat = add_member("pat", :publisher)
    staged = stage(pat, `{"title":"Old","phone":"111","banner":"Sale"}`)
    (created, page) = (promote(pat, [staged]), live_id(pat, staged))
    set(pat, page, `{"phone":"999","banner":null}`)
    take_down(pat, page)
    expect undo(pat, created).status() == 200 and live_count(pat) == 0

    set(pat, staged, `{"title":"New"}`)
    restoring = prepare(pat, [staged])
    chosen = helpers.choose(pat, restoring, page, none, "staging")
    expect [0, 1, 2].map(at => chosen.text_at("records.0.fields.{at}.change"))
      == ["staging_only", "production_only", "production_only"]
    expect helpers.apply(pat, restoring).status() == 200
    expect fields_of(pat, page) == `{"phone":"999","title":"New"}`
  })
}

test "a value that was put back by hand outlasts reversals and the next promotion" {
  with_server(() => {
    pat = add_member("pat", :publisher)
    (page, staged) = add_live(pat, `{"price":100,"rank":1}`)
    set(pat, staged, `{"rank":2}`)
    first = promote(pat, [staged])
    set(pat, staged, `{"price":1,"rank":3}`)
    second = promote(pat, [staged])
    set(pat, page, `{"price":100}`)
    for path in [second, first].first_items(each(0..=2)) { expect undo(pat, path).status() == 200 }

    _ = promote(pat, [staged])
    expect fields_of(pat, page) == `{"price":100,"rank":3}`
  })
}

test "a link that a reversal would restore is called broken, even if the plan wrote its target" {
  with_server(() => {
    pat = add_member("pat", :publisher)
    (offer, staged_offer) = add_live(pat, `{"a":1}`)
    (_, staged_menu) = add_live(pat, field("first", link(offer)))
    set(pat, staged_menu, `{"first":null}`)
    set(pat, staged_offer, `{"a":2}`)
    path = promote(pat, [staged_menu, staged_offer])
    take_down(pat, offer)
    expect_refusal(undo(pat, path), "broken_link", [offer])
  })
}

test "an editor may delete the copy of a record that's down, though a reversal needs it back" {
  with_server(() => {
    (ed, pat) = (add_member("ed", :editor), add_member("pat", :publisher))
    staged_form = stage(ed, `{}`)
    (page, staged) = promoted_page(pat, field("form", link(staged_form)))
    (form, replacement) = (live_id(ed, staged_form), stage(ed, `{}`))
    set(ed, staged, field("form", link(replacement)))
    plan = promote(pat, [staged])
    take_down(pat, form)

    expect ed.delete(path_of(staged_form)).status() == 204
    expect ed.get("/differences").body == `{"records":[]}`
    expect_refusal(undo(pat, plan), "broken_link", [form])
    expect fields_of(ed, page) == field("form", link(live_id(ed, replacement)))
  })
}

test "plans that share a record are reversed from the latest back" {
  with_server(() => {
    pat = add_member("pat", :publisher)
    (page, staged) = add_live(pat, `{"a":1}`)
    set(pat, staged, `{"a":2}`)
    first = promote(pat, [staged])
    set(pat, staged, `{"b":2}`)
    second = promote(pat, [staged])

    expect_refusal(undo(pat, first), "superseded", [page])
    for path in [second, first] { expect undo(pat, path).status() == 200 }
    expect fields_of(pat, page) == `{"a":1}`
  })
}

// Promotes a new page at each price in turn, and returns its live id, its staging id and the plans.
fn promoted_at(publisher: TestClient, prices: [Int]) -> (Text, Text, List<Text>) {
  staged = stage(publisher, `{}`)
  plans = prices.map(price => {
    set(publisher, staged, field("price", "{price}"))
    promote(publisher, [staged])
  })

  (live_id(publisher, staged), staged, plans)
}

test "a correction that has a page's first value stops its creation being reversed, until it's settled" {
  with_server(() => {
    pat = add_member("pat", :publisher)
    (page, staged, plans) = promoted_at(pat, [100, 1])
    set(pat, page, `{"price":100}`)
    expect undo(pat, plans[1]).status() == 200
    expect_refusal(undo(pat, plans[0]), "edited_since", [page])

    again = promote(pat, [staged])
    expect fields_of(pat, page) == `{"price":100}`
    expect undo(pat, again).status() == 200 and fields_of(pat, page) == `{"price":100}`

    expect copy_back_now(pat, [page]).status() == 200
    expect undo(pat, plans[0]).status() == 200 and live_count(pat) == 0
    _ = promote(pat, [staged])
    expect fields_of(pat, page) == `{"price":100}`
  })
}

test "a record that's down keeps a correction that has its plan's value" {
  with_server(() => {
    pat = add_member("pat", :publisher)
    (page, staged, plans) = promoted_at(pat, [100, 1])
    set(pat, page, `{"price":100}`)
    take_down(pat, page)
    for plan in reverse plans { expect undo(pat, plan).status() == 200 }

    found = pat.get("/differences")
    expect found.text_at("records.0.status") == "taken_down"
    expect found.json_at("records.0.fields")
      == `[{"name":"price","change":"production_only","baseline":1,"staging":1,"production":100}]`

    _ = bring_back(pat, staged)
    expect fields_of(pat, page) == `{"price":100}`
  })
}

test "a correction that has an update's value stops its reversal" {
  with_server(() => {
    pat = add_member("pat", :publisher)
    (page, _, plans) = promoted_at(pat, [100, 90, 9])
    set(pat, page, `{"price":90}`)
    expect undo(pat, plans[2]).status() == 200
    expect_refusal(undo(pat, plans[1]), "edited_since", [page])
    expect fields_of(pat, page) == `{"price":90}`
  })
}

test "an edit from a settled value back to the plan's stops its reversal, even by removing a field" {
  with_server(() => {
    pat = add_member("pat", :publisher)
    first = each(`{"phone":"111"}`, `{"phone":null}`)
    staged = stage(pat, `{}`)
    set(pat, staged, first)
    (plan, page) = (promote(pat, [staged]), live_id(pat, staged))
    set(pat, page, `{"phone":"999"}`)
    expect copy_back_now(pat, [page]).status() == 200
    set(pat, page, first)
    expect_refusal(undo(pat, plan), "edited_since", [page])
  })
}

test "a field that was changed and changed back to its baseline is reversed" {
  with_server(() => {
    pat = add_member("pat", :publisher)
    (page, _, plans) = promoted_at(pat, [100, 90])
    for price in [80, 90] { set(pat, page, field("price", "{price}")) }
    expect undo(pat, plans[1]).status() == 200 and fields_of(pat, page) == `{"price":100}`
  })
}

test "reversing a plan that brought a record back keeps a correction to a field that it left alone" {
  with_server(() => {
    pat = add_member("pat", :publisher)
    (page, staged, _) = promoted_at(pat, [100])
    take_down(pat, page)
    restoring = bring_back(pat, staged)

    set(pat, staged, `{"price":1}`)
    mistake = promote(pat, [staged])
    set(pat, page, `{"price":100}`)
    for plan in [mistake, restoring] { expect undo(pat, plan).status() == 200 }
    expect live_count(pat) == 0 and changes(pat.get("/differences")) == ["price production_only"]
  })
}
