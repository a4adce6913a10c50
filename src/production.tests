import json
import server/scenarios
import ./helpers {
  add_live, add_member, expect_refusal, field, fields_of, link, live_count, live_id, paged_column,
  patch, path_of, post_page, promote, set, stage, with_server,
}

with scenarios

test "a record that's made in production gets a copy in staging, with its links translated" {
  with_server(() => {
    pat = add_member("pat", :publisher)
    (form, staged_form) = add_live(pat, `{"title":"Recall"}`)
    (page, staged_page) = add_live(pat, field("body", "[\"See \",{link(form)}]"))
    expect fields_of(pat, staged_page) == field("body", "[\"See \",{link(staged_form)}]")

    // From then on, the two are edited separately.
    set(pat, form, `{"title":"Urgent"}`)
    expect fields_of(pat, form) == `{"title":"Urgent"}`
    expect fields_of(pat, staged_form) == `{"title":"Recall"}`

    expect pat.delete(path_of(staged_page)).text_at("error") == "live"
    helpers.take_down(pat, page)
    expect pat.get(path_of(page)).status() == 404 and live_count(pat) == 1
    expect patch(pat, page, `{"a":1}`).status() == 404
    expect pat.delete(path_of(staged_page)).status() == 204
  })
}

test "an editor can read production, but not change it" {
  with_server(() => {
    (ed, pat) = (add_member("ed", :editor), add_member("pat", :publisher))
    (page, _) = add_live(pat, `{"a":1}`)
    expect post_page(ed, "production", `{}`).status() == 403
    expect patch(ed, page, `{"a":2}`).status() == 403
    expect ed.delete(path_of(page)).status() == 403
    expect fields_of(ed, page) == `{"a":1}`
  })
}

test "an emergency edit can't point at staging, or leave a link broken" {
  with_server(() => {
    pat = add_member("pat", :publisher)
    (page, _) = add_live(pat, `{}`)
    draft = stage(pat, `{}`)
    expect patch(pat, page, field("next", link(draft))).status() == 400
    expect patch(pat, page, field("next", "\"{draft}\"")).status() == 400

    reserved = live_id(pat, draft)
    expect_refusal(patch(pat, page, field("next", link(reserved))), "broken_link", [reserved])
    expect_refusal(post_page(pat, "production", field("next", link(reserved))), "broken_link", [
      reserved,
    ])

    (menu, _) = add_live(pat, field("first", link(page)))
    expect_refusal(pat.delete(path_of(page)), "linked_to", [menu])
    for id in [menu, page] { helpers.take_down(pat, id) }
  })
}

test "a staging id can't be pasted into any part of a record, in either environment" {
  with_server(() => {
    pat = add_member("pat", :publisher)
    (page, staged) = add_live(pat, `{}`)
    shapes = [
      `{"a":"WORD"}`,
      `{"WORD":1}`,
      `{"a":["x","WORD"]}`,
      `{"a":{"link":"ID","label":"WORD"}}`,
      `{"a":[{"link":"ID","label":"WORD"}]}`,
    ]

    for (environment, id) in [("staging", staged), ("production", page)] {
      for shape in shapes {
        (fair, pasted) = (shape.replace("WORD", "top"), shape.replace("WORD", "/{staged}/"))
        expect post_page(pat, environment, fair.replace("ID", id)).status() == 201
        expect post_page(pat, environment, pasted.replace("ID", id)).status() == 400
        expect patch(pat, id, pasted.replace("ID", id)).status() == 400
      }
    }
  })
}

test "an emergency edit or a takedown can insist on the version that was seen" {
  with_server(() => {
    pat = add_member("pat", :publisher)
    (page, _) = add_live(pat, `{"a":1}`)
    set(pat, page, `{"a":2}`)
    expect pat.patch("{path_of(page)}?version=1", `{"fields":{"a":3}}`).text_at("error")
      == "wrong_version"
    expect pat.delete("{path_of(page)}?version=1").text_at("error") == "wrong_version"
    expect fields_of(pat, page) == `{"a":2}`
    expect pat.patch("{path_of(page)}?version=2", `{"fields":{"a":3}}`).status() == 200
    expect pat.delete("{path_of(page)}?version=3").status() == 204
  })
}

test "a live record has the same limit on size, but can be mended if a merge took it over" {
  with_server(() => {
    pat = add_member("pat", :publisher)
    expect post_page(pat, "production", field("a", json.quote("x".repeat(499_900)))).status() == 413

    (page, staged) = add_live(pat, `{}`)
    set(pat, page, field("a", json.quote("x".repeat(499_899))))
    expect patch(pat, page, `{"b":1}`).status() == 413

    set(pat, staged, `{"b":"old"}`)
    _ = promote(pat, [staged])
    expect patch(pat, page, `{"b":"new"}`).status() == 200
    expect patch(pat, page, `{"b":"newer"}`).status() == 413
  })
}

test "paging through production passes over the records that are down" {
  with_server(() => {
    pat = add_member("pat", :publisher)
    ids = List.filled_by(6, _ => add_live(pat, `{}`).0)
    for at in [0, 1, 3] { helpers.take_down(pat, ids[at]) }
    expect paged_column(pat, "/production/records?limit=2", "id") == [ids[2], ids[4], ids[5]]
  })
}
