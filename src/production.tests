import server/scenarios
import ./helpers {
  add_live, add_member, expect_refusal, field, fields_of, link, live_count, live_id, patch, path_of,
  post_page, set, stage, with_server,
}

with scenarios

test "a record that's made in production gets a copy in staging, with its links translated" {
  with_server(() => {
    pat = add_member("pat", :publisher)
    (form, staged_form) = add_live(pat, `{"title":"Recall"}`)
    (page, staged_page) = add_live(pat, field("body", "[\"See \",{link(form)}]"))
    expect fields_of(pat, staged_page) == field("body", "[\"See \",{link(staged_form)}]")

    // From then on, the two are edited separately.
    set(pat, form, `{"title":"Urgent"}`)
    expect fields_of(pat, form) == `{"title":"Urgent"}`
    expect fields_of(pat, staged_form) == `{"title":"Recall"}`

    expect pat.delete(path_of(staged_page)).text_at("error") == "live"
    expect pat.delete(path_of(page)).status() == 204
    expect pat.get(path_of(page)).status() == 404 and live_count(pat) == 1
    expect patch(pat, page, `{"a":1}`).status() == 404
    expect pat.delete(path_of(staged_page)).status() == 204
  })
}

test "an editor can read production, but not change it" {
  with_server(() => {
    (ed, pat) = (add_member("ed", :editor), add_member("pat", :publisher))
    (page, _) = add_live(pat, `{"a":1}`)
    expect post_page(ed, "production", `{}`).status() == 403
    expect patch(ed, page, `{"a":2}`).status() == 403
    expect ed.delete(path_of(page)).status() == 403
    expect fields_of(ed, page) == `{"a":1}`
  })
}

test "an emergency edit can't point at staging, or leave a link broken" {
  with_server(() => {
    pat = add_member("pat", :publisher)
    (page, _) = add_live(pat, `{}`)
    draft = stage(pat, `{}`)
    expect patch(pat, page, field("next", link(draft))).status() == 400
    expect patch(pat, page, field("next", "\"{draft}\"")).status() == 400

    reserved = live_id(pat, draft)
    expect_refusal(patch(pat, page, field("next", link(reserved))), "broken_link", [reserved])
    expect_refusal(post_page(pat, "production", field("next", link(reserved))), "broken_link", [
      reserved,
    ])

    (menu, _) = add_live(pat, field("first", link(page)))
    expect_refusal(pat.delete(path_of(page)), "linked_to", [menu])
    for id in [menu, page] { expect pat.delete(path_of(id)).status() == 204 }
  })
}

test "a staging id can't be pasted into any part of a record, in either environment" {
  with_server(() => {
    pat = add_member("pat", :publisher)
    (page, staged) = add_live(pat, `{}`)
    shapes = [
      `{"a":"WORD"}`,
      `{"WORD":1}`,
      `{"a":["x","WORD"]}`,
      `{"a":{"link":"ID","label":"WORD"}}`,
      `{"a":[{"link":"ID","label":"WORD"}]}`,
    ]

    for (environment, id) in [("staging", staged), ("production", page)] {
      for shape in shapes {
        (fair, pasted) = (shape.replace("WORD", "top"), shape.replace("WORD", "/{staged}/"))
        expect post_page(pat, environment, fair.replace("ID", id)).status() == 201
        expect post_page(pat, environment, pasted.replace("ID", id)).status() == 400
        expect patch(pat, id, pasted.replace("ID", id)).status() == 400
      }
    }
  })
}
