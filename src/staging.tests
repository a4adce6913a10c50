import json
import server/scenarios { kill, start }
import ./helpers {
  add_member, expect_refusal, field, fields_of, link, patch, path_of, post_page, set, stage,
  with_server,
}

with scenarios

test "a record holds text, numbers, flags and lists, and survives a crash" {
  with_server(() => {
    ed = add_member("ed", :editor)
    fields = `{"title":"Home","rank":3,"hidden":false,"tags":["a","b"]}`
    id = stage(ed, fields)
    kill()
    start([])
    expect fields_of(ed, id) == fields
  })
}

test "a link has to lead to a record, and text can't hold a staging id" {
  with_server(() => {
    ed = add_member("ed", :editor)
    form = stage(ed, `{}`)
    body = field("body", `["See ",{"link":"ID","label":"this"}]`)
    expect fields_of(ed, stage(ed, body.replace("ID", form))) == body.replace("ID", form)

    unknown = "stg_{"0".repeat(32)}"
    expect_refusal(post_page(ed, "staging", body.replace("ID", unknown)), "broken_link", [unknown])
    expect_refusal(patch(ed, form, field("next", link(unknown))), "broken_link", [unknown])

    pasted = post_page(ed, "staging", field("body", json.quote("/forms/{form}")))
    expect pasted.status() == 400 and pasted.contains("use a link")
  })
}

test "an edit sets and removes fields, and raises the version if it changes anything" {
  with_server(() => {
    ed = add_member("ed", :editor)
    id = stage(ed, `{"a":1,"b":2,"c":3}`)
    expect patch(ed, id, `{"a":1,"z":null}`).int_at("version") == 1
    expect patch(ed, id, `{"a":null,"c":4,"d":5}`).int_at("version") == 2
    expect ed.patch("{path_of(id)}?version=1", `{"fields":{"b":0}}`).status() == 409
    expect ed.delete("{path_of(id)}?version=1").status() == 409
    expect fields_of(ed, id) == `{"b":2,"c":4,"d":5}`
    expect ed.patch("{path_of(id)}?version=2", `{"fields":{"b":0}}`).status() == 200
  })
}

test "a record can't be deleted while another links to it" {
  with_server(() => {
    ed = add_member("ed", :editor)
    page = stage(ed, `{}`)
    menu = stage(ed, field("items", "[{link(page)},{link(page)}]"))
    set(ed, page, field("top", link(page)))
    expect_refusal(ed.delete(path_of(page)), "linked_to", [menu])
    for id in [menu, page] { expect ed.delete(path_of(id)).status() == 204 }
    expect ed.get(path_of(page)).status() == 404
  })
}

test "edits can't take a record over its size" {
  with_server(() => {
    ed = add_member("ed", :editor)
    id = stage(ed, field("a", json.quote("x".repeat(499_899))))
    expect patch(ed, id, `{"b":1}`).status() == 413
    expect post_page(ed, "staging", field("a", json.quote("x".repeat(499_900)))).status() == 413
  })
}

test "records are listed a page at a time, oldest first" {
  with_server(() => {
    ed = add_member("ed", :editor)
    ids = [stage(ed, `{}`), stage(ed, `{}`), stage(ed, `{}`)]
    first = ed.get("/staging/records?limit=2")
    expect first.int_at("records.size") == 2 and first.text_at("records.0.id") == ids[0]
    expect ed.get("/staging/records?from={first.text_at("next")}").text_at("records.0.id") == ids[2]
  })
}
