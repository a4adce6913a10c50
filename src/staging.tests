import server/scenarios
import ./helpers { add_member, with_server }

with scenarios

test "a record holds text, numbers, flags and lists" {
  with_server(() => {
    fields = `{"title":"Home","rank":3,"hidden":false,"tags":["a","b"]}`
    made =
      add_member("ed", :editor).post("/staging/records", "\{\"kind\":\"page\",\"fields\":{fields}}")
    expect made.status() == 201 and made.json_at("fields") == fields
  })
}

test "a link has to lead to a record, and text can't hold a staging id" {
  with_server(() => {
    ed = add_member("ed", :editor)
    with_body = `{"kind":"page","fields":{"body":VALUE}}`
    form = ed.post("/staging/records", with_body.replace("VALUE", "1")).text_at("id")
    link = `["See ",{"link":"ID","label":"this"}]`
    linked = ed.post("/staging/records", with_body.replace("VALUE", link.replace("ID", form)))
    expect linked.json_at("fields.body") == link.replace("ID", form)

    unknown = "stg_{"0".repeat(32)}"
    broken = ed.post("/staging/records", with_body.replace("VALUE", link.replace("ID", unknown)))
    expect broken.status() == 409 and broken.text_at("error") == "broken_link"
    expect broken.text_at("records.0") == unknown

    pasted = ed.post("/staging/records", with_body.replace("VALUE", json.quote("/forms/{form}")))
    expect pasted.status() == 400 and pasted.contains("use a link")
  })
}
