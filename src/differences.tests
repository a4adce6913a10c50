import server/scenarios { TestClient }
import ./helpers {
  add_live, add_member, changes, column, field, link, live_id, paged_column, plan_for, promote, set,
  stage, take_down, undo, with_server,
}

with scenarios

fn listed(client: TestClient, query: Str) -> List<Text> {
  paged_column(client, "/differences?{query}", "staging_id")
}

test "the differences list what's new, edited or taken down, by side and in pages" {
  with_server(() => {
    (ed, pat) = (add_member("ed", :editor), add_member("pat", :publisher))
    [a, b, c, d, e] = List.filled_by(5, _ => stage(ed, `{"phone":"111"}`)) else panic("not five")
    _ = promote(pat, [a, b, c, d])
    set(ed, a, `{"phone":"222"}`)
    set(pat, live_id(pat, b), `{"phone":"999"}`)
    take_down(pat, live_id(pat, c))

    all = ed.get("/differences")
    expect column(all, "staging_id") == [a, b, c, e]
    expect column(all, "live_id") == [a, b, c, e].map(id => live_id(ed, id))
    expect column(all, "status") == ["live", "live", "taken_down", "new"]
    expect changes(all) == ["phone staging_only", "phone production_only", "", "phone staging_only"]
    expect all.int_at("records.1.staging_version") == 1
      and all.int_at("records.1.live_version") == 2
    expect all.json_at("records.1.fields.0")
      == `{"name":"phone","change":"production_only","baseline":"111","staging":"111","production":"999"}`
    for at in [2, 3] {
      expect not all.json_at("records.{at}").contains("live_version")
    }

    for limit in [1, 50] {
      expect listed(ed, "side=staging&limit={limit}") == [a, e]
      expect listed(ed, "side=production&limit={limit}") == [b, c]
    }

    for side in ["both", ""] { expect ed.get("/differences?side={side}").status() == 400 }
  })
}

test "the differences sort fields by name, and unlike a plan show one that both sides removed" {
  with_server(() => {
    pat = add_member("pat", :publisher)
    (page, staged) = add_live(pat, `{"z":1,"gone":1,"kept":1,"a":1}`)
    for id in [page, staged] { set(pat, id, `{"gone":null}`) }
    expect listed(pat, "side=staging") == [] and listed(pat, "side=production") == [staged]

    set(pat, staged, `{"z":2,"a":2}`)
    set(pat, page, `{"z":3,"a":2}`)
    expect changes(pat.get("/differences?side={each("staging", "production")}"))
      == ["a same_in_both, gone same_in_both, z conflict"]
    expect changes(plan_for(pat, [staged])) == ["z conflict, a same_in_both"]
  })
}

test "links are compared by their live ids, and a record whose creation is reversed is new again" {
  with_server(() => {
    pat = add_member("pat", :publisher)
    (form, staged_form) = add_live(pat, `{}`)
    created = promote(pat, [stage(pat, field("form", link(staged_form)))])
    expect pat.get("/differences").body == `{"records":[]}`

    expect undo(pat, created).status() == 200
    all = pat.get("/differences")
    expect column(all, "status") == ["new"] and not all.contains("live_version")
    expect all.json_at("records.0.fields.0.staging") == link(form)
  })
}
