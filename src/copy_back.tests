import server/scenarios { TestClient, kill, start }
import ./helpers {
  add_live, add_member, changes, choice, column, copy_back_at, copy_back_now, expect_refusal, field,
  fields_of, live_id, plan_choosing, plan_for, prepare, promote, promoted_page, seen_now, set,
  stage, take_down, undo, version_of, with_server,
}

with scenarios

// Returns the JSON that lists these fields of a record in a reply.
fn listing(record: Str, names: [Text]) -> Text {
  entries = names.map(name => json.object().put("record", record).put("field", name).finish())
  "[{entries.join(",")}]"
}

fn labelled(id: Str, label: Str) -> Text {
  json.object().put("link", id).put("label", label).finish()
}

test "an emergency edit is copied back once, and staging can then change the field freely" {
  with_server(() => {
    pat = add_member("pat", :publisher)
    (page, staged) = promoted_page(pat, `{"title":"Hi","phone":"111"}`)
    set(pat, page, `{"phone":"999","title":null}`)
    for is_repeat in [false, true] {
      reply = copy_back_now(pat, [page])
      expect reply.status() == 200 and reply.json_at("conflicts") == "[]"
      expect reply.json_at("settled")
        == if is_repeat { "[]" } else { listing(page, ["phone", "title"]) }
      for id in [page, staged] { expect fields_of(pat, id) == `{"phone":"999"}` }
      expect version_of(pat, staged) == 2 and version_of(pat, page) == 3
      expect changes(pat.get("/differences")) == []
    }

    set(pat, staged, `{"phone":"111"}`)
    _ = promote(pat, [staged])
    expect fields_of(pat, page) == `{"phone":"111"}`
  })
}

test "copied links lead to staging's records, which are themselves left alone" {
  with_server(() => {
    pat = add_member("pat", :publisher)
    (a, b) = (stage(pat, `{"title":"A"}`), stage(pat, `{"title":"B"}`))
    items = field("items", "[{labelled(a, "Home")},{labelled(b, "Sale")}]")
    menu = pat.post("/staging/records", "\{\"kind\":\"menu\",\"fields\":{items}}").text_at("id")
    _ = promote(pat, [menu])
    (live_menu, home) = (live_id(pat, menu), labelled(live_id(pat, a), "Home"))
    set(pat, live_menu, field("items", "[{home}]"))
    set(pat, live_id(pat, a), `{"title":"Recall"}`)

    expect copy_back_now(pat, [live_menu]).status() == 200
    expect fields_of(pat, menu) == field("items", "[{labelled(a, "Home")}]")
    left = pat.get("/differences")
    expect column(left, "staging_id") == [a] and changes(left) == ["title production_only"]

    n = stage(pat, `{}`)
    set(pat, menu, field("items", "[{labelled(a, "Home")},{labelled(n, "New")}]"))
    plan = promote(pat, [menu])
    expect column(pat.get(plan), "action") == ["update", "create"]
    expect fields_of(pat, live_menu)
      == field("items", "[{home},{labelled(live_id(pat, n), "New")}]")
  })
}

test "a conflict is settled for the side that's chosen, or else stays a conflict" {
  with_server(() => {
    pat = add_member("pat", :publisher)
    (page, staged) = promoted_page(pat, `{"a":1,"b":1,"c":1,"d":1}`)
    set(pat, staged, `{"a":2,"b":2,"c":2,"d":2}`)
    set(pat, page, `{"a":3,"b":3,"c":3,"d":2}`)
    var choices: List<Text> = [choice(page, "a", "production"), choice(page, "b", "staging")]
    if each(false, true) { choices.insert(0, choice(page, "b", "production")) }  // It's replaced.

    reply = copy_back_now(pat, [page], choices)
    expect reply.json_at("settled") == listing(page, ["a", "b", "d"])
    expect reply.json_at("conflicts") == listing(page, ["c"])
    expect fields_of(pat, staged) == `{"a":3,"b":2,"c":2,"d":2}`
    expect fields_of(pat, page) == `{"a":3,"b":3,"c":3,"d":2}`

    kill()
    start([])
    plan = plan_for(pat, [staged])
    expect changes(plan) == ["b staging_only, c conflict"]
    expect [0, 1].map(at => plan.int_at("records.0.fields.{at}.baseline")) == [3, 1]
  })
}

test "fields are settled in the request's order, and staging's version rises only with a change" {
  with_server(() => {
    pat = add_member("pat", :publisher)
    ((a, staged_a), (b, staged_b)) = (add_live(pat, `{"x":1}`), add_live(pat, `{"x":1}`))
    for id in [a, staged_a, b] { set(pat, id, `{"x":null}`) }

    reply = copy_back_now(pat, [b, a])
    expect [0, 1].map(at => reply.text_at("settled.{at}.record")) == [b, a]
    expect [a, staged_a, b, staged_b].map(id => version_of(pat, id)) == [3, 2, 3, 2]
    expect changes(pat.get("/differences")) == []
  })
}

test "a copy-back is refused whole, and one that's carried out makes a waiting plan stale" {
  with_server(() => {
    (ed, pat) = (add_member("ed", :editor), add_member("pat", :publisher))
    (a, staged_a) = promoted_page(pat, `{"phone":"111"}`)
    (b, staged_b) = promoted_page(pat, `{"phone":"111"}`)
    for id in [a, b] { set(pat, id, `{"phone":"999"}`) }
    read_earlier = [a, b].map(id => seen_now(pat, id))
    set(pat, staged_b, `{"title":"B"}`)
    misfit = choice(a, "phone", "production")
    expect_refusal(copy_back_at(pat, read_earlier), "stale", [staged_b])
    expect_refusal(copy_back_at(pat, read_earlier, [misfit]), "stale", [staged_b])

    expect copy_back_now(ed, [a, b]).status() == 403
    expect copy_back_now(pat, [a, a]).status() == 400 and copy_back_now(pat, []).status() == 400
    for given in ["live_version", "staging_version"] {
      partial = json.object().put("live_id", a).put(given, 2).finish()
      expect copy_back_at(pat, [partial]).status() == 400
    }

    expect_refusal(copy_back_now(pat, [a, b], [misfit]), "no_such_conflict", [a])
    take_down(pat, b)
    expect_refusal(copy_back_at(pat, read_earlier), "no_such_record", [b])
    expect copy_back_at(pat, read_earlier + read_earlier).status() == 400
    expect fields_of(pat, staged_a) == `{"phone":"111"}`

    plan = prepare(pat, [staged_a])
    expect copy_back_now(pat, [a]).status() == 200
    expect_refusal(helpers.apply(pat, plan), "stale", [staged_a, a])
  })
}

test "a copy-back that would make a staging record too large changes nothing" {
  with_server(() => {
    pat = add_member("pat", :publisher)
    (a, staged_a) = promoted_page(pat, `{"phone":"111"}`)
    (b, staged_b) = promoted_page(pat, `{"phone":"111"}`)
    set(pat, a, `{"phone":"999"}`)
    set(pat, staged_b, field("x", json.quote("x".repeat(300_000))))
    set(pat, b, field("y", json.quote("y".repeat(300_000))))

    refused = copy_back_now(pat, [a, b])
    expect refused.status() == 413 and refused.text_at("error") == "too_large"
    expect [a, staged_a, b, staged_b].map(id => version_of(pat, id)) == [2, 1, 2, 2]
    expect fields_of(pat, staged_a) == `{"phone":"111"}`
    expect_refusal(copy_back_now(pat, [a, b], [choice(b, "x", "staging")]), "no_such_conflict", [b])
    expect copy_back_now(pat, [a]).status() == 200
  })
}

test "a settled value that a reversal leaves stays settled, and still stops an earlier reversal" {
  with_server(() => {
    pat = add_member("pat", :publisher)
    staged = stage(pat, `{"title":"Hi","phone":"111"}`)
    (first, page) = (promote(pat, [staged]), live_id(pat, staged))
    set(pat, staged, `{"title":"Hello","phone":"222"}`)
    set(pat, page, `{"phone":"999"}`)
    second = plan_choosing(pat, staged, "phone", "production")
    expect helpers.apply(pat, second).status() == 200
    expect copy_back_now(pat, [page]).json_at("settled") == listing(page, ["phone"])

    expect undo(pat, second).status() == 200
    expect fields_of(pat, page) == `{"title":"Hi","phone":"999"}`
    expect fields_of(pat, staged) == `{"title":"Hello","phone":"999"}`
    expect changes(pat.get("/differences")) == ["title staging_only"]
    expect_refusal(undo(pat, first), "edited_since", [page])
  })
}

// Both histories reach the same values, so only the record of who set the baseline tells them
// apart.
test "a change that a plan found on both sides is an emergency edit again, unless it was settled" {
  with_server(() => {
    pat = add_member("pat", :publisher)
    (page, staged) = add_live(pat, `{"a":1}`)
    both = each(`{"a":2}`, `{"a":null}`)
    for id in [page, staged] { set(pat, id, both) }
    first = promote(pat, [staged])
    is_settled = each(false, true)
    for fields in [`{"a":3}`, both] {
      set(pat, page, fields)
      if is_settled {
        expect copy_back_now(pat, [page]).int_at("settled.size") == 1
      }
    }

    // A later plan that's reversed makes no difference, and nor does a restart.
    set(pat, staged, `{"a":4}`)
    expect undo(pat, promote(pat, [staged])).status() == 200
    kill()
    start([])

    expect undo(pat, first).status() == 200
    expect changes(pat.get("/differences"))
      == [if is_settled { "a staging_only" } else { "a conflict" }]
  })
}

test "settling a field doesn't settle a later edit to it" {
  with_server(() => {
    pat = add_member("pat", :publisher)
    (page, staged) = add_live(pat, `{"a":1}`)
    set(pat, page, `{"a":2}`)
    expect copy_back_now(pat, [page]).status() == 200
    for id in [page, staged] { set(pat, id, `{"a":3}`) }
    expect undo(pat, promote(pat, [staged])).status() == 200

    set(pat, staged, `{"a":4}`)
    expect changes(plan_for(pat, [staged])) == ["a conflict"]
  })
}

test "a settled edit stays through a reversal, or stops it" {
  with_server(() => {
    pat = add_member("pat", :publisher)
    (page, staged) = add_live(pat, `{"a":1,"b":1}`)
    set(pat, staged, `{"a":2}`)
    plan = promote(pat, [staged])
    set(pat, page, `{"a":3,"b":3}`)
    expect copy_back_now(pat, [page]).status() == 200
    expect_refusal(undo(pat, plan), "edited_since", [page])

    set(pat, page, `{"a":1}`)
    expect copy_back_now(pat, [page]).status() == 200
    expect undo(pat, plan).status() == 200 and fields_of(pat, page) == `{"a":1,"b":3}`
    expect changes(pat.get("/differences")) == []
  })
}
