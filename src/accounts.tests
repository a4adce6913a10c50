import json
import server/scenarios { anonymous, as_user }
import ./helpers { add_member, signed_in, with_server }

with scenarios

test "only an admin adds members, changes their roles and removes them" {
  with_server(() => {
    (admin, pat) = (signed_in("admin"), add_member("pat", :publisher))
    listed = admin.get("/members")
    expect listed.text_at("members.1.role") == "publisher"
    path = "/members/{listed.text_at("members.1.id")}"

    new = `{"name":"eve","password":"eve password","role":"editor"}`
    expect anonymous().post("/members", new).status() == 401
    expect pat.post("/members", new).status() == 403
    expect pat.patch(path, `{"role":"admin"}`).status() == 403
    expect pat.delete(path).status() == 403

    expect admin.patch(path, `{"role":"editor"}`).text_at("role") == "editor"
    expect admin.delete(path).status() == 204
    expect pat.post("/staging/records", `{"kind":"page","fields":{}}`).status() == 401
  })
}

test "a member replaces the password that the admin gave them" {
  with_server(() => {
    change = `{"password":"ed password","new_password":"only ed knows"}`
    expect add_member("ed", :editor).post("/password", change).status() == 200
    expect anonymous().post("/login", `{"name":"ed","password":"ed password"}`).status() == 401

    ed = as_user("ed")
      .with_login(anonymous().post("/login", `{"name":"ed","password":"only ed knows"}`))
    expect ed.post("/logout", "").status() == 204
    expect ed.post("/logout", "").status() == 401
  })
}

test "a password that's refused is told the limit, and no records are named" {
  with_server(() => {
    admin = signed_in("admin")
    for (password, reason) in [
      (Text("a"), "8"),
      ("a".repeat(5_000), "4096"),
      (Text("password"), "common"),
    ] {
      new = json.object().put("name", "ed").put("password", password).put("role", "editor")
      change = json.object().put("password", "admin password").put("new_password", password)
      for reply in [
        admin.post("/members", new.finish()),
        admin.post("/password", change.finish()),
      ] {
        expect reply.status() == 400 and reply.text_at("error") == "bad_password"
        expect reply.text_at("message").contains(reason) and not reply.contains("records")
      }
    }
  })
}
