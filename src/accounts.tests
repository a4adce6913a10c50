import json
import random { Rng }
import tasks
import server/scenarios { TestClient, anonymous, as_user, start }
import ./helpers {
  add_member, apply, field, fields_of, live_id, post_page, prepare, signed_in, stage, with_server,
}
import ./main
import ./roles { Role }

with scenarios

test "only an admin adds members, changes their roles and removes them" {
  with_server(() => {
    (admin, pat) = (signed_in("admin"), add_member("pat", :publisher))
    listed = admin.get("/members")
    expect listed.text_at("members.1.role") == "publisher"
    path = "/members/{listed.text_at("members.1.id")}"

    new = `{"name":"eve","password":"eve password","role":"editor"}`
    expect anonymous().post("/members", new).status() == 401
    expect pat.post("/members", new).status() == 403
    expect pat.patch(path, `{"role":"admin"}`).status() == 403
    expect pat.delete(path).status() == 403

    expect admin.patch(path, `{"role":"editor"}`).text_at("role") == "editor"
    expect admin.delete(path).status() == 204
    expect pat.post("/staging/records", `{"kind":"page","fields":{}}`).status() == 401
  })
}

test "a member replaces the password that the admin gave them" {
  with_server(() => {
    change = `{"password":"ed password","new_password":"only ed knows"}`
    expect add_member("ed", :editor).post("/password", change).status() == 200
    expect anonymous().post("/login", `{"name":"ed","password":"ed password"}`).status() == 401

    ed = as_user("ed")
      .with_login(anonymous().post("/login", `{"name":"ed","password":"only ed knows"}`))
    expect ed.post("/logout", "").status() == 204
    expect ed.post("/logout", "").status() == 401
  })
}

test "a password that's refused is told the limit, and no records are named" {
  with_server(() => {
    admin = signed_in("admin")
    for (password, reason) in [
      (Text("a"), "8"),
      ("a".repeat(5_000), "4096"),
      (Text("password"), "common"),
    ] {
      new = json.object().put("name", "ed").put("password", password).put("role", "editor")
      change = json.object().put("password", "admin password").put("new_password", password)
      for reply in [
        admin.post("/members", new.finish()),
        admin.post("/password", change.finish()),
      ] {
        expect reply.status() == 400 and reply.text_at("error") == "bad_password"
        expect reply.text_at("message").contains(reason) and not reply.contains("records")
      }
    }
  })
}

// A member as they should be. `role` is none once they're removed.
data Person { name: Text, path: Text, client: TestClient, role: Role?, is_from_env: Bool }

fn person(name: Str, role: Role, is_from_env: Bool) -> Person {
  reply = helpers.log_in(name)
  expect reply.text_at("role") == role.name
  client = as_user(name).with_login(reply)
  Person { name, path: "/members/{reply.text_at("id")}", client, role, is_from_env }
}

fn start_with_admin(name: Str) {
  start(["ADMIN_NAME={name}", "ADMIN_PASSWORD={name} password"])
}

fn add_from_env(name: Str) -> Person {
  start_with_admin(name)
  person(name, :admin, is_from_env: true)
}

// Returns the status if this member may not manage members at all.
fn Person.refusal(self) -> Int? {
  match @role {
    none => 401
    some(:admin) => none
    some(_) => 403
  }
}

// Has one member give another a role, or remove them if it's none. `team` is in order of joining.
fn try_on(edit team: List<Person>, by: Int, on: Int, role: Role?) {
  (caller, target) = (team[by], team[on])
  reply = match role {
    some(given) => caller.client.patch(target.path, field("role", json.encode(given)))
    none => caller.client.delete(target.path)
  }

  is_senior = caller.is_from_env and (not target.is_from_env or by > on)
  if caller.refusal() is some(status) {
    expect reply.status() == status
  } else if target.role is none {
    expect reply.status() == 404
  } else if target.role == :admin and (not is_senior or role == :admin) {
    expect reply.status() == 403 and reply.text_at("error") == "outranked"
  } else {
    expect reply.status() == if role is none { 204 } else { 200 }
    team[on].role = role
    team[on].is_from_env = false
  }
}

// Mostly picks an admin.
fn any_member(edit rng: Rng, team: [Person]) -> Int {
  picks = List.filled_by(3, _ => rng.below(team.size))
  picks.first_where(at => team[at].role == :admin) else picks[0]
}

fn any_role(edit rng: Rng) -> Role { rng.choice(Role.all) else panic("there are no roles") }

fn any_step(edit rng: Rng, edit team: List<Person>) {
  (by, on, name) = (any_member(edit rng, team), any_member(edit rng, team), "m{team.size}")
  match rng.below(12) {
    0 | 1 => team.push(add_from_env(name))
    // A name that's taken makes nobody an admin, or a higher one.
    2 if team[on].role is not none => start_with_admin(team[on].name)
    3..=5 if team[by].role == :admin => {
      role = if rng.below(2) == 0 { Role.admin } else { any_role(edit rng) }
      new = json.object().put("name", name).put("password", "{name} password").put("role", role)
      expect team[by].client.post("/members", new.finish()).text_at("role") == role.name
      team.push(person(name, role, is_from_env: false))
    }
    6 | 7 => try_on(edit team, by, on, none)
    else => try_on(edit team, by, on, any_role(edit rng))
  }
}

// Each member has just the access that their role gives, with the token that they began with.
fn expect_access(team: [Person]) {
  for member in team {
    listed = member.client.get("/members")
    expect listed.status() == (member.refusal() else 200)
    if member.role == :admin {
      roles = json.parse(listed.body).at("members").items().map(shown => shown.at("role").text())
      expect roles == team.filter_map(each => each.role.map(role => Text(role.name)))
    }

    expect post_page(member.client, "production", `{}`).status() == match member.role {
      none => 401
      some(:editor) => 403
      some(_) => 201
    }
  }
}

test "whatever the members have done, whoever runs the server can shut each of them out" (
  seed: u32,
) {
  set_time_limit(2m)
  with_server(() => {
    var rng = random.new(seed), team: List<Person> = [person("admin", :admin, is_from_env: true)]
    for _ in 0..24 {
      any_step(edit rng, edit team)
      expect_access(team)
    }

    team.push(add_from_env("operator"))
    last = team.size - 1
    for at in 0..last {
      if rng.below(2) == 0 { try_on(edit team, last, at, :editor) }
      try_on(edit team, last, at, none)
    }

    expect_access(team)
    expect team[last].client.get("/members").int_at("members.size") == 1
  })
}

test "an admin who strikes back while being removed is still shut out" {
  with_server(() => {
    leaver = person("admin", :admin, is_from_env: true)
    operator = add_from_env("operator")
    statuses = simulate(only: [], () => tasks.map_index(3, i => match i {
      0 => operator.client.delete(leaver.path).status()
      1 => leaver.client.delete(operator.path).status()
      else => post_page(leaver.client, "production", `{}`).status()
    }))

    expect statuses[0] == 204 and statuses[1] is 401 | 403
    expect (statuses[2], helpers.live_count(operator.client)) is (201, 1) | (401, 0)
    expect post_page(leaver.client, "production", `{}`).status() == 401
  })
}

test "a restart warns about ADMIN_NAME only if that isn't an admin" {
  with_server(() => {
    _ = (add_member("ed", :editor), add_from_env("operator"))
    for name in ["operator", "admin", "ed"] {
      since = scenarios.checkpoint()
      start_with_admin(name)
      expect since.was_logged("no working admin") == (name == "ed")
    }
  })
}

test "a removed member's plan is kept in their name, and isn't a namesake's to discard" {
  with_server(() => {
    (admin, ed) = (signed_in("admin"), add_member("ed", :editor))
    staged = stage(ed, `{"title":"Hi"}`)
    plan = prepare(ed, [staged])
    expect admin.delete("/members/{admin.get("/members").text_at("members.1.id")}").status() == 204
    expect add_member("ed", :editor).delete(plan).status() == 403

    applied = apply(admin, plan)
    expect applied.status() == 200 and applied.text_at("prepared.name") == "ed"
    expect fields_of(admin, live_id(admin, staged)) == `{"title":"Hi"}`
  })
}

test "restarting with a removed admin's ADMIN_NAME doesn't bring them back" {
  scenarios.run(main.main, autostart: false, () => {
    al = add_from_env("al")
    cy = add_from_env("cy")
    expect cy.client.delete(al.path).status() == 204

    start_with_admin("al")
    expect helpers.log_in("al").status() == 401
    listed = cy.client.get("/members")
    expect listed.int_at("members.size") == 1 and listed.text_at("members.0.name") == "cy"
  })
}
