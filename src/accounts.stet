// Logging in, and the admin's routes for members. Nobody joins by themselves.
import error
import json { Json }
import settings
import server/account
import server/http { Anyone, Created, NoLimit, Reply, Request, Response }
import server/members { Member }
import server/verbs { Verbs }
import ./roles { Admin, Editor, Role }
import ./state { database }

pub fn add_routes(edit router: http.Router<Text>) {
  router.write("POST /logout", log_out)
  router.read("GET /members", list)
  router.write("PATCH /members/:id", set_role)
  router.write("DELETE /members/:id", remove)

  // These hash a password, so they get a longer time limit.
  router.with(members.slow, group => {
    group.write("POST /login", log_in)
    group.write("POST /password", change_password)
    group.write("POST /members", add)
  })
}

// If ADMIN_NAME is new, adds an admin who outranks every member, and so can shut any of them out.
pub fn add_admin_from_env() {
  team = database.members()

  // A name that's taken adds nobody, and the library warns if its member is below this level.
  is_taken = settings.text("ADMIN_NAME") is some(name) and team.by_name(name) is not none
  level = if is_taken {
    Role.admin.level
  } else {
    roles.level_above(team.list().items.map(member => member.role))
  }

  members.add_admin_from_env("ADMIN_NAME", "ADMIN_PASSWORD", database, role: level)
}

data MemberView is Json { id: Text, name: Text, role: Role }

fn view(member: Member) -> MemberView {
  MemberView { id: member.id, name: member.name, role: roles.of_level(member.role) }
}

// server/members limits the rate of this itself.
fn log_in(_: Anyone<NoLimit>, request: Request) -> Response {
  login = members.login_in(request, "name")
  members.log_in(request, login, database, (_, member) => http.json_of(200, view(member)))
}

fn log_out(caller: Editor, request: Request) -> Response {
  members.log_out(request, caller, database)
}

data PasswordChange is Json { password: account.Password, new_password: account.Password }

fn change_password(caller: Editor, request: Request, change: PasswordChange) -> Response {
  members.new_password(
    request,
    caller,
    change.password,
    change.new_password,
    database,
    (_, member) => { http.json_of(200, view(member)) },
  )
}

data MembersView is Json { members: List<MemberView> }

fn list(_: Admin) -> MembersView {
  MembersView { members: database.members().list().items.map(view) }
}

data NewMember is Json { name: Text, password: Text, role: Role }

fn add(admin: Admin, request: Request, new: NewMember) -> Response {
  hash = members.hash_password(new.password, database)
  database.write(request, admin, (_, tx) => {
    member = members.add_account(edit tx, new.name, hash, database)
    members.set_role(edit tx, member.id, new.role.level, members.as_staff(admin), database)
    Created(MemberView { id: member.id, name: member.name, role: new.role }).respond()
  })
}

data NewRole is Json { role: Role }

fn set_role(admin: Admin, request: Request, id: Str, new: NewRole) -> Response {
  database.write(request, admin, (_, tx) => {
    // This is no demotion, and would quietly take away the rank that ADMIN_NAME gave.
    if new.role is :admin and tx.members.get(id) is some(member) and view(member).role is :admin {
      fail error.forbidden(code: "outranked")
    }

    members.set_role(edit tx, id, new.role.level, members.as_staff(admin), database)
    http.json_of(200, view(error.found(tx.members.get(id))))
  })
}

// Records and plans belong to the site, so they stay.
fn remove(admin: Admin, request: Request, id: Str) -> Response {
  database.write(request, admin, (_, tx) => {
    members.remove_account(edit tx, id, members.as_staff(admin), database)
    http.empty(204)
  })
}
