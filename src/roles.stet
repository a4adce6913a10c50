// What each member may do. A role includes those above it here.
import json { Json }
import server/http
import server/verbs

// `level` is the role that server/members saves.
pub table Role | level: Int {
  editor       | 0
  publisher    | 1
  admin        | 2
}

pub Role is Json

pub fn of_level(level: Int) -> Role {
  Role.all.first_where(role => role.level == level) else panic("no role has that level")
}

// A route's first parameter is one of these.
pub type Editor = http.SignedIn<Text>
pub type Publisher = verbs.HasRole<Text, 1>
pub type Admin = http.Staff<Text>
