// What each member may do. A role includes those above it here.
import json { Json }
import server/http
import server/verbs

// `level` is the role that server/members saves. It lets an admin change only members of a lower
// level, so each admin who's added with ADMIN_NAME gets one above all the others.
pub table Role | level: Int {
  editor       | 0
  publisher    | 1
  admin        | 2
}

pub Role is Json

pub fn of_level(level: Int) -> Role {
  Role.all.last_where(role => role.level <= level) else panic("no role has that level")
}

// Returns a level for an admin who outranks these members, and anyone who's given a role later.
pub fn level_above(levels: [Int]) -> Int {
  claim every level in levels { result > level }
  claim every role: Role { result > role.level }

  max(levels.max() else Role.admin.level, Role.admin.level) + 1
}

// A route's first parameter is one of these.
pub type Editor = http.SignedIn<Text>
pub type Publisher = verbs.HasRole<Text, 1>
pub type Admin = http.Staff<Text>
