// Who may do what. A server has one shop, and everyone who is signed in may see all of it.
import json { Json }
import server/http
import server/verbs

// Each role includes those above it in this table. `rank` is the role as server/members stores it,
// and that lets staff remove only those who rank below them.
pub table Role | rank: Int {
  merchandiser | 0
  manager      | 1
  admin        | 2
  owner        | 3
}

pub Role is Json

// A handler's first parameter is one of these.
pub type Merchandiser = http.SignedIn<Text>
pub type Manager = verbs.HasRole<Text, 1>
pub type Admin = http.Staff<Text>
