// Who may do what. The roles form a ladder, so each may do all that the ones below it may.
import json { Json }
import server/http
import server/verbs

const analyst_rank = 1
const editor_rank = 2
const admin_rank = 3

pub table Role | rank: Int {
  analyst      | analyst_rank
  editor       | editor_rank
  admin        | admin_rank
}

pub Role is Json

pub type Analyst = verbs.HasRole<Text, analyst_rank>

// The library's "staff", who manage accounts, are our admins. main.stet sets their rank.
pub type Admin = http.Staff<Text>
