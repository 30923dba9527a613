// Who may do what. The roles form a ladder, so each may do all that the ones below it may.
import server/verbs

pub const analyst_rank = 1
pub const admin_rank = 3

pub type Analyst = verbs.HasRole<Text, analyst_rank>
