// Who may do what. The roles form a ladder, so each may do all that the ones below it may.
import error
import json { Json }
import server/http
import server/verbs
import ./guide { Guide }
import ./state { database, Edition, State }

const analyst_rank = 1
const editor_rank = 2
const admin_rank = 3

pub table Role | rank: Int {
  analyst      | analyst_rank
  editor       | editor_rank
  admin        | admin_rank
}

pub Role is Json

// Staff can remove only those who rank lower, so each admin ranks above all who came before.
pub fn new_admin_rank(ranks: [Int]) -> Int {
  claim result >= admin_rank and every rank in ranks { result > rank }

  max(admin_rank, (ranks.max() else 0) + 1)
}

pub fn role_at(rank: Int) -> Role {
  Role.all.first_where(role => role.rank == min(rank, admin_rank))
    else panic("every account is made with a role")
}

pub type Analyst = verbs.HasRole<Text, analyst_rank>
pub type Editor = verbs.HasRole<Text, editor_rank>

// The library's "staff", who manage accounts, are our admins. main.stet sets their lowest rank.
pub type Admin = http.Staff<Text>

// A member of the public, or one of the staff.
pub type Reader = http.IfSignedIn<Text>

pub fn sees_drafts(reader: Reader) -> Bool {
  reader.caller is some(caller) and caller.role >= analyst_rank
}

pub fn may_see(reader: Reader, edition: Edition) -> Bool {
  edition.is_released() or sees_drafts(reader)
}

// To the public, a draft gets 404 as if it didn't exist.
fn open_edition(state: State, reader: Reader, id: Str) -> (Edition, Frozen<Guide>) {
  claim if succeeds and reader.caller is none { state.editions.row(id)?.released_at is not none }

  // Anyone may open a released edition, and gets just the two rows that are stored under its id.
  claim if state.editions.row(id)?.released_at is not none { succeeds }
  claim if succeeds {
    state.editions.row(id) == result.0 and identical(state.guides.row(id), some(result.1))
  }

  edition = error.found(state.editions.get(id))
  if not may_see(reader, edition) { fail error.not_found() }
  (edition, state.guide_of(id))
}

// The only way in which an edition's routes read the store. `reply` isn't given the State, so it
// can't see what has been loaded since the edition was drafted.
pub fn read_edition<T: Copy + Owned>(
  reader: Reader,
  request: http.Request,
  id: Str,
  reply: pure fn(Edition, Guide) -> T fails error.Error,
) -> T {
  database.read(request, state => {
    (edition, content) = open_edition(state, reader, id)
    reply(edition, content)
  })
}

type Outcome = opened(Edition, Frozen<Guide>) | refused(error.Error)

fn outcome_of(state: State, reader: Reader, id: Str) -> Outcome {
  (edition, content) = open_edition(state, reader, id) catch refusal { return :refused(refusal) }
  :opened(edition, content)
}

// Whichever edition the public asks for, discarding a draft makes no difference to what they're
// given, or to how they're refused. Nothing calls this: it's here to be proved.
pub fn hides_drafts(edit state: State, reader: Reader, asked: Str, draft: Str) -> ProofOnly<Bool>
    fails nothing {
  claim result

  if reader.caller is not none or state.editions.get(draft)?.released_at is not none {
    return proof_only(true)
  }

  before = outcome_of(state, reader, asked)
  state.editions.remove(draft)
  state.guides.remove(draft)
  after = outcome_of(state, reader, asked)
  proof_only(identical(before, after))
}
