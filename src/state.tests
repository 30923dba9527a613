// These tests break each rule in `State.rules` on purpose. The routes never do, so nothing else
// would notice if a rule were weakened or removed.
import ./groups { Classification }
import ./hierarchy { Hierarchy }
import ./methods { Method }

fn empty_guide(method: Method = Method {}) -> Frozen<Guide> {
  nothing = Hierarchy { nodes: Map() }
  classification = Classification { occupations: nothing, regions: nothing }
  Frozen.of(guide.draft(method, classification, Map(), Map()))
}

fn advertisement_in(region: Code) -> Advertisement {
  posted_on = time.date(Moment.epoch())
  Advertisement {
    employer: "x",
    occupation: "x",
    region,
    posted_on,
    pay: Pay { from: 80_000, per: :year },
  }
}

const a_draft = Edition { title: "Guide", year: 2026, base_year: 2025, drafted_at: Moment.epoch() }
const a_release = Edition { ..a_draft, released_at: Moment.epoch() }

// Returns the name of the rule that refuses this edit, if any does.
fn refusal(role: Role, make_edit: fn(edit State)) -> Text? {
  var before = State {}
  for kind in Kind.all {
    before.nodes.insert((kind.name, "top"), Node { name: "Top" })
    before.nodes.insert((kind.name, "x"), Node { name: "X", parent: "top" })
  }

  before.advertisements.insert("1", advertisement_in("x"))
  for (id, edition) in [("draft", a_draft), ("released", a_release)] {
    before.editions.insert(id, edition)
    before.guides.insert(id, empty_guide())
  }

  var after = copy before, tx = saved_state.fake_tx("ann", Moment.epoch(), role.rank)
  make_edit(edit after)
  saved_state.run_rules(before, after, edit tx)
  tx.broken_rule.map(broken => "{broken.text()}")
}

fn remove_edition(edit state: State, id: Str) {
  state.editions.remove(id)
  state.guides.remove(id)
}

test "every node's parent exists" {
  rule = "every node's parent exists"
  expect refusal(:admin, state => state.nodes.remove(("regions", "top"))) == rule
  orphan = Node { name: "Y", parent: "z" }
  expect refusal(:admin, state => state.nodes.insert(("regions", "y"), orphan)) == rule
}

test "an advertisement's codes are defined" {
  rule = "an advertisement's codes are defined"
  expect refusal(:admin, state => state.nodes.remove((each(Kind.all).name, "x"))) == rule
  expect refusal(:admin, state => state.advertisements.put("1", advertisement_in("y"))) == rule
  expect refusal(:analyst, state => state.advertisements.put("1", advertisement_in("top"))) is none
}

test "new pay is plausible" {
  pay = each(Pay { from: 45, to: 80_000, per: :year }, Pay { from: 45, to: 80_000, per: :hour })
  (id, slip) = (each("1", "new"), Advertisement { ..advertisement_in("x"), pay })
  expect refusal(:admin, state => state.advertisements.put(id, slip)) == "new pay is plausible"
}

test "a new guide limits each employer's weight" {
  (min_employers, max_share_percent) = each((2, 50), (3, 51))
  broken = refusal(:admin, state => {
    state.editions.insert("new", a_draft)
    state.guides.insert("new", empty_guide(Method { min_employers, max_share_percent }))
  })

  expect broken == "a new guide limits each employer's weight"
}

test "a new name or title has no control characters" {
  // This goes beyond the last control, and takes in a line separator and a mark of direction.
  point = if each(true, false) { each(0..0x180) } else { each(0x2028, 0x200f, 0x1f600) }
  text: Name = "a{Char.of(u32(point)) else panic("it's a character")}b"
  is_control = point < 32 or 127 <= point < 160
  rule: Text? = if is_control { "a new name or title has no control characters" } else { none }
  expect refusal(:admin, state => state.nodes.put(("regions", "x"), Node { name: text })) == rule
  expect refusal(:admin, state => state.editions.put("draft", Edition { ..a_draft, title: text }))
    == rule
}

test "each edition has a guide" {
  rule = "each edition has a guide"
  expect refusal(:admin, state => state.guides.remove("released")) == rule
  expect refusal(:admin, state => state.editions.insert("new", a_draft)) == rule
}

test "a released edition never changes" {
  rule = "a released edition never changes"
  expect refusal(:admin, state => state.editions.put("released", a_draft)) == rule
  expect refusal(:admin, state => remove_edition(edit state, "released")) == rule
  expect refusal(:analyst, state => remove_edition(edit state, "draft")) is none
}

test "a guide is never edited" {
  (id, other) = (each("draft", "released"), empty_guide(Method { min_employers: 6 }))
  expect refusal(:admin, state => state.guides.put(id, other)) == "a guide is never edited"
}

test "only an editor releases an edition" {
  rule = "only an editor releases an edition"
  expect refusal(:analyst, state => state.editions.put("draft", a_release)) == rule
  expect refusal(:editor, state => state.editions.put("draft", a_release)) is none
}
