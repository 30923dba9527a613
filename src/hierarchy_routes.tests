import server/scenarios { anonymous }
import ./scenes { define, log_in, with_server }

with scenarios

test "nodes are added in any order, and replaced by their code" {
  with_server(() => {
    boss = log_in("boss")
    expect define(boss, "regions", ["wa < au", "au"]).body == `{"added":2,"replaced":0}`
    expect define(boss, "regions", ["wa", "au < wa", "nz"]).body == `{"added":1,"replaced":2}`
    expect define(boss, "occupations", ["au"]).body == `{"added":1,"replaced":0}`
    expect define(boss, "planets", ["mars"]).status() == 404
    expect define(anonymous(), "regions", ["nt"]).status() == 401
  })
}

test "a batch with a bad node is refused whole" {
  with_server(() => {
    boss = log_in("boss")
    expect define(boss, "regions", ["au", "wa < oz"]).text_at("field") == "nodes[1].parent"
    expect define(boss, "regions", ["au", "au"]).text_at("field") == "nodes[1].code"
    expect define(boss, "regions", ["au", "WA"]).text_at("field") == "nodes[1].code"
    expect define(boss, "regions", ["au"]).int_at("added") == 1
  })
}

test "a hierarchy can't have a cycle" {
  with_server(() => {
    boss = log_in("boss")
    expect define(boss, "regions", ["au < au"]).text_at("error") == "bad_hierarchy"
    expect define(boss, "regions", ["au", "wa < au", "perth < wa"]).status() == 200
    expect define(boss, "regions", ["au < perth"]).text_at("error") == "bad_hierarchy"
  })
}

test "moving a node can't push its descendants past the last level" {
  with_server(() => {
    boss = log_in("boss")
    expect define(boss, "regions", ["top", "r1"]).status() == 200
    for level in 2..=10 {
      expect define(boss, "regions", ["r{level} < r{level - 1}"]).status() == 200
    }

    expect define(boss, "regions", ["r11 < r10"]).status() == 409
    expect define(boss, "regions", ["r1 < top"]).status() == 409
  })
}
