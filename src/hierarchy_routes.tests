import server/scenarios { anonymous }
import ./scenes { define, log_in, with_server }

with scenarios

test "nodes are added in any order, and replaced by their code" {
  with_server(() => {
    boss = log_in("boss")
    expect define(boss, "regions", ["wa < au", "au"]).body == `{"added":2,"replaced":0}`
    expect define(boss, "regions", ["wa", "au < wa", "nz"]).body == `{"added":1,"replaced":2}`
    expect define(boss, "occupations", ["au"]).body == `{"added":1,"replaced":0}`
    expect define(boss, "planets", ["mars"]).status() == 404
    expect define(anonymous(), "regions", ["nt"]).status() == 401
  })
}

test "a batch with a bad node is refused whole" {
  with_server(() => {
    boss = log_in("boss")
    expect define(boss, "regions", ["au", "wa < oz"]).text_at("field") == "nodes[1].parent"
    expect define(boss, "regions", ["au", "au"]).text_at("field") == "nodes[1].code"
    expect define(boss, "regions", ["au", "WA"]).text_at("field") == "nodes[1].code"
    expect define(boss, "regions", ["au"]).int_at("added") == 1
  })
}

test "a hierarchy can't have a cycle" {
  with_server(() => {
    boss = log_in("boss")
    expect define(boss, "regions", ["au < au"]).text_at("error") == "bad_hierarchy"
    expect define(boss, "regions", ["au", "wa < au", "perth < wa"]).status() == 200
    expect define(boss, "regions", ["au < perth"]).text_at("error") == "bad_hierarchy"
  })
}

test "moving a node can't push its descendants past the last level" {
  with_server(() => {
    boss = log_in("boss")
    expect define(boss, "regions", ["top", "r1"]).status() == 200
    for level in 2..=10 {
      expect define(boss, "regions", ["r{level} < r{level - 1}"]).status() == 200
    }

    expect define(boss, "regions", ["r11 < r10"]).status() == 409
    expect define(boss, "regions", ["r1 < top"]).status() == 409
  })
}

test "a hierarchy is listed in pages, by code" {
  with_server(() => {
    boss = log_in("boss")
    _ = define(boss, "regions", ["wa < au", "au", "nt < au"])
    _ = define(boss, "occupations", ["nurse"])
    first = boss.get("/hierarchies/regions?limit=2")
    expect first.json_at("items")
      == `[{"code":"au","name":"AU"},{"code":"nt","name":"NT","parent":"au"}]`
    expect boss.get("/hierarchies/regions?from={first.text_at("next")}").body
      == `{"items":[{"code":"wa","name":"WA","parent":"au"}],"next":null}`
  })
}

test "a node is deleted only once it has no children" {
  with_server(() => {
    boss = log_in("boss")
    _ = define(boss, "regions", ["wa < au", "au"])
    expect boss.delete("/hierarchies/regions/au").text_at("error") == "in_use"
    expect boss.delete("/hierarchies/regions/wa").status() == 204
    expect boss.delete("/hierarchies/regions/wa").status() == 404
    expect boss.delete("/hierarchies/regions/au").status() == 204
  })
}
