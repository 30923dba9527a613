import tasks
import server/scenarios { Reply, TestClient, anonymous }
import ./scenes { advertise, define, drafted, log_in, send_draft, with_server }

with scenarios

test "nodes are added in any order, and replaced by their code" {
  with_server(() => {
    boss = log_in("boss")
    expect define(boss, "regions", ["wa < au", "au"]).body == `{"added":2,"replaced":0}`
    expect define(boss, "regions", ["wa", "au < wa", "nz"]).body == `{"added":1,"replaced":2}`
    expect define(boss, "occupations", ["au"]).body == `{"added":1,"replaced":0}`
    expect define(boss, "planets", ["mars"]).status() == 404
    expect define(anonymous(), "regions", ["nt"]).status() == 401
  })
}

test "a batch with a bad node is refused whole" {
  with_server(() => {
    boss = log_in("boss")
    expect define(boss, "regions", ["au", "wa < oz"]).text_at("field") == "nodes[1].parent"
    expect define(boss, "regions", ["au", "au"]).text_at("field") == "nodes[1].code"
    expect define(boss, "regions", ["au", "WA"]).text_at("field") == "nodes[1].code"
    expect define(boss, "regions", ["au"]).int_at("added") == 1
  })
}

test "a hierarchy can't have a cycle" {
  with_server(() => {
    boss = log_in("boss")
    expect define(boss, "regions", ["au < au"]).text_at("error") == "bad_hierarchy"
    expect define(boss, "regions", ["au", "wa < au", "perth < wa"]).status() == 200
    expect define(boss, "regions", ["au < perth"]).text_at("error") == "bad_hierarchy"
  })
}

test "moving a node can't push its descendants past the last level" {
  with_server(() => {
    boss = log_in("boss")
    expect define(boss, "regions", ["top", "r1"]).status() == 200
    for level in 2..=10 {
      expect define(boss, "regions", ["r{level} < r{level - 1}"]).status() == 200
    }

    expect define(boss, "regions", ["r11 < r10"]).status() == 409
    expect define(boss, "regions", ["r1 < top"]).status() == 409
  })
}

test "a hierarchy is listed in pages, by code" {
  with_server(() => {
    boss = log_in("boss")
    _ = define(boss, "regions", ["wa < au", "au", "nt < au"])
    _ = define(boss, "occupations", ["nurse"])
    first = boss.get("/hierarchies/regions?limit=2")
    expect first.json_at("items")
      == `[{"code":"au","name":"AU","parent":null},{"code":"nt","name":"NT","parent":"au"}]`
    expect boss.get("/hierarchies/regions?from={first.text_at("next")}").body
      == `{"items":[{"code":"wa","name":"WA","parent":"au"}],"next":null}`
  })
}

test "a node is deleted only once it has no children" {
  with_server(() => {
    boss = log_in("boss")
    _ = define(boss, "regions", ["wa < au", "au"])
    expect boss.delete("/hierarchies/regions/au").text_at("error") == "in_use"
    expect boss.delete("/hierarchies/regions/wa").status() == 204
    expect boss.delete("/hierarchies/regions/wa").status() == 404
    expect boss.delete("/hierarchies/regions/au").status() == 204
  })
}

// Five employers advertise for Perth nurses, and `group` owns two of them.
fn with_subsidiaries(scene: fn(TestClient)) {
  with_server(() => {
    boss = log_in("boss")
    _ = define(boss, "occupations", ["nurse"])
    _ = define(boss, "regions", ["wa", "perth < wa", "outback < wa"])
    _ = define(boss, "employers", ["e1", "e2", "e3", "group", "e4 < group", "e5 < group"])
    advertise(boss, "perth", 2026, [80_000, 85_000, 90_000, 95_000, 100_000])
    scene(boss)
  })
}

fn send(client: TestClient, kind: Str, nodes: Str) -> Reply {
  client.post("/hierarchies/{kind}", "\{\"nodes\":{nodes}}")
}

test "renaming a subsidiary doesn't make it independent" {
  with_subsidiaries(boss => {
    renamed = send(boss, "employers", `[{"code":"e5","name":"E Health"}]`)
    expect renamed.status() == 200 and renamed.body == `{"added":0,"replaced":1}`
    refused = send_draft(boss)
    expect refused.status() == 409 and refused.text_at("error") == "too_few_employers"

    employers = boss.get("/hierarchies/employers")
    expect employers.json_at("items.4") == `{"code":"e5","name":"E Health","parent":"group"}`
    expect employers.json_at("items.0") == `{"code":"e1","name":"E1","parent":null}`
  })
}

test "a null parent detaches a node, and a renamed region is still pooled" {
  with_subsidiaries(boss => {
    expect send(boss, "employers", `[{"code":"e5","name":"E","parent":null}]`).status() == 200
    expect send(boss, "regions", `[{"code":"outback","name":"Outback WA"}]`).status() == 200
    figure = boss.get("{drafted(boss)}/figures/nurse/outback")
    expect figure.text_at("scope.region.code") == "wa" and figure.json_at("scope.pooled") == "true"
    expect ["lower", "middle", "upper", "employers"].map(field => figure.int_at("range.{field}"))
      == [85_000, 90_000, 95_000, 5]
  })
}

test "a parent that's kept can close a cycle" {
  with_subsidiaries(boss => {
    nodes = `[{"code":"wa","name":"WA","parent":"perth"},{"code":"perth","name":"Perth"}]`
    refused = send(boss, "regions", nodes)
    expect refused.status() == 409 and refused.text_at("error") == "bad_hierarchy"
  })
}

// The model's nodes are `w` to `z`. They may also hang from `deep`, which is on the eighth level.
type Spot = w | x | y | z
type Placing = left_out | null | under(Spot) | under_deep

fn Placing.parent(self, kept: Text?) -> Text? {
  match self {
    :left_out => kept
    :null => none
    :under(spot) => spot.name
    :under_deep => "deep"
  }
}

fn batch_json(batch: Map<Spot, Placing>) -> Text {
  nodes = batch.map((spot, placing) => {
    node = json.object().put("code", spot.name).put("name", "Renamed")
    if placing is :left_out {
      node.finish()
    } else {
      node.put("parent", placing.parent(none)).finish()
    }
  })

  "[{nodes.join(",")}]"
}

// The status that a batch should get if it results in this tree.
fn model_status(parents: Map<Text, Text?>) -> Int {
  if parents.any((_, parent) => parent is some(code) and not parents.has(code)) { return 400 }
  for code, _ in parents {
    var above: Text? = code
    for _ in 0..10 { above = parents[above else break] }
    if above is not none { return 409 }
  }

  200
}

data Listed is Json { code: Text, parent: Text? }
data Listing is Json { items: List<Listed> }

fn listed_parents(client: TestClient, kind: Str) -> Map<Text, Text?> {
  listing = json.decode<Listing>(client.get("/hierarchies/{kind}").body)
  Map.of(listing.items, node => (node.code, node.parent))
}

test "parents change only as they're sent, and sending a list back restores it" (
  kind: Kind,
  batches: [Map<Spot, Placing>; 8],
) {
  with_server(() => {
    boss = log_in("boss")
    chain =
      List.filled_by(6, at => "{at + 2} < {at + 1}") + ["1", "deep < 7", "w", "x < w", "y < x"]
    expect define(boss, kind.name, chain).status() == 200
    first_list = boss.get("/hierarchies/{kind.name}").json_at("items")

    var parents = listed_parents(boss, kind.name)
    for batch in batches {
      var result = copy parents
      for spot, placing in batch {
        result[spot.name] = placing.parent(parents.get(spot.name) else none)
      }

      status = model_status(result)
      expect send(boss, kind.name, batch_json(batch)).status() == status
      if status == 200 { parents = result }
      expect listed_parents(boss, kind.name) == parents
    }

    // `z` isn't in the first list, so it's taken out of the way.
    expect define(boss, kind.name, ["z"]).status() == 200
    expect send(boss, kind.name, first_list).status() == 200
    expect boss.delete("/hierarchies/{kind.name}/z").status() == 204
    expect boss.get("/hierarchies/{kind.name}").json_at("items") == first_list
  })
}

test "a name can't have a control character, but may have accents or repeat" {
  with_server(() => {
    (boss, kind) = (log_in("boss"), each(Kind.all).name)
    for nodes in [`[{"code":"x","name":"Perth\n"}]`, `[{"code":"x","name":"a\u0085b"}]`] {
      refused = send(boss, kind, nodes)
      expect refused.status() == 400 and refused.text_at("field") == "nodes[0].name"
    }

    expect send(boss, kind, `[{"code":"x","name":"Māori – café"}]`).status() == 200
    twins = `[{"code":"y","name":"Central Coast"},{"code":"z","name":"Central Coast"}]`
    expect send(boss, kind, twins).int_at("added") == 2
  })
}

test "a rename that races with a move never undoes it" {
  with_subsidiaries(boss => {
    batches = [`[{"code":"e5","name":"E Health"}]`, `[{"code":"e5","name":"E","parent":"e1"}]`]
    statuses = simulate(only: [], () => tasks.map_index(2, i => {
      send(boss, "employers", batches[i]).status()
    }))

    expect statuses == [200, 200] and listed_parents(boss, "employers")["e5"] == "e1"
  })
}

test "a batch has at most 2,000 nodes" {
  with_server(() => {
    (boss, codes) = (log_in("boss"), List.filled_by(2_001, at => "r{at}"))
    nodes = codes.map(code => code[..])
    refused = define(boss, "regions", nodes)
    expect refused.status() == 400 and refused.text_at("field") == "nodes"
    expect refused.text_at("message").ends_with("can have at most 2,000 items")
    expect define(boss, "regions", nodes[..2_000]).int_at("added") == 2_000
  })
}

fn send_region(client: TestClient, code: Str, name: Str) -> Reply {
  send(client, "regions", "[{json.object().put("code", code).put("name", name).finish()}]")
}

test "a code has at most 64 letters, and a name at most 200 bytes that aren't all blank" {
  with_server(() => {
    (boss, code, name) = (log_in("boss"), "a".repeat(64), "é".repeat(100))
    expect send_region(boss, code, name).status() == 200
    for (refused, field) in [
      (send_region(boss, code + "a", name), "code"),
      (send_region(boss, code, name + "a"), "name"),
      (send_region(boss, code, "  "), "name"),
    ] {
      expect refused.status() == 400 and refused.text_at("field") == "nodes[0].{field}"
    }
  })
}
