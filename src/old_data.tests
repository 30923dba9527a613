// Starts the server on data from before it had limits on yearly pay, methods and names. The build
// at commit 3d730de wrote that data, and gave the replies that are kept beside it. It has:
// - Perth nurses in 2026 at $45 a year (the id `low`), $85,000, $90,000, and $95,000 an hour
// - the region `wa`, whose name has a line break
// - a released edition and a newer draft, each with the method (2, 100) and a tab in its title
import server/scenarios { TestClient, anonymous }
import ./scenes { Ad, drafted, figure, load }

with scenarios

const data_files = embed "../test/old-data/data/"

// Each line is a path, a space, and what the public was given there.
const old_replies: Str = embed "../test/old-data/replies.txt"

fn with_old_data(scene: fn(TestClient)) { scenes.with_stored(data_files, scene) }

test "an edition that an older build released replies the same, byte for byte" {
  with_old_data(_ => {
    expect old_replies.lines().size == 6
    for line in old_replies.lines() {
      (path, body) = line.cut(' ')
      expect body == anonymous().get(path).body
    }
  })
}

test "an older draft can be released, whatever its method and title" {
  with_old_data(boss => {
    edition = "/editions/{boss.get("/editions").text_at("items.0.id")}"
    expect boss.post("{edition}/release", "").status() == 200
    released = anonymous().get(edition)
    expect released.text_at("title") == "Draft\tguide"
    expect released.json_at("method") == `{"min_employers":2,"max_share_percent":100}`
  })
}

test "older pay and names are shown and used, until they're deleted" {
  with_old_data(boss => {
    expect boss.get("/advertisements/low").int_at("salary") == 45
    expect boss.get("/advertisements?year=2026").int_at("items.size") == 4
    expect boss.get("/hierarchies/regions").text_at("items.2.name") == "Western\nAustralia"

    method = `{"min_employers":3,"max_share_percent":50}`
    before = figure(boss, drafted(boss, method: method), "wa")
    expect before.text_at("scope.statement")
      == "Describes Nurses in Western\nAustralia. Based on 4 advertisements from 4 employers in 2026."
    expect before.int_at("range.advertisements") == 4 and before.int_at("range.lower") == 45

    expect boss.delete("/advertisements/low").status() == 204
    after = figure(boss, drafted(boss, method: method), "wa")
    expect after.int_at("range.advertisements") == 3 and after.int_at("range.upper") == 187_720_000
  })
}

test "older pay is refused if it's sent again, and can be corrected" {
  with_old_data(boss => {
    expect load(boss, [Ad { id: "low", employer: "a", salary: 45 }]).status() == 400
    expect load(boss, [Ad { id: "low", employer: "a", salary: 45_000 }]).body
      == `{"added":0,"replaced":1}`
  })
}

test "an older name is refused if it's sent again, and can be corrected" {
  with_old_data(boss => {
    same = `{"nodes":[{"code":"wa","name":"Western\nAustralia"}]}`
    expect boss.post("/hierarchies/regions", same).text_at("field") == "nodes[0].name"
    expect boss.post("/hierarchies/regions", same.replace(`\n`, " ")).int_at("replaced") == 1
  })
}
