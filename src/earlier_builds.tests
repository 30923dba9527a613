// Starts the server on data that earlier builds wrote, oldest first. The recordings are in
// test/earlier-builds/, and have to keep their bytes. Each has the build's data folder and the
// replies that it gave, as lines of a path, a space and a body.
import server/scenarios { TestClient, anonymous, kill, start }
import ./scenes { Ad, drafted, figure, load, with_stored }

with scenarios

// Compares the replies whose paths have this start, and returns how many there are.
fn count_unchanged(replies: Str, client: TestClient, prefix: Str) -> Int {
  lines = replies.lines().filter(line => line.starts_with(prefix))
  for line in lines {
    (path, body) = line.cut(' ')
    expect body == client.get(path).body
  }

  lines.size
}

fn edition_at(client: TestClient, position: Int) -> Text {
  "/editions/{client.get("/editions").text_at("items.{position}.id")}"
}

// 1. Before the limits on yearly pay, methods and names, at commit 3d730de. The replies are the
// public's. The data has:
// - Perth nurses in 2026 at $45 a year (the id `low`), $85,000, $90,000, and $95,000 an hour
// - the region `wa`, whose name has a line break
// - a released edition and a newer draft, each with the method (2, 100) and a tab in its title
const data_before_limits = embed "../test/earlier-builds/1-before-limits/data/"
const replies_before_limits: Str = embed "../test/earlier-builds/1-before-limits/replies.txt"

test "an edition that an older build released replies the same, byte for byte" {
  with_stored(data_before_limits, _ => {
    expect count_unchanged(replies_before_limits, anonymous(), "/editions") == 6
  })
}

test "an older draft can be released, whatever its method and title" {
  with_stored(data_before_limits, boss => {
    edition = edition_at(boss, 0)
    expect boss.post("{edition}/release", "").status() == 200
    released = anonymous().get(edition)
    expect released.text_at("title") == "Draft\tguide"
    expect released.json_at("method") == `{"min_employers":2,"max_share_percent":100}`
  })
}

test "older pay and names are shown and used, until they're deleted" {
  with_stored(data_before_limits, boss => {
    expect boss.get("/advertisements/low").int_at("salary") == 45
    expect boss.get("/advertisements?year=2026").int_at("items.size") == 4
    expect boss.get("/hierarchies/regions").text_at("items.2.name") == "Western\nAustralia"

    method = `{"min_employers":3,"max_share_percent":50}`
    before = figure(boss, drafted(boss, method: method), "wa")
    expect before.text_at("scope.statement")
      == "Describes Nurses in Western\nAustralia. Based on 4 advertisements from 4 employers in 2026."
    expect before.int_at("range.advertisements") == 4 and before.int_at("range.lower") == 45

    expect boss.delete("/advertisements/low").status() == 204
    after = figure(boss, drafted(boss, method: method), "wa")
    expect after.int_at("range.advertisements") == 3 and after.int_at("range.upper") == 187_720_000
  })
}

test "older pay is refused if it's sent again, and can be corrected" {
  with_stored(data_before_limits, boss => {
    expect load(boss, [Ad { id: "low", employer: "a", salary: 45 }]).status() == 400
    expect load(boss, [Ad { id: "low", employer: "a", salary: 45_000 }]).body
      == `{"added":0,"replaced":1}`
  })
}

test "an older name is refused if it's sent again, and can be corrected" {
  with_stored(data_before_limits, boss => {
    same = `{"nodes":[{"code":"wa","name":"Western\nAustralia"}]}`
    expect boss.post("/hierarchies/regions", same).text_at("field") == "nodes[0].name"
    expect boss.post("/hierarchies/regions", same.replace(`\n`, " ")).int_at("replaced") == 1
  })
}

// 2. Before margins, at commit cc3ee61. The replies are the staff's. The data has:
// - five Perth nurses in each of 2025 and 2026, and one in the outback, which is pooled into WA
// - a released edition and a newer draft, both for 2026
const data_before_margins = embed "../test/earlier-builds/2-before-margins/data/"
const replies_before_margins: Str = embed "../test/earlier-builds/2-before-margins/replies.txt"

// Its draft wasn't released when captions gained their counts, so the draft's replies gain them
// too.
fn replies_with_counts() -> Text {
  draft = "/editions/06649c85d04698ccb4bebf2bd51a1ec4"
  lines = replies_before_margins.lines()
  lines.map(line => if line.starts_with(draft) { with_counts(line) } else { Text(line) }).join("\n")
}

fn with_counts(old_reply: Str) -> Text {
  in_perth = " Based on 5 advertisements from 5 employers in 2026."
  in_wa = " Based on 6 advertisements from 5 employers in 2026."
  var reply: Text = old_reply
  for (ending, counts) in [("Perth.", in_perth), ("WA.", in_wa), ("employers.", in_wa)] {
    reply = reply.replace(ending + `"},"range"`, ending + counts + `"},"range"`)
  }

  for (ending, in_scope) in [("Perth.", 5), ("WA.", 6), ("years.", 6)] {
    counts = " Compares 1 job between 2025 and 2026, "
      + "covering 5 of the {in_scope} advertisements in 2026."
    reply = reply.replace(ending + `"},"change"`, ending + counts + `"},"change"`)
  }

  reply
}

test "editions from before margins reply the same, byte for byte, but for a draft's captions" {
  with_stored(data_before_margins, boss => {
    expect count_unchanged(replies_with_counts(), boss, "/editions") == 19
    expect count_unchanged(replies_with_counts(), anonymous(), edition_at(boss, 1)) == 9
  })
}

test "a draft from before margins can be released, and still has none" {
  with_stored(data_before_margins, boss => {
    (draft, released) = (edition_at(boss, 0), edition_at(boss, 1))
    reply = boss.post("{draft}/release", "")
    expect reply.status() == 200 and not reply.contains("margin")

    _ = drafted(boss)
    kill()
    start([])
    expect count_unchanged(replies_with_counts(), anonymous(), "{draft}/") == 8
    expect count_unchanged(replies_with_counts(), anonymous(), released) == 9
  })
}

test "a new draft from the same advertisements has margins" {
  with_stored(data_before_margins, boss => {
    edition = drafted(boss)
    expect boss.get("{edition}/figures/nurse/outback").int_at("range.margin") == 14_000
    expect boss.get("{edition}/basket").int_at("items.0.base.margin") == 3_000
    found = boss.get("{edition}/comparisons/nurse/outback")
    expect found.int_at("change.margin.dollars") == 5_000
    expect found.text_at("change.direction") == "rose"
  })
}

// 3. Before captions gave counts, at commit 4e8f057. The replies are the public's. The data has:
// - nurses in Perth, in the outback, whose margins are too wide, and in the Pilbara, which is thin
// - a released edition for 2026, with both limits on margins
const data_before_counts = embed "../test/earlier-builds/3-before-counts/data/"
const replies_before_counts: Str = embed "../test/earlier-builds/3-before-counts/replies.txt"

test "an edition that was released before captions gave counts replies the same, byte for byte" {
  with_stored(data_before_counts, boss => {
    expect count_unchanged(replies_before_counts, anonymous(), "/editions") == 12

    expect boss.post("{drafted(boss)}/release", "").status() == 200
    kill()
    start([])
    expect count_unchanged(replies_before_counts, anonymous(), "/editions/") == 11
  })
}

// 4. When a mix went by `weight`, and a margin by the count of employers, at commit 6457044. The
// replies are the staff's. The data has:
// - nurses in 2025 and 2026, of whom Perth's have far more advertisements than weight
// - carers in 2026, from 25 employers, one of whom has a fifth of the weight
// - a released edition and an older draft, both for 2026
const data_before_new_weights = embed "../test/earlier-builds/4-before-new-weights/data/"

const replies_before_new_weights: Str =
  embed "../test/earlier-builds/4-before-new-weights/replies.txt"

test "editions from before the new weights reply the same, even once the draft is released" {
  with_stored(data_before_new_weights, boss => {
    expect count_unchanged(replies_before_new_weights, boss, "/editions") == 15

    (released, draft) = (edition_at(boss, 0), edition_at(boss, 1))
    expect boss.post("{draft}/release", "").status() == 200
    _ = drafted(boss)
    kill()
    start([])
    expect count_unchanged(replies_before_new_weights, anonymous(), released) == 7
    expect count_unchanged(replies_before_new_weights, anonymous(), "{draft}/") == 6
    for edition in [released, draft] {
      found = anonymous().get("{edition}/comparisons/nurse/wa")
      expect found.int_at("change.from_pay.dollars") == -6_000
      expect found.text_at("change.direction") == "fell"
      expect anonymous().get("{edition}/figures/carer/perth").int_at("range.margin") == 6_000
    }
  })
}

test "a new draft from the same advertisements has the new mix and margins" {
  with_stored(data_before_new_weights, boss => {
    edition = drafted(boss)
    found = boss.get("{edition}/comparisons/nurse/wa")
    expect found.text_at("change.direction") == "no_clear_change"
    expect boss.get("{edition}/figures/carer/perth").int_at("range.margin") == 7_500
  })
}

test "the public's list has an older build's release, below a later one of an older draft" {
  with_stored(data_before_new_weights, boss => {
    (released, draft) = (edition_at(boss, 0), edition_at(boss, 1))
    expect boss.post("{draft}/release", "").status() == 200
    expect (edition_at(anonymous(), 0), edition_at(anonymous(), 1)) == (draft, released)
  })
}
