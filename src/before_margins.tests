// Starts the server on data from before it had margins. The build at commit cc3ee61 wrote that
// data, and gave the replies that are kept beside it. It has:
// - five Perth nurses in each of 2025 and 2026, and one in the outback, which is pooled into WA
// - a released edition and a newer draft, both for 2026
import server/scenarios { TestClient, anonymous, kill, start }
import ./scenes { drafted, with_stored }

with scenarios

const data_files = embed "../test/before-margins/data/"

// Each line is a path, a space, and what the staff were given there.
const old_replies: Str = embed "../test/before-margins/replies.txt"

fn edition_at(staff: TestClient, position: Int) -> Text {
  "/editions/{staff.get("/editions").text_at("items.{position}.id")}"
}

const draft_path = "/editions/06649c85d04698ccb4bebf2bd51a1ec4"

// The draft wasn't released when captions gained their counts, so its old replies gain them too.
fn with_counts(old_reply: Str) -> Text {
  in_perth = " Based on 5 advertisements from 5 employers in 2026."
  in_wa = " Based on 6 advertisements from 5 employers in 2026."
  var reply: Text = old_reply
  for (ending, counts) in [("Perth.", in_perth), ("WA.", in_wa), ("employers.", in_wa)] {
    reply = reply.replace(ending + `"},"range"`, ending + counts + `"},"range"`)
  }

  for (ending, in_scope) in [("Perth.", 5), ("WA.", 6), ("years.", 6)] {
    counts = " Compares 1 job between 2025 and 2026, "
      + "covering 5 of the {in_scope} advertisements in 2026."
    reply = reply.replace(ending + `"},"change"`, ending + counts + `"},"change"`)
  }

  reply
}

// Compares the replies whose paths have this start, and returns how many there are.
fn count_unchanged(client: TestClient, prefix: Str) -> Int {
  lines = old_replies.lines().filter(line => line.starts_with(prefix))
  for line in lines {
    (path, rest) = line.cut(' ')
    body = rest else panic("each path has a reply")
    expected: Text = if path.starts_with(draft_path) { with_counts(body) } else { body }
    expect client.get(path).body == expected
  }

  lines.size
}

test "editions from before margins reply the same, byte for byte, but for a draft's captions" {
  with_stored(data_files, boss => {
    expect count_unchanged(boss, "/editions") == 19
    expect count_unchanged(anonymous(), edition_at(boss, 1)) == 9
  })
}

test "a draft from before margins can be released, and still has none" {
  with_stored(data_files, boss => {
    (draft, released) = (edition_at(boss, 0), edition_at(boss, 1))
    reply = boss.post("{draft}/release", "")
    expect reply.status() == 200 and not reply.contains("margin")

    _ = drafted(boss)
    kill()
    start([])
    expect count_unchanged(anonymous(), "{draft}/") == 8
    expect count_unchanged(anonymous(), released) == 9
  })
}

test "a new draft from the same advertisements has margins" {
  with_stored(data_files, boss => {
    edition = drafted(boss)
    expect boss.get("{edition}/figures/nurse/outback").int_at("range.margin") == 14_000
    expect boss.get("{edition}/basket").int_at("items.0.base.margin") == 3_000
    found = boss.get("{edition}/comparisons/nurse/outback")
    expect found.int_at("change.margin.dollars") == 5_000
    expect found.text_at("change.direction") == "rose"
  })
}
