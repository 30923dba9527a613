// Starts the server on data from when a mix went by `weight`, and a margin by the count of
// employers. The build at commit 6457044 wrote that data, and gave the replies that are kept beside
// it. It has:
// - nurses in 2025 and 2026, of whom Perth's have far more advertisements than weight
// - carers in 2026, from 25 employers, one of whom has a fifth of the weight
// - a released edition and an older draft, both for 2026
import server/scenarios { TestClient, anonymous, kill, start }
import ./scenes { drafted, with_stored }

with scenarios

const data_files = embed "../test/before-new-weights/data/"

// Each line is a path, a space, and what the staff were given there.
const old_replies: Str = embed "../test/before-new-weights/replies.txt"

fn edition_at(client: TestClient, position: Int) -> Text {
  "/editions/{client.get("/editions").text_at("items.{position}.id")}"
}

// Compares the replies whose paths have this start, and returns how many there are.
fn count_unchanged(client: TestClient, prefix: Str) -> Int {
  lines = old_replies.lines().filter(line => line.starts_with(prefix))
  for line in lines {
    (path, body) = line.cut(' ')
    expect body == client.get(path).body
  }

  lines.size
}

test "editions from before the new weights reply the same, even once the draft is released" {
  with_stored(data_files, boss => {
    expect count_unchanged(boss, "/editions") == 15

    (released, draft) = (edition_at(boss, 0), edition_at(boss, 1))
    expect boss.post("{draft}/release", "").status() == 200
    _ = drafted(boss)
    kill()
    start([])
    expect count_unchanged(anonymous(), released) == 7
    expect count_unchanged(anonymous(), "{draft}/") == 6
    for edition in [released, draft] {
      found = anonymous().get("{edition}/comparisons/nurse/wa")
      expect found.int_at("change.from_pay.dollars") == -6_000
      expect found.text_at("change.direction") == "fell"
      expect anonymous().get("{edition}/figures/carer/perth").int_at("range.margin") == 6_000
    }
  })
}

test "a new draft from the same advertisements has the new mix and margins" {
  with_stored(data_files, boss => {
    edition = drafted(boss)
    found = boss.get("{edition}/comparisons/nurse/wa")
    expect found.text_at("change.direction") == "no_clear_change"
    expect boss.get("{edition}/figures/carer/perth").int_at("range.margin") == 7_500
  })
}

test "the public's list has an older build's release, below a later one of an older draft" {
  with_stored(data_files, boss => {
    (released, draft) = (edition_at(boss, 0), edition_at(boss, 1))
    expect boss.post("{draft}/release", "").status() == 200
    expect (edition_at(anonymous(), 0), edition_at(anonymous(), 1)) == (draft, released)
  })
}
