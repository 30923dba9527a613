// Follows `next` through every list. Add a new one to `lists`.
import server/scenarios { TestClient }
import ./scenes { advertise, drafted, five_salaries, hire, pages_of, with_board }

with scenarios

// Each list is the start of its address, and how many items it has.
fn with_lists(scene: fn(TestClient, [(Text, Int)])) {
  with_board(ann => {
    _ = hire("eve", "editor")
    advertise(ann, "perth", 2020, five_salaries[..3])
    for year in [2025, 2026] {
      for region in ["outback", "perth", "sydney"] { advertise(ann, region, year, five_salaries) }
    }

    editions = List.filled_by(3, _ => drafted(ann))
    lists: List<(Text, Int)> = [
      ("/staff?", 3),
      ("/advertisements?year=2020&", 3),
      ("{editions[0]}/basket?", 3),
      ("/editions?", 3),
      ("/hierarchies/regions?", 5),
      ("{editions[0]}/figures?", 20),
    ]

    scene(scenes.log_in("boss"), lists)
  })
}

test "following `next` gives each item of a list once, and ends with the last" {
  with_lists((boss, lists) => {
    for (list, size) in lists {
      whole = pages_of(boss, list, 1_000)[0]
      expect whole.size == size and Set.of(whole).size == size
      for limit in 1..=4 {
        expect pages_of(boss, list, limit) == whole.chunks(limit).map(page => copy page)
      }
    }
  })
}
