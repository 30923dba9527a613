import random
import tasks
import server/scenarios { TestClient, anonymous, move_clock, power_loss, start, wait }
import ./scenes {
  advertise, define, drafted, five_salaries, hire, pages_of, send_draft, with_board,
}

with scenarios

test "a draft is listed until it's discarded" {
  with_board(ann => {
    advertise(ann, "perth", 2026, five_salaries)
    (first, second) = (drafted(ann), drafted(ann))
    expect ann.get(first).json_at("method") == `{"min_employers":5,"max_share_percent":20}`
    expect ann.get(first).int_at("ranges") == 6  // Nurses and health, in Perth, WA and Australia.
    expect second.ends_with(ann.get("/editions").text_at("items.0.id"))
    expect ann.delete(second).status() == 204
    expect ann.get(second).status() == 404
    expect ann.get("/editions").int_at("items.size") == 1
  })
}

test "a draft uses only its own year's advertisements" {
  with_board(ann => {
    advertise(ann, "perth", 2025, five_salaries)
    advertise(ann, "perth", 2026, five_salaries[..4])
    advertise(ann, "perth", 2027, five_salaries)
    expect send_draft(ann).text_at("error") == "too_few_employers"
  })
}

test "employers with an owner in common count as one" {
  with_board(ann => {
    advertise(ann, "perth", 2026, five_salaries)
    _ = define(ann, "employers", ["e1 < e6", "e6 < e7"])
    expect send_draft(ann).status() == 201
    _ = define(ann, "employers", ["e2 < e7"])
    expect send_draft(ann).text_at("error") == "too_few_employers"
  })
}

test "a draft may have its own method, if the shares can add up" {
  with_board(ann => {
    advertise(ann, "perth", 2026, five_salaries[..3])
    (method, status) = each(
      (`{"min_employers":3,"max_share_percent":34}`, 201),
      (`{"min_employers":3,"max_share_percent":33}`, 400),
      (`{"min_employers":3}`, 400),
      (`{"min_employers":1,"max_share_percent":100}`, 400),
    )

    expect send_draft(ann, method: method).status() == status
  })
}

test "the public sees an edition once an editor has released it" {
  with_board(ann => {
    advertise(ann, "perth", 2026, five_salaries)
    (edition, eve, public) = (drafted(ann), hire("eve", "editor"), anonymous())
    paths = [edition, "{edition}/figures", "{edition}/figures/nurse/perth"]
    expect public.post("{edition}/release", "").status() == 401
    expect ann.post("{edition}/release", "").status() == 403
    expect paths.all(path => public.get(path).status() == 404)
    expect public.get("/editions").int_at("items.size") == 0

    expect eve.post("{edition}/release", "").is_time_near("released_at", 0s)
    expect paths.all(path => public.get(path).body == ann.get(path).body)
    expect public.get("/editions").int_at("items.size") == 1
  })
}

// All that the routes under an edition say about it, for every group on the board.
fn content_of(client: TestClient, edition: Str) -> List<Text> {
  var paths: List<Text> = ["figures", "figures?occupation=carer", "figures?region=darwin", "basket"]
  for occupation in ["health", "nurse", "carer", "surveyor"] {
    for region in ["au", "wa", "perth", "outback", "sydney", "darwin"] {
      paths.append(["figures/{occupation}/{region}", "comparisons/{occupation}/{region}"])
    }
  }

  paths.map(path => client.get("{edition}/{path}").body)
}

test "an editor releases what was drafted, and nothing changes it afterward" {
  with_board(ann => {
    for year in [2025, 2026] { advertise(ann, "perth", year, five_salaries) }
    (edition, eve) = (drafted(ann), hire("eve", "editor"))
    reviewed = content_of(eve, edition)
    advertise(ann, "outback", 2026, five_salaries)
    released = eve.post("{edition}/release", "").body
    expect anonymous().get("{edition}/comparisons/nurse/wa").int_at("change.jobs") == 1

    for year in [2025, 2026] {
      advertise(ann, "perth", year, List.filled_by(7, at => 10_000 + at))
      advertise(ann, "sydney", year, five_salaries, occupation: "surveyor")
      expect ann.delete("/advertisements/nurse-perth-{year}-e1-0").status() == 204
    }

    renamed = `{"nodes":[{"code":"nurse","name":"Midwives","parent":null}]}`
    expect ann.post("/hierarchies/occupations", renamed).status() == 200
    expect define(ann, "regions", ["perth < sydney", "darwin < au"]).status() == 200
    expect define(ann, "employers", ["e1 < e2"]).status() == 200
    expect ann.delete("/hierarchies/occupations/carer").status() == 204
    expect eve.delete(edition).text_at("error") == "released"
    expect eve.post("{edition}/release", "").text_at("error") == "released"
    correction = drafted(ann)
    expect eve.post("{correction}/release", "").status() == 200
    expect anonymous().get("{correction}/figures").body != reviewed[0]
    expect content_of(anonymous(), edition) == reviewed

    wait(400 * 24h)
    power_loss()
    start([])
    expect anonymous().get(edition).body == released
    expect anonymous().get("/editions").json_at("items.1") == released
    expect content_of(anonymous(), edition) == reviewed
  })
}

test "when a release races with a discard, only one succeeds" {
  with_board(ann => {
    advertise(ann, "perth", 2026, five_salaries)
    (edition, eve) = (drafted(ann), hire("eve", "editor"))
    statuses = simulate(only: [], () => tasks.map_index(2, i => {
      if i == 0 { eve.post("{edition}/release", "").status() } else { ann.delete(edition).status() }
    }))

    expect (statuses, anonymous().get(edition).status()) is ([200, 409], 200) | ([404, 204], 404)
  })
}

test "the base year is the one before, unless a draft names an earlier one" {
  with_board(ann => {
    for year in [2024, 2026] { advertise(ann, "perth", year, five_salaries) }
    usual = send_draft(ann)
    expect usual.int_at("base_year") == 2025 and usual.int_at("basket_jobs") == 0
    earlier = send_draft(ann, base_year: 2024)
    expect earlier.int_at("base_year") == 2024 and earlier.int_at("basket_jobs") == 1
    expect send_draft(ann, base_year: 2026).status() == 400
  })
}

test "a null base year and an empty method are the usual ones" {
  with_board(ann => {
    advertise(ann, "perth", 2026, five_salaries)
    draft = ann.post("/editions", `{"title":"Guide","year":2026,"base_year":null,"method":{}}`)
    expect draft.int_at("base_year") == 2025
    expect draft.json_at("method") == `{"min_employers":5,"max_share_percent":20}`
  })
}

test "a draft can't switch off the limit on an employer's weight" {
  with_board(ann => {
    advertise(ann, "perth", 2026, five_salaries)
    methods = [(3, 50), (3, 34), (3, 51), (3, 33), (2, 50), (2, 100), (5, 100)]
    statuses = methods.map(((employers, share)) => {
      method = json.object().put("min_employers", employers).put("max_share_percent", share)
      send_draft(ann, method: method.finish()).status()
    })

    expect statuses == [201, 201, 400, 400, 400, 400, 400]
    expect ann.get("/editions").int_at("items.size") == 2
  })
}

test "a title can't have a control character" {
  with_board(ann => {
    advertise(ann, "perth", 2026, five_salaries)
    refused = send_draft(ann, title: "Guide\t2026")
    expect refused.status() == 400 and refused.text_at("field") == "title"
  })
}

// The paths of the editions on all of the list's pages.
fn listed(client: TestClient, limit: Int) -> List<Text> {
  items = pages_of(client, "/editions?", limit).flat_map(page => page)
  items.map(item => "/editions/{json.parse(item).at("id").text()}")
}

test "the public's list starts with the latest release, and the staff's with the newest draft" {
  with_board(ann => {
    advertise(ann, "perth", 2026, five_salaries)
    (a, b, c, d) = (drafted(ann), drafted(ann), drafted(ann), drafted(ann))
    eve = hire("eve", "editor")
    for edition in [b, c, a] {
      wait(1s)
      expect eve.post("{edition}/release", "").status() == 200
    }

    if each(false, true) { start([]) }
    for limit in [1, 100] {
      expect listed(anonymous(), limit) == [a, c, b]
      expect listed(ann, limit) == [d, c, b, a]
    }
  })
}

test "editions that are released at the same time are listed newest draft first" {
  with_board(ann => {
    advertise(ann, "perth", 2026, five_salaries)
    (eve, a, b, c) = (hire("eve", "editor"), drafted(ann), drafted(ann), drafted(ann))

    // The store's time stands still through a short step back.
    move_clock(-30s)
    times = [b, c, a].map(edition => eve.post("{edition}/release", "").text_at("released_at"))
    expect Set.of(times).size == 1
    expect listed(anonymous(), each(1, 2, 100)) == [c, b, a]
  })
}

test "whatever is drafted, released or discarded, the public's pages go by release" (seed: u64) {
  var rng = random.new(seed)
  with_board(ann => {
    advertise(ann, "perth", 2026, five_salaries)
    eve = hire("eve", "editor")
    editions = List.filled_by(8, _ => drafted(ann))
    var order = copy editions, released_at = Map<Text, Text>()
    rng.shuffle(edit order)
    for edition in order {
      // The clock goes on, stands still or goes back.
      move_clock([1s, 1h, -10s, -1h][rng.below(4)])
      match rng.below(6) {
        0 => expect ann.delete(edition).status() == 204
        1 => {}
        else => released_at[edition] = eve.post("{edition}/release", "").text_at("released_at")
      }
    }

    // The sort is stable, so a tie stays in the order of drafting.
    released = editions.filter(edition => released_at.has(edition))
    expected = released.sorted_by(edition => released_at[edition][..]).reversed()
    expect listed(anonymous(), 1 + rng.below(8)) == expected
  })
}
