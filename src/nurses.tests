// A board of nurses in WA, and helpers for the tests that draft and read its editions.
import json
import server/scenarios { Reply, TestClient }
import ./scenes { Ad, define, hire, load, with_server }

// Loads an advertisement for each salary, from the employers e1, e2 and so on.
pub fn advertise(ann: TestClient, region: Str, year: Int, salaries: [Int]) {
  for at, salary in salaries { advertise_many(ann, region, year, at + 1, [salary]) }
}

// Loads an advertisement for each salary, all from one employer.
pub fn advertise_many(ann: TestClient, region: Str, year: Int, employer: Int, salaries: [Int]) {
  ads = List.filled_by(salaries.size, at => Ad {
    id: "{region}-{year}-{employer}-{at}",
    employer: "e{employer}",
    region,
    posted_on: "{year}-06-01",
    salary: salaries[at],
  })

  expect load(ann, ads).status() == 200
}

// The board has this many employers, and no advertisements yet.
pub fn with_employers(count: Int, scene: fn(TestClient)) {
  with_server(() => {
    ann = hire("ann", "analyst")
    _ = ann.post("/hierarchies/occupations", `{"nodes":[{"code":"nurse","name":"Nurses"}]}`)
    nodes = [
      `{"code":"wa","name":"WA"}`,
      `{"code":"perth","name":"Perth","parent":"wa"}`,
      `{"code":"outback","name":"Outback","parent":"wa"}`,
    ]
    _ = ann.post("/hierarchies/regions", "\{\"nodes\":[{nodes.join(",")}]}")
    employers = List.filled_by(count, at => "e{at + 1}")
    _ = define(ann, "employers", employers.map(code => code[..]))
    scene(ann)
  })
}

// Perth has many employers whose pay is close, and the outback a few whose pay is far apart.
pub fn with_nurses(scene: fn(TestClient)) {
  with_employers(25, ann => {
    advertise(ann, "perth", 2025, List.filled_by(25, at => 80_000 + 500 * (at + 1)))
    advertise(ann, "perth", 2026, List.filled_by(25, at => 84_000 + 500 * (at + 1)))
    advertise(ann, "outback", 2025, [90_000, 100_000, 110_000, 120_000, 130_000])
    advertise(ann, "outback", 2026, [80_000, 98_000, 100_000, 115_000, 130_000])
    scene(ann)
  })
}

pub fn send_draft(
  ann: TestClient,
  year: Int,
  method: Str = "\{}",
  base_year: Int? = none,
) -> Reply {
  body = json.object().put("title", "Guide").put("year", year).put("base_year", base_year).finish()
  ann.post("/editions", body.trim_suffix("}") + `,"method":` + method + "}")
}

pub fn path_of(draft: Reply) -> Text { "/editions/{draft.text_at("id")}" }

pub fn figure(ann: TestClient, edition: Str, region: Str) -> Reply {
  ann.get("{edition}/figures/nurse/{region}")
}

pub fn comparison(ann: TestClient, edition: Str, region: Str) -> Reply {
  ann.get("{edition}/comparisons/nurse/{region}")
}
