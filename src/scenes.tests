// Helpers for the tests that run the real server on a simulated network, disk and clock.
import json
import server/scenarios { Reply, TestClient, anonymous, as_user }
import ./main

const admin_settings = ["ADMIN_NAME=boss", "ADMIN_PASSWORD=boss password"]

pub fn with_server(scene: fn()) { scenarios.run(main.main, settings: admin_settings, scene) }

// Starts the server with these files in its data folder, and logs its admin in.
pub fn with_stored(data_files: [(Str, [u8])], scene: fn(TestClient)) {
  named = data_files.map(((name, bytes)) => ("data/{name}", bytes))
  files = named.map(file => (file.0[..], file.1))
  scenarios.run(main.main, settings: admin_settings, files: files, () => scene(log_in("boss")))
}

pub fn log_in(name: Str) -> TestClient {
  as_user(name)
    .with_login(anonymous().post("/login", "name={name}&password={name}+password", :form))
}

// Each node is a root's code, or a code and its parent, as in "wa < au". Its name is its code in
// capitals.
pub fn define(client: TestClient, kind: Str, nodes: [Str]) -> Reply {
  items = nodes.map(node => {
    (code, parent) = node.cut_text(" < ")
    json.object().put("code", code).put("name", code.upper_ascii()).put("parent", parent).finish()
  })

  client.post("/hierarchies/{kind}", "\{\"nodes\":[{items.join(",")}]}")
}

// Adds someone with this role, and logs them in.
pub fn hire(name: Str, role: Str) -> TestClient {
  person = json.object().put("name", name).put("password", "{name} password").put("role", role)
  expect log_in("boss").post("/staff", person.finish()).status() == 201
  log_in(name)
}

// A server whose analyst has defined a few occupations, regions and employers.
pub fn with_board(scene: fn(TestClient)) {
  with_server(() => {
    ann = hire("ann", "analyst")
    define_board(ann)
    scene(ann)
  })
}

pub fn define_board(analyst: TestClient) {
  occupations = ["health", "nurse < health", "carer < health", "surveyor"]
  regions = ["au", "wa < au", "perth < wa", "outback < wa", "sydney < au"]
  expect define(analyst, "occupations", occupations).status() == 200
  expect define(analyst, "regions", regions).status() == 200
  define_employers(analyst, 7)
}

// Their codes are e1, e2 and so on.
fn define_employers(analyst: TestClient, count: Int) {
  codes = List.filled_by(count, at => "e{at + 1}")
  expect define(analyst, "employers", codes.map(code => code[..])).status() == 200
}

// A smaller board, of nurses in WA, with this many employers. Its names read as a guide's would.
pub fn with_employers(count: Int, scene: fn(TestClient)) {
  with_server(() => {
    ann = hire("ann", "analyst")
    _ = ann.post("/hierarchies/occupations", `{"nodes":[{"code":"nurse","name":"Nurses"}]}`)
    nodes = [
      `{"code":"wa","name":"WA"}`,
      `{"code":"perth","name":"Perth","parent":"wa"}`,
      `{"code":"outback","name":"Outback","parent":"wa"}`,
    ]
    _ = ann.post("/hierarchies/regions", "\{\"nodes\":[{nodes.join(",")}]}")
    define_employers(ann, count)
    scene(ann)
  })
}

// Perth has many employers whose pay is close, and the outback a few whose pay is far apart.
pub fn with_nurses(scene: fn(TestClient)) {
  with_employers(25, ann => {
    advertise(ann, "perth", 2025, List.filled_by(25, at => 80_000 + 500 * (at + 1)))
    advertise(ann, "perth", 2026, List.filled_by(25, at => 84_000 + 500 * (at + 1)))
    advertise(ann, "outback", 2025, [90_000, 100_000, 110_000, 120_000, 130_000])
    advertise(ann, "outback", 2026, [80_000, 98_000, 100_000, 115_000, 130_000])
    scene(ann)
  })
}

pub data Ad {
  id: Text,
  employer: Text = "e1",
  occupation: Text = "nurse",
  region: Text = "perth",
  posted_on: Text = "2026-06-01",
  salary: Int = 80_000,
}

pub fn batch_of(ads: [Ad]) -> Text {
  items = ads.map(
    ad => json.object()
      .put("id", ad.id)
      .put("employer", ad.employer)
      .put("occupation", ad.occupation)
      .put("region", ad.region)
      .put("posted_on", ad.posted_on)
      .object("pay", json.object().put("from", ad.salary).put("per", "year"))
      .finish()
  )

  "\{\"advertisements\":[{items.join(",")}]}"
}

pub fn load(client: TestClient, ads: [Ad]) -> Reply {
  client.post("/advertisements", batch_of(ads))
}

// Loads an advertisement for each salary, from the employers e1, e2 and so on.
pub fn advertise(
  client: TestClient,
  region: Str,
  year: Int,
  salaries: [Int],
  occupation: Str = "nurse",
) {
  ads = List.filled_by(
    salaries.size,
    at => nth_ad(occupation, region, year, at + 1, 0, salaries[at]),
  )
  expect load(client, ads).status() == 200
}

// Loads an advertisement for a nurse at each salary, all from one employer.
pub fn advertise_many(client: TestClient, region: Str, year: Int, employer: Int, salaries: [Int]) {
  ads = List.filled_by(
    salaries.size,
    at => nth_ad("nurse", region, year, employer, at, salaries[at]),
  )
  expect load(client, ads).status() == 200
}

// Its id is like nurse-perth-2026-e1-0, so advertising a job again replaces what the employer had.
fn nth_ad(occupation: Str, region: Str, year: Int, employer: Int, at: Int, salary: Int) -> Ad {
  Ad {
    id: "{occupation}-{region}-{year}-e{employer}-{at}",
    employer: "e{employer}",
    occupation,
    region,
    posted_on: "{year}-06-01",
    salary,
  }
}

pub const five_salaries: List<Int> = [70_000, 80_000, 90_000, 100_000, 110_000]

// `method` is JSON. It's left out of the request if it's none, and so is `base_year`.
pub fn send_draft(
  client: TestClient,
  year: Int = 2026,
  method: Str? = none,
  base_year: Int? = none,
  title: Str = "Salary Guide",
) -> Reply {
  var members: List<Text> = [`"title":` + json.quote(title), "\"year\":{year}"]
  if base_year is some(given) { members.push("\"base_year\":{given}") }
  if method is some(given) { members.push(`"method":` + given) }
  client.post("/editions", "\{{members.join(",")}}")
}

// Sends a draft that has to be accepted, and returns its edition's path.
pub fn drafted(
  client: TestClient,
  year: Int = 2026,
  method: Str? = none,
  base_year: Int? = none,
) -> Text {
  path_of(send_draft(client, year, method, base_year))
}

pub fn path_of(draft: Reply) -> Text { "/editions/{draft.text_at("id")}" }

pub fn figure(client: TestClient, edition: Str, region: Str) -> Reply {
  client.get("{edition}/figures/nurse/{region}")
}

pub fn comparison(client: TestClient, edition: Str, region: Str) -> Reply {
  client.get("{edition}/comparisons/nurse/{region}")
}

// The items on each page, from the first to the one whose `next` is null. `list` is the start
// of an address, as in "/editions?".
pub fn pages_of(client: TestClient, list: Str, limit: Int) -> List<List<Text>> {
  var pages = List<List<Text>>(), from = ""
  loop {
    page = client.get("{list}limit={limit}&from={from.percent_encode()}")
    pages.push(List.filled_by(page.int_at("items.size"), at => page.json_at("items.{at}")))
    if page.json_at("next") == "null" { return pages }
    from = page.text_at("next")
  }
}
