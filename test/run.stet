// Runs the built server at the size of a national job board, for what a simulation can't show: real
// sockets and files, and speed. It starts in an empty folder, with the program's path in PROGRAM
// and its address in URL.
import exec
import json { Json }
import random
import settings
import web

const batch_size = 2_000  // The most that a request may have.
const batches_per_year = 125
const occupation_count = 1_365  // Six levels, in which each occupation has four below it.
const region_count = 111        // Three levels, with ten below each.
const employer_count = 50_000

data Node is Json { code: Text, name: Text, parent: Text? }
data Pay { from: Int, per: Text }

data Advertisement is Json {
  id: Text,
  employer: Text,
  occupation: Text,
  region: Text,
  posted_on: Text,
  pay: Pay,
}

// Starts the server, and waits until it says that it's ready.
fn start() -> exec.Child {
  program = settings.program("PROGRAM") else panic("PROGRAM isn't set")
  options = exec.Start {
    output: :pipe,
    error: :inherit,
    overrides: exec.any_environment(),
    settings: [
      exec.EnvVar { name: "ADMIN_NAME", value: "boss" },
      exec.EnvVar { name: "ADMIN_PASSWORD", value: "boss password" },
    ],
  }

  :started(server) = exec.start(program, options) else panic("the server didn't start")
  if Exec.stream(server, :output)?.next() is none { panic("the server didn't start") }
  server
}

// The nodes are numbered from 0, and those below `root_count` have no parent.
fn define(api: web.Client, kind: Str, count: Int, root_count: Int, children: Int) {
  nodes = List.filled_by(count, at => Node {
    code: "{at}",
    name: "Number {at} of the {kind}",
    parent: if at < root_count { none } else { "{(at - root_count) / children}" },
  })

  for batch in nodes.chunks(batch_size) {
    _ = api.post_json<json.Tree>("/hierarchies/{kind}", json.object().put("nodes", batch).finish())
  }
}

// Low numbers are far likelier, as city nurses are than outback surveyors.
fn skewed(edit rng: random.Rng, count: Int) -> Int {
  rng.below(rng.below(rng.below(count) + 1) + 1)
}

// Each occupation has one salary, so a comparison's change in pay is known whatever the mix.
fn load(api: web.Client, year: Int, rise: Int, batches: Int) {
  var rng = random.new(u64(year))
  for batch in 0..batches {
    var advertisements = List<Advertisement>()
    for at in 0..batch_size {
      occupation = occupation_count - 1 - skewed(edit rng, 1_024)
      advertisements.push(Advertisement {
        id: "{year}-{batch}-{at}",
        employer: "{skewed(edit rng, employer_count)}",
        occupation: "{occupation}",
        region: "{region_count - 1 - skewed(edit rng, 100)}",
        posted_on: "{year}-06-01",
        pay: Pay { from: 50_000 + occupation * 50 + rise, per: "year" },
      })
    }

    body = json.object().put("advertisements", advertisements).finish()
    _ = api.post_json<json.Tree>("/advertisements", body)
  }
}

fn timed<T, E>(step: Str, work: fn() -> T fails E) -> T fails E {
  began = Clock.monotonic()
  outcome = work()
  Console.print("{step}: {Clock.monotonic() - began}")
  outcome
}

// Only groups of several occupations have a margin here, and some of those are over the limit.
fn check_limits(api: web.Client, unlimited_ranges: Int) {
  method = json.object().put("max_margin_percent", 1).put("max_change_margin_percent", 1)
  body = json.object().put("title", "Guide").put("year", 2026).object("method", method).finish()
  draft = timed("draft with limits", () => api.post_json<json.Tree>("/editions", body))
  if draft.at("ranges").int() >= unlimited_ranges { panic("no range was passed over") }

  page = api.get_json<json.Tree>("/editions/{draft.at("id").text()}/figures?limit=1000&region=0")
  for figure in page.at("items").items() {
    margin = figure.at("range").at("margin").opt_int() else continue
    if margin * 100 > figure.at("range").at("middle").int() { panic("a margin is over the limit") }
  }
}

// The widest comparison has thousands of jobs, so each of its counts has a comma.
fn check_caption(widest: json.Tree) {
  change = widest.at("change")
  (jobs, compared) = (change.at("jobs").int(), change.at("advertisements_compared").int())
  expected = "Describes Number 0 of the occupations in Number 0 of the regions. "
    + "Compares {jobs / 1_000},{(jobs % 1_000).zero_pad(3)} jobs between 2025 and 2026, covering "
    + "{compared / 1_000},{(compared % 1_000).zero_pad(3)} of the 250,000 advertisements in 2026."
  if widest.at("scope").at("statement").text() != expected { panic("a caption is wrong") }
}

fn main() {
  url = settings.url("URL") else panic("URL isn't set")
  public = web.Client { site: web.site(url), timeout: 5m }
  var api = copy public, server = start()
  session = api.post_json<json.Tree>("/login", `{"name":"boss","password":"boss password"}`)
  api.auth = web.bearer_from_secret(session.at("token").text(), url)

  timed("define", () => {
    define(api, "occupations", occupation_count, 1, 4)
    define(api, "regions", region_count, 1, 10)
    define(api, "employers", employer_count, 40_000, 5)
  })

  timed("load", () => {
    load(api, 2025, 0, batches_per_year)
    load(api, 2026, 2_500, batches_per_year)
  })

  draft =
    timed("draft", () => api.post_json<json.Tree>("/editions", `{"title":"Guide","year":2026}`))
  Console.print(json.encode(draft))
  id = draft.at("id").text()
  _ = timed("release", () => api.post_json<json.Tree>("/editions/{id}/release", "\{}"))

  widest = public.get_json<json.Tree>("/editions/{id}/comparisons/0/0")
  check_caption(widest)
  whole = widest.at("change")
  if whole.at("from_pay").at("dollars").int() != 2_500 { panic("the change in pay is wrong") }
  if whole.at("advertisements_in_scope").int() != batch_size * batches_per_year {
    panic("the widest group doesn't have every advertisement")
  }

  if whole.at("direction").text() != "rose" { panic("a rise in every job isn't clear") }
  check_limits(api, draft.at("ranges").int())

  page: Url = "/editions/{id}/figures?limit=1000&from=40000"
  released = timed("largest page", () => public.get_json<json.Tree>(page))

  // The edition is really on the disk, and new advertisements don't reach it.
  load(api, 2026, 50_000, 1)
  _ = exec.stop(server, :kill, 0s)
  server = timed("restart", () => start())
  if public.get_json<json.Tree>(page) != released { panic("a released edition changed") }

  if exec.stop(server, :term, 30s) is not :exited(0) { panic("the server didn't stop cleanly") }
}
