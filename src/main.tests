// Tests of the server as a whole: faults, races, access, and generated requests.
import json
import tasks
import server/access_test { Customer }
import server/request_search
import server/scenarios { Reply, TestClient, anonymous }
import ./scenes {
  Ad, advertise, define_board, drafted, five_salaries, hire, load, path_of, send_draft, with_board,
  with_server,
}

with scenarios

fn with_key(client: TestClient) -> TestClient { client.with_header("idempotency-key", "draft") }

test "whatever fails, an acknowledged release is kept and a retry doesn't draft twice" {
  set_time_limit(5m)
  with_board(ann => {
    advertise(ann, "perth", 2026, five_salaries)
    (edition, eve) = (drafted(ann), hire("eve", "editor"))
    reviewed = eve.get("{edition}/figures/nurse/perth").body
    replies = simulate(() => tasks.map_index(2, i => {
      if i == 0 { eve.post("{edition}/release", "") } else { send_draft(with_key(ann)) }
    }))

    if replies[0].end is :status(200) { expect anonymous().get(edition).status() == 200 }
    expect eve.get("{edition}/figures/nurse/perth").body == reviewed
    expect send_draft(with_key(ann)).status() == 201
    expect ann.get("/editions").int_at("items.size") == 2
  })
}

test "a draft that races with a load has all of the batch or none of it" {
  with_board(ann => {
    advertise(ann, "perth", 2026, five_salaries)
    batch = [Ad { id: "1", employer: "e6" }, Ad { id: "2", employer: "e7" }]
    replies = simulate(only: [], () => tasks.map_index(2, i => {
      if i == 0 { send_draft(with_key(ann)) } else { load(ann, batch) }
    }))

    figure = ann.get("{path_of(replies[0])}/figures/nurse/perth")
    expect figure.int_at("range.employers") is 5 | 7
  })
}

// All of the staff share one board, so a "customer" here is just a team with each role.
fn set_up_team(name: Str) -> Customer {
  (boss, editor) = (scenes.log_in("boss"), hire("{name}-editor", "editor"))
  analyst = hire("{name}-analyst", "analyst")
  define_board(analyst)
  _ = scenes.define(analyst, "regions", ["{name}-spare", "{name}-unused"])
  _ = analyst.delete("/hierarchies/regions/{name}-unused")
  for year in [2025, 2026] { advertise(analyst, "perth", year, five_salaries) }

  // The team's name marks what the public mustn't see, so only the edition that stays a draft has
  // it.
  secret = send_draft(analyst, title: name)
  editions = [drafted(analyst), path_of(secret)]
  _ = editor.post("{editions[0]}/release", "")
  for edition in editions {
    _ = analyst.get("{edition}/figures/nurse/perth")
    _ = analyst.get("{edition}/comparisons/nurse/perth")
    _ = analyst.get("{edition}/basket?from=0")
  }

  change = json.object()
    .put("old_password", "{name}-spare password")
    .put("new_password", "{name} chose this")
  _ = hire("{name}-spare", "analyst").post("/password", change.finish())
  Customer {
    people: [boss, editor, analyst],
    refused: [(analyst, "POST /editions/:id/release"), (analyst, "/staff/*"), (editor, "/staff/*")],
  }
}

test "each route refuses the roles that may not use it" {
  set_time_limit(5m)
  access_test.run(with_server, set_up_team, [:shared("/*")])
}

// This fails if a generated request breaks a rule in state.stet, causes a panic or gets a 500.
test "no sequence of requests breaks a rule" (seed: request_search.Seed) {
  set_time_limit(5m)
  request_search.run(with_server, seed, set_up_team)
}

// server/two_worlds would find new routes by itself, but it sent over a million requests without
// finishing, since some of these paths have three inputs. So add a new public route here.
test "the public gets the same replies whether or not there's a draft" {
  with_board(ann => {
    for year in [2025, 2026] { advertise(ann, "perth", year, five_salaries) }
    edition = drafted(ann)
    endings = [
      "", "/figures", "/figures?from=x", "/figures/nurse/perth", "/comparisons/nurse/perth",
      "/basket",
    ]
    paths = endings.map(ending => edition + ending) + ["/editions", "/editions?limit=1"]
    with_draft = paths.map(path => anonymous().get(path).body)
    expect ann.delete(edition).status() == 204
    expect paths.map(path => anonymous().get(path).body) == with_draft
  })
}

test "drafts between releases make no difference to the public's pages or cursors" {
  with_board(ann => {
    advertise(ann, "perth", 2026, five_salaries)
    (editions, eve) = (List.filled_by(5, _ => drafted(ann)), hire("eve", "editor"))
    for at in [1, 3] {
      expect eve.post("{editions[at]}/release", "").status() == 200
    }

    next = anonymous().get("/editions?limit=1").text_at("next")
    paths = ["/editions", "/editions?limit=1", "/editions?limit=2", "/editions?limit=1&from={next}"]
    with_drafts = paths.map(path => anonymous().get(path).body)
    expect editions[1].ends_with(anonymous().get(paths[3]).text_at("items.0.id"))
    for at in [0, 2, 4] { expect ann.delete(editions[at]).status() == 204 }
    expect paths.map(path => anonymous().get(path).body) == with_drafts
  })
}
