import tasks
import server/scenarios { Reply, TestClient, anonymous }
import ./scenes { Ad, batch_of, load, with_board }

with scenarios

test "an advertisement that's loaded again is corrected, and not counted twice" {
  with_board(ann => {
    expect load(ann, [Ad { id: "1" }, Ad { id: "2" }]).body == `{"added":2,"replaced":0}`
    moved = Ad { id: "2", posted_on: "2025-12-31", salary: 70_000 }
    expect load(ann, [Ad { id: "1" }, moved]).body == `{"added":0,"replaced":2}`
    expect ann.get("/advertisements?year=2026").int_at("items.size") == 1
    expect ann.get("/advertisements?year=2025").int_at("items.0.salary") == 70_000
    expect anonymous().get("/advertisements/1").status() == 401
  })
}

test "an hourly band is shown as a yearly salary" {
  with_board(ann => {
    batch = batch_of([Ad { id: "1", salary: 40 }])
    expect ann.post("/advertisements", batch.replace(`"year"`, `"hour","to":50.50`)).status() == 200
    expect ann.get("/advertisements/1").int_at("salary") == 89_414
    expect ann.post("/advertisements", batch.replace(`"year"`, `"hour","to":39.99`)).status() == 400
  })
}

test "a batch with a bad advertisement is refused whole" {
  with_board(ann => {
    (bad, field) = each(
      (Ad { id: "1" }, "id"),
      (Ad { id: "2/3" }, "id"),
      (Ad { id: "2", employer: "nobody" }, "employer"),
      (Ad { id: "2", occupation: "perth" }, "occupation"),
      (Ad { id: "2", region: "nurse" }, "region"),
      (Ad { id: "2", posted_on: "2026-02-30" }, "posted_on"),
      (Ad { id: "2", salary: 0 }, "pay.from"),
    )

    reply = load(ann, [Ad { id: "1" }, bad])
    expect reply.status() == 400 and reply.text_at("field") == "advertisements[1].{field}"
    expect ann.get("/advertisements/1").status() == 404
  })
}

test "a node is deleted only once no advertisement refers to it" {
  with_board(ann => {
    path = each("occupations/nurse", "regions/perth", "employers/e1")
    _ = load(ann, [Ad { id: "1" }])
    expect ann.delete("/hierarchies/{path}").text_at("error") == "in_use"
    expect ann.delete("/advertisements/1").status() == 204
    expect ann.delete("/advertisements/1").status() == 404
    expect ann.delete("/hierarchies/{path}").status() == 204
  })
}

test "when a load races with deleting its region, only one succeeds" {
  with_board(ann => {
    statuses = simulate(only: [], () => tasks.map_index(2, i => {
      if i == 0 {
        load(ann, [Ad { id: "1" }]).status()
      } else {
        ann.delete("/hierarchies/regions/perth").status()
      }
    }))

    expect statuses == [200, 409] or statuses == [400, 204]
  })
}

// Loads a good advertisement with the id `good`, and then one with this pay.
fn load_pay(client: TestClient, id: Str, pay: Str) -> Reply {
  ads = [Ad { id: "good" }, Ad { id, posted_on: "2020-06-01", salary: 1 }]
  client.post("/advertisements", batch_of(ads).replace(`{"from":1,"per":"year"}`, pay))
}

test "a yearly salary that's keyed as hourly is refused, with the rest of its batch" {
  with_board(ann => {
    expect load(ann, [Ad { id: "d", salary: 95_000 }]).status() == 200
    refused = load_pay(ann, "d", `{"from":95000,"per":"hour"}`)
    expect refused.status() == 400 and refused.text_at("field") == "advertisements[1].pay.from"
    expect ann.get("/advertisements/good").status() == 404
    expect ann.get("/advertisements/d").int_at("salary") == 95_000
  })
}

test "each end of the pay is from $10,000 to $2,000,000 a year, unrounded" {
  with_board(ann => {
    accepted = [
      `{"from":10000,"per":"year"}`,
      `{"from":2000000,"per":"year"}`,
      `{"from":10000,"to":2000000,"per":"year"}`,
      `{"from":5.07,"per":"hour"}`,
      `{"from":1012.14,"per":"hour"}`,
    ]

    for pay in accepted { expect load_pay(ann, "1", pay).status() == 200 }

    refused = [
      (`{"from":9999.99,"per":"year"}`, "from"),
      (`{"from":2000000.01,"per":"year"}`, "from"),
      (`{"from":5.06,"per":"hour"}`, "from"),
      (`{"from":1012.15,"per":"hour"}`, "from"),
      (`{"from":90,"to":110000,"per":"year"}`, "from"),
      (`{"from":900000,"to":2100000,"per":"year"}`, "to"),
    ]

    for (pay, end) in refused {
      reply = load_pay(ann, "1", pay)
      expect reply.status() == 400 and reply.text_at("field") == "advertisements[1].pay.{end}"
    }
  })
}

test "a band can't end below its start" {
  with_board(ann => {
    batch = batch_of([Ad { id: "1", salary: 90_000 }]).replace(`"year"`, `"year","to":45`)
    refused = ann.post("/advertisements", batch)
    expect refused.status() == 400 and refused.text_at("field") == "advertisements[0].pay"
    expect refused.text_at("message").ends_with("can't have a `to` that's below its `from`")
  })
}

test "a batch has at most 2,000 advertisements, and a page 1,000" {
  with_board(ann => {
    (ads, list) = (List.filled_by(2_001, at => Ad { id: "{at}" }), "/advertisements?year=2026")
    refused = load(ann, ads)
    expect refused.status() == 400 and refused.text_at("field") == "advertisements"
    expect refused.text_at("message").ends_with("can have at most 2,000 items")
    expect ann.get(list).int_at("items.size") == 0

    expect load(ann, ads[..2_000]).int_at("added") == 2_000
    expect ann.get(list).int_at("items.size") == 100
    expect ann.get("{list}&limit=1000").int_at("items.size") == 1_000
    for limit in [0, 1_001] {
      page = ann.get("{list}&limit={limit}")
      expect page.status() == 400 and page.text_at("field") == "limit"
    }
  })
}

test "a load that's repeated with its key gets the first reply, and doesn't undo a correction" {
  with_board(ann => {
    (keyed, first) = (ann.with_header("idempotency-key", "k1"), Ad { id: "z", salary: 90_000 })
    expect load(keyed, [first]).body == `{"added":1,"replaced":0}`
    expect load(ann, [Ad { id: "z", salary: 95_000 }]).body == `{"added":0,"replaced":1}`
    expect load(keyed, [first]).body == `{"added":1,"replaced":0}`
    expect ann.get("/advertisements/z").int_at("salary") == 95_000
  })
}
