import server/scenarios
import ./scenes { advertise, define, drafted, five_salaries, new_edition, with_board }

with scenarios

test "a draft is listed until it's discarded" {
  with_board(ann => {
    advertise(ann, "nurse", "perth", 2026, five_salaries)
    (first, second) = (drafted(ann), drafted(ann))
    expect ann.get(first).json_at("method") == `{"min_employers":5,"max_share_percent":20}`
    expect ann.get(first).int_at("ranges") == 6  // Nurses and health, in Perth, WA and Australia.
    expect second.ends_with(ann.get("/editions").text_at("items.0.id"))
    expect ann.delete(second).status() == 204
    expect ann.get(second).status() == 404
    expect ann.get("/editions").int_at("items.size") == 1
  })
}

test "a draft uses only its own year's advertisements" {
  with_board(ann => {
    advertise(ann, "nurse", "perth", 2025, five_salaries)
    advertise(ann, "nurse", "perth", 2026, five_salaries[..4])
    advertise(ann, "nurse", "perth", 2027, five_salaries)
    expect ann.post("/editions", new_edition).text_at("error") == "too_few_employers"
  })
}

test "employers with an owner in common count as one" {
  with_board(ann => {
    advertise(ann, "nurse", "perth", 2026, five_salaries)
    _ = define(ann, "employers", ["a < f", "f < g"])
    expect ann.post("/editions", new_edition).status() == 201
    _ = define(ann, "employers", ["b < g"])
    expect ann.post("/editions", new_edition).text_at("error") == "too_few_employers"
  })
}

test "a draft may have its own method, if the shares can add up" {
  with_board(ann => {
    advertise(ann, "nurse", "perth", 2026, five_salaries[..3])
    (method, status) = each(
      (`{"min_employers":3,"max_share_percent":34}`, 201),
      (`{"min_employers":3,"max_share_percent":33}`, 400),
      (`{"min_employers":3}`, 400),
      (`{"min_employers":1,"max_share_percent":100}`, 400),
    )

    body = new_edition.replace("2026", `2026,"method":` + method)
    expect ann.post("/editions", body).status() == status
  })
}
