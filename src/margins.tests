// Tests of margins and their limits, through the routes that draft and read an edition.
import json
import server/scenarios { Reply, TestClient, anonymous, power_loss, start }
import ./scenes {
  advertise, advertise_many, comparison, define, drafted, figure, hire, path_of, send_draft,
  with_employers, with_nurses,
}

with scenarios

fn middle_and_margin(found: Reply) -> (Int, Int) {
  (found.int_at("range.middle"), found.int_at("range.margin"))
}

test "every range has a margin, in the figures and in the basket" {
  with_nurses(ann => {
    edition = drafted(ann)
    expect ann.get(edition).json_at("method") == `{"min_employers":5,"max_share_percent":20}`
    expect middle_and_margin(figure(ann, edition, "perth")) == (90_500, 2_500)
    expect middle_and_margin(figure(ann, edition, "outback")) == (100_000, 25_000)
    expect middle_and_margin(figure(ann, edition, "wa")) == (91_000, 3_250)

    // The outback comes before Perth.
    basket = ann.get("{edition}/basket")
    ranges = ["0.base", "0.current", "1.base", "1.current"]
    expect ranges.map(range => basket.int_at("items.{range}.margin"))
      == [20_000, 25_000, 2_500, 2_500]
  })
}

test "a margin is found under its range's own weights" {
  with_nurses(ann => {
    advertise(ann, "perth", 2015, List.filled_by(16, at => 80_000 + 1_000 * (at + 1)))
    advertise_many(ann, "perth", 2015, 17, List.filled(39, 150_000) + [97_000])
    found = figure(ann, drafted(ann, 2015), "perth")
    expect found.int_at("range.cap") == 4 and middle_and_margin(found) == (90_000, 5_500)
  })
}

test "with three employers, a margin is half of the whole gap, rounded up" {
  with_nurses(ann => {
    advertise(ann, "perth", 2016, [80_000, 85_000, 90_001])
    edition = drafted(ann, 2016, `{"min_employers":3,"max_share_percent":50}`)
    expect figure(ann, edition, "perth").int_at("range.margin") == 5_001
  })
}

// The change in pay, its margin and its direction.
fn verdict(found: Reply) -> (Int, Text, Text) {
  change = found.int_at("change.from_pay.dollars")
  (change, found.json_at("change.margin"), found.text_at("change.direction"))
}

test "a comparison has a margin, and says whether its change is clear" {
  with_nurses(ann => {
    edition = drafted(ann)
    expect verdict(comparison(ann, edition, "perth"))
      == (4_000, `{"dollars":3536,"percent":4.09}`, "rose")
    expect verdict(comparison(ann, edition, "outback"))
      == (-10_000, `{"dollars":32016,"percent":29.11}`, "no_clear_change")
    expect verdict(comparison(ann, edition, "wa"))
      == (1_666, `{"dollars":6096,"percent":6.74}`, "no_clear_change")
  })
}

test "a change that only equals its margin isn't clear" {
  with_nurses(ann => {
    advertise(ann, "perth", 2020, [87_000, 88_000, 90_000, 92_000, 93_000])
    advertise(ann, "perth", 2021, [91_000, 93_000, 95_000, 97_000, 99_000])
    advertise(ann, "perth", 2022, [91_000, 93_000, 95_001, 97_000, 99_000])
    advertise(ann, "perth", 2023, [81_000, 83_000, 84_999, 87_000, 89_000])
    for (year, direction) in [(2021, "no_clear_change"), (2022, "rose"), (2023, "fell")] {
      found = comparison(ann, drafted(ann, year, base_year: 2020), "perth")
      expect found.int_at("change.margin.dollars") == 5_000
      expect found.text_at("change.direction") == direction
    }
  })
}

test "the widest pay at a large weight still gets its margins" {
  with_nurses(ann => {
    for year in [2010, 2011] {
      for employer in 1..=5 {
        salary = if employer <= 2 { 10_000 } else { 2_000_000 }
        advertise_many(ann, "perth", year, employer, List.filled(1_000, salary))
      }
    }

    edition = drafted(ann, 2011)
    expect figure(ann, edition, "perth").int_at("range.margin") == 995_000
    found = comparison(ann, edition, "perth")
    expect found.int_at("change.margin.dollars") == 1_407_143
    expect found.text_at("change.direction") == "no_clear_change"
  })
}

const regions = ["outback", "perth", "wa"]

fn all_comparisons(ann: TestClient, edition: Str) -> List<Text> {
  regions.map(region => comparison(ann, edition, region).body)
}

const too_wide = "Describes Nurses in WA, as Nurses in Outback has too wide a margin."
const wa_counts = " Based on 30 advertisements from 25 employers in 2026."

const wa_compared =
  " Compares 2 jobs between 2025 and 2026, covering 30 of the 30 advertisements in 2026."

test "a figure whose margin is over the limit is pooled, and one that's just at it isn't" {
  with_nurses(ann => {
    usual = drafted(ann)
    at_limit = drafted(ann, method: `{"max_margin_percent":25}`)
    expect ann.get("{at_limit}/figures").body == ann.get("{usual}/figures").body
    expect ann.get(at_limit).int_at("ranges") == 3

    over = drafted(ann, method: `{"max_margin_percent":24}`)
    expect ann.get(over).json_at("method")
      == `{"min_employers":5,"max_share_percent":20,"max_margin_percent":24}`
    expect ann.get(over).int_at("ranges") == 2
    outback = figure(ann, over, "outback")
    expect outback.json_at("range") == figure(ann, usual, "wa").json_at("range")
    expect outback.json_at("scope.pooled") == "true"
    expect outback.text_at("scope.statement") == too_wide + wa_counts

    expect ann.get("{over}/basket").body == ann.get("{usual}/basket").body
    expect all_comparisons(ann, over) == all_comparisons(ann, usual)
    expect comparison(ann, over, "outback").int_at("change.advertisements_in_scope") == 5
  })
}

test "a group has no figure if no wider one passes, and still has its comparison" {
  with_nurses(ann => {
    (usual, edition) = (drafted(ann), drafted(ann, method: `{"max_margin_percent":3}`))
    expect figure(ann, edition, "perth").body == figure(ann, usual, "perth").body
    for region in ["wa", "outback"] {
      expect figure(ann, edition, region).body.ends_with(`"scope":null,"range":null}`)
    }

    expect all_comparisons(ann, edition) == all_comparisons(ann, usual)
  })
}

test "a draft in which no range passes is refused" {
  with_nurses(ann => {
    for (year, code) in [(2026, "too_uncertain"), (2019, "too_few_employers")] {
      refused = send_draft(ann, year, `{"max_margin_percent":2}`)
      expect refused.status() == 409 and refused.text_at("error") == code
    }

    expect ann.get("/editions").int_at("items.size") == 0
  })
}

test "a limit is a whole number from 1 to 100, or null for none" {
  with_nurses(ann => {
    name = each("max_margin_percent", "max_change_margin_percent")
    for value in ["0", "101", "2.5", "-1", `"5"`, "true"] {
      refused = send_draft(ann, method: "\{\"{name}\":{value}}")
      expect refused.status() == 400 and refused.text_at("field") == "method.{name}"
    }

    expect send_draft(ann, method: "\{\"{name}\":100}").int_at("method.{name}") == 100
    unlimited = send_draft(ann, method: "\{\"{name}\":null}")
    expect unlimited.json_at("method") == `{"min_employers":5,"max_share_percent":20}`
    expect unlimited.int_at("ranges") == 3
  })
}

test "each limit passes over only its own kind of number" {
  with_nurses(ann => {
    (figure_limit, change_limit, figure_from, change_from) =
      each((25, 30, "outback", "outback"), (24, 30, "wa", "outback"), (25, 29, "outback", "wa"))
    limits = json.object()
      .put("max_margin_percent", figure_limit)
      .put("max_change_margin_percent", change_limit)
      .finish()
    (usual, edition) = (drafted(ann), drafted(ann, method: limits))
    expect ann.get(edition).json_at("method")
      == `{"min_employers":5,"max_share_percent":20,` + limits.trim_prefix("\{")
    expect ann.get(edition).int_at("ranges") == if figure_from == "wa" { 2 } else { 3 }
    expect ann.get("{edition}/basket").body == ann.get("{usual}/basket").body

    (shown, compared) = (figure(ann, edition, "outback"), comparison(ann, edition, "outback"))
    expect shown.json_at("range") == figure(ann, usual, figure_from).json_at("range")
    expect compared.json_at("change") == comparison(ann, usual, change_from).json_at("change")
    outback_counts = " Based on 5 advertisements from 5 employers in 2026."
    outback_compared =
      " Compares 1 job between 2025 and 2026, covering 5 of the 5 advertisements in 2026."
    for (found, source, counts) in [
      (shown, figure_from, if figure_from == "wa" { wa_counts } else { outback_counts }),
      (compared, change_from, if change_from == "wa" { wa_compared } else { outback_compared }),
    ] {
      expect found.text_at("scope.region.code") == source
      expect found.json_at("scope.pooled") == "{source == "wa"}"
      expect found.text_at("scope.statement")
        == (if source == "wa" { too_wide } else { "Describes Nurses in Outback." }) + counts
    }
  })
}

test "a draft in which no comparison passes is accepted" {
  with_nurses(ann => {
    draft = send_draft(ann, method: `{"max_change_margin_percent":4}`)
    expect draft.status() == 201
    edition = path_of(draft)
    expect ann.get("{edition}/figures").body == ann.get("{drafted(ann)}/figures").body
    expect all_comparisons(ann, edition).all(body => body.ends_with(`"scope":null,"change":null}`))
  })
}

test "a thin group keeps its reason when a wider one is passed over for its margin" {
  with_nurses(ann => {
    expect define(ann, "regions", ["mine < outback"]).status() == 200
    edition = drafted(ann, method: `{"max_margin_percent":24,"max_change_margin_percent":29}`)
    expect figure(ann, edition, "mine").text_at("scope.statement")
      == "Describes Nurses in WA, as Nurses in MINE has too few employers." + wa_counts
    expect comparison(ann, edition, "mine").text_at("scope.statement")
      == "Describes Nurses in WA, as Nurses in MINE has no job with enough employers in both years."
        + wa_compared
  })
}

test "a released edition keeps its margins and limits after a power failure" {
  with_nurses(ann => {
    edition = drafted(ann, method: `{"max_margin_percent":24,"max_change_margin_percent":29}`)
    expect hire("eve", "editor").post("{edition}/release", "").status() == 200
    paths = ["", "/figures", "/basket", "/comparisons/nurse/outback"].map(end => edition + end)
    released = paths.map(path => ann.get(path).body)

    power_loss()
    start([])
    expect paths.map(path => anonymous().get(path).body) == released
  })
}

test "employers with little of the weight can't wipe out a margin" {
  with_employers(125, ann => {
    for employer in 1..=5 {
      advertise_many(ann, "perth", 2026, employer, List.filled(1_000, 40_000 + 20_000 * employer))
    }

    expect middle_and_margin(figure(ann, drafted(ann), "perth")) == (100_000, 40_000)

    for employer in 6..=125 {
      advertise_many(ann, "perth", 2026, employer, [
        if employer % 2 == 0 { 50_000 } else { 150_000 },
      ])
    }

    found = figure(ann, drafted(ann), "perth")
    expect middle_and_margin(found) == (100_000, 40_000)
    expect ["employers", "cap", "weight"].map(name => found.int_at("range.{name}"))
      == [125, 1_000, 5_120]

    refused = send_draft(ann, method: `{"max_margin_percent":1}`)
    expect refused.status() == 409 and refused.text_at("error") == "too_uncertain"
  })
}

test "a margin is wider when the weights are uneven" {
  with_employers(25, ann => {
    advertise(ann, "perth", 2026, List.filled_by(25, at => 81_000 + 1_000 * at))
    expect middle_and_margin(figure(ann, drafted(ann), "perth")) == (93_000, 5_000)

    advertise_many(ann, "perth", 2026, 1, List.filled(100, 81_000))
    found = figure(ann, drafted(ann), "perth")
    expect middle_and_margin(found) == (90_000, 7_500)
    expect found.int_at("range.cap") == 6 and found.int_at("range.weight") == 30
  })
}
