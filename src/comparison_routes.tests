import server/scenarios { TestClient, anonymous }
import ./scenes {
  advertise, advertise_many, comparison, define, drafted, figure, with_board, with_employers,
}

with scenarios

// Nurses get 3% more in both cities, and more of the jobs are in Perth, which pays less.
fn draft_two_years(ann: TestClient) -> Text {
  advertise(ann, "sydney", 2025, List.filled(7, 120_000))
  advertise(ann, "perth", 2025, List.filled(5, 72_000))
  advertise(ann, "sydney", 2026, List.filled(5, 123_600))
  advertise(ann, "perth", 2026, List.filled(7, 74_160))
  advertise(ann, "outback", 2026, [200_000])
  drafted(ann)
}

test "a comparison separates pay from the mix of jobs" {
  with_board(ann => {
    found = ann.get("{draft_two_years(ann)}/comparisons/nurse/au")
    expect found.int_at("base_year") == 2025 and found.int_at("year") == 2026
    expect found.text_at("scope.statement")
      == "Describes NURSE in AU."
        + " Compares 2 jobs between 2025 and 2026, covering 12 of the 13 advertisements in 2026."
    expect found.int_at("change.base_pay") == 100_000
    expect found.int_at("change.pay_at_base_mix") == 103_000
    expect found.int_at("change.current_pay") == 94_760
    expect found.json_at("change.from_pay") == `{"dollars":3000,"percent":3.00}`
    expect found.json_at("change.from_mix") == `{"dollars":-8240,"percent":-8.24}`
    expect found.json_at("change.total") == `{"dollars":-5240,"percent":-5.24}`
    expect found.int_at("change.advertisements_compared") == 12
    expect found.int_at("change.advertisements_in_scope") == 13
  })
}

test "a comparison that's widened names its scope" {
  with_board(ann => {
    edition = draft_two_years(ann)
    found = ann.get("{edition}/comparisons/nurse/outback")
    expect found.json_at("scope.pooled") == "true" and found.int_at("change.jobs") == 1
    expect found.text_at("scope.statement")
      == "Describes NURSE in WA, as NURSE in OUTBACK has no job with enough employers in both years."
        + " Compares 1 job between 2025 and 2026, covering 7 of the 8 advertisements in 2026."
    expect ann.get("{edition}/comparisons/surveyor/au").body
      .ends_with(`"scope":null,"change":null}`)
    expect ann.get("{edition}/comparisons/pilot/au").status() == 404
  })
}

test "the basket shows the jobs behind the comparisons" {
  with_board(ann => {
    edition = draft_two_years(ann)
    basket = ann.get("{edition}/basket")
    expect basket.int_at("items.size") == 2 and basket.text_at("items.0.job.region.code") == "perth"
    expect basket.int_at("items.0.base.weight") == 5
      and basket.int_at("items.0.current.weight") == 7
    expect anonymous().get("{edition}/basket").status() == 404
    expect anonymous().get("{edition}/comparisons/nurse/au").status() == 404
  })
}

test "employers with an owner in common count as one in both years" {
  with_board(ann => {
    (base_count, count) = each((5, 7), (7, 5))
    advertise(ann, "perth", 2025, List.filled(base_count, 72_000))
    advertise(ann, "perth", 2026, List.filled(count, 74_160))
    advertise(ann, "sydney", 2025, List.filled(6, 120_000))
    advertise(ann, "sydney", 2026, List.filled(6, 123_600))
    expect define(ann, "employers", ["e1 < e2"]).status() == 200

    // Perth is left with four owners in one of the years, and Sydney with five in each.
    basket = ann.get("{drafted(ann)}/basket")
    expect basket.int_at("items.size") == 1
      and basket.text_at("items.0.job.region.code") == "sydney"
    for year in ["base", "current"] {
      expect basket.int_at("items.0.{year}.employers") == 5
      expect basket.int_at("items.0.{year}.weight") == 5
    }
  })
}

test "amounts are to the nearest dollar, and percentages to the nearest hundredth" {
  with_board(ann => {
    advertise(ann, "sydney", 2025, List.filled(7, 120_001))
    advertise(ann, "perth", 2025, List.filled(5, 72_000))
    advertise(ann, "sydney", 2026, List.filled(5, 123_457))
    advertise(ann, "perth", 2026, List.filled(6, 74_333))
    found = ann.get("{drafted(ann)}/comparisons/nurse/au")
    expect found.int_at("change.base_pay") == 100_001         // 100,000.58
    expect found.int_at("change.pay_at_base_mix") == 102_989  // 102,988.67
    expect found.int_at("change.current_pay") == 96_662       // 96,662.09
    expect found.json_at("change.from_pay") == `{"dollars":2988,"percent":2.99}`
    expect found.json_at("change.from_mix") == `{"dollars":-6327,"percent":-6.33}`
    expect found.json_at("change.total") == `{"dollars":-3339,"percent":-3.34}`
  })
}

// Five Perth employers raise pay by 10%, though the fifth advertises only once a year. Five in the
// outback cut it by 10%.
fn with_rise_and_cut(scene: fn(TestClient)) {
  with_employers(20, ann => {
    for (year, perth, outback) in [(2025, 100_000, 100_000), (2026, 110_000, 90_000)] {
      for employer in 1..=5 {
        count = if employer == 5 { 1 } else { 200 }
        advertise_many(ann, "perth", year, employer, List.filled(count, perth))
        advertise_many(ann, "outback", year, employer + 5, List.filled(4, outback))
      }
    }

    scene(ann)
  })
}

// WA's three pays, its margin and its direction, in a new draft.
fn wa_change(ann: TestClient) -> (Int, Int, Int, Int, Text) {
  found = comparison(ann, drafted(ann), "wa")
  (
    found.int_at("change.base_pay"),
    found.int_at("change.pay_at_base_mix"),
    found.int_at("change.current_pay"),
    found.int_at("change.margin.dollars"),
    found.text_at("change.direction"),
  )
}

test "an employer that advertises little doesn't shrink its job's part in the mix" {
  with_rise_and_cut(ann => {
    expect wa_change(ann) == (100_000, 100_000, 100_000, 0, "no_clear_change")
    perth = figure(ann, drafted(ann), "perth")
    expect perth.int_at("range.cap") == 1 and perth.int_at("range.weight") == 5

    advertise_many(ann, "perth", 2025, 5, List.filled(10, 100_000))
    expect wa_change(ann) == (100_000, 100_000, 100_000, 0, "no_clear_change")
  })
}

test "a job's part in each year's mix is its count of independent employers" {
  with_rise_and_cut(ann => {
    advertise_many(ann, "perth", 2025, 5, List.filled(10, 100_000))
    for employer in 11..=20 { advertise_many(ann, "perth", 2025, employer, [100_000]) }
    for at in 0..5 {
      advertise_many(ann, "outback", 2026, 6 + at, List.filled(4, 80_000 + 5_000 * at))
    }

    expect wa_change(ann) == (100_000, 105_000, 100_000, 2_500, "rose")

    owned = ["e11 < e1", "e12 < e1", "e13 < e1", "e14 < e1", "e15 < e1"]
    expect define(ann, "employers", owned).status() == 200
    expect wa_change(ann) == (100_000, 103_333, 100_000, 3_334, "no_clear_change")
  })
}

test "a percentage that's halfway between two hundredths goes to the even one" {
  with_employers(5, ann => {
    (pay, percent) = each(
      (100_005, "0.00"),
      (100_015, "0.02"),
      (100_025, "0.02"),
      (99_995, "0.00"),
      (99_985, "-0.02"),
    )

    advertise(ann, "perth", 2025, List.filled(5, 100_000))
    advertise(ann, "perth", 2026, List.filled(5, pay))
    expect comparison(ann, drafted(ann), "perth").json_at("change.from_pay.percent") == percent
  })
}

test "advertisements for a region that has others below it are a job of their own" {
  with_employers(10, ann => {
    for (year, pay) in [(2025, 80_000), (2026, 84_000)] {
      advertise(ann, "wa", year, List.filled(5, pay))
      for employer in 6..=10 { advertise_many(ann, "perth", year, employer, [100_000]) }
    }

    edition = drafted(ann)
    basket = ann.get("{edition}/basket")
    expect basket.int_at("items.size") == 2
    expect [0, 1].map(at => basket.text_at("items.{at}.job.region.code")) == ["perth", "wa"]

    for (region, numbers, direction, advertisements) in [
      ("wa", [2, 90_000, 92_000], "rose", 10),
      ("perth", [1, 100_000, 100_000], "no_clear_change", 5),
    ] {
      found = comparison(ann, edition, region)
      expect ["jobs", "base_pay", "pay_at_base_mix"].map(name => found.int_at("change.{name}"))
        == numbers
      expect found.text_at("change.direction") == direction
      expect figure(ann, edition, region).int_at("range.advertisements") == advertisements
    }
  })
}
