// Tests of the counts in a caption, through the routes that draft and read an edition.
import server/scenarios { Reply, TestClient, anonymous, power_loss, start }
import ./scenes {
  Ad, advertise, advertise_many, comparison, define, drafted, figure, hire, load, with_nurses,
}

with scenarios

// Adds the Pilbara, which is thin in 2026 and empty in 2025, and pilots, whom nobody advertises
// for.
fn with_pilbara(scene: fn(TestClient)) {
  with_nurses(ann => {
    pilbara = `{"nodes":[{"code":"pilbara","name":"Pilbara","parent":"wa"}]}`
    expect ann.post("/hierarchies/regions", pilbara).status() == 200
    pilots = `{"nodes":[{"code":"pilot","name":"Pilots"}]}`
    expect ann.post("/hierarchies/occupations", pilots).status() == 200
    advertise(ann, "pilbara", 2026, [100_000, 105_000])
    scene(ann)
  })
}

fn caption(found: Reply) -> Text { found.text_at("scope.statement") }

const wa_counts = " Based on 32 advertisements from 25 employers in 2026."

const wa_compared =
  " Compares 2 jobs between 2025 and 2026, covering 30 of the 32 advertisements in 2026."

test "a figure's caption gives the counts of the range that's shown, in the list too" {
  with_pilbara(ann => {
    edition = drafted(ann)
    expected: List<(Text, Text)> = [
      (
        "outback",
        "Describes Nurses in Outback. Based on 5 advertisements from 5 employers in 2026.",
      ),
      ("perth", "Describes Nurses in Perth. Based on 25 advertisements from 25 employers in 2026."),
      (
        "pilbara",
        "Describes Nurses in WA, as Nurses in Pilbara has too few employers." + wa_counts,
      ),
      ("wa", "Describes Nurses in WA." + wa_counts),
    ]

    listed = ann.get("{edition}/figures")
    for at, (region, statement) in expected {
      expect caption(figure(ann, edition, region)) == statement
      expect listed.text_at("items.{at}.scope.statement") == statement
    }
  })
}

test "a comparison's caption gives its jobs, its years and what it covers" {
  with_pilbara(ann => {
    edition = drafted(ann)
    expect caption(comparison(ann, edition, "perth"))
      == "Describes Nurses in Perth."
        + " Compares 1 job between 2025 and 2026, covering 25 of the 25 advertisements in 2026."
    expect caption(comparison(ann, edition, "pilbara"))
      == "Describes Nurses in WA, as Nurses in Pilbara has no job with enough employers in both years."
        + wa_compared
  })
}

test "a null scope stays null" {
  with_pilbara(ann => {
    edition = drafted(ann)
    listed = ann.get("{edition}/figures?occupation=pilot")
    for at, region in ["outback", "perth", "pilbara", "wa"] {
      expect listed.json_at("items.{at}.scope") == "null"
      expect ann.get("{edition}/figures/pilot/{region}").json_at("scope") == "null"
      expect ann.get("{edition}/comparisons/pilot/{region}").json_at("scope") == "null"
    }
  })
}

test "a figure that's pooled for its margin has the wider counts, and its comparison its own" {
  with_pilbara(ann => {
    limits = `{"max_margin_percent":24,"max_change_margin_percent":30}`
    edition = drafted(ann, method: limits)
    expect caption(figure(ann, edition, "outback"))
      == "Describes Nurses in WA, as Nurses in Outback has too wide a margin." + wa_counts
    expect caption(comparison(ann, edition, "outback"))
      == "Describes Nurses in Outback."
        + " Compares 1 job between 2025 and 2026, covering 5 of the 5 advertisements in 2026."
  })
}

test "a caption counts employers with an owner in common as one" {
  with_pilbara(ann => {
    expect define(ann, "employers", ["e25 < e24"]).status() == 200
    expect caption(figure(ann, drafted(ann), "perth"))
      == "Describes Nurses in Perth. Based on 25 advertisements from 24 employers in 2026."
  })
}

test "a count has a comma from 1,000 on, and a year has none" {
  with_pilbara(ann => {
    for year in [2010, 2012] {
      for employer in 1..=5 {
        advertise_many(ann, "perth", year, employer, List.filled(200, 90_000))
      }
    }

    advertise(ann, "outback", 2012, [90_000])
    edition = drafted(ann, 2012, base_year: 2010)
    expect caption(figure(ann, edition, "perth"))
      == "Describes Nurses in Perth. Based on 1,000 advertisements from 5 employers in 2012."
    compares = "Describes Nurses in WA. Compares 1 job between 2010 and 2012, "
    expect caption(comparison(ann, edition, "wa"))
      == compares + "covering 1,000 of the 1,001 advertisements in 2012."

    expect ann.delete("/advertisements/nurse-perth-2012-e1-0").status() == 204
    again = drafted(ann, 2012, base_year: 2010)
    expect caption(figure(ann, again, "perth"))
      == "Describes Nurses in Perth. Based on 999 advertisements from 5 employers in 2012."
    expect caption(comparison(ann, again, "wa"))
      == compares + "covering 999 of the 1,000 advertisements in 2012."
  })
}

test "a count of employers has a comma too" {
  with_pilbara(ann => {
    codes = List.filled_by(1_000, at => "f{at}")
    expect define(ann, "employers", codes.map(code => code[..])).status() == 200
    expect load(ann, codes.map(code => Ad { id: code, employer: code })).status() == 200
    expect caption(figure(ann, drafted(ann), "perth"))
      == "Describes Nurses in Perth. Based on 1,025 advertisements from 1,025 employers in 2026."
  })
}

test "a released edition keeps the counts that its editor saw" {
  with_pilbara(ann => {
    edition = drafted(ann)
    expect hire("eve", "editor").post("{edition}/release", "").status() == 200
    advertise(ann, "pilbara", 2026, [100_000, 105_000, 110_000])

    power_loss()
    start([])
    expect caption(figure(anonymous(), edition, "wa")) == "Describes Nurses in WA." + wa_counts
    expect caption(comparison(anonymous(), edition, "wa"))
      == "Describes Nurses in WA." + wa_compared
  })
}
