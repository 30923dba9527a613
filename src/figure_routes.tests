import server/scenarios
import ./scenes { advertise, drafted, five_salaries, with_board }

with scenarios

test "a group with enough employers has its own range" {
  with_board(ann => {
    advertise(ann, "perth", 2026, five_salaries)
    advertise(ann, "sydney", 2026, [200_000])
    figure = ann.get("{drafted(ann)}/figures/nurse/perth")
    expect figure.json_at("scope.pooled") == "false"
    expect figure.text_at("scope.statement")
      == "Describes NURSE in PERTH. Based on 5 advertisements from 5 employers in 2026."
    expect figure.json_at("range")
      == `{"lower":80000,"middle":90000,"upper":100000,"employers":5,"advertisements":5,"cap":1,"weight":5,"margin":20000}`
  })
}

test "a pooled figure names the wider group that it describes" {
  with_board(ann => {
    advertise(ann, "perth", 2026, five_salaries, occupation: "surveyor")
    advertise(ann, "outback", 2026, [150_000, 160_000], occupation: "surveyor")
    edition = drafted(ann)
    figure = ann.get("{edition}/figures/surveyor/outback")
    expect figure.json_at("group.region") == `{"code":"outback","name":"OUTBACK"}`
    expect figure.json_at("scope.region") == `{"code":"wa","name":"WA"}`
    expect figure.json_at("scope.pooled") == "true"
    expect figure.text_at("scope.statement")
      == "Describes SURVEYOR in WA, as SURVEYOR in OUTBACK has too few employers."
        + " Based on 7 advertisements from 5 employers in 2026."
    expect figure.int_at("range.advertisements") == 7
    expect figure.json_at("range") == ann.get("{edition}/figures/surveyor/wa").json_at("range")
  })
}

test "a group that's too thin however far it's widened has no range" {
  with_board(ann => {
    advertise(ann, "perth", 2026, five_salaries)
    advertise(ann, "outback", 2026, five_salaries[..4], occupation: "surveyor")
    edition = drafted(ann)
    expect ann.get("{edition}/figures/surveyor/outback").body
      .ends_with(`"scope":null,"range":null}`)
    expect ann.get("{edition}/figures/pilot/outback").status() == 404
    expect ann.get("{edition}/figures/nurse/mars").status() == 404
  })
}

test "the whole guide is listed in pages, or one occupation or region of it" {
  with_board(ann => {
    advertise(ann, "perth", 2026, five_salaries)
    figures = "{drafted(ann)}/figures"
    first = ann.get("{figures}?limit=13")
    rest = ann.get("{figures}?limit=13&from={first.text_at("next")}")
    expect first.int_at("items.size") == 13 and rest.int_at("items.size") == 7
    expect first.json_at("items.12") == ann.get("{figures}/nurse/perth").body
    expect rest.json_at("items.0") == ann.get("{figures}/nurse/sydney").body
    expect rest.json_at("next") == "null"
    expect ann.get("{figures}?occupation=nurse").int_at("items.size") == 5
    expect ann.get("{figures}?region=perth").int_at("items.size") == 4
    expect ann.get("{figures}?region=mars").status() == 404
    expect ann.get("{figures}?from=21").status() == 400
  })
}
