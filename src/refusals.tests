// Tests that a refusal's advice is true: what it allows is accepted, and nothing else is.
import json
import server/scenarios { Reply }
import ./pay { Period }
import ./scenes { Ad, batch_of, send_draft, with_board, with_server }

with scenarios

// What follows "must be" in the refusal of this field.
fn advice(refusal: Reply, field: Str) -> Text {
  expect refusal.status() == 400 and refusal.text_at("field") == field
  refusal.text_at("message").cut_text("must be ").1 else panic("it gives advice")
}

test "the limits that a method's refusal names are just those of what's accepted" {
  with_board(ann => {
    // The method's other number is the one that allows the most.
    (name, limits, other, most) = each(
      ("min_employers", "3 to 10000", "max_share_percent", 50),
      ("max_share_percent", "1 to 50", "min_employers", 10_000),
      ("max_margin_percent", "1 to 100", "min_employers", 5),
      ("max_change_margin_percent", "1 to 100", "min_employers", 5),
    )

    values = [-1, 0, 1, 2, 3, 4, 49, 50, 51, 99, 100, 101, 9_999, 10_000, 10_001, Int.max_value()]
    replies = Map.of(values, value => {
      (value, send_draft(ann, method: json.object().put(name, value).put(other, most).finish()))
    })

    // With no advertisements, a method that's accepted gets as far as 409.
    accepted = values.filter(value => replies[value].status() == 409)
    expect "{accepted[0]} to {accepted[accepted.size - 1]}" == limits
    for value, reply in replies {
      if accepted.has(value) { continue }
      if (name, value) is ("min_employers", 2) | ("max_share_percent", 51..=100) {
        expect reply.status() == 400 and reply.text_at("field") == "method"
        expect reply.text_at("message")
          == "method: needs min_employers of at least 3, and max_share_percent of at most 50"
      } else {
        expect advice(reply, "method.{name}") == limits
        alone = send_draft(ann, method: json.object().put(name, value).finish())
        expect advice(alone, "method.{name}") == limits
      }
    }
  })
}

test "an end of pay that's out of range is told the real limits, however far out it is" {
  with_board(ann => {
    too_low: List<Text> = ["-1e30", "-1e16", "-5", "0", "0.99", "1", "5"]
    too_high: List<Text> = [
      "2000000.01", "10000000", "10000000.01", "20000000", "1e16", "1e17", "1e30",
    ]
    at = each(0, 1)
    ads = List.filled(at, Ad { id: "good" }) + [Ad { id: "bad", salary: 1 }]
    for per in Period.all {
      fair = 100_000 / per.in_year
      cases = (too_low + too_high).map(amount => ("from", "\"from\":{amount}"))
        + too_low.map(amount => ("from", "\"from\":{amount},\"to\":{fair}"))
        + too_high.map(amount => ("to", "\"from\":{fair},\"to\":{amount}"))
      for (end, amounts) in cases {
        batch = batch_of(ads).replace(`"from":1,"per":"year"`, "{amounts},\"per\":\"{per.name}\"")
        (reply, field) = (ann.post("/advertisements", batch), "advertisements[{at}].pay.{end}")
        expect reply.status() == 400 and reply.text_at("field") == field
        expect reply.text_at("message")
          == "{field}: must come to between $10,000 and $2,000,000 a year"
      }
    }
  })
}

test "the roles that a refusal names are just those that can be given" {
  with_server(() => {
    person = json.object().put("name", "sam").put("password", "sam password")
    refusal =
      scenes.log_in("boss").post("/staff", person.put("role", each("admin", "chief")).finish())
    expect advice(refusal, "role") == "analyst or editor"
  })
}
