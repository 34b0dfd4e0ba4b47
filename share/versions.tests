import ./handbook { Conditions, all_but, only, small_company, topic_with }

fn text_for(location: Str, contract: Str, years: Int) -> Text? {
  topic = topic_with([
    Conditions { locations: only(["Oslo"]), under_years: 2 },
    Conditions { locations: only(["Oslo"]), min_years: 2 },
    Conditions { locations: all_but(["Oslo"]) },
  ])
  book = Handbook { company: small_company(), topics: [topic] }
  copy (try version_for(book, Audience { location, contract, years }))[0].text
}

test "each person gets the passage for their location and service" {
  expect text_for("Oslo", "Full-time", 1) == "0"
  expect text_for("Oslo", "Part-time", 2) == "1" and text_for("Oslo", "Part-time", 75) == "1"
  expect text_for("Leeds", "Full-time", 1) == "2"
}

test "someone whom the handbook wasn't checked for gets none of it" {
  expect text_for("Lima", "Full-time", 1) is none and text_for("Oslo", "Seasonal", 1) is none
}
