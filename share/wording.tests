import ./handbook { all_but, only, small_company, topic_with }

expect [0, 25, 26, 27, 701, 702].map(letter) == ["A", "Z", "AA", "AB", "ZZ", "AAA"]

test "conditions are put into words" {
  expect conditions(Conditions {}, small_company()) == ["Everywhere", "Any contract", "Any service"]
  narrow = Conditions {
    locations: all_but(["Berlin", "Oslo"]),
    contracts: only(["Full-time", "Part-time"]),
    min_years: 1,
    under_years: 5,
  }

  expect conditions(narrow, small_company())
    == ["Everywhere except Berlin and Oslo", "Full-time or Part-time", "1 to under 5 years"]
}

test "each problem has its group and an example" {
  topic = topic_with([
    Conditions { min_years: 1 },
    Conditions { locations: only(["Leeds"]), min_years: 4 },
  ])
  found = problems.find(topic, small_company())
  expect found.map(it => group(it, small_company()).join(", "))
    == ["Everywhere, Any contract, Under 1 year", "Leeds, Any contract, 4 years or more"]
  expect found.map(it => example(it, small_company())) == [
    "For example, someone in Berlin (Full-time) in their first year would get no passage.",
    "For example, someone in Leeds (Full-time) with 4 years of service would get both A and B.",
  ]
}
