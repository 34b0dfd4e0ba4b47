import ./handbook { Conditions, all_but, only, small_company, topic_with }

fn covers(all_conditions: [Conditions]) -> Bool {
  is_covered(topic_with(all_conditions), small_company())
}

test "passages that meet exactly cover a topic" {
  expect covers([Conditions {}])
  expect covers([Conditions { under_years: 2 }, Conditions { min_years: 2 }])
  expect covers([
    Conditions { locations: only(["Oslo"]) },
    Conditions { locations: all_but(["Oslo"]) },
  ])
}

test "one year with no passage, or with two, is enough to fail" {
  expect not covers([])
  expect not covers([Conditions { under_years: 2 }, Conditions { min_years: 3 }])
  expect not covers([Conditions { under_years: 3 }, Conditions { min_years: 2 }])
  expect not covers([Conditions { under_years: 60 }])
}

test "an empty handbook can't be published" {
  topic = topic_with([Conditions {}])
  expect is_publishable(Handbook { company: small_company(), topics: [copy topic] })
  expect not is_publishable(Handbook { company: small_company(), topics: [] })
  expect not is_publishable(Handbook { company: Company {}, topics: [topic] })
}
