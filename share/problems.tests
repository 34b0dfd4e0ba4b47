import ./handbook { Conditions, Mode, Scope, all_but, only, small_company, topic_with }

// Small numbers and real names, so that generated passages often meet, overlap and leave gaps.
type FewYears = Int where 0 <= it <= 5
data DrawnScope { mode: Mode, has: (Bool, Bool, Bool) }
data Drawn { locations: DrawnScope, contracts: DrawnScope, from: FewYears, under: FewYears? }

fn DrawnScope.among(self, categories: [Category]) -> Scope {
  var scope = Scope { mode: @mode }
  for i, category in categories {
    if [@has.0, @has.1, @has.2][i] { scope.ids.push(category.id) }
  }

  scope
}

fn Drawn.conditions(self) -> Conditions {
  Conditions {
    locations: @locations.among(small_company().locations),
    contracts: @contracts.among(small_company().contracts),
    min_years: @from,
    under_years: @under,
  }
}

fn Problem.has(self, location: Category, contract: Category, years: Int) -> Bool {
  service = @stretch.service
  @locations.has(location)
    and @contracts.has(contract)
    and service.from <= years < (service.under else 1_000)
}

test "everyone with no passage or several is in one group, and nobody else is in any" (
  drawn: List<Drawn>,
) {
  (topic, lists) = (topic_with(drawn.map(it => it.conditions())), small_company())
  found = find(topic, lists)
  expect found.is_empty() == coverage.is_covered(topic, lists)
  for location in lists.locations {
    for contract in lists.contracts {
      for years in [0, 1, 2, 3, 4, 5, 6, 99] {
        theirs =
          topic.passages.filter(it => it.conditions.includes(location.id, contract.id, years))
        groups = found.filter(problem => problem.has(location, contract, years))
        expect groups.size == if theirs.size == 1 { 0 } else { 1 }
        expect groups.all(
          it => it.stretch.passages.map(place => copy topic.passages[place]) == theirs
        )
      }
    }
  }
}

test "a group's example really has its problem" (drawn: List<Drawn>) {
  topic = topic_with(drawn.map(it => it.conditions()))
  for problem in find(topic, small_company()) {
    Audience { location, contract, years } = problem.example()
    expect topic.count_for(location, contract, years) == problem.stretch.passages.size
    expect problem.stretch.passages.size != 1
  }
}

test "a boundary that's for other people doesn't split a group" {
  topic = topic_with([
    Conditions { locations: only(["Oslo"]), under_years: 3 },
    Conditions { locations: only(["Oslo"]), min_years: 3 },
    Conditions { locations: all_but(["Oslo"]), contracts: only(["Full-time"]) },
  ])
  [problem] = find(topic, small_company()) else panic("there should be just one")
  expect problem.locations.map(it => it.id) == ["Berlin", "Leeds"]
  expect problem.contracts.map(it => it.id) == ["Part-time"]
  expect problem.stretch == Stretch { service: Service { from: 0, under: none }, passages: [] }
}
