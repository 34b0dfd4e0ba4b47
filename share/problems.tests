import ./handbook {
  Conditions, Mode, Scope, Years, all_but, max_years, only, small_company, topic_with,
}

// A topic's passages share six numbers of years, which may be any that a condition can name. With
// those and real names, generated passages often meet, overlap and leave gaps.
type Marks = [Years; 6]
type Mark = Int where 0 <= it < 6
data DrawnScope { mode: Mode, has: (Bool, Bool, Bool) }
data Drawn { locations: DrawnScope, contracts: DrawnScope, from: Mark?, under: Mark? }

fn DrawnScope.among(self, categories: [Category]) -> Scope {
  var scope = Scope { mode: @mode }
  for i, category in categories {
    if [@has.0, @has.1, @has.2][i] { scope.ids.push(category.id) }
  }

  scope
}

fn Drawn.conditions(self, marks: Marks) -> Conditions {
  Conditions {
    locations: @locations.among(small_company().locations),
    contracts: @contracts.among(small_company().contracts),
    min_years: @from.map(mark => marks[mark]) else 0,
    under_years: @under.map(mark => marks[mark]),
  }
}

fn Problem.has(self, location: Category, contract: Category, years: Int) -> Bool {
  service = @stretch.service
  @locations.has(location)
    and @contracts.has(contract)
    and service.from <= years < (service.under else 1_000)
}

test "everyone with no passage or several is in one group, and nobody else is in any" (
  drawn: List<Drawn>,
  marks: Marks,
) {
  (topic, lists) = (topic_with(drawn.map(it => it.conditions(marks))), small_company())
  found = find(topic, lists)
  expect found.is_empty() == coverage.is_covered(topic, lists)
  for location in lists.locations {
    for contract in lists.contracts {
      for years in 0..100 {
        theirs =
          topic.passages.filter(it => it.conditions.includes(location.id, contract.id, years))
        groups = found.filter(problem => problem.has(location, contract, years))
        expect groups.size == if theirs.size == 1 { 0 } else { 1 }
        expect groups.all(
          it => it.stretch.passages.map(place => copy topic.passages[place]) == theirs
        )
      }
    }
  }
}

test "a group's example really has its problem" (drawn: List<Drawn>, marks: Marks) {
  topic = topic_with(drawn.map(it => it.conditions(marks)))
  for problem in find(topic, small_company()) {
    Audience { location, contract, years } = problem.example()
    expect topic.count_for(location, contract, years) == problem.stretch.passages.size
    expect problem.stretch.passages.size != 1
  }
}

test "a gap or a contradiction of one year is found, at any length of service" {
  for years in 1..max_years {
    one_year = Service { from: years, under: years + 1 }
    expect faults_of([Conditions { under_years: years }, Conditions { min_years: years + 1 }])
      == [Stretch { service: one_year, passages: [] }]
    expect faults_of([Conditions { under_years: years + 1 }, Conditions { min_years: years }])
      == [Stretch { service: one_year, passages: [0, 1] }]
  }
}

test "a problem that begins in the last year that a condition can name has no end" {
  from_then = Service { from: 60, under: none }
  expect faults_of([Conditions { under_years: 60 }])
    == [Stretch { service: from_then, passages: [] }]
  expect faults_of([Conditions {}, Conditions { min_years: 60 }])
    == [Stretch { service: from_then, passages: [0, 1] }]
}

fn faults_of(all_conditions: [Conditions]) -> List<Stretch> {
  find(topic_with(all_conditions), small_company()).map(it => it.stretch)
}

test "a boundary that's for other people doesn't split a group" {
  topic = topic_with([
    Conditions { locations: only(["Oslo"]), under_years: 3 },
    Conditions { locations: only(["Oslo"]), min_years: 3 },
    Conditions { locations: all_but(["Oslo"]), contracts: only(["Full-time"]) },
  ])
  [problem] = find(topic, small_company()) else panic("there should be just one")
  expect problem.locations.map(it => it.id) == ["Berlin", "Leeds"]
  expect problem.contracts.map(it => it.id) == ["Part-time"]
  expect problem.stretch == Stretch { service: Service { from: 0, under: none }, passages: [] }
}
