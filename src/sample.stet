// A small handbook for trying the app. It has one gap and one contradiction, for a writer to mend.
import calls
import server/backend { Tx, User }
import ../share/company { CategoryName }
import ../share/handbook { Conditions, Passage, PassageText, Scope, Title, Topic }
import ./access
import ./state { State }
import ./topics

export mutation load(user: User, edit db: State, edit tx: Tx) {
  access.permit(tx.role, :manage)
  if not access.draft(db, user).is_blank() {
    fail calls.invalid("The sample needs a handbook with no topics, locations or contract types.")
  }

  var ids = Map<Text, Text>()
  for name in locations + contracts { ids[name] = tx.new_id() }
  for name in locations { db.locations.insert(ids[name], name) }
  for name in contracts { db.contracts.insert(ids[name], name) }
  for (title, passages) in contents() {
    var topic = Topic { id: tx.new_id(), title }
    for (conditions, text) in passages {
      topic.passages.push(Passage { id: tx.new_id(), conditions: with_ids(conditions, ids), text })
    }

    topics.append(edit db, user, tx, topic)
  }
}

// The sample's conditions are written with names.
fn with_ids(named: Conditions, ids: Map<Text, Text>) -> Conditions {
  var conditions = named
  for edit name in conditions.locations.ids { name = ids[name] }
  for edit name in conditions.contracts.ids { name = ids[name] }
  conditions
}

fn only(name: Str) -> Scope { Scope { mode: :only, ids: [name] } }
fn all_but(name: Str) -> Scope { Scope { mode: :except, ids: [name] } }

const locations: List<CategoryName> = ["London", "Berlin", "Austin"]
const contracts: List<CategoryName> = ["Full-time", "Part-time", "Fixed-term"]

type Passages = List<(Conditions, PassageText)>

fn contents() -> List<(Title, Passages)> {
  [
    ("Annual leave", leave()),
    ("Working hours", hours()),
    ("Expenses", expenses()),
    ("Sabbaticals", sabbaticals()),
    ("Speaking up", [(Conditions {}, speaking_up)]),
  ]
}

// Nobody in Austin gets a passage from their third anniversary to their fifth.
fn leave() -> Passages {
  [
    (Conditions { locations: only("London"), under_years: 2 }, leave_of(25, "bank holidays")),
    (Conditions { locations: only("London"), min_years: 2 }, leave_of(28, "bank holidays")),
    (Conditions { locations: only("Berlin") }, leave_of(30, "Berlin's public holidays")),
    (Conditions { locations: only("Austin"), under_years: 3 }, leave_of(15, "federal holidays")),
    (Conditions { locations: only("Austin"), min_years: 5 }, leave_of(22, "federal holidays")),
  ]
}

fn leave_of(days: Int, holidays: Str) -> PassageText {
  """
    You have {days} days of paid leave a year, as well as {holidays}. If you work fewer than five days a week, that's in proportion.

    - Ask your manager two weeks ahead for more than three days.
    - You can carry five days into the next year.
    """
}

fn hours() -> Passages {
  [
    (
      Conditions { contracts: all_but("Part-time") },
      "Your week is 38 hours, from Monday to Friday. Start and finish when it suits you, as long as your team can reach you from 10:00 to 15:00.",
    ),
    (
      Conditions { contracts: only("Part-time") },
      "Your days and hours are in your contract. Nobody should expect an answer outside them, and any extra hours that you agree to are paid.",
    ),
  ]
}

// People on a fixed term in Berlin get two passages.
fn expenses() -> Passages {
  [
    (
      Conditions { locations: only("London"), contracts: all_but("Fixed-term") },
      expenses_of("£40"),
    ),
    (Conditions { locations: only("Berlin") }, expenses_of("€45")),
    (
      Conditions { locations: only("Austin"), contracts: all_but("Fixed-term") },
      expenses_of("$60"),
    ),
    (
      Conditions { contracts: only("Fixed-term") },
      "Ask your manager before you spend anything. The office will book and pay for your travel.",
    ),
  ]
}

fn expenses_of(allowance: Str) -> PassageText {
  """
    When you travel for work, you can claim your fares, your hotel and up to {allowance} a day for meals.

    Send in your receipts within 30 days, and you'll be repaid with your next salary.
    """
}

fn sabbaticals() -> Passages {
  [
    (
      Conditions { contracts: all_but("Fixed-term"), under_years: 5 },
      "After five years with us, you can take a paid sabbatical. Until then, you can ask for up to two weeks of unpaid leave a year.",
    ),
    (
      Conditions { contracts: all_but("Fixed-term"), min_years: 5 },
      "You can take a paid sabbatical of six weeks, once every five years. Agree the dates with your manager three months ahead.",
    ),
    (
      Conditions { contracts: only("Fixed-term") },
      "A fixed-term contract has no sabbatical. If yours becomes permanent, the time that you've served will count.",
    ),
  ]
}

const speaking_up = "If something at work seems unsafe, unfair or dishonest, tell your manager or anyone in the People team. You'll have an answer within five working days, and it will never be held against you."
