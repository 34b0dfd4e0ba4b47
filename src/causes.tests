// The reasons for someone's flags, when they get a handbook back after a time with none.
import server/scenarios { TestClient, wait }
import ./categories
import ./helpers {
  Cast, anns_start, change_employment, employment_at, flags_of, publish_just, revise, two_readers,
}
import ./main { play }

with scenarios

// Ann is moved to a new location, and misses an edition of this one topic. She's back in London
// after this many days, with this start date.
fn ann_after_missing(title: Str, text: Str, days: Int, start: Str = anns_start) -> TestClient {
  Cast { owner, ann, ann_id, .. } = two_readers().up_to_date()
  owner.send(Server.categories.add(:location, "Oslo"))
  change_employment(owner, ann_id, employment_at("Oslo", "Full-time", anns_start))
  revise(owner, title, 0, text)
  publish_just(owner, title)
  wait(days * scenarios.day)
  change_employment(owner, ann_id, employment_at("London", "Full-time", start))
  ann
}

const longer_service = "You have 25 days. > You have 28 days. (service)"

test "a topic that no edition changed isn't called revised when someone gets their handbook back" {
  play(() => {
    (days, start) = each((5, anns_start), (0, "2020-03-04"))
    expect flags_of(ann_after_missing("Expenses", "Send them in.", days, start: start))
      == [longer_service, "Keep your receipts. > Send them in. (revision)"]
  })
}

test "the editions that they missed count first, and a change in their service last" {
  play(() => {
    (days, flag) =
      each((1, "You have 25 days. > You have 26 days. (revision)"), (5, longer_service))
    expect flags_of(ann_after_missing("Leave", "You have 26 days.", days)) == [flag]
  })
}
