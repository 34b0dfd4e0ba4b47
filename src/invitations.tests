// Someone's flags start when they accept their invitation.
import calls { Edit }
import tasks
import test_tabs { css }
import server/scenarios { TestClient }
import ./categories
import ./employees { Details }
import ./helpers {
  Cast, Invitee, all_sent_to, change_employment, choose_password, draft_days, employment_at,
  flags_of, forecast, invitee, mend_sample, owner_of_sample, publish_days, publish_draft,
  reset_password, signed_in, two_readers, version_of,
}
import ./main { play }
import ./people
import ./reset

with scenarios

fn new_hire_at(location: Str) -> Invitee {
  invitee("nia", employment: employment_at(location, "Full-time", "2027-03-01"))
}

fn move_to(owner: TestClient, hire: Invitee, location: Str) {
  change_employment(owner, hire.id, employment_at(location, "Full-time", "2027-03-01"))
}

test "a location that's corrected before someone accepts leaves no trace in their handbook" {
  play(() => {
    owner = two_readers().owner
    hire = new_hire_at("Berlin")
    move_to(owner, hire, "London")

    // They may ask for another link, or follow theirs in a browser where the owner is signed in.
    match each(0..3) {
      0 => choose_password(hire.code)
      1 => {
        scenarios.wait(11m)
        reset_password("nia")
      }
      else => owner.send(Server.reset.set_password(hire.code, "a-password"))
    }

    nia = signed_in("nia")
    expect version_of(nia).sections.map(it => Text(it.text))
      == ["You have 25 days.", "Keep your receipts."]
    expect flags_of(nia) == [] and not all_sent_to(nia).contains("30 days")
  })
}

test "nor can they tell later that their new words are the ones that it had" {
  play(() => {
    owner = two_readers().owner
    hire = new_hire_at("Berlin")
    move_to(owner, hire, "London")
    choose_password(hire.code)
    publish_days(owner, 30)
    berlin = copy owner.send(Server.categories.list()).locations[1].id
    expect not all_sent_to(signed_in("nia")).contains(berlin)
  })
}

test "a location that's corrected after someone accepts is flagged, even before their first look" {
  play(() => {
    owner = two_readers().owner
    hire = new_hire_at("Berlin")
    choose_password(hire.code)
    move_to(owner, hire, "London")
    expect flags_of(signed_in("nia")) == ["You have 30 days. > You have 25 days. (details)"]
  })
}

test "an edition counts for someone only if it comes out after they accept" with test_tabs {
  play(() => {
    Cast { owner, ann, .. } = two_readers()
    hire = new_hire_at("London")
    draft_days(owner, 26)
    expect forecast(owner) == ["The text changes for 1 of 2 people with a handbook.", "Leave: ann"]

    publish_draft(owner)
    choose_password(hire.code)
    publish_days(owner, 27)
    expect flags_of(signed_in("nia")) == ["You have 26 days. > You have 27 days. (revision)"]
    expect flags_of(ann) == ["You have 25 days. > You have 27 days. (revision)"]
  })
}

test "someone who has no version when they accept starts from the first that they get" {
  play(() => {
    owner = two_readers().owner
    hire = new_hire_at("Berlin")
    owner.send(Server.categories.add(:contract, "Seasonal"))
    change_employment(owner, hire.id, employment_at("London", "Seasonal", "2027-03-01"))
    each(scenarios.anonymous(), copy owner).send(Server.reset.set_password(hire.code, "a-password"))
    if each(true, false) { publish_draft(owner) } else { move_to(owner, hire, "London") }

    nia = signed_in("nia")
    expect flags_of(nia) == []
    publish_days(owner, 26)
    expect flags_of(nia) == ["You have 25 days. > You have 26 days. (revision)"]
  })
}

test "choosing a new password clears no flag" {
  play(() => {
    owner = two_readers().owner
    publish_days(owner, 26)
    scenarios.wait(11m)
    reset_password("ann")
    expect flags_of(signed_in("ann")) == ["You have 25 days. > You have 26 days. (revision)"]
  })
}

test "an acceptance that's sent again clears no flag" {
  play(() => {
    owner = two_readers().owner
    hire = new_hire_at("London")
    same_call =
      scenarios.anonymous().with_header("idempotency-key", "7c9e6679-7425-40de-944b-e07fc1f90ae7")
    accepting = Server.reset.set_password(hire.code, "a-password")
    same_call.send(accepting)
    publish_days(owner, 26)
    same_call.send(accepting)
    expect choose_password(hire.code) fails e and e.code == "bad-link"
    expect flags_of(signed_in("nia")) == ["You have 25 days. > You have 26 days. (revision)"]
  })
}

test "a correction that's saved just as someone accepts is flagged only if it came second" {
  play(() => {
    owner = two_readers().owner
    hire = new_hire_at("Berlin")
    saved = Details { name: "nia", employment: employment_at("Berlin", "Full-time", "2027-03-01") }
    right = Details { ..saved, employment: employment_at("London", "Full-time", "2027-03-01") }
    simulate(only: [], () => {
      had_accepted = tasks.map_index(2, i => if i == 0 {
        choose_password(hire.code)
        true
      } else {
        _ = owner.send(Server.employees.update(hire.id, Edit.of(saved, right)))
        owner.send(Server.people.list()).all(it => not it.is_invited)
      })[1]

      found = flags_of(signed_in("nia"))
      expect found == []
        or (had_accepted and found == ["You have 30 days. > You have 25 days. (details)"])
    })
  })
}

test "the owner is told why nobody would get an edition, while everyone is still invited"
    with test_tabs {
  play(() => {
    owner = owner_of_sample()
    mend_sample(owner)
    _ = new_hire_at("London")
    expect owner.open_tab("/publish").texts(css(".impact p"))
      == ["Nobody will get it until you record their details and they accept their invitation."]
  })
}
