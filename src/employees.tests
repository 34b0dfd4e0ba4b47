import calls { Seen }
import test_tabs { css }
import server/scenarios
import ./categories
import ./helpers {
  change_employment, employment_at, invited, saved_details, set_up_company, signed_in,
}
import ./main { play }
import ./people

with scenarios

test "only an owner can change someone's details, even their own" {
  play(() => {
    owner = signed_in("owner")
    _ = set_up_company(owner)
    employment = employment_at("Leeds", "Full-time", "2026-01-01")
    (ann, id) = invited("ann", each(:employee, :writer), employment: employment)
    saved = saved_details(owner, id)
    expect saved.employment == employment

    longer = Details { ..saved, employment: employment_at("Leeds", "Full-time", "2001-01-01") }
    expect ann.send(Server.employees.update(id, Edit.of(saved, longer))) fails e
      and e.kind is :forbidden
    _ = owner.send(Server.employees.update(id, Edit.of(saved, longer)))
    expect saved_details(owner, id) == longer
    expect owner.send(Server.employees.update(id, Edit.of(saved, Details {
      ..saved,
      name: "An",
    }))) fails _
  })
}

test "a location can't be removed while someone works there, or given once it's gone" {
  play(() => {
    owner = signed_in("owner")
    leeds = copy set_up_company(owner).locations[1]
    in_leeds = employment_at("Leeds", "Full-time", "2026-01-01")
    (_, id) = invited("ann", employment: in_leeds)
    removing = Server.categories.remove(:location, Seen.of(leeds))
    expect owner.send(removing) fails e
      and e.message == "Leeds is ann's location. Change their details first."

    full_time = copy owner.send(Server.categories.list()).contracts[0]
    expect owner.send(Server.categories.remove(:contract, Seen.of(full_time))) fails e
      and e.message == "Full-time is ann's contract type. Change their details first."

    change_employment(owner, id, none)
    owner.send(removing)
    expect change_employment(owner, id, in_leeds) fails e
      and e.message == "Choose one of the company's locations."
  })
}

test "withdrawing an invitation removes the person's details" {
  play(() => {
    owner = signed_in("owner")
    leeds = copy set_up_company(owner).locations[1]
    details = Details { name: "Ann", employment: employment_at("Leeds", "Full-time", "2026-01-01") }
    owner.send(Server.people.invite(details, "ann@example.com", :employee))
    invitee = owner.send(Server.people.list()).first_where(it => it.is_invited) else never
    owner.send(Server.people.withdraw(invitee.id))
    owner.send(Server.categories.remove(:location, Seen.of(leeds)))
    expect owner.send(Server.people.list()).size == 1
  })
}

test "the owner records someone's details as they invite them, and changes them later"
    with test_tabs {
  play(() => {
    owner = signed_in("owner")
    lists = set_up_company(owner)
    tab = owner.open_tab("/people")
    tab.click("Invite someone")
    tab.type("Email", "ann@example.com")
    tab.type("Name", "Ann")
    tab.type(css(".employment-fields > :nth-child(1) select"), lists.locations[1].id)
    tab.type(css(".employment-fields > :nth-child(2) select"), lists.contracts[1].id)
    tab.type("Start date", "1024-03-02")
    tab.click("Invite")
    expect tab.is_visible("Enter a date from 1900 to 2200.")
    tab.type("Start date", "2024-03-02")
    tab.click("Invite")

    // Her third anniversary is tomorrow.
    cells = css(".people tbody tr:first-child > :not(:first-child)")
    expect tab.texts(cells)
      == ["Employee", "Leeds", "Part-time", "Mar 2, 2024", "2 years", "Invited", ""]

    tab.click("Edit Ann")
    tab.type("Start date", "2024-03-01")
    tab.click("Save")
    expect tab.texts(cells)[4] == "3 years"
  })
}
