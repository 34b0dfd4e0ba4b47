import test_tabs { BrowserTab, css, open_tab }
import server/scenarios { anonymous, checkpoint, wait }
import ./account
import ./categories
import ./helpers {
  choose_password, employment_at, id_of, invited, invitee, mailed_code, publish_draft, revise,
  sample_with_reader, signed_in,
}
import ./main { play }
import ./reset

test "an owner invites a writer, demotes them, and disables them" with scenarios, test_tabs {
  play(() => {
    (office, since) = (signed_in("owner").open_tab("/people"), checkpoint())
    office.click("Invite someone")
    office.type("Name", "ann")
    office.type("Email", "ann@example.com")
    office.type(css("select[name=role]"), "writer")
    office.click("Invite")
    anonymous().send(Server.reset.set_password(mailed_code("ann", since), "a-password"))

    ann = signed_in("ann")
    expect ann.send(Server.account.me()).may == [:write]
    office.click("Edit ann")
    office.click(css(".segmented button", text: "Employee"))
    expect ann.send(Server.account.me()).may.is_empty()
    office.click("Disable account")
    expect ann.send(Server.account.me()) fails e and e.kind is :signed_out
  })
}

test "only an owner can list, invite or change people" with scenarios {
  play(() => {
    ((ann, ann_id), (_, bo_id)) = (invited("ann", each(:employee, :writer)), invited("bo"))
    inviting =
      Server.people.invite(Details { name: "cy", employment: none }, "cy@example.com", :employee)
    expect ann.send(inviting) fails e and e.kind is :forbidden
    expect ann.send(Server.people.list()) fails e and e.kind is :forbidden
    expect ann.send(Server.people.set_role(ann_id, :owner)) fails e and e.kind is :forbidden
    expect ann.send(Server.people.set_disabled(bo_id, true)) fails e and e.kind is :forbidden
  })
}

test "an owner can disable another, even the first, but not themselves" with scenarios {
  play(() => {
    ((ann, ann_id), first) = (invited("ann", :owner), signed_in("owner"))
    ann.send(Server.people.set_disabled(id_of(ann, "owner"), true))
    expect first.send(Server.people.list()) fails e and e.kind is :signed_out
    expect ann.send(Server.people.set_disabled(ann_id, true)) fails e and e.kind is :forbidden
  })
}

test "an invitation that has expired can be sent again" with scenarios, test_tabs {
  play(() => {
    (owner, first) = (signed_in("owner"), checkpoint())
    owner.send(
      Server.people.invite(Details { name: "ann", employment: none }, "ann@example.com", :writer)
    )
    old_code = mailed_code("ann", first)
    wait(8 * scenarios.day)
    expect anonymous().send(Server.reset.set_password(old_code, "a-password")) fails _

    (office, second) = (signed_in("owner").open_tab("/people"), checkpoint())
    office.click("Edit ann")
    office.click("Send a new link")
    anonymous().send(Server.reset.set_password(mailed_code("ann", second), "a-password"))
    expect signed_in("ann").send(Server.account.me()).may == [:write]
  })
}

test "inviting an address again changes nothing, and the owner is told" with scenarios {
  play(() => {
    owner = signed_in("owner")
    details = Details { name: "Ann", employment: none }
    owner.send(Server.people.invite(details, "ann@example.com", :writer))
    before = owner.send(Server.people.list())
    expect owner.send(Server.people.invite(details, "ANN@example.com", :employee)) fails e
      and e.message.starts_with("They've already been invited.")
    expect owner.send(Server.people.invite(details, "owner@example.com", :employee)) fails e
      and e.message == "That name or email address already has an account."
    expect owner.send(Server.people.list()) == before
  })
}

test "an owner is asked before they make another" with scenarios, test_tabs {
  play(() => {
    (owner, reader, _) = sample_with_reader()
    tab = owner.open_tab("/people")
    tab.click("Edit A")
    for answer in ["Cancel", "Make owner"] {
      expect reader.send(Server.account.me()).may == []
      tab.click(css(".segmented button", text: "Owner"))
      expect tab.is_visible("Make A an owner?")
      tab.click(answer)
    }

    expect reader.send(Server.account.me()).may == [:write, :manage]
  })
}

// The status and the date of the latest record in one person's row.
fn status_cells(tab: BrowserTab, name: Str) -> List<Text> {
  tab.texts(css("tr:has([aria-label='Edit {name}']) > :nth-last-child(-n + 2)"))
}

test "a withdrawn invitation's link and role stay gone when the address is invited again"
    with scenarios, test_tabs {
  play(() => {
    owner = sample_with_reader().0
    owner.send(Server.categories.add(:location, "Oslo"))
    in_oslo = employment_at("Oslo", "Full-time", "2027-03-01")
    first = invitee("B", role: :writer, employment: in_oslo)
    _ = invitee("C", employment: employment_at("London", "Full-time", "2027-03-01"))
    tab = owner.open_tab("/people")
    expect status_cells(tab, "B") == ["Not in this edition", ""]
    expect status_cells(tab, "C") == ["Invited", ""]

    tab.click("Edit B")
    tab.click("Withdraw invitation")
    refusal = "This link has been used or has expired."
    expect choose_password(first.code) fails e and e.message == refusal
    second = invitee("B", employment: in_oslo)
    expect choose_password(first.code) fails e and e.message == refusal
    choose_password(second.code)
    expect signed_in("B").send(Server.account.me()).may == []
  })
}

test "someone who is enabled again has the changes that they missed, and their records"
    with scenarios, test_tabs {
  play(() => {
    owner = sample_with_reader().0
    tab = owner.open_tab("/people")
    tab.click("Edit A")
    tab.click("Disable account")
    tab.click("Cancel")
    expect status_cells(tab, "A") == ["Disabled", "Mar 1, 2027"]

    wait(24h)
    revise(owner, "Speaking up", 0, "Tell anyone.")
    publish_draft(owner)
    tab.click("Edit A")
    tab.click("Enable account")
    tab.click("Cancel")
    expect status_cells(tab, "A") == ["Unread changes", "Mar 1, 2027"]
  })
}
