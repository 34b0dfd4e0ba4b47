import calls
import test_tabs { css, open_tab, role }
import server/scenarios { checkpoint }
import ./helpers { employment_at, have_read, invited, mailed_code, sign_in_by_form, signed_in }
import ./main { play }

test "an owner can load the sample, but only into a blank handbook" with scenarios, test_tabs {
  play(() => {
    (owner, (wen, _)) = (signed_in("owner"), invited("wen", :writer))
    expect not wen.open_tab("/draft").is_visible("Load a sample handbook")
    expect wen.send(Server.sample.load()) fails e and e.kind is :forbidden

    tab = owner.open_tab("/draft")
    tab.click("Load a sample handbook")
    expect tab.texts(css(".topic-name small"))
      == ["5 passages", "2 passages", "4 passages", "3 passages", "1 passage"]
    expect not tab.is_visible("Load a sample handbook")
    expect owner.send(Server.sample.load()) fails e and e.message.starts_with("The sample needs")
  })
}

// Keep this in step with README.md. Each paragraph here is one of its numbered steps.
test "README.md's example goes as it says" with scenarios, test_tabs {
  play(() => {
    tab = open_tab("/")
    sign_in_by_form(tab, "owner", "a-password")
    tab.click("Draft")
    tab.click("Load a sample handbook")
    expect tab.texts(css(".problem :is(h3, p)")) == [
      "Gap in Annual leave",
      "For example, someone in Austin (Full-time) with 3 years of service would get no passage.",
      "Contradiction in Expenses",
      "For example, someone in Berlin (Fixed-term) in their first year would get both B and D.",
    ]

    tab.click("Write their passage")
    tab.type("Text", "You have 18 days of paid leave a year.")
    tab.click("Save to the draft")
    expect tab.texts(css(".verdict")) == ["Covered"]
    expect tab.texts(css(".passage:last-child :is(.letter, .audience li)"))
      == ["F", "Austin", "Any contract", "3 to under 5 years"]

    tab.click("All topics")
    tab.click("Edit D")
    tab.type("Location", "except")
    tab.type("Choose a location", "Berlin")
    tab.click(role(:option, name: "Berlin"))
    tab.click("Save to the draft")
    tab.click("All topics")
    expect tab.is_visible("There are none. Everyone gets exactly one passage on every topic.")

    tab.click("Publish")
    expect tab.is_visible("Edition 1 is ready")
    tab.click("Publish edition 1")
    expect tab.is_visible("Edition 1 is up to date")

    (employment, since) = (employment_at("Austin", "Full-time", "2022-09-01"), checkpoint())
    tab.click("People")
    tab.click("Invite someone")
    tab.type("Email", "ann@example.com")
    tab.type("Name", "Ann")
    tab.type(css(".employment-fields > :nth-child(1) select"), employment.location)
    tab.type(css(".employment-fields > :nth-child(2) select"), employment.contract)
    tab.type("Start date", "{employment.started_on}")
    tab.click("Invite")
    expect tab.texts(css(".people .status"))[0] == "Invited"

    anns = open_tab("/reset#{mailed_code("ann", since)}", browser: "private")
    anns.type("Password", "a-password")
    anns.click("Set password")
    anns.click("Sign in with it")
    sign_in_by_form(anns, "ann", "a-password")
    expect anns.texts(css(".audience li")) == ["Austin", "Full-time", "4 years of service"]
    expect anns.texts(css("article:first-child :is(h2, p)"))
      == ["Annual leave", "You have 18 days of paid leave a year."]
    anns.click(have_read)
    anns.click("Anniversary")
    expect anns.texts(css(".upcoming h3")) == ["Annual leave", "Sabbaticals"]
    expect anns.has_text(css(".upcoming"), "You have 22 days")

    tab.click("Draft")
    tab.click("Annual leave")
    tab.click("Edit passage F")
    tab.type("Text", "You have 19 days of paid leave a year.")
    tab.click("Save to the draft")
    tab.click("Publish")
    expect tab.is_visible("The text changes for 1 of 1 person with a handbook.")
    tab.click("Publish edition 2")
    anns.visit("/")
    expect anns.is_visible("1 topic has changed for you") and anns.is_visible("Mark as read")
    expect anns.texts(css("del")) == ["18"] and anns.texts(css("ins")) == ["19"]
  })
}
