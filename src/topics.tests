import test_tabs { css }
import server/scenarios { TestClient, anonymous, kill, start }
import ./main { play }
import ./people { invited }

with scenarios

fn titles(writer: TestClient) -> List<Text> {
  writer.send(Server.topics.draft()).topics.map(it => Text(it.title))
}

test "a writer adds a topic, renames it and deletes it" with test_tabs {
  play(() => {
    tab = invited("wen", :writer).0.open_tab("/draft")
    expect tab.is_visible("There are no topics yet.")
    tab.type("New topic", "Leave")
    tab.click("Add topic")
    expect tab.texts(css("h1")) == ["Leave"] and tab.has_text(css("hgroup"), "Edited by wen")

    tab.click("More")
    tab.click("Rename topic")
    tab.type("Title", "Annual leave")
    tab.click("Save")
    expect tab.texts(css("h1")) == ["Annual leave"]

    tab.click("More")
    tab.click("Delete topic")
    tab.click("Delete")
    expect tab.address() == "/draft" and tab.is_visible("There are no topics yet.")
  })
}

test "topics stay in the order that a writer gives them" with test_tabs {
  play(() => {
    (wen, _) = invited("wen", :writer)
    [leave, _, pay] =
      ["Leave", "Hours", "Pay"].map(it => wen.send(Server.topics.add(it))) else never
    wen.send(Server.topics.move(pay, leave))
    expect titles(wen) == ["Pay", "Leave", "Hours"]
    wen.send(Server.topics.move(leave, none))
    _ = wen.send(Server.topics.add("Travel"))
    tab = wen.open_tab("/draft")
    expect tab.texts(css(".topic-name a")) == ["Pay", "Hours", "Leave", "Travel"]

    tab.focus(css(".topics li:first-child button"))
    for key in ["space", "down", "space"] { tab.press(key) }
    expect titles(wen) == ["Hours", "Pay", "Leave", "Travel"]
  })
}

test "two topics can't have the same title" {
  play(() => {
    (wen, _) = invited("wen", :writer)
    _ = wen.send(Server.topics.add("Leave"))
    expect wen.send(Server.topics.add("leave ")) fails e
      and e.message == "There's already a topic called leave."
  })
}

test "a topic is added once, even if it's sent again after the server is killed" {
  play(() => {
    (wen, _) = invited("wen", :writer)
    same_call = wen.with_header("idempotency-key", "k1")
    id = same_call.send(Server.topics.add("Leave"))
    kill()
    start([])
    expect same_call.send(Server.topics.add("Leave")) == id
    expect titles(wen) == ["Leave"]
  })
}

test "an employee who goes to the draft's address is told why they can't see it" with test_tabs {
  play(() => {
    (ann, _) = invited("ann")
    expect not ann.open_tab("/").is_visible("Draft")
    expect ann.open_tab("/draft")
      .is_visible("Only the handbook's writers and owners can see or change the draft.")
    expect anonymous().send(Server.topics.draft()) fails e and e.kind is :signed_out
  })
}
