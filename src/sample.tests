import test_tabs { css }
import server/scenarios { TestClient }
import ./account { signed_in }
import ./main { play }
import ./people { invited }

// Returns the owner, who has loaded the sample.
pub fn owner_of_sample() -> TestClient {
  owner = signed_in("owner")
  owner.send(Server.sample.load())
  owner
}

pub fn topic_called(writer: TestClient, title: Str) -> Topic {
  writer.send(Server.topics.draft()).topics.first_where(it => it.title == title)
    else panic("there's no such topic")
}

test "an owner can load the sample, but only into a blank handbook" with scenarios, test_tabs {
  play(() => {
    (owner, (wen, _)) = (signed_in("owner"), invited("wen", :writer))
    expect not wen.open_tab("/draft").is_visible("Load a sample handbook")
    expect wen.send(Server.sample.load()) fails e and e.kind is :forbidden

    tab = owner.open_tab("/draft")
    tab.click("Load a sample handbook")
    expect tab.texts(css(".topic-name small"))
      == ["5 passages", "2 passages", "4 passages", "3 passages", "1 passage"]
    expect not tab.is_visible("Load a sample handbook")
    expect owner.send(Server.sample.load()) fails e and e.message.starts_with("The sample needs")
  })
}
