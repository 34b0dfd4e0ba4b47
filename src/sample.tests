import calls { Edit }
import test_tabs { css }
import server/scenarios { TestClient }
import ./account { signed_in }
import ./main { play }
import ./passages { Content, write }
import ./people { invited }

// Returns the owner, who has loaded the sample.
pub fn owner_of_sample() -> TestClient {
  owner = signed_in("owner")
  owner.send(Server.sample.load())
  owner
}

// Closes the gap, with 18 days of leave, and ends the contradiction in favor of Berlin's passage.
pub fn mend_sample(writer: TestClient) {
  [_, berlin, austin] = writer.send(Server.topics.draft()).company.locations else never
  gap = Conditions { locations: handbook.only([austin.id]), min_years: 3, under_years: 5 }
  write(writer, topic_called(writer, "Annual leave").id, "You have 18 days.", conditions: gap)

  topic = topic_called(writer, "Expenses")
  Passage { id, conditions, text } = topic.passages[3]
  narrower = Conditions { ..conditions, locations: handbook.all_but([berlin.id]) }
  change = Edit.of(Content { conditions, text }, Content { conditions: narrower, text })
  _ = writer.send(Server.passages.update(topic.id, id, change))
}

pub fn topic_called(writer: TestClient, title: Str) -> Topic {
  writer.send(Server.topics.draft()).topics.first_where(it => it.title == title)
    else panic("there's no such topic")
}

test "an owner can load the sample, but only into a blank handbook" with scenarios, test_tabs {
  play(() => {
    (owner, (wen, _)) = (signed_in("owner"), invited("wen", :writer))
    expect not wen.open_tab("/draft").is_visible("Load a sample handbook")
    expect wen.send(Server.sample.load()) fails e and e.kind is :forbidden

    tab = owner.open_tab("/draft")
    tab.click("Load a sample handbook")
    expect tab.texts(css(".topic-name small"))
      == ["5 passages", "2 passages", "4 passages", "3 passages", "1 passage"]
    expect not tab.is_visible("Load a sample handbook")
    expect owner.send(Server.sample.load()) fails e and e.message.starts_with("The sample needs")
  })
}
