import calls
import test_tabs { css }
import server/scenarios
import ./helpers { invited, signed_in }
import ./main { play }

test "an owner can load the sample, but only into a blank handbook" with scenarios, test_tabs {
  play(() => {
    (owner, (wen, _)) = (signed_in("owner"), invited("wen", :writer))
    expect not wen.open_tab("/draft").is_visible("Load a sample handbook")
    expect wen.send(Server.sample.load()) fails e and e.kind is :forbidden

    tab = owner.open_tab("/draft")
    tab.click("Load a sample handbook")
    expect tab.texts(css(".topic-name small"))
      == ["5 passages", "2 passages", "4 passages", "3 passages", "1 passage"]
    expect not tab.is_visible("Load a sample handbook")
    expect owner.send(Server.sample.load()) fails e and e.message.starts_with("The sample needs")
  })
}
