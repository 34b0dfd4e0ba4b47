import test_tabs { css, open_tab }
import server/scenarios { anonymous, checkpoint }
import ./helpers { invited, sample_with_reader, sign_in_by_form }
import ./main { play }

test "signing in takes the right password, which its owner can change" with scenarios, test_tabs {
  play(() => {
    (_, tab) = (invited("ann"), open_tab("/"))
    sign_in_by_form(tab, "ann", "a-wrong-one")
    expect tab.is_visible("Those details don't match an account.")
    sign_in_by_form(tab, "ann", "a-password")
    tab.visit("/account")
    tab.type("Current password", "a-password")
    tab.type("New password", "another-password")
    tab.click("Change password")
    expect tab.is_visible("Your password has been changed.")
  })
}

test "a visitor can't join, and isn't offered a way to" with scenarios, test_tabs {
  play(() => {
    _ = sample_with_reader()
    since = checkpoint()
    codes: List<Text?> = [none, "", "k7qm-2x9d-ht4b"]
    for code in codes {
      expect anonymous()
          .send(Server.account.join("bo", "bo@example.com", "a-password", code)) fails e
        and e.kind is :forbidden
        and e.message == "You need an invitation to join."
    }

    scenarios.wait(1m)
    expect since.outgoing_calls("MAIL bo@example.com").is_empty()
    expect anonymous().send(Server.account.sign_in("bo@example.com", "a-password")) fails _
    expect open_tab("/").texts(css("a, button")) == ["Sign in", "Forgot your password?"]
  })
}
