import test_tabs { css, open_tab }
import server/scenarios { anonymous, wait }
import ./helpers { added, as_trainer, play, sign_in_by_form }
import ./people

test "signing in takes the right password, which its owner can change" with scenarios, test_tabs {
  play(() => {
    (_, tab) = (added("Asha"), open_tab("/account"))
    expect tab.count(css(".alert")) == 0
    sign_in_by_form(tab, "asha", "a-wrong-one")
    expect tab.is_visible("Those details don't match an account.")
    sign_in_by_form(tab, "asha ", "a-password")
    tab.type("Current password", "a-password")
    tab.type("New password", "another-password")
    tab.click("Change password")
    expect tab.is_visible("Your password has been changed.")
  })
}

test "a learner copies the code from their slip, which works once" with scenarios, test_tabs {
  play(() => {
    code = as_trainer().send(Server.people.add("Asha", "asha", :learner))
    tab = open_tab("/")
    tab.click("I have a slip from my trainer")
    tab.type("Code on your slip", "aaaa-bbbb-cccc-dddd")
    tab.type("New password", "a-password")
    tab.click("Set my password")
    expect tab.has_text(css("form"), "Check it, or ask your trainer for a new slip.")

    tab.type("Code on your slip", code.upper_ascii())
    tab.click("Set my password")
    tab.click("Sign in with it")
    sign_in_by_form(tab, "asha", "a-password")
    expect tab.is_visible("Sign out")
    expect anonymous().send(Server.account.use_slip(code, "another-password")) fails _
  })
}

test "a slip works for a week, and then stops" with scenarios {
  play(() => {
    code = as_trainer().send(Server.people.add("Asha", "asha", :learner))
    in_time = as_trainer().send(Server.people.add("Bo", "bo", :learner))
    wait(167h)
    anonymous().send(Server.account.use_slip(in_time, "a-password"))
    wait(2h)
    expect anonymous().send(Server.account.use_slip(code, "a-password")) fails e
      and e.code == "bad-link"
  })
}
