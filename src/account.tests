import test_tabs { BrowserTab, open_tab }
import server/scenarios { anonymous, checkpoint }
import ./account
import ./main { play }
import ./helpers/club { invited, joined, mailed_code, post_join, sign_in_by_form }

test "signing in takes the right password, which its owner can change" with scenarios, test_tabs {
  play(() => {
    (_, tab) = (joined("ann"), open_tab("/"))
    sign_in_by_form(tab, "ann", "a-wrong-one")
    expect tab.is_visible("Those details don't match an account.")
    sign_in_by_form(tab, "ann", "a-password")
    tab.visit("/account")
    tab.type("Current password", "a-password")
    tab.type("New password", "another-password")
    tab.click("Change password")
    expect tab.is_visible("Your password has been changed.")
  })
}

fn change_by_form(tab: BrowserTab, current: Str, wanted: Str) {
  tab.type("Current password", current)
  tab.type("New password", wanted)
  tab.click("Change password")
}

fn is_password_of(name: Str, password: Str) -> Bool {
  anonymous().post_call(Server.account.sign_in("{name}@example.com", password)).status() == 200
}

test "a wrong current password changes nothing, and isn't said to have" with scenarios, test_tabs {
  play(() => {
    tab = invited("ann").0.open_tab("/account")
    change_by_form(tab, "a-wrong-one", "another-password")
    expect not tab.is_visible("Your password has been changed.")
    expect is_password_of("ann", "a-password") and not is_password_of("ann", "another-password")
  })
}

type Attempt = right | wrong_current | too_short

test "after each of any two attempts, a password is said to be changed just if it was"
    with scenarios, test_tabs {
  attempts = [Attempt.all[each(0..3)], Attempt.all[each(0..3)]]
  play(() => {
    tab = invited("ann").0.open_tab("/account")
    var current = "a-password"
    for i, attempt in attempts {
      wanted: Text = if attempt is :too_short { "p{i}" } else { "new-password-{i}" }
      change_by_form(tab, if attempt is :wrong_current { "a-wrong-one" } else { current }, wanted)
      if attempt is :right { current = wanted }
      expect tab.is_visible("Your password has been changed.") == (attempt is :right)
      expect is_password_of("ann", current)
    }
  })
}

test "nobody joins without the code that was mailed to their address" with scenarios {
  play(() => {
    since = checkpoint()
    _ = post_join("ann", none)
    code = if anyone_may_join { mailed_code("ann", since) } else { "" }
    refusal = if anyone_may_join { "That code is wrong" } else { "You need an invitation" }
    expect post_join("bo", code).contains(refusal)
    expect anonymous().send(Server.account.sign_in("bo@example.com", "a-password")) fails _
  })
}
