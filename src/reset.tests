import test_tabs { css, open_tab }
import server/scenarios { anonymous, checkpoint }
import ./account
import ./main { play }
import ./reset
import ./helpers/club { invited, mailed_code, sign_in_by_form }

test "a mailed link replaces a forgotten password, and works once" with scenarios, test_tabs {
  play(() => {
    (old_session, tab, since) = (invited("ann").0, open_tab("/"), checkpoint())
    tab.click("Forgot your password?")
    tab.type("Email", "ann@example.com")
    tab.click("Send a link")
    code = mailed_code("ann", since)

    tab.visit("/reset#{code}")
    tab.type("Password", "another-password")
    tab.click("Set password")
    tab.click("Sign in with it")
    sign_in_by_form(tab, "ann", "another-password")
    expect tab.is_visible("Your menu")
    expect old_session.send(Server.account.me()) fails e and e.kind is :signed_out
    expect anonymous().send(Server.reset.set_password(code, "a-third-password")) fails _
  })
}

test "whoever was signed in on the browser, a reset link ends at the form to sign in"
    with scenarios, test_tabs {
  before = each("admin", "bo", "ann")
  play(() => {
    _ = (invited("ann"), invited("bo"))
    (tab, since) = (open_tab("/"), checkpoint())
    sign_in_by_form(tab, before, "a-password")
    expect tab.is_visible("Your menu")
    anonymous().send(Server.reset.send_link("ann@example.com"))

    tab.visit("/reset#{mailed_code("ann", since)}")
    tab.type("Password", "another-password")
    tab.click("Set password")
    tab.click("Sign in with it")
    expect tab.is_visible("Sign in") and not tab.is_visible("Your menu")
    other = open_tab("/account")
    expect other.is_visible("Sign in") and not other.is_visible("Your account")

    sign_in_by_form(tab, "ann", "another-password")
    expect tab.texts(css(".own-name")) == ["ann"]
  })
}
