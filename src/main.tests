// Scenes run the real main on a simulated network, disk and clock.
import test_tabs { css, open_tab }
import server/scenarios
import ./helpers/club { joined, sign_in_by_form }  // `joined` is for stet eval.

// Starts the server and runs a scene. stet eval calls this too.
pub fn play(scene: fn()) { play_with(scenarios.no_other_programs, scene) }

// This is `play` for a scene that also runs another program on the server's data.
pub fn play_with(other_programs: concurrent fn(Str) -> u8, scene: fn()) {
  settings: [Str] = [
    "ADMIN_EMAIL=admin@example.com",
    "ADMIN_PASSWORD=a-password",
    "SMTP={scenarios.mail_relay_address("smtp")}",
    "MAIL_FROM=app@example.com",
    "SITE_URL=https://app.example",
  ]

  scenarios.run(main, settings: settings, other_programs: other_programs, scene)
}

test "the steps in README.md go from a new server to a swimmer in a lane"
    with scenarios, test_tabs {
  play(() => {
    tab = open_tab("/")
    sign_in_by_form(tab, "admin", "a-password")
    tab.click("Post a session")
    tab.click("Post")
    tab.type("400 m time", "6:00")
    tab.click("Log trial")
    tab.click("Sign up")
    expect tab.is_visible("You're in lane 1")
    expect tab.texts(css(".swimmer")) == ["Admin 1:30 · you"]
  })
}
