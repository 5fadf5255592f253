// These scenes fill every screen with the longest texts that the forms accept, and measure it.
import test_tabs { BrowserTab, css }
import server/scenarios { TestClient, anonymous, checkpoint, move_clock }
import ../share/swimming { Workout }
import ./account
import ./main { play }
import ./helpers/club { invited, log_pace, mailed_code, signed_in }
import ./helpers/sessions { posted, replans, tuesday }
import ./helpers/sheets { entering }

with scenarios, test_tabs

// Posts a session with two swimmers in its lane, one in their second choice, and a coach who waits
// with two choices. Someone else asks to join.
fn crowded_with(letter: Str) -> (TestClient, Text) {
  var details = tuesday(lanes: 1, per_lane: 2)
  (details.plan.title, details.plan.pool) = (letter.repeat(60), letter.repeat(60))
  details.plan.offers[0].main_set = letter.repeat(500)
  (id, name) = (posted(signed_in("admin"), details), letter.repeat(100))
  ((ann, _), (coach, _)) = (invited("ann", shown_as: name), invited("bo", :coach, shown_as: name))
  for i, swimmer in [ann, invited("di", shown_as: name).0, copy coach] {
    (first, second): (Workout, Workout) = if i == 0 {
      (:endurance, :speed)
    } else {
      (:speed, :endurance)
    }

    log_pace(swimmer, 100)
    swimmer.send(entering(swimmer, id, workout: first, second: second))
    log_pace(swimmer, 101)  // so that the coach sees a mark beside each
  }

  since = checkpoint()
  _ = anonymous().post_call(Server.account.join(name, "cy@example.com", "a-password", none))
  code = mailed_code("cy", since)
  _ = anonymous().post_call(Server.account.join(name, "cy@example.com", "a-password", code))
  (coach, id)
}

// A dialog or a table scrolls by itself, so the page's own width doesn't show that it's too wide.
// The middle width is just enough for the wide layout.
fn expect_to_fit(tab: BrowserTab) {
  for width in [390, 800, 1280] {
    tab.resize(width, 800)
    expect not tab.overflows_horizontally(css("html, main, header, dialog, .card, .pool, .list"))
    for box in tab.bounding_boxes(css("main, dialog, table")) {
      expect box.x >= 0.0 and box.x + box.width <= F64(width)
    }
  }
}

// Neither letter gives a line anywhere to break, and the second is as wide as several W's.
test "no title, pool, name or set makes any screen or dialog wider than the window" {
  set_time_limit(2m)
  letter = each("W", "⸻")
  play(() => {
    (coach, id) = crowded_with(letter)
    tab = coach.open_tab("/")
    for address in ["/", "/post", "/pace", "/account", "/people"] {
      tab.visit(address)
      expect_to_fit(tab)
    }

    tab.click("Manage ann@example.com")
    tab.click("Disable")
    expect_to_fit(tab)

    tab.visit("/sessions/{id}")
    expect_to_fit(tab)
    tab.click("See the lanes")
    expect_to_fit(tab)
    tab.click("Not now")
    tab.click("Manage")
    tab.click("Take someone off")
    expect_to_fit(tab)

    tab.visit("/sessions/{id}/edit")
    tab.type("Swimmers per lane", "1")
    expect tab.is_visible("Who comes off?")
    expect_to_fit(tab)

    tab.visit("/pace")
    expect tab.is_visible("Signed up at another pace")
    tab.click("Use my new pace for all")
    expect tab.is_visible("Updated to your new pace")
    expect_to_fit(tab)

    move_clock(48h)
    tab.visit("/past")
    expect tab.count(css(".listing")) == 1
    expect_to_fit(tab)
  })
}

test "a long title or set that another coach has just saved is quoted within the window" {
  set_time_limit(1m)
  play(() => {
    coach = signed_in("admin")
    id = posted(coach, tuesday())
    tab = coach.open_tab("/sessions/{id}/edit")
    tab.type("Title", "Mine")
    tab.type("Endurance set", "Mine")
    var theirs = tuesday()
    (theirs.plan.title, theirs.plan.offers[0].main_set) = ("W".repeat(60), "W".repeat(500))
    replans(coach, id, theirs)
    tab.click("Save")
    expect tab.count(css(".field-error", showing: "WWW")) == 2
    expect_to_fit(tab)
  })
}
