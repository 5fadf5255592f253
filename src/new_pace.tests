import calls { Seen }
import test_tabs { BrowserTab, css }
import server/scenarios { TestClient, becomes_true, wait }
import ./account { signed_in }
import ./board
import ./main { play }
import ./new_pace
import ./planning { day, posted, tuesday }
import ./sign_ups { entering, sheet_text, signed_up }
import ./trials { log_pace, swimmer_at }

with scenarios, test_tabs

// A scene starts on the Monday before these.
table Day   | title: Str       | date: Str {
  monday    | "Monday swim"    | "2027-03-08"
  wednesday | "Wednesday swim" | "2027-03-10"
  friday    | "Friday swim"    | "2027-03-12"
}

// Posts two lanes of two, with a gap of 10 s.
fn posted_on(weekday: Day) -> Text {
  var details = tuesday()
  (details.plan.title, details.plan.date) = (weekday.title, day(weekday.date))
  posted(signed_in("admin"), details)
}

// Ann signs up for these at 1:30.
fn ann_in(ids: [Text]) -> TestClient {
  ann = swimmer_at("ann", 90)
  for id in ids { ann.send(entering(ann, id)) }
  ann
}

// Logs a trial by the form on My pace.
fn log_trial(tab: BrowserTab, time: Str) {
  tab.type("400 m time", time)
  tab.click("Log trial")
}

fn delete_trial(tab: BrowserTab, name: Str) {
  tab.click("Delete {name}")
  tab.click("Delete")
}

// Gives each row of the section, as in "Monday swim at 1:30".
fn listed(tab: BrowserTab) -> List<Text> {
  (titles, paces) = (tab.texts(css(".another-pace a")), tab.texts(css(".another-pace .number")))
  expect tab.is_visible("Signed up at another pace") == not titles.is_empty()
  List.filled_by(titles.size, i => "{titles[i]} at {paces[i]}")
}

fn pace_in(swimmer: TestClient, id: Str) -> Int? {
  swimmer.send(Server.board.show(id)).my_entry.map(entry => Int(entry.pace))
}

// ## The list

test "a new trial lists the swimmer's own sign-ups, soonest first, and changes none of them" {
  play(() => {
    (wednesday, monday, _) = (posted_on(:wednesday), posted_on(:monday), posted_on(:friday))
    ann = ann_in([wednesday, monday])
    tab = ann.open_tab("/pace")
    expect listed(tab).is_empty()

    log_trial(tab, "6:24")
    expect listed(tab) == ["Monday swim at 1:30", "Wednesday swim at 1:30"]
    expect tab.texts(css(".another-pace li small"))
      == ["Monday, March 8, 2027", "Wednesday, March 10, 2027"]
    expect pace_in(ann, monday) == 90 and pace_in(ann, wednesday) == 90
    expect listed(swimmer_at("bo", 100).open_tab("/pace")).is_empty()
    tab.click("Wednesday swim")
    expect tab.address() == "/sessions/{wednesday}"
  })
}

test "the list goes by the latest trial's pace, has those who wait, and is hidden with no trial" {
  play(() => {
    (monday, friday) = (posted_on(:monday), posted_on(:friday))
    _ = (signed_up(monday, "bo", 120), signed_up(monday, "cy", 140))
    ann = ann_in([monday])
    expect sheet_text(ann, monday) == "bo | cy; ann"
    tab = ann.open_tab("/pace")
    log_pace(ann, 80, swum_on: "2027-01-01")
    log_trial(tab, "6:01")
    expect listed(tab).is_empty()

    log_trial(tab, "6:24")
    ann.send(entering(ann, friday))
    tab.reload()
    expect listed(tab) == ["Monday swim at 1:30"]
    delete_trial(tab, "6:24 on Mar 1, 2027")
    expect listed(tab) == ["Friday swim at 1:36"]
    for logged in ann.send(Server.trials.mine()) { ann.send(Server.trials.delete(logged.id)) }
    expect becomes_true(15s, () => listed(tab).is_empty())
  })
}

// Posts a session for tonight and one for Monday. Ann signs up for both, and then slows to 1:36.
fn ann_tonight_and_monday() -> (TestClient, Text, Text) {
  var details = tuesday()
  details.plan.date = day("2027-03-01")
  (tonight, monday) = (posted(signed_in("admin"), details), posted_on(:monday))
  ann = ann_in([tonight, monday])
  log_pace(ann, 96)
  (ann, tonight, monday)
}

// Cancels tonight's session, or waits until it has started but not ended.
fn close_tonight(id: Str, is_canceled: Bool) {
  coach = signed_in("admin")
  slot = coach.send(Server.board.show(id)).slot
  if is_canceled { coach.send(Server.planning.cancel(Seen.of(slot))) } else { wait(10h + 10m) }
}

test "a session that has started or been canceled isn't listed" {
  is_canceled = each(true, false)
  play(() => {
    (ann, tonight, _) = ann_tonight_and_monday()
    expect ann.send(Server.new_pace.at_another_pace()).size == 2
    close_tonight(tonight, is_canceled)
    expect listed(ann.open_tab("/pace")) == ["Monday swim at 1:30"]
  })
}
