import test_tabs { BrowserTab, css }
import server/scenarios { TestClient, becomes_true, checkpoint, wait }
import ./board
import ./main { play }
import ./new_pace
import ./outdated
import ./trials
import ./helpers/club { deletes_latest, id_of, log_pace, signed_in, swimmer_at }
import ./helpers/mailbag { mail_after }
import ./helpers/sessions { cancels, day, posted, tuesday }
import ./helpers/sheets { entering, sheet_text, signed_up, withdrawing, withdraws, workouts_text }

with scenarios, test_tabs

// A scene starts on the Monday before these.
table Day   | title: Str       | date: Str {
  monday    | "Monday swim"    | "2027-03-08"
  wednesday | "Wednesday swim" | "2027-03-10"
  friday    | "Friday swim"    | "2027-03-12"
}

// Posts two lanes of two, with a gap of 10 s.
fn posted_on(weekday: Day) -> Text {
  var details = tuesday()
  (details.plan.title, details.plan.date) = (weekday.title, day(weekday.date))
  posted(signed_in("admin"), details)
}

// Ann signs up for these at 1:30.
fn ann_in(ids: [Text]) -> TestClient {
  ann = swimmer_at("ann", 90)
  for id in ids { ann.send(entering(ann, id)) }
  ann
}

// Logs a trial by the form on My pace.
fn log_trial(tab: BrowserTab, time: Str) {
  tab.type("400 m time", time)
  tab.click("Log trial")
}

fn delete_trial(tab: BrowserTab, name: Str) {
  tab.click("Delete {name}")
  tab.click("Delete")
}

// Gives each row of the section, as in "Monday swim at 1:30".
fn listed(tab: BrowserTab) -> List<Text> {
  (titles, paces) = (tab.texts(css(".another-pace a")), tab.texts(css(".another-pace .number")))
  expect tab.is_visible("Signed up at another pace") == not titles.is_empty()
  List.filled_by(titles.size, i => "{titles[i]} at {paces[i]}")
}

// Gives what the swimmer is told after a press, as in "Monday swim: Lane 1, doing speed".
fn told(tab: BrowserTab) -> List<Text> {
  (titles, placings) = (tab.texts(css(".updated a")), tab.texts(css(".updated .placing")))
  expect tab.is_visible("Updated to your new pace") == not titles.is_empty()
  List.filled_by(titles.size, i => "{titles[i]}: {placings[i]}")
}

fn pace_in(swimmer: TestClient, id: Str) -> Int? {
  swimmer.send(Server.board.show(id)).my_entry.map(entry => Int(entry.pace))
}

// Ann is the first to sign up for each of these, so her sign-up is number 1.
fn first_sign_ups(ids: [Text]) -> Listed {
  swimmer_id = id_of(signed_in("admin"), "ann")
  Map.of(ids, id => (id, SignUpId { swimmer_id, number: 1 }))
}

// ## The list

test "a new trial lists the swimmer's own sign-ups, soonest first, and changes none of them" {
  play(() => {
    (wednesday, monday, _) = (posted_on(:wednesday), posted_on(:monday), posted_on(:friday))
    ann = ann_in([wednesday, monday])
    tab = ann.open_tab("/pace")
    expect listed(tab).is_empty()

    log_trial(tab, "6:24")
    expect listed(tab) == ["Monday swim at 1:30", "Wednesday swim at 1:30"]
    expect tab.texts(css(".another-pace li small"))
      == ["Monday, March 8, 2027", "Wednesday, March 10, 2027"]
    expect pace_in(ann, monday) == 90 and pace_in(ann, wednesday) == 90
    expect listed(swimmer_at("bo", 100).open_tab("/pace")).is_empty()
    tab.click("Wednesday swim")
    expect tab.address() == "/sessions/{wednesday}"
  })
}

test "the list goes by the latest trial's pace, has those who wait, and is hidden with no trial" {
  play(() => {
    (monday, friday) = (posted_on(:monday), posted_on(:friday))
    _ = (signed_up(monday, "bo", 120), signed_up(monday, "cy", 140))
    ann = ann_in([monday])
    expect sheet_text(ann, monday) == "bo | cy; ann"
    tab = ann.open_tab("/pace")
    log_pace(ann, 80, swum_on: "2027-01-01")
    log_trial(tab, "6:01")
    expect listed(tab).is_empty()

    log_trial(tab, "6:24")
    ann.send(entering(ann, friday))
    tab.reload()
    expect listed(tab) == ["Monday swim at 1:30"]
    delete_trial(tab, "6:24 on Mar 1, 2027")
    expect listed(tab) == ["Friday swim at 1:36"]
    for logged in ann.send(Server.trials.mine()) { ann.send(Server.trials.delete(logged.id)) }
    expect becomes_true(15s, () => listed(tab).is_empty())
  })
}

// Posts a session for tonight and one for Monday. Ann signs up for both, and then slows to 1:36.
fn ann_tonight_and_monday() -> (TestClient, Text, Text) {
  var details = tuesday()
  details.plan.date = day("2027-03-01")
  (tonight, monday) = (posted(signed_in("admin"), details), posted_on(:monday))
  ann = ann_in([tonight, monday])
  log_pace(ann, 96)
  (ann, tonight, monday)
}

// Cancels tonight's session, or waits until it has started but not ended.
fn close_tonight(id: Str, is_canceled: Bool) {
  if is_canceled { cancels(signed_in("admin"), id) } else { wait(10h + 10m) }
}

test "a session that has started or been canceled isn't listed" {
  is_canceled = each(true, false)
  play(() => {
    (ann, tonight, _) = ann_tonight_and_monday()
    expect ann.send(Server.new_pace.at_another_pace()).size == 2
    close_tonight(tonight, is_canceled)
    expect listed(ann.open_tab("/pace")) == ["Monday swim at 1:30"]
  })
}

// ## The button

// Ann logs a pace of 1:36, opens My pace and presses the button.
fn press_at_96(ann: TestClient) -> BrowserTab {
  log_pace(ann, 96)
  tab = ann.open_tab("/pace")
  tab.click("Use my new pace for all")
  tab
}

test "one press updates every sign-up, makes no new one and mails nobody" {
  play(() => {
    (wednesday, monday, friday) = (posted_on(:wednesday), posted_on(:monday), posted_on(:friday))
    (ann, since) = (ann_in([wednesday, monday]), checkpoint())
    tab = press_at_96(ann)
    expect told(tab)
      == ["Monday swim: Lane 1, doing endurance", "Wednesday swim: Lane 1, doing endurance"]
    for id in [monday, wednesday] {
      expect pace_in(ann, id) == 96
      expect signed_in("admin").send(Server.outdated.entries(id)).is_empty()
    }

    expect listed(tab).is_empty()
      and pace_in(ann, friday) is none
      and mail_after(1m, since).is_empty()
  })
}

test "the lanes regroup around the new pace" {
  play(() => {
    id = posted_on(:monday)
    ann = ann_in([id])
    _ = (signed_up(id, "bo", 92), signed_up(id, "cy", 94), signed_up(id, "di", 98))
    expect sheet_text(ann, id) == "ann bo | cy di; "
    expect told(press_at_96(ann)) == ["Monday swim: Lane 2, doing endurance"]
    expect sheet_text(ann, id) == "bo cy | ann di; "
  })
}

test "someone whom the new pace lets in is mailed" {
  play(() => {
    id = posted_on(:monday)
    ann = ann_in([id])
    _ = (signed_up(id, "bo", 92, workout: :speed), signed_up(id, "cy", 104))
    since = checkpoint()
    expect told(press_at_96(ann)) == ["Monday swim: Lane 2, doing endurance"]
    expect workouts_text(ann, id) == "bo (speed) | ann cy (endurance); "
    expect mail_after(1m, since).openings() == ["cy: You have a place. Your workout is endurance."]
  })
}

test "someone whom the new pace lets move up is mailed" {
  play(() => {
    id = posted_on(:monday)
    ann = ann_in([id])
    _ = (signed_up(id, "bo", 100, workout: :speed), signed_up(id, "cy", 104, second: :speed))
    expect workouts_text(ann, id) == "ann (endurance) | bo cy* (speed); "
    since = checkpoint()
    _ = press_at_96(ann)
    expect workouts_text(ann, id) == "ann cy (endurance) | bo (speed); "
    expect mail_after(1m, since).openings()
      == ["cy: You have your first choice. Your workout is endurance."]
  })
}

test "a swimmer who is waiting gets in where she now fits, and keeps her turn where she doesn't" {
  play(() => {
    (monday, wednesday) = (posted_on(:monday), posted_on(:wednesday))
    (bo, _) = (signed_up(monday, "bo", 104), signed_up(monday, "cy", 120, workout: :speed))
    ed = signed_up(monday, "ed", 75)
    bo.send(entering(bo, wednesday))
    for i, name in ["di", "flo", "gus"] { _ = signed_up(wednesday, name, 98 + 2 * i) }
    ann = ann_in([monday, wednesday])
    ed.send(entering(ed, wednesday))
    expect sheet_text(ann, monday) == "bo | cy; ed ann"

    since = checkpoint()
    expect told(press_at_96(ann))
      == ["Monday swim: Lane 1, doing endurance", "Wednesday swim: Number 1 on the waiting list"]
    expect sheet_text(ann, monday) == "ann bo | cy; ed"
    expect sheet_text(ann, wednesday) == "di flo | gus bo; ann ed" and pace_in(ann, wednesday) == 96
    expect mail_after(1m, since).is_empty()
  })
}

test "a swimmer in her second choice gets her first at the new pace, and keeps both choices" {
  play(() => {
    id = posted_on(:monday)
    _ = (signed_up(id, "bo", 104, workout: :speed), signed_up(id, "cy", 92))
    ann = signed_up(id, "ann", 90, workout: :speed, second: :endurance)
    expect workouts_text(ann, id) == "ann* cy (endurance) | bo (speed); "
    since = checkpoint()
    expect told(press_at_96(ann)) == ["Monday swim: Lane 2, doing speed"]
    expect workouts_text(ann, id) == "cy (endurance) | ann bo (speed); "
    expect ann.send(Server.board.show(id)).my_entry?.other == some(:second(:endurance))
    expect mail_after(1m, since).is_empty()
  })
}

test "a swimmer whose first choice has no room at the new pace gets her second" {
  play(() => {
    id = posted_on(:monday)
    _ = (signed_up(id, "bo", 82, workout: :speed), signed_up(id, "cy", 100))
    ann = signed_up(id, "ann", 90, workout: :speed, second: :endurance)
    expect told(press_at_96(ann)) == ["Monday swim: Lane 2, doing endurance, your second choice"]
    expect workouts_text(ann, id) == "bo (speed) | ann* cy (endurance); "
    expect ann.send(Server.board.show(id)).my_entry?.other == some(:first(:speed))
  })
}

test "deleting the new trial lists the sign-up again, and the button puts it back" {
  play(() => {
    id = posted_on(:monday)
    ann = ann_in([id])
    tab = press_at_96(ann)
    delete_trial(tab, "6:24 on Feb 20, 2027")
    expect listed(tab) == ["Monday swim at 1:36"] and told(tab).is_empty()
    tab.click("Use my new pace for all")
    expect listed(tab).is_empty() and pace_in(ann, id) == 90
    expect told(tab) == ["Monday swim: Lane 1, doing endurance"]
  })
}

test "what a swimmer was told follows the lanes, and leaves out a session that she's left" {
  play(() => {
    (monday, wednesday) = (posted_on(:monday), posted_on(:wednesday))
    ann = ann_in([monday, wednesday])
    tab = press_at_96(ann)
    _ = signed_up(wednesday, "bo", 80)
    ann.send(withdrawing(ann, monday))
    expect becomes_true(15s, () => told(tab) == ["Wednesday swim: Lane 2, doing endurance"])
  })
}

test "a sign-up that was at the latest pace already isn't said to be updated" {
  play(() => {
    (monday, friday) = (posted_on(:monday), posted_on(:friday))
    ann = ann_in([monday])
    log_pace(ann, 96)
    ann.send(entering(ann, friday))
    expect told(press_at_96(ann)) == ["Monday swim: Lane 1, doing endurance"]
  })
}

// ## Sign-ups that are passed over

test "a sign-up that wouldn't fit keeps its place and says why, and the others are updated" {
  play(() => {
    (monday, wednesday, friday) = (posted_on(:monday), posted_on(:wednesday), posted_on(:friday))
    _ = (signed_up(wednesday, "bo", 82), signed_up(wednesday, "cy", 100, workout: :speed))
    ann = ann_in([monday, wednesday, friday])
    tab = press_at_96(ann)
    expect [monday, wednesday, friday].map(id => pace_in(ann, id) else 0) == [96, 90, 96]
    expect sheet_text(ann, wednesday) == "bo ann | cy; "
    expect tab.texts(css(".updated a")) == ["Monday swim", "Friday swim"]
    expect listed(tab) == ["Wednesday swim at 1:30"]
    expect tab.texts(css(".another-pace .warning"))
      == ["No lane had room at 1:36, so you've kept the place that you had."]
    tab.click("Use my new pace for all")
    expect tab.is_visible("No session was updated.") and told(tab).is_empty()

    log_trial(tab, "6:08")
    expect listed(tab).size == 3 and tab.count(css(".another-pace .warning")) == 0
    expect not tab.is_visible("No session was updated.")
    tab.click("Use my new pace for all")
    expect listed(tab).is_empty() and pace_in(ann, wednesday) == 92
  })
}

test "a trial that's 90 days before a session is used for it, and one that's 91 isn't" {
  (swum_on, wednesdays_pace) = each(("2026-12-10", 96), ("2026-12-09", 90))
  play(() => {
    (monday, wednesday) = (posted_on(:monday), posted_on(:wednesday))
    ann = ann_in([monday, wednesday])
    log_pace(ann, 96, swum_on: swum_on)
    tab = ann.open_tab("/pace")
    delete_trial(tab, "6:00 on Feb 20, 2027")
    tab.click("Use my new pace for all")
    expect pace_in(ann, monday) == 96 and pace_in(ann, wednesday) == wednesdays_pace
    is_passed_over = wednesdays_pace == 90
    expect listed(tab).has("Wednesday swim at 1:30") == is_passed_over
    expect tab.is_visible("To update this, log a trial from the 90 days before it.")
      == is_passed_over
  })
}

test "a press passes over a session that has closed since it was listed" {
  is_canceled = each(true, false)
  play(() => {
    (ann, tonight, monday) = ann_tonight_and_monday()
    close_tonight(tonight, is_canceled)
    report =
      ann.send(Server.new_pace.use_for_all(first_sign_ups([tonight, monday, "no such session"])))
    expect report == Report { pace: 96, updated: [monday] } and pace_in(ann, tonight) == 90
  })
}

test "a press that names another swimmer's sign-up changes neither theirs nor the user's" {
  play(() => {
    id = posted_on(:monday)
    (ann, bo) = (ann_in([id]), signed_up(id, "bo", 92))
    for swimmer in [copy ann, copy bo] { log_pace(swimmer, 96) }
    expect bo.send(Server.new_pace.use_for_all(first_sign_ups([id]))) == Report { pace: 96 }
    expect pace_in(ann, id) == 90 and pace_in(bo, id) == 92
  })
}

test "a press is refused if the last trial has gone" {
  play(() => {
    id = posted_on(:monday)
    ann = ann_in([id])
    deletes_latest(ann)
    expect ann.send(Server.new_pace.use_for_all(first_sign_ups([id]))) fails e
      and e.message.contains("no trial")
    expect pace_in(ann, id) == 90
  })
}

// ## Late, lost and repeated presses

test "a press that arrives just after a withdrawal doesn't sign the swimmer up again" {
  play(() => {
    (monday, wednesday) = (posted_on(:monday), posted_on(:wednesday))
    ann = ann_in([monday, wednesday])
    log_pace(ann, 96)
    tab = ann.open_tab("/pace")
    tab.set_network(:late_request(2s))
    tab.click("Use my new pace for all")
    withdraws("ann", monday)
    expect pace_in(ann, wednesday) == 90
    expect becomes_true(15s, () => told(tab) == ["Wednesday swim: Lane 1, doing endurance"])

    expect ann.send(Server.new_pace.use_for_all(first_sign_ups([monday, wednesday])))
      == Report { pace: 96 }
    expect pace_in(ann, monday) is none and pace_in(ann, wednesday) == 96
  })
}

test "a late press uses the pace and choices that it finds, and leaves a later sign-up alone" {
  play(() => {
    (monday, friday) = (posted_on(:monday), posted_on(:friday))
    ann = ann_in([monday])
    log_pace(ann, 96)
    tab = ann.open_tab("/pace")
    tab.set_network(:late_request(2s))
    tab.click("Use my new pace for all")
    for id in [monday, friday] { ann.send(entering(ann, id, workout: :speed)) }
    log_pace(ann, 99)
    expect becomes_true(15s, () => told(tab) == ["Monday swim: Lane 1, doing speed"])
    expect pace_in(ann, monday) == 99 and listed(tab) == ["Friday swim at 1:36"]
  })
}

test "a late press leaves alone a sign-up that's been made afresh, which stays listed" {
  play(() => {
    id = posted_on(:monday)
    ann = ann_in([id])
    log_pace(ann, 96)
    tab = ann.open_tab("/pace")
    tab.set_network(:late_request(2s))
    tab.click("Use my new pace for all")
    withdraws("ann", id)
    ann.send(entering(ann, id))
    log_pace(ann, 99)
    expect becomes_true(15s, () => tab.is_visible("No session was updated."))
    expect listed(tab) == ["Monday swim at 1:36"]
  })
}

test "the swimmer is told what was updated, whatever the network does" {
  play(() => {
    ann = ann_in([posted_on(:monday)])
    log_pace(ann, 96)
    tab = ann.open_tab("/pace")
    tab.set_network(each(:lost_request(1), :lost_reply(1), :repeat(5s)))
    tab.click("Use my new pace for all")
    wait(45s)
    expect told(tab) == ["Monday swim: Lane 1, doing endurance"] and listed(tab).is_empty()
  })
}

test "a press updates all of its sessions or none, even through a crash" {
  set_time_limit(2m)
  play(() => {
    ids = [posted_on(:monday), posted_on(:wednesday)]
    ann = ann_in(ids)
    log_pace(ann, 96)
    press = Server.new_pace.use_for_all(first_sign_ups(ids))
    reply = simulate(() => ann.post_call(press))
    paces = ids.map(id => pace_in(ann, id) else 0)
    expect paces == [96, 96] or (paces == [90, 90] and reply.end != :status(200))
  })
}
