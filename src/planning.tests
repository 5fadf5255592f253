import test_tabs { BrowserTab, css, open_blank_tab, role }
import server/scenarios { checkpoint, move_clock, wait }
import ../share/swimming { Workout }
import ./board
import ./less_room
import ./main { play }
import ./planning
import ./schedule
import ./helpers/club { joined, sign_in_by_form, signed_in }
import ./helpers/mailbag { mail_after, mail_so_far }
import ./helpers/sessions {
  canceling, changes_pool, clock, day, posted, replans, three_workouts, tuesday,
}
import ./helpers/sheets {
  di_in_second, entering, full_session, sheet_text, sign_up_of, signed_up, withdrawing, withdraws,
  workouts_text,
}

test "only a coach can post a session" with scenarios {
  play(() => {
    _ = posted(signed_in("admin"), tuesday())
    expect posted(joined("ann"), tuesday()) fails e and e.kind is :forbidden
  })
}

test "a session has to start in the coming year, by the pool's clock" with scenarios {
  play(() => {
    coach = signed_in("admin")
    mistakes: [(Str, Str, Str, Str)] = [
      ("Europe/Berlin", "2027-03-01", "09:30", "already passed"),
      ("Europe/London", "2028-03-02", "09:30", "a year ahead"),
      ("Europe/London", "9999-12-31", "09:30", "a year ahead"),
      ("Europe/London", "2027-03-28", "01:30", "clocks go forward"),
      ("Atlantis", "2027-03-02", "09:30", "time zone"),
    ]

    for (time_zone, date, start, reason) in mistakes {
      details = Details {
        ..tuesday(),
        zone: Text(time_zone),
        plan: Plan { ..tuesday().plan, date: day(date), start: clock(start) },
      }

      expect coach.send(Server.planning.post(details, 2)) fails e and e.message.contains(reason)
    }
  })
}

test "a coach posts a session by the form, and the next starts from it" with scenarios, test_tabs {
  play(() => {
    tab = signed_in("admin").open_tab("/")
    tab.click("Post a session")
    tab.type("Title", "Dawn patrol")
    tab.type("Lanes", "11")
    tab.click("Remove technique")
    tab.click("Add speed")
    tab.type("Speed set", "16 × 50")
    tab.click("Post")
    expect tab.is_visible("Choose from 1 to 10 lanes.")
    tab.type("Lanes", "3")
    tab.type("Date", "2027-02-04")
    tab.click("Post")
    expect tab.texts(css(".field-error")) == ["That time has already passed."]
    tab.type("Date", "2027-03-04")
    tab.click("Post")
    expect tab.is_visible("Thursday, March 4, 2027 · 7:00 PM – 8:00 PM · Main pool")
    expect tab.is_visible("0 swimming") and tab.is_visible("16 × 50")
    expect tab.texts(css(".main-sets .workout")) == ["Endurance", "Speed"]

    tab.visit("/post")
    expect tab.value("Title") == "Dawn patrol" and tab.value("Date") == "2027-03-11"
    tab.type("Repeat", "Weekly, for 2 weeks")
    tab.click("Post")
    expect tab.texts(css("time")) == ["Thu 4 Mar", "Thu 11 Mar", "Thu 18 Mar"]
  })
}

test "each workout has the set that was typed for it" with scenarios, test_tabs {
  play(() => {
    tab = signed_in("admin").open_tab("/post")
    tab.type("Endurance set", "3 × 800")
    tab.type("Technique set", "Catch-up drills")
    tab.click("Post")
    expect tab.texts(css(".main-sets .workout")) == ["Endurance", "Technique"]
    expect tab.texts(css(".main-sets p")) == ["3 × 800", "Catch-up drills"]
  })
}

test "whichever workout is removed, each of the others keeps its own set"
    with scenarios, test_tabs {
  removed = Workout.all[each(0..4)]
  play(() => {
    coach = signed_in("admin")
    var details = tuesday()
    details.plan.offers =
      Workout.all.map(workout => Offer { workout, main_set: "Old {workout.name}" })
    id = posted(coach, details)
    tab = coach.open_tab("/sessions/{id}/edit")
    tab.click("Remove {removed.name}")
    kept = Workout.all.filter(workout => workout != removed)
    for workout in kept {
      expect tab.value("{workout.label} set") == "Old {workout.name}"
      tab.type("{workout.label} set", "New {workout.name}")
    }

    tab.click("Save")
    expect tab.texts(css(".main-sets .workout")) == kept.map(workout => Text(workout.label))
    expect tab.texts(css(".main-sets p")) == kept.map(workout => "New {workout.name}")
  })
}

test "a weekly session keeps its time of day when the clocks change" with scenarios {
  play(() => {
    coach = signed_in("admin")
    _ = coach.send(Server.planning.post(tuesday(), 5))
    starts = coach.send(Server.schedule.upcoming())
      .map(it => coach.send(Server.board.show(it.id)).slot.starts)
    expect starts.map(moment => time.time_of_day(moment).hour) == [19, 19, 19, 19, 18]
  })
}

test "an edit that names nobody can't give up a lane until those who need it are off"
    with scenarios, test_tabs {
  play(() => {
    coach = signed_in("admin")
    id = posted(coach, tuesday())
    _ = (signed_up(id, "ann", 100), signed_up(id, "bo", 130))
    (editor, tab) = (coach.open_tab("/sessions/{id}/edit"), coach.open_tab("/sessions/{id}"))
    editor.type("Lanes", "1")
    editor.click("Save")
    expect editor.screen().contains("wouldn't all fit") and sheet_text(coach, id) == "ann | bo; "

    tab.click("Manage")
    tab.click("Take someone off")
    tab.type("Swimmer", "bo (lane 2, bo@example.com)")
    tab.click("Take off")
    editor.click("Save")
    expect editor.is_visible("1 swimming") and sheet_text(coach, id) == "ann; "

    tab.click("Manage")
    tab.click("Cancel the session")
    tab.click("Yes, cancel it")
    expect tab.is_visible("This session has been canceled.")
    expect coach.send(entering(coach, id)) fails e and e.message.contains("canceled")
  })
}

test "an edit keeps chosen workouts, and stops a sign-up for the old time" with scenarios {
  play(() => {
    coach = signed_in("admin")
    id = posted(coach, tuesday())
    ann = signed_up(id, "ann", 100)
    stale = entering(ann, id)
    var edited = tuesday()
    edited.plan.start = clock("06:00")
    moving = Server.planning.update(id, Edit.of(tuesday(), edited))
    expect ann.send(moving) fails e and e.kind is :forbidden
    moved = coach.send(moving)
    expect ann.send(stale) fails e and e.message.contains("has moved")
    edited.plan.offers = [Offer { workout: :speed }]
    expect coach.send(Server.planning.update(id, Edit.of(moved, edited))) fails e
      and e.message.contains("has to stay")
  })
}

// Bo gets his first choice, Cy his second, and Di waits.
test "a workout that's anyone's first or second choice can't be removed" with scenarios {
  (name, pace, first, second): (Str, Int, Workout, Workout) = each(
    ("bo", 102, :endurance, :technique),
    ("cy", 102, :technique, :endurance),
    ("di", 130, :speed, :technique),
  )

  play(() => {
    coach = signed_in("admin")
    id = posted(coach, three_workouts())
    _ = (signed_up(id, "ann", 100), signed_up(id, "ed", 100, workout: :speed))
    swimmer = signed_up(id, name, pace, workout: first, second: second)
    removing = Server.planning.update(id, Edit.of(three_workouts(), tuesday()))
    expect coach.send(removing) fails e and e.message.contains("technique, so it has to stay")
    swimmer.send(withdrawing(swimmer, id))
    expect coach.send(removing) == tuesday()
  })
}

// Signs the admin in on a device that's in this zone.
fn tab_in(time_zone: Str, address: Str) -> BrowserTab {
  tab = open_blank_tab(browser: time_zone)
  tab.set_time_zone(time_zone)
  tab.visit(address)
  sign_in_by_form(tab, "admin", "a-password")
  tab
}

test "the form saves each limit as it was typed, and the time by the device's clock"
    with scenarios, test_tabs {
  play(() => {
    coach = signed_in("admin")
    tab = tab_in("Asia/Tokyo", "/post")
    tab.type("Lanes", "3")
    tab.type("Swimmers per lane", "6")
    tab.type("Widest pace gap", "8")
    tab.type("Minutes", "45")
    tab.click("Remove technique")
    expect tab.is_disabled("Remove endurance")
    tab.type("Repeat", "Weekly, for 12 weeks")
    tab.click("Post")
    listed = coach.send(Server.schedule.upcoming())
    expect listed.size == 12 and listed[0].plan.minutes == 45
    expect listed.all(it => it.limits == Limits { lanes: 3, per_lane: 6, gap: 8 })
    id = listed[0].id
    expect "{coach.send(Server.board.show(id)).slot.starts}".starts_with("2027-03-02T10:00:00")

    tab.visit("/sessions/{id}/edit")
    tab.type("Start", "18:30")
    tab.click("Save")
    expect "{coach.send(Server.board.show(id)).slot.starts}".starts_with("2027-03-02T09:30:00")
  })
}

test "a session isn't canceled if it has moved since the coach saw it" with scenarios {
  play(() => {
    coach = signed_in("admin")
    id = posted(coach, tuesday())
    stale = canceling(coach, id)
    changes_pool(coach, id)
    expect coach.send(stale) fails e and e.message.contains("changed")
    expect coach.send(Server.board.show(id)).stage is :open
  })
}

test "after a long break, the next session is suggested for tomorrow" with scenarios {
  play(() => {
    _ = posted(signed_in("admin"), tuesday())
    move_clock(24h * 20)
    expect signed_in("admin").send(Server.planning.suggestion()).plan.date == day("2027-03-22")
  })
}

// ## Time zones

fn id_of_screen(tab: BrowserTab) -> Text { tab.address().strip_prefix("/sessions/") else never }

fn starts_of(id: Str) -> Text {
  "{signed_in("admin").send(Server.board.show(id)).slot.starts}"
}

fn heading(tab: BrowserTab) -> Text { tab.texts(css("main > header p")).join("") }

test "a session that's posted from abroad is in the zone of the last one"
    with scenarios, test_tabs {
  set_time_limit(1m)
  play(() => {
    _ = posted(signed_in("admin"), tuesday())
    tab = tab_in("Australia/Sydney", "/post")
    tab.type("Date", "2027-03-02")
    tab.click("Post")
    id = id_of_screen(tab)
    expect starts_of(id).starts_with("2027-03-02T19:00:00")
    expect heading(tab)
      == "Tuesday, March 2, 2027 · 7:00 PM – 8:00 PM (Europe/London time) · Harbor Baths"
    expect heading(tab_in("Europe/London", "/sessions/{id}"))
      == "Tuesday, March 2, 2027 · 7:00 PM – 8:00 PM · Harbor Baths"
    tab.visit("/post")
    expect tab.value("Time zone") == "Europe/London"
  })
}

test "the first session is in the device's zone, and changing that moves it"
    with scenarios, test_tabs {
  set_time_limit(1m)
  play(() => {
    tab = tab_in("Australia/Sydney", "/post")
    expect tab.value("Time zone") == "Australia/Sydney"
    tab.click("Post")
    id = id_of_screen(tab)
    expect starts_of(id).starts_with("2027-03-02T08:00:00")
    (ann, since) = (signed_up(id, "ann", 90), checkpoint())
    stale = entering(ann, id, workout: :technique)

    tab.visit("/sessions/{id}/edit")
    expect tab.value("Time zone") == "Australia/Sydney"
    tab.type("Time zone", "Atlantis")
    tab.click("Save")
    expect tab.texts(css(".field-error")) == ["Choose one of the options."]
    tab.type("Time zone", "Europe/London")
    tab.click("Save")
    expect starts_of(id).starts_with("2027-03-02T19:00:00") and sheet_text(ann, id) == "ann; "
    expect mail_after(30s, since)
      .to("ann")
      .last_body()
      .contains("2027-03-02 at 19:00 (Europe/London time)")
    expect mail_so_far(since).to("ann").subjects() == ["Your session has moved"]
    expect ann.send(stale) fails e and e.message.contains("has moved")
  })
}

test "a change of zone has the checks of any move" with scenarios {
  (time_zone, reason): (Text?, Str) = each(
    (some("Asia/Tokyo"), "already passed"),
    (some("Atlantis"), "time zone"),
    (none, "time zone"),
  )

  play(() => {
    coach = signed_in("admin")
    id = posted(coach, tuesday())
    wait(26h)
    moving =
      Server.planning.update(id, Edit.of(tuesday(), Details { ..tuesday(), zone: time_zone }))
    expect coach.send(moving) fails e and e.message.contains(reason)
    expect coach.send(Server.planning.details_of(id)) == tuesday()
  })
}

test "no week is posted if the clocks skip one's start, and a time that comes twice is the first"
    with scenarios, test_tabs {
  set_time_limit(1m)
  play(() => {
    tab = tab_in("Europe/London", "/post")
    tab.type("Date", "2027-03-21")
    tab.type("Start", "01:30")
    tab.type("Repeat", "Weekly, for 2 weeks")
    tab.click("Post")
    expect tab.texts(css(".field-error"))
      == ["The clocks go forward then, so that time doesn't exist."]
    expect signed_in("admin").send(Server.schedule.upcoming()).is_empty()

    tab.type("Date", "2027-10-31")
    tab.type("Repeat", "Just once")
    tab.click("Post")
    expect starts_of(id_of_screen(tab)).starts_with("2027-10-31T00:30:00")
  })
}

test "a new session starts with the zone that the last one posted has now"
    with scenarios, test_tabs {
  set_time_limit(1m)
  play(() => {
    coach = signed_in("admin")
    (first, second) = (posted(coach, tuesday()), posted(coach, tuesday()))
    replans(coach, first, Details { ..tuesday(), zone: "Europe/Paris" })
    tab = coach.open_tab("/post")
    expect tab.value("Time zone") == "Europe/London"
    replans(coach, second, Details { ..tuesday(), zone: "America/New_York" })
    tab.reload()
    expect tab.value("Time zone") == "America/New_York"
  })
}

// These are the minutes by which each clock is ahead of UTC, on March 3 and on May 1.
table Place | zone_name: Str     | in_march: Int | in_may: Int {
  london    | "Europe/London"    | 0             | 60
  lisbon    | "Europe/Lisbon"    | 0             | 60
  abidjan   | "Africa/Abidjan"   | 0             | 0
  sydney    | "Australia/Sydney" | 660           | 600
  new_york  | "America/New_York" | -300          | -240
  st_johns  | "America/St_Johns" | -210          | -150
}

fn Place.offset(self, is_may: Bool) -> Duration {
  1m * if is_may { @in_may } else { @in_march }
}

fn pick_zone(tab: BrowserTab, place: Place) {
  tab.type("Time zone", place.name.replace("_", " "))
  tab.click(role(:option, name: place.zone_name))
}

test "wherever it's posted, edited and seen, a session starts when its form and its screen say" (
  last: Place?,
  device: Place,
  typed: Place?,
  corrected: Place,
  is_may: Bool,
) with scenarios, test_tabs {
  play(() => {
    if last is some(place) {
      _ = posted(signed_in("admin"), Details { ..tuesday(), zone: Text(place.zone_name) })
    }

    (tab, date) =
      (tab_in(device.zone_name, "/post"), if is_may { "2027-05-01" } else { "2027-03-03" })
    expect tab.value("Time zone") == (last else device).zone_name
    tab.type("Date", date)
    if typed is some(place) { pick_zone(tab, place) }
    tab.click("Post")
    (id, chosen) = (id_of_screen(tab), typed else last else device)
    seven_pm = time.parse("{date}T19:00:00Z") else never
    expect starts_of(id) == "{seven_pm - chosen.offset(is_may)}"

    (_, since) = (signed_up(id, "ann", 90), checkpoint())
    tab.visit("/sessions/{id}/edit")
    expect tab.value("Time zone") == chosen.zone_name
    pick_zone(tab, corrected)
    tab.click("Save")
    expect starts_of(id) == "{seven_pm - corrected.offset(is_may)}"
    sent = mail_after(30s, since).to("ann")
    is_move = corrected.offset(is_may) != chosen.offset(is_may)
    expect if is_move { sent.last_body().contains(corrected.zone_name) } else { sent.is_empty() }

    expect heading(tab).contains("7:00 PM – 8:00 PM")
    expect heading(tab).contains(corrected.zone_name)
      == (device.offset(is_may) != corrected.offset(is_may))
  })
}

// ## Giving up a lane

test "a lane is given up in one step, and those who wait keep their turns" with scenarios {
  play(() => {
    coach = signed_in("admin")
    (id, since) = (full_session(coach), checkpoint())
    var moved = tuesday(lanes: 1)
    moved.plan.pool = "The lido"
    expect replans(coach, id, moved, naming: ["cy"]) fails e
      and e.message.contains("wouldn't all fit")
    expect sheet_text(coach, id) == "ann bo | cy di; ed flo" and mail_after(30s, since).is_empty()
    expect coach.send(Server.planning.details_of(id)) == tuesday()

    replans(coach, id, tuesday(lanes: 1), naming: ["cy", "di"])
    expect sheet_text(coach, id) == "ann bo; ed flo"
    expect mail_after(30s, since).openings()
      == ["cy: A coach has taken you off the sheet.", "di: A coach has taken you off the sheet."]
  })
}

test "a place that's left over goes to the longest-waiting, under the new limits" with scenarios {
  play(() => {
    coach = signed_in("admin")
    (id, since) = (full_session(coach), checkpoint())
    replans(coach, id, tuesday(lanes: 1), naming: ["ann", "bo", "di"])
    expect sheet_text(coach, id) == "cy ed; flo"
    expect mail_after(30s, since).openings() == [
      "ann: A coach has taken you off the sheet.",
      "bo: A coach has taken you off the sheet.",
      "di: A coach has taken you off the sheet.",
      "ed: You have a place. Your workout is endurance.",
    ]
  })
}

test "someone who has got in since the coach chose isn't taken off unless they're named"
    with scenarios {
  play(() => {
    coach = signed_in("admin")
    id = full_session(coach)
    withdraws("di", id)
    expect replans(coach, id, tuesday(lanes: 1), naming: ["cy", "di"]) fails e
      and e.message.contains("wouldn't all fit")
    expect sheet_text(coach, id) == "ann bo | cy ed; flo"
    replans(coach, id, tuesday(lanes: 1), naming: ["cy", "ed"])
    expect sheet_text(coach, id) == "ann bo; flo"
  })
}

test "someone who is named but has no place is passed over, even if they're waiting"
    with scenarios {
  play(() => {
    coach = signed_in("admin")
    (id, di) = (full_session(coach), signed_in("di"))
    di.send(withdrawing(di, id))
    di.send(entering(di, id))
    wait(30s)
    since = checkpoint()
    replans(coach, id, tuesday(lanes: 1), naming: ["cy", "di", "ed", "cy", "admin"])
    expect sheet_text(coach, id) == "ann bo; flo di"
    expect mail_after(30s, since).openings()
      == ["cy: A coach has taken you off the sheet.", "ed: A coach has taken you off the sheet."]
  })
}

test "an edit that tightens no limit can't take anyone off" with scenarios {
  details = each(tuesday(), tuesday(lanes: 3), tuesday(gap: 11))
  play(() => {
    coach = signed_in("admin")
    id = full_session(coach)
    expect replans(coach, id, details, naming: ["cy", "di"]) fails e
      and e.message.contains("any tighter")
    expect sheet_text(coach, id) == "ann bo | cy di; ed flo"
  })
}

test "those who are named come off even if everyone would fit by then" with scenarios {
  play(() => {
    coach = signed_in("admin")
    id = posted(coach, tuesday())
    (_, _, cy) = (signed_up(id, "ann", 90), signed_up(id, "bo", 92), signed_up(id, "cy", 110))
    cy.send(withdrawing(cy, id))
    replans(coach, id, tuesday(lanes: 1), naming: ["bo"])
    expect sheet_text(coach, id) == "ann; "
  })
}

test "an edit may move someone up, and never moves them down again" with scenarios {
  play(() => {
    coach = signed_in("admin")
    id = di_in_second(coach)
    _ = signed_up(id, "ed", 98, second: :speed)
    replans(coach, id, three_workouts(per_lane: 3))
    expect workouts_text(coach, id) == "ann bo di (speed) | cy ed (endurance); "
    expect coach.send(Server.less_room.rest_fit(id, three_workouts().limits, [
      sign_up_of(coach, id, "ed"),
    ])) == false
    expect replans(coach, id, three_workouts(), naming: ["ed"]) fails e
      and e.message.contains("wouldn't all fit")
    expect workouts_text(coach, id) == "ann bo di (speed) | cy ed (endurance); "
    replans(coach, id, three_workouts(), naming: ["ann", "ed"])
    expect workouts_text(coach, id) == "bo di (speed) | cy (endurance); "
  })
}
