// These scenes use a session's screen.
import test_tabs { css }
import server/scenarios { TestClient, becomes_true, checkpoint, wait }
import ./board
import ./main { play }
import ./more_room
import ./session { Offer }
import ./helpers/club { deletes_latest, invited, log_pace, signed_in, swimmer_at }
import ./helpers/mailbag { mail_after }
import ./helpers/sessions { day, posted, replans, three_workouts, tuesday }
import ./helpers/sheets { di_in_second, entering, sheet_text, signed_up, withdraws, workouts_text }

with scenarios

test "a swimmer logs a first trial and signs up, and the lanes regroup around them" with test_tabs {
  play(() => {
    id = posted(signed_in("admin"), tuesday(per_lane: 3))
    _ = signed_up(id, "ann", 105)
    tab = invited("di").0.open_tab("/sessions/{id}")
    expect tab.count(css(".free-lane")) == 1
    _ = (signed_up(id, "bo", 100), signed_up(id, "cy", 90))
    expect becomes_true(15s, () => tab.texts(css(".lane-facts strong")) == ["1:30", "1:40–1:45"])

    tab.type("400 m time", "7:40")
    tab.click("Log trial")
    expect tab.texts(css(".choice")) == ["Endurance Lane 2", "Speed Waiting list"]
    tab.click("Sign up")
    expect tab.is_visible("You're in lane 2") and tab.is_visible("4 swimming")
    expect tab.is_visible("Up to 3 to a lane, within 10 s per 100 m of each other.")
    expect tab.texts(css(".lane-number")) == ["Lane 1", "Lane 2"]
    expect tab.texts(css(".lane-facts strong")) == ["1:30–1:40", "1:45–1:55"]
    expect tab.texts(css(".lane-facts small")) == ["2 of 3", "2 of 3"]
    expect tab.texts(css(".swimmer")) == ["cy 1:30", "bo 1:40", "ann 1:45", "di 1:55 · you"]
    expect tab.texts(css(".marked b")) == ["di"] and tab.is_visible("3 × 800")
  })
}

test "the waiting list is in turn, and says what keeps each person out" with test_tabs {
  play(() => {
    id = posted(signed_in("admin"), tuesday(lanes: 1))
    (ann, _) = (signed_up(id, "ann", 100), signed_up(id, "bo", 102))
    _ = (signed_up(id, "zoe", 130), signed_up(id, "cy", 100, workout: :speed))
    tab = signed_up(id, "di", 104).open_tab("/sessions/{id}")
    expect tab.is_visible("You're number 3 on the waiting list") and tab.is_visible("3 waiting")
    expect tab.texts(css(".waiting .name")) == ["zoe", "cy", "di"]
    expect tab.texts(css(".waiting .number")) == ["2:10", "1:40", "1:44"]
    expect tab.texts(css(".waiting small")) == [
      "Nobody swimming endurance is within 10 s",
      "No lane can be freed for speed",
      "No regrouping makes room at this pace",
    ]

    leaver = ann.open_tab("/sessions/{id}")
    leaver.click("Withdraw")
    leaver.click("Yes, withdraw")
    expect becomes_true(15s, () => tab.is_visible("You're in lane 1"))
    expect tab.texts(css(".turn")) == ["1", "2"]
  })
}

test "a swimmer changes their pace and workout, where there's room" with test_tabs {
  play(() => {
    id = posted(signed_in("admin"), tuesday())
    (ann, bo, _) = (signed_up(id, "ann", 120), signed_up(id, "bo", 100), signed_up(id, "cy", 101))
    log_pace(ann, 80)
    tab = ann.open_tab("/sessions/{id}")
    tab.click("Use my new pace")
    tab.click("Speed Lane 1")
    tab.click("Switch to speed")
    expect tab.texts(css(".lane .workout")) == ["Speed", "Endurance"]

    tab.click("Endurance Lane 1")
    tab.click("Switch to endurance")
    other = bo.open_tab("/sessions/{id}")
    other.click("Speed No room")
    expect other.is_disabled("Switch to speed")
  })
}

test "someone whose sign-up is overtaken is shown that they're waiting" with test_tabs {
  play(() => {
    id = posted(signed_in("admin"), tuesday(lanes: 1))
    (tab, bo) = (swimmer_at("ann", 80).open_tab("/sessions/{id}"), swimmer_at("bo", 130))
    tab.set_network(:late_request(2s))
    tab.click("Sign up")
    bo.send(entering(bo, id))
    expect becomes_true(15s, () => tab.is_visible("You're number 1 on the waiting list"))
    expect sheet_text(bo, id) == "bo; ann"
  })
}

test "a sign-up is made once, whatever the network does" with test_tabs {
  play(() => {
    (id, ann) = (posted(signed_in("admin"), tuesday()), swimmer_at("ann", 100))
    tab = ann.open_tab("/sessions/{id}")
    tab.set_network(each(:lost_request(1), :lost_reply(1), :repeat(5s)))
    tab.click("Sign up")
    wait(45s)
    expect sheet_text(ann, id) == "ann; " and tab.is_visible("You're in lane 1")
  })
}

// No two of these figures are alike, so that one can't stand in for another.
test "a pool of three lanes shows each lane's range, and who is waiting for what" with test_tabs {
  play(() => {
    var details = tuesday(lanes: 3, per_lane: 4, gap: 7)
    details.plan.minutes = 75
    id = posted(signed_in("admin"), details)
    for (name, pace) in [("ann", 100), ("bo", 103), ("cy", 107), ("di", 130)] {
      _ = signed_up(id, name, pace)
    }

    _ = (signed_up(id, "ed", 80, workout: :speed), signed_up(id, "flo", 150))
    tab = signed_up(id, "gus", 95, workout: :speed).open_tab("/sessions/{id}")
    expect tab.is_visible("Tuesday, March 2, 2027 · 7:00 PM – 8:15 PM · Harbor Baths")
    expect tab.is_visible("5 swimming")
    expect tab.texts(css(".lane-facts strong")) == ["1:20", "1:40–1:47", "2:10"]
    expect tab.texts(css(".lane-facts small")) == ["1 of 4", "3 of 4", "1 of 4"]
    expect tab.texts(css(".waiting .workout")) == ["Endurance", "Speed"]
    expect tab.texts(css(".waiting small"))
      == ["Nobody swimming endurance is within 7 s", "Nobody swimming speed is within 7 s"]
    expect tab.texts(css(".turn.mine")) == ["2"] and tab.is_visible("2 waiting")
    expect tab.texts(css(".choice")) == ["Endurance Waiting list", "Speed Waiting list"]
    expect tab.texts(css(".main-sets p")) == ["3 × 800", "The coach will give the set on the day."]
    expect signed_in("di").open_tab("/sessions/{id}").is_visible("You're in lane 3")
  })
}

test "a swimmer joins the waiting list, and only leaves it if they confirm that" with test_tabs {
  play(() => {
    id = posted(signed_in("admin"), tuesday(lanes: 1))
    ann = signed_up(id, "ann", 100)
    tab = swimmer_at("bo", 130).open_tab("/sessions/{id}")
    expect tab.is_visible("Your pace is 2:10 per 100 m.") and not tab.is_visible("Withdraw")
    tab.click("Join the waiting list")
    tab.click("Withdraw")
    tab.click("Stay")
    expect sheet_text(ann, id) == "ann; bo"
    tab.click("Withdraw")
    tab.click("Yes, withdraw")
    expect sheet_text(ann, id) == "ann; "
  })
}

test "taking up a slower pace keeps the workout that was chosen" with test_tabs {
  play(() => {
    id = posted(signed_in("admin"), tuesday())
    ann = signed_up(id, "ann", 100, workout: :speed)
    tab = ann.open_tab("/sessions/{id}")
    expect tab.is_checked("Speed Lane 1") and tab.texts(css(".my-place button")) == ["Withdraw"]
    log_pace(ann, 104)
    tab.reload()
    expect tab.texts(css(".swimmer")) == ["ann 1:40 · you"]
    tab.click("Use my new pace")
    expect tab.texts(css(".swimmer")) == ["ann 1:44 · you"]
    expect tab.texts(css(".lane .workout")) == ["Speed"]
  })
}

test "a trial that will be 91 days old on the day isn't offered" with test_tabs {
  play(() => {
    (id, (ann, _)) = (posted(signed_in("admin"), tuesday()), invited("ann"))
    log_pace(ann, 100, swum_on: "2026-12-01")
    tab = ann.open_tab("/sessions/{id}")
    expect tab.is_visible("Log trial") and not tab.is_visible("Sign up")
    log_pace(ann, 100, swum_on: "2026-12-02")
    tab.reload()
    expect tab.is_visible("Sign up") and not tab.is_visible("Log trial")
  })
}

test "someone who has deleted their trial can still withdraw" with test_tabs {
  play(() => {
    id = posted(signed_in("admin"), tuesday())
    ann = signed_up(id, "ann", 100)
    deletes_latest(ann)
    tab = ann.open_tab("/sessions/{id}")
    tab.click("Withdraw")
    tab.click("Yes, withdraw")
    expect sheet_text(ann, id) == "; "
  })
}

test "only a coach has a coach's controls, and a canceled session has none at all" with test_tabs {
  play(() => {
    coach = signed_in("admin")
    id = posted(coach, tuesday(lanes: 1))
    (ann, _) = (signed_up(id, "ann", 100), signed_up(id, "bo", 130))
    (office, tab) = (coach.open_tab("/sessions/{id}"), ann.open_tab("/sessions/{id}"))
    for control in ["Manage", "See the lanes", "People"] {
      expect office.is_visible(control) and not tab.is_visible(control)
    }

    office.click("Manage")
    office.click("Cancel the session")
    office.click("Keep it")
    expect ann.send(Server.board.show(id)).stage is :open
    office.click("Manage")
    office.click("Cancel the session")
    office.click("Yes, cancel it")
    expect not office.is_visible("Manage") and not office.is_visible("See the lanes")
    expect coach.send(Server.more_room.preview(id)) is none
    expect becomes_true(15s, () => tab.is_visible("This session has been canceled."))
    expect not tab.is_visible("Withdraw") and tab.count(css(".choice")) == 0
    tab.visit("/")
    expect tab.texts(css(".standing")) == ["Canceled"]
  })
}

test "a coach can take off someone who is waiting" with test_tabs {
  play(() => {
    coach = signed_in("admin")
    id = posted(coach, tuesday(lanes: 1))
    _ = (signed_up(id, "ann", 100), signed_up(id, "bo", 130))
    tab = coach.open_tab("/sessions/{id}")
    tab.click("Manage")
    tab.click("Take someone off")
    tab.type("Swimmer", "bo (waiting, bo@example.com)")
    tab.click("Take off")
    expect sheet_text(coach, id) == "ann; " and not tab.is_visible("With one more lane")
  })
}

test "a coach who takes someone off can tell two swimmers of one name apart" with test_tabs {
  play(() => {
    coach = signed_in("admin")
    id = posted(coach, tuesday(lanes: 1))
    _ = signed_up(id, "ann", 100)
    for (name, pace) in [("sam1", 100), ("sam2", 130)] {
      (sam, _) = invited(name, shown_as: "Sam Lee")
      log_pace(sam, pace)
      sam.send(entering(sam, id))
    }

    tab = coach.open_tab("/sessions/{id}")
    tab.click("Manage")
    tab.click("Take someone off")
    expect tab.texts(css("option")) == [
      "Choose someone",
      "Sam Lee (lane 1, sam1@example.com)",
      "Sam Lee (waiting, sam2@example.com)",
      "ann (lane 1, ann@example.com)",
    ]
  })
}

// A browser draws the first two alike. The paces put people in one lane, in two, and in the queue.
test "whatever people are called, a coach can pick out each one, and takes off only them"
    with test_tabs {
  names = ["Sam Lee", each("Sam Lee", "Sam  Lee ", "Jo"), "Sam Lee"]
  paces = [100, each(100, 130), each(100, 160)]
  play(() => {
    coach = signed_in("admin")
    id = posted(coach, tuesday())
    var swimmers = List<TestClient>()
    for i, name in names {
      (swimmer, _) = invited("s{i}", shown_as: name)
      log_pace(swimmer, paces[i])
      swimmer.send(entering(swimmer, id))
      swimmers.push(swimmer)
    }

    tab = coach.open_tab("/sessions/{id}")
    tab.click("Manage")
    tab.click("Take someone off")
    target = each(0..3)
    labels = tab.texts(css("option")).filter(label => label.contains("s{target}@example.com"))
    expect labels.size == 1
    standing = swimmers[target].send(Server.board.show(id)).standing
    expect labels[0].contains(if standing is :in_lane(lane) { "lane {lane}" } else { "waiting" })

    tab.type("Swimmer", labels[0])
    tab.click("Take off")
    for i, swimmer in swimmers {
      expect (swimmer.send(Server.board.show(id)).standing is :absent) == (i == target)
    }
  })
}

test "a session that no trial could count for yet says when one will" with test_tabs {
  play(() => {
    var details = tuesday()
    details.plan.date = day("2027-07-01")
    id = posted(signed_in("admin"), details)
    tab = swimmer_at("ann", 100).open_tab("/sessions/{id}")
    expect not tab.is_visible("Log trial")
    expect tab.screen().contains("You can choose a workout from Apr 2, 2027")
  })
}

test "however far off a session is, it asks for a trial just when today's would count"
    with test_tabs {
  days_ahead = each(0, 1, 89, 90, 91, 92, 365)
  play(() => {
    var details = tuesday()
    details.plan.date = day("2027-03-01").plus_days(days_ahead) else never
    (id, (ann, _)) = (posted(signed_in("admin"), details), invited("ann"))
    tab = ann.open_tab("/sessions/{id}")
    was_asked = tab.is_visible("Log trial")
    log_pace(ann, 100, swum_on: "2027-03-01")
    tab.reload()
    expect was_asked == tab.is_visible("Sign up")
  })
}

// ## Second choices

test "the lanes mark who is in their second choice, and each panel says which workout it is"
    with test_tabs {
  play(() => {
    id = di_in_second(signed_in("admin"))
    (ann, di) =
      (signed_in("ann").open_tab("/sessions/{id}"), signed_in("di").open_tab("/sessions/{id}"))
    expect ann.texts(css(".swimmer"))
      == ["ann 1:30 · you", "bo 1:32", "cy 1:34", "di 1:36 Wants speed"]
    expect ann.texts(css(".my-workout")) == ["You're doing speed."]
    expect di.texts(css(".my-workout")) == [
      "You're doing endurance, your second choice. You may still move up to speed, and we'll email you if you do.",
    ]

    withdraws("ann", id)
    expect becomes_true(15s, () => di.is_visible("3 swimming"))
    expect di.texts(css(".swimmer")) == ["bo 1:32", "di 1:36 · you", "cy 1:34"]
    expect di.texts(css(".my-workout"))
      == ["You're doing speed, your first choice, and won't be moved from it."]
  })
}

test "the waiting list shows both choices, with a reason for each" with test_tabs {
  play(() => {
    id = di_in_second(signed_in("admin"))
    _ = signed_up(id, "ed", 98, workout: :technique, second: :endurance)
    _ = signed_up(id, "flo", 104, workout: :speed, second: :technique)
    tab = signed_up(id, "gus", 99).open_tab("/sessions/{id}")
    expect tab.texts(css(".waiting .wanted"))
      == ["Technique else Endurance", "Speed else Technique", "Endurance"]
    expect tab.texts(css(".waiting small")) == [
      "No lane can be freed for technique. No regrouping makes room for endurance at this pace",
      "Nobody swimming speed is within 10 s. No lane can be freed for technique",
      "No regrouping makes room at this pace",
    ]

    expect tab.count(css(".my-workout")) == 0
  })
}

test "a reason that both choices share is given once, and names them in order" with test_tabs {
  play(() => {
    var details = three_workouts()
    details.plan.offers.push(Offer { workout: :threshold })
    id = posted(signed_in("admin"), details)
    _ = (signed_up(id, "ann", 90, workout: :speed), signed_up(id, "bo", 92, workout: :speed))
    _ = (signed_up(id, "cy", 94), signed_up(id, "di", 96))
    _ = signed_up(id, "ed", 98, workout: :speed, second: :endurance)
    _ = signed_up(id, "flo", 130, workout: :speed, second: :endurance)
    gus = signed_up(id, "gus", 95, workout: :threshold, second: :technique)
    expect gus.open_tab("/sessions/{id}").texts(css(".waiting small")) == [
      "No regrouping makes room for speed or endurance at this pace",
      "Nobody swimming speed or endurance is within 10 s",
      "No lane can be freed for threshold or technique",
    ]
  })
}

test "a swimmer picks a second choice, and sees beforehand what they'd get" with test_tabs {
  play(() => {
    id = posted(signed_in("admin"), three_workouts())
    _ = (signed_up(id, "ann", 90, workout: :speed), signed_up(id, "bo", 92, workout: :speed))
    (cy, di) = (signed_up(id, "cy", 94), swimmer_at("di", 96))
    (since, tab) = (checkpoint(), di.open_tab("/sessions/{id}"))
    tab.click("Speed Waiting list")
    expect tab.value("Second choice") == ""
    expect tab.texts(css(".my-place option")) == ["None", "Endurance", "Technique"]
    expect tab.texts(css(".outlook")) == ["You'd be number 1 on the waiting list."]
    tab.type("Second choice", "Technique")
    expect tab.is_visible("Join the waiting list")
    tab.type("Second choice", "Endurance")
    expect tab.texts(css(".outlook")) == ["You'd be in lane 2, doing endurance."]
    expect tab.texts(css(".choice"))
      == ["Endurance Lane 2", "Speed Lane 2, doing endurance", "Technique Lane 2, doing endurance"]

    tab.click("Sign up")
    expect workouts_text(cy, id) == "ann bo (speed) | cy di* (endurance); "
    expect tab.texts(css(".my-place button")) == ["Withdraw"] and mail_after(1m, since).is_empty()
  })
}

test "the form starts from both saved choices, and a change to either is saved" with test_tabs {
  play(() => {
    (id, di) = (di_in_second(signed_in("admin")), signed_in("di"))
    tab = di.open_tab("/sessions/{id}")
    expect tab.is_checked("Speed Lane 2, doing endurance")
      and tab.value("Second choice") == "endurance"
    tab.type("Second choice", "None")
    expect tab.is_disabled("Save my choices")
      and tab.is_visible("No lane has room for that change.")
    tab.type("Second choice", "Endurance")
    tab.click("Technique Lane 2, doing endurance")
    tab.click("Save my choices")
    expect tab.texts(css(".wants")) == ["Wants technique"]

    tab.click("Endurance Lane 2")
    expect tab.value("Second choice") == ""
    tab.click("Switch to endurance")
    expect di.send(Server.board.show(id)).my_entry?.other is none
    tab.click("Speed No room")
    expect tab.value("Second choice") == ""
  })
}

test "once it's saved, the form follows choices that are changed on another device" with test_tabs {
  play(() => {
    (id, ann) = (posted(signed_in("admin"), three_workouts()), swimmer_at("ann", 100))
    tab = ann.open_tab("/sessions/{id}")
    tab.type("Second choice", "Speed")
    tab.click("Sign up")
    ann.send(entering(ann, id, second: :technique))
    expect becomes_true(15s, () => tab.value("Second choice") == "technique")
    expect tab.texts(css(".my-place button")) == ["Withdraw"]
  })
}

test "a swimmer is shown that a new pace would put them in their second choice" with test_tabs {
  play(() => {
    id = posted(signed_in("admin"), three_workouts())
    _ = (signed_up(id, "ann", 90, workout: :speed), signed_up(id, "bo", 96))
    cy = signed_up(id, "cy", 94, second: :speed)
    log_pace(cy, 82)
    tab = cy.open_tab("/sessions/{id}")
    expect tab.texts(css(".outlook")) == ["You'd be in lane 1, doing speed."]
    tab.click("Use my new pace")
    expect workouts_text(cy, id) == "cy* ann (speed) | bo (endurance); "
  })
}

// Cy can't have speed until Ann has taken the place that he leaves in the endurance lane.
test "what's shown beforehand includes moving up in the same step" with test_tabs {
  play(() => {
    var details = three_workouts()
    details.limits.lanes = 3
    id = posted(signed_in("admin"), details)
    (cy, _) = (signed_up(id, "cy", 94), signed_up(id, "di", 95))
    _ = (signed_up(id, "bo", 90, workout: :speed), signed_up(id, "ed", 98, workout: :technique))
    _ = signed_up(id, "ann", 91, second: :speed)
    tab = cy.open_tab("/sessions/{id}")
    tab.click("Speed No room")
    tab.type("Second choice", "Technique")
    expect tab.texts(css(".outlook")) == ["You'd be in lane 1, doing speed."]
    tab.click("Save my choices")
    expect workouts_text(cy, id) == "bo cy (speed) | ann di (endurance) | ed (technique); "
  })
}

test "a second choice that the coach removes before it's saved is dropped from the form"
    with test_tabs {
  play(() => {
    coach = signed_in("admin")
    (id, ann) = (posted(coach, three_workouts()), swimmer_at("ann", 100))
    tab = ann.open_tab("/sessions/{id}")
    tab.type("Second choice", "Technique")
    replans(coach, id, tuesday())
    expect becomes_true(15s, () => tab.texts(css(".my-place option")) == ["None", "Speed"])
    tab.click("Sign up")
    expect tab.texts(css(".my-workout")) == ["You're doing endurance."]
  })
}

// These are positions among the offers. If they're the same, there's no second choice.
data Wish { first: Int where 0 <= it <= 2, second: Int where 0 <= it <= 2 }

// Everyone is at one pace, so that the lanes are often full.
test "the outcome of each pair of choices is what trying that pair gives" (wishes: [Wish; 7]) {
  plan = three_workouts().plan
  var sheet = Sheet { limits: Limits { lanes: 3, per_lane: 2, gap: 10 } }
  for i, wish in wishes {
    Wish { first, second } = wish
    fallback = if second == first { none } else { some(plan.offers[second].workout) }
    sheet.enter(Swimmer("{i}", 100, plan.offers[first].workout, fallback))
    session = Session { plan, zone: "UTC", starts: Moment.epoch(), sheet }
    for viewer in 0..=i + 1 {
      for choice in choices(session, "{viewer}", 100) {
        expect choice == Choice(sheet, "{viewer}", 100, choice.first, choice.second)
      }
    }
  }
}
