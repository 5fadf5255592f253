import test_tabs { css }
import server/scenarios { wait }
import ./main { play }
import ./schedule
import ./helpers/club { signed_in }
import ./helpers/sessions { clock, day, posted, tuesday }
import ./helpers/sheets { signed_up }

with scenarios

test "the list is in date order, with how full each session is and where you stand" with test_tabs {
  play(() => {
    coach = signed_in("admin")
    var friday = tuesday()
    friday.plan.date = day("2027-03-05")
    (_, id) = (posted(coach, friday), posted(coach, tuesday()))
    (ann, _, _) = (
      signed_up(id, "ann", 100),
      signed_up(id, "bo", 90, workout: :speed),
      signed_up(id, "cy", 101),
    )
    tab = signed_up(id, "di", 140).open_tab("/")
    expect tab.texts(css("time")) == ["Tue 2 Mar", "Fri 5 Mar"]
    expect tab.texts(css(".about p"))[0] == "7:00 PM – 8:00 PM · Harbor Baths"
    expect tab.texts(css(".occupancy small")) == ["3 swimming, 1 waiting", "0 swimming"]
    expect tab.count(css("i.workout-endurance")) == 2 and tab.count(css(".small-pool i")) == 8
    expect tab.texts(css(".standing")) == ["Waiting, number 1"]
      and not tab.is_visible("Post a session")
    expect ann.open_tab("/").texts(css(".standing")) == ["Lane 2"]
  })
}

test "a session is listed until it ends, and is then among the past ones" with test_tabs {
  play(() => {
    coach = signed_in("admin")
    for _ in 0..21 { _ = posted(coach, tuesday()) }
    wait(34h + 30m)
    expect coach.send(Server.schedule.upcoming()).count(it => it.stage is :started) == 21
    wait(31m)
    tab = coach.open_tab("/")
    expect tab.is_visible("No sessions are coming up.")
    tab.click("Past sessions")
    expect tab.count(css(".listing")) == 20
    tab.click("Older sessions")
    tab.click("Tuesday squad")
    expect tab.is_visible("Sign-up closed when this session started.")
      and not tab.is_visible("Log trial")
  })
}

test "a session that runs past midnight is listed until it ends" with test_tabs {
  play(() => {
    coach = signed_in("admin")
    var late = tuesday()
    late.plan.start = clock("23:30")
    _ = posted(coach, late)
    wait(39h + 15m)  // It's now 00:15 on March 3.
    expect coach.send(Server.schedule.upcoming()).map(it => it.stage) == [:started]
    tab = coach.open_tab("/")
    expect tab.texts(css(".about p")) == ["11:30 PM – 12:30 AM · Harbor Baths"]
    expect coach.send(Server.schedule.past("")).listings.is_empty()

    wait(30m)
    tab.reload()
    expect tab.is_visible("No sessions are coming up.")
    tab.click("Past sessions")
    expect tab.texts(css(".about p")) == ["11:30 PM – 12:30 AM · Harbor Baths"]
  })
}

test "a listing has each workout, a dot for each place, and your own turn" with test_tabs {
  play(() => {
    id = posted(signed_in("admin"), tuesday(lanes: 1, per_lane: 3))
    (_, bo, _) = (signed_up(id, "ann", 100), signed_up(id, "bo", 130), signed_up(id, "cy", 80))
    tab = bo.open_tab("/")
    expect tab.texts(css(".about .workout")) == ["Endurance", "Speed"]
    expect tab.count(css(".small-pool i")) == 3
    expect tab.texts(css(".occupancy small")) == ["1 swimming, 2 waiting"]
    expect tab.texts(css(".standing")) == ["Waiting, number 1"]
  })
}

test "past sessions are listed with the latest first" with test_tabs {
  play(() => {
    coach = signed_in("admin")
    var wednesday = tuesday()
    wednesday.plan.date = day("2027-03-03")
    _ = (posted(coach, wednesday), posted(coach, tuesday()))
    wait(60h)
    expect coach.open_tab("/past").texts(css("time")) == ["Wed 3 Mar", "Tue 2 Mar"]
  })
}

test "a listing leads to its own session, and that to its own form" with test_tabs {
  play(() => {
    coach = signed_in("admin")
    var friday = tuesday()
    (friday.plan.title, friday.plan.date) = ("Friday sprints", day("2027-03-05"))
    (_, id) = (posted(coach, tuesday()), posted(coach, friday))
    tab = coach.open_tab("/")
    tab.click("Friday sprints")
    tab.click("Manage")
    tab.click("Edit the session")
    expect tab.address() == "/sessions/{id}/edit" and tab.value("Date") == "2027-03-05"
  })
}
