import tasks
import test_tabs { css }
import server/scenarios { move_clock, wait }
import ../share/swimming { TrialTime }
import ./main { play }
import ./trials
import ./helpers/club { invited, log_pace, signed_in, swimmer_at }
import ./helpers/sessions { day, posted, tuesday }

test "the trial that was swum last sets the pace, until it's deleted" with scenarios, test_tabs {
  play(() => {
    tab = swimmer_at("ann", 100).open_tab("/pace")
    tab.type("400 m time", "6:54")
    tab.type("Swum on", "2026-11-01")
    tab.click("Log trial")
    expect tab.texts(css(".stats dd"))
      == ["1:40", "6:40", "14 s faster than before", "May 21, 2027"]
    expect tab.texts(css(".list .number")) == ["1:40 per 100 m", "1:44 per 100 m"]

    tab.click("Delete 6:40 on Feb 20, 2027")
    tab.click("Delete")
    expect tab.texts(css(".stats dd"))
      == ["1:44", "6:54", "Jan 30, 2027", "It's time for a new trial"]
  })
}

test "a time that can't be right, or a day to come, is explained" with scenarios, test_tabs {
  play(() => {
    tab = invited("ann").0.open_tab("/pace")
    tab.type("400 m time", "1:40")
    tab.click("Log trial")
    expect tab.screen().contains("from 3:00 to 20:00")
    tab.type("400 m time", "6:40")
    tab.type("Swum on", "2027-03-02")
    tab.click("Log trial")
    expect tab.is_visible("That day hasn't come yet.") and tab.count(css(".list li")) == 0
  })
}

test "nobody can delete someone else's trial" with scenarios {
  play(() => {
    ann = swimmer_at("ann", 100)
    signed_in("admin").send(Server.trials.delete(ann.send(Server.trials.mine())[0].id))
    expect ann.send(Server.trials.mine()).size == 1
  })
}

test "the coach's roster has each swimmer's latest pace" with scenarios, test_tabs {
  play(() => {
    ann = swimmer_at("ann", 100)
    log_pace(ann, 105)
    log_pace(ann, 90, swum_on: "2027-01-01")
    cells = signed_in("admin").open_tab("/people").texts(css("tbody td"))
    expect cells.has("1:45") and cells.has("Feb 20, 2027") and not cells.has("1:30")
  })
}

test "a trial is compared with the one just before it, and is only deleted if that's confirmed"
    with scenarios, test_tabs {
  play(() => {
    ann = swimmer_at("ann", 100)
    log_pace(ann, 110, swum_on: "2027-01-01")
    tab = ann.open_tab("/pace")
    tab.type("400 m time", "6:49")
    tab.click("Log trial")
    expect tab.is_visible("9 s slower than before") and tab.value("400 m time") == ""
    tab.click("Delete 6:49 on Mar 1, 2027")
    tab.click("Cancel")
    expect ann.send(Server.trials.mine()).size == 3
  })
}

test "a tab that's left open overnight suggests the new day" with scenarios, test_tabs {
  play(() => {
    tab = invited("ann").0.open_tab("/pace")
    move_clock(14h + 58m)
    wait(1m)
    expect tab.value("Swum on") == "2027-03-01"
    wait(62s)
    expect tab.value("Swum on") == "2027-03-02"
  })
}

// While a device sleeps, its clock moves on and its timers don't.
test "a device that has slept for a week offers the day that it wakes" with scenarios, test_tabs {
  play(() => {
    (ann, _) = invited("ann")
    tab = ann.open_tab("/pace")
    move_clock(24h * 3)
    log_pace(ann, 90, swum_on: "2027-03-04")
    move_clock(24h * 4)
    wait(2s)
    expect tab.value("Swum on") == "2027-03-08"
    tab.type("400 m time", "6:24")
    tab.click("Log trial")
    expect tab.texts(css(".stats dd"))[0] == "1:36"
  })
}

data Nap { awake_ms: Int where 0 <= it <= 5000, asleep_hours: Int where 0 <= it <= 200 }

// What's in the form when the device first sleeps.
type Typed = nothing | time | another_day | same_day

test "two seconds after any sleep, each form offers today, unless a date has been typed" (
  naps: [Nap; 2],
  typed: Typed,
  is_on_session: Bool,
  is_hidden: Bool,
) with scenarios, test_tabs {
  play(() => {
    var details = tuesday()
    details.plan.date = day("2027-04-01")
    id = posted(signed_in("admin"), details)
    tab = invited("ann").0.open_tab(if is_on_session { "/sessions/{id}" } else { "/pace" })
    kept: Text? = match typed {
      :nothing | :time => none
      :another_day => "2027-02-27"
      :same_day => "2027-03-01"
    }

    if typed is :time { tab.type("400 m time", "6:24") }
    if kept is some(date) {
      tab.type("Swum on", "")
      tab.type("Swum on", date)
    }

    var hours = 9
    for nap in naps {
      wait(1ms * nap.awake_ms)
      if is_hidden { tab.hide() }
      move_clock(1h * nap.asleep_hours)
      hours += nap.asleep_hours
      if is_hidden { tab.show() }
      wait(2s)
      expect tab.value("Swum on") == (kept else "2027-03-{(1 + hours / 24).zero_pad(2)}")
    }
  })
}

test "a new trial is only asked for once the latest is over 90 days old" with scenarios, test_tabs {
  play(() => {
    (ann, _) = invited("ann")
    (swum_on, is_stale) = each(("2026-11-30", true), ("2026-12-01", false))
    log_pace(ann, 100, swum_on: swum_on)
    expect ann.open_tab("/pace").is_visible("It's time for a new trial") == is_stale
  })
}

test "a trial can be logged as soon as its day has begun anywhere" with scenarios {
  play(() => {
    (ann, _) = invited("ann")
    wait(1h)  // It's now just after midnight on Kiritimati.
    log_pace(ann, 100, swum_on: "2027-03-02")
    expect ann.send(Server.trials.mine()).size == 1
  })
}

test "a swimmer who has 1,000 trials has to delete one to log another" with scenarios, test_tabs {
  set_time_limit(2m)
  play(() => {
    (ann, _) = invited("ann")
    for _ in 0..999 { log_pace(ann, 100) }

    // Of three that arrive together, only one is the thousandth.
    trial = Trial { swum_on: day("2027-02-21"), clocked: TrialTime { seconds: 404 } }
    replies = tasks.map_index(3, _ => ann.post_call(Server.trials.log(trial)))
    expect replies.count(reply => reply.status() == 200) == 1

    tab = ann.open_tab("/pace")
    tab.type("400 m time", "7:00")
    tab.click("Log trial")
    expect tab.is_visible("You can keep 1,000 trials. Delete an old one first.")
    expect ann.send(Server.trials.mine()).size == 1000
    expect swimmer_at("bo", 100).send(Server.trials.mine()).size == 1

    tab.click("Delete 6:44 on Feb 21, 2027")
    tab.click("Delete")
    tab.click("Log trial")
    logged = ann.send(Server.trials.mine())
    expect logged.size == 1000 and logged[0].trial.clocked.seconds == 420
  })
}
