import test_tabs { css }
import server/scenarios { checkpoint }
import ./main { play }
import ./more_room
import ./helpers/club { signed_in }
import ./helpers/mailbag { mail_after }
import ./helpers/sessions { posted, tuesday }
import ./helpers/sheets {
  di_in_second, entering, sheet_text, signed_up, withdrawing, workouts_text,
}

with scenarios

test "those whom the coach is shown are those who get in when the lane is added" with test_tabs {
  play(() => {
    coach = signed_in("admin")
    id = posted(coach, tuesday(lanes: 1))
    for (name, pace) in [("ann", 100), ("bo", 130), ("cy", 80), ("di", 125)] {
      _ = signed_up(id, name, pace)
    }

    tab = coach.open_tab("/sessions/{id}")
    expect tab.is_visible("2 more could swim.")
      and tab.texts(css(".one-more-lane .name")) == ["bo", "di"]
    tab.click("See the lanes")
    expect tab.texts(css(".marked b")) == ["di", "bo"] and sheet_text(coach, id) == "ann; bo cy di"
    tab.click("Add the lane")
    expect sheet_text(coach, id) == "ann | di bo; cy"
    expect tab.texts(css(".one-more-lane .name")) == ["cy"]
  })
}

test "a lane isn't added by a swimmer, or from a preview that's out of date" {
  play(() => {
    coach = signed_in("admin")
    id = posted(coach, tuesday(lanes: 1))
    (ann, bo) = (signed_up(id, "ann", 100), signed_up(id, "bo", 130))
    shown = coach.send(Server.more_room.preview(id)) else never
    adding = Server.more_room.add_lane(Seen.of(shown.proposal))
    expect ann.send(Server.more_room.preview(id)) fails e and e.kind is :forbidden
    expect ann.send(adding) fails e and e.kind is :forbidden
    bo.send(withdrawing(bo, id))
    expect coach.send(adding) fails e and e.message.contains("has changed")
    expect coach.send(Server.more_room.preview(posted(coach, tuesday(lanes: 10)))) is none
  })
}

test "the preview gives each person's workout and pace, and adds nothing until it's accepted"
    with test_tabs {
  play(() => {
    coach = signed_in("admin")
    id = posted(coach, tuesday(lanes: 1, per_lane: 4))
    _ = signed_up(id, "ann", 100)
    for (name, pace) in [("bo", 84), ("cy", 130), ("di", 80), ("ed", 88)] {
      _ = signed_up(id, name, pace, workout: :speed)
    }

    tab = coach.open_tab("/sessions/{id}")
    expect tab.is_visible("3 more could swim.")
    expect tab.texts(css(".one-more-lane .number")) == ["1:24", "1:20", "1:28"]
    expect tab.texts(css(".one-more-lane .workout")) == ["Speed", "Speed", "Speed"]
    tab.click("See the lanes")
    expect tab.is_visible("The pool with 2 lanes")
    shown = tab.texts(css(".pool-preview .swimmer"))
    expect shown == ["di 1:20", "bo 1:24", "ed 1:28", "ann 1:40"]
    expect tab.texts(css(".pool-preview .lane-facts small")) == ["3 of 4", "1 of 4"]
    tab.click("Not now")
    expect sheet_text(coach, id) == "ann; bo cy di ed"

    tab.click("See the lanes")
    tab.click("Add the lane")
    expect tab.texts(css(".swimmer")) == shown and not tab.is_visible("Add the lane")
  })
}

// ## Second choices

test "the coach is shown who would move up, even when nobody is waiting" with test_tabs {
  play(() => {
    coach = signed_in("admin")
    (id, since) = (di_in_second(coach), checkpoint())
    tab = coach.open_tab("/sessions/{id}")
    expect tab.texts(css(".one-more-lane p"))
      == ["Nobody is waiting.", "1 would move up to their first choice."]
    expect tab.texts(css(".moved-up li")) == ["di Speed 1:36"] and tab.count(css(".admitted")) == 0
    tab.click("See the lanes")
    expect tab.is_visible("Those in yellow would move up to their first choice.")
    expect tab.texts(css(".marked b")) == ["di"]
    tab.click("Add the lane")
    expect workouts_text(coach, id) == "ann bo (speed) | cy (endurance) | di (speed); "
    expect not tab.is_visible("With one more lane")
    expect mail_after(1m, since).openings()
      == ["di: You have your first choice. Your workout is speed."]
  })
}

test "those who would get in are shown apart from those who would move up" with test_tabs {
  play(() => {
    coach = signed_in("admin")
    id = di_in_second(coach)
    _ = signed_up(id, "ed", 98, workout: :speed, second: :technique)
    _ = signed_up(id, "flo", 130)
    tab = coach.open_tab("/sessions/{id}")
    expect tab.texts(css(".admitted li")) == ["ed Speed 1:38"]
    expect tab.texts(css(".moved-up li")) == ["di Speed 1:36"]
    _ = signed_up(id, "gus", 95, workout: :technique, second: :endurance)
    tab.reload()
    expect tab.texts(css(".admitted li")) == ["ed Speed 1:38", "gus Endurance 1:35"]
    tab.click("See the lanes")
    expect tab.texts(css(".marked b")) == ["gus", "di", "ed"]
    tab.click("Add the lane")
    expect workouts_text(coach, id) == "ann bo (speed) | cy gus* (endurance) | di ed (speed); flo"
  })
}

test "a preview of a move up is out of date once someone is waiting for that lane" {
  play(() => {
    coach = signed_in("admin")
    id = di_in_second(coach)
    stale = coach.send(Server.more_room.preview(id)) else never
    _ = signed_up(id, "ed", 98, workout: :technique)
    expect coach.send(Server.more_room.add_lane(Seen.of(stale.proposal))) fails e
      and e.message.contains("has changed")
    shown = coach.send(Server.more_room.preview(id)) else never
    expect shown.admitted.map(it => "{it.name} {it.workout.name}") == ["ed technique"]
    expect shown.moved_up.is_empty()
    coach.send(Server.more_room.add_lane(Seen.of(shown.proposal)))
    expect workouts_text(coach, id) == "ann bo (speed) | cy di* (endurance) | ed (technique); "
  })
}

test "a preview is out of date if the same people would get another workout" {
  is_ed_waiting = each(false, true)
  play(() => {
    coach = signed_in("admin")
    id = di_in_second(coach)
    swimmer = if is_ed_waiting {
      signed_up(id, "ed", 130, workout: :speed)
    } else {
      signed_in("di")
    }

    stale = coach.send(Server.more_room.preview(id)) else never
    swimmer.send(entering(swimmer, id, workout: :technique, second: :endurance))
    expect coach.send(Server.more_room.add_lane(Seen.of(stale.proposal))) fails e
      and e.message.contains("has changed")
  })
}
