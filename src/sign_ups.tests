import tasks
import server/scenarios { anonymous, kill, start, wait }
import ./board
import ./main { play }
import ./helpers/club { deletes_latest, invited, joined, log_pace, signed_in, swimmer_at }
import ./helpers/orders { Lag }
import ./helpers/sessions { changes_date, posted, three_workouts, tuesday }
import ./helpers/sheets {
  di_in_second, entering, sheet_text, signed_up, withdrawing, withdraws, workouts_text,
}

test "of four who sign up together for the last place, one gets it and nobody loses theirs" (
  lags: [Lag; 4],
) with scenarios {
  play(() => {
    id = posted(signed_in("admin"), tuesday(lanes: 1))
    ann = signed_up(id, "ann", 100)
    rivals = [("bo", 90), ("cy", 91), ("di", 110), ("ed", 100)].map(
      ((name, pace)) => swimmer_at(name, pace)
    )
    call = entering(rivals[0], id)
    replies = simulate(only: [], () => tasks.map_index(rivals.size, i => {
      wait(1ms * lags[i])
      rivals[i].post_call(call)
    }))

    expect replies.all(reply => reply.status() == 200)
    shown = ann.send(Server.board.show(id))
    expect shown.standing == :in_lane(1)
      and shown.lanes.flatten().size == 2
      and shown.waiting.size == 3
  })
}

test "someone who signs up just as a place is freed doesn't get it before one who waited" (
  lags: [Lag; 2],
) with scenarios {
  play(() => {
    id = posted(signed_in("admin"), tuesday(lanes: 1, per_lane: 1))
    (ann, _, cy) = (signed_up(id, "ann", 100), signed_up(id, "bo", 130), swimmer_at("cy", 100))
    (leaving, call) = (withdrawing(ann, id), entering(cy, id))
    _ = simulate(only: [], () => tasks.map_index(2, i => {
      wait(1ms * lags[i])
      if i == 0 { ann.post_call(leaving) } else { cy.post_call(call) }
    }))

    expect sheet_text(ann, id) == "bo; cy"
  })
}

test "a withdrawal and the place that it frees are saved together, even through a crash"
    with scenarios {
  set_time_limit(2m)
  play(() => {
    id = posted(signed_in("admin"), tuesday(lanes: 1, per_lane: 1))
    (ann, bo) = (signed_up(id, "ann", 100), signed_up(id, "bo", 130))
    leaving = withdrawing(ann, id)
    _ = simulate(() => ann.post_call(leaving))
    expect sheet_text(bo, id) is "ann; bo" | "bo; "
    ann.send(withdrawing(ann, id))
    expect sheet_text(bo, id) == "bo; "
  })
}

test "a turn lasts through a restart and a second sign-up, but not a withdrawal" with scenarios {
  play(() => {
    id = posted(signed_in("admin"), tuesday(lanes: 1))
    (_, bo, _) = (signed_up(id, "ann", 100), signed_up(id, "bo", 130), signed_up(id, "cy", 120))
    kill()
    start([])
    bo.send(entering(bo, id))
    expect sheet_text(bo, id) == "ann; bo cy"
    bo.send(withdrawing(bo, id))
    bo.send(entering(bo, id))
    expect sheet_text(bo, id) == "ann; cy bo"
  })
}

test "a change of workout or pace that wouldn't fit leaves the swimmer their place" with scenarios {
  play(() => {
    id = posted(signed_in("admin"), tuesday(lanes: 1))
    (ann, _) = (signed_up(id, "ann", 100), signed_up(id, "bo", 105))
    expect ann.send(entering(ann, id, workout: :speed)) fails e
      and e.message.contains("kept the place")
    log_pace(ann, 116)
    expect ann.send(entering(ann, id)) fails e and e.message.contains("kept the place")
    expect sheet_text(ann, id) == "ann bo; "
    log_pace(ann, 115)
    ann.send(entering(ann, id))
    expect sheet_text(ann, id) == "bo ann; "
  })
}

test "signing up takes a recent trial, and a workout that's offered" with scenarios {
  play(() => {
    (id, (ann, _)) = (posted(signed_in("admin"), tuesday()), invited("ann"))
    expect ann.send(entering(ann, id)) fails e and e.message.contains("trial first")
    log_pace(ann, 100, swum_on: "2026-12-01")
    expect ann.send(entering(ann, id)) fails e and e.message.contains("90 days")
    log_pace(ann, 100, swum_on: "2026-12-02")
    expect ann.send(entering(ann, id, workout: :technique)) fails e
      and e.message.contains("doesn't offer")
    ann.send(entering(ann, id))
  })
}

test "a sign-up stands when its trial is deleted, or its session is put off past the 90 days"
    with scenarios {
  play(() => {
    coach = signed_in("admin")
    id = posted(coach, tuesday(lanes: 1))
    (ann, bo) = (signed_up(id, "ann", 100), signed_up(id, "bo", 130))
    deletes_latest(bo)
    changes_date(coach, id, "2027-05-22")
    expect ann.send(Server.board.show(id)).trial is none
    expect ann.send(entering(ann, id, workout: :speed)) fails e and e.message.contains("90 days")
    ann.send(withdrawing(ann, id))
    expect bo.send(Server.board.show(id)).lanes.flatten().map(it => Int(it.pace)) == [130]
  })
}

test "a sheet closes when its session starts" with scenarios {
  play(() => {
    id = posted(signed_in("admin"), tuesday())
    (ann, bo) = (signed_up(id, "ann", 100), swimmer_at("bo", 100))
    wait(34h)
    expect bo.send(entering(bo, id)) fails e and e.message.contains("has started")
    expect ann.send(withdrawing(ann, id)) fails e and e.message.contains("has started")
  })
}

test "a stranger can't see a sheet or get on it" with scenarios {
  play(() => {
    (coach, newcomer) = (signed_in("admin"), joined("mal"))
    id = posted(coach, tuesday())
    expect anonymous().send(Server.board.show(id)) fails e and e.kind is :signed_out
    expect newcomer.send(Server.board.show(id)) fails e and e.kind is :forbidden
    expect newcomer.send(entering(coach, id)) fails e and e.kind is :forbidden
  })
}

// ## Second choices

test "someone who is waiting has one turn for both their choices" with scenarios {
  play(() => {
    coach = signed_in("admin")
    id = di_in_second(coach)
    _ = signed_up(id, "ed", 98, workout: :technique, second: :endurance)
    flo = signed_up(id, "flo", 99)
    expect workouts_text(coach, id) == "ann bo (speed) | cy di* (endurance); ed flo"
    withdraws("cy", id)
    expect workouts_text(coach, id) == "ann bo (speed) | di* ed* (endurance); flo"
    expect flo.send(Server.board.show(id)).standing == :waiting(1)
  })
}

test "a second choice has to be another workout that's offered, and can't be dropped while it's needed"
    with scenarios {
  (second, reason): (Workout?, Str) = each(
    (none, "kept the place"),
    (some(:speed), "different workout"),
    (some(:threshold), "doesn't offer"),
  )

  play(() => {
    (id, di) = (di_in_second(signed_in("admin")), signed_in("di"))
    expect di.send(entering(di, id, workout: :speed, second: second)) fails e
      and e.message.contains(reason)
    expect workouts_text(di, id) == "ann bo (speed) | cy di* (endurance); "
    expect di.send(Server.board.show(id)).my_entry?.other == some(:first(:speed))
  })
}

test "nobody is moved down to make room, but they may give up their first choice" with scenarios {
  play(() => {
    id = posted(signed_in("admin"), three_workouts())
    ann = signed_up(id, "ann", 90, workout: :speed, second: :endurance)
    _ = (signed_up(id, "bo", 92), signed_up(id, "cy", 110))
    expect workouts_text(ann, id) == "ann (speed) | bo (endurance); cy"
    ann.send(entering(ann, id))
    expect workouts_text(ann, id) == "ann bo (endurance) | cy (endurance); "
  })
}

test "a new pace gives the second choice if the first won't fit, and is refused if neither will"
    with scenarios {
  play(() => {
    id = posted(signed_in("admin"), three_workouts())
    _ = (signed_up(id, "ann", 90, workout: :speed), signed_up(id, "bo", 96))
    cy = signed_up(id, "cy", 94, second: :speed)
    log_pace(cy, 79)
    expect cy.send(entering(cy, id, second: :speed)) fails e
      and e.message.contains("kept the place")
    expect workouts_text(cy, id) == "ann (speed) | cy bo (endurance); "
    log_pace(cy, 82)
    cy.send(entering(cy, id, second: :speed))
    expect workouts_text(cy, id) == "cy* ann (speed) | bo (endurance); "
    log_pace(cy, 97)
    cy.send(entering(cy, id, second: :speed))
    expect workouts_text(cy, id) == "ann (speed) | bo cy (endurance); "
  })
}

test "a swimmer moves up when there's room, which may let in someone who is waiting"
    with scenarios {
  play(() => {
    coach = signed_in("admin")
    id = di_in_second(coach)
    _ = signed_up(id, "ed", 98)
    withdraws("ann", id)
    expect workouts_text(coach, id) == "bo di (speed) | cy ed (endurance); "
  })
}

test "someone who is waiting is served before anyone moves up" with scenarios {
  play(() => {
    coach = signed_in("admin")
    id = di_in_second(coach)
    _ = signed_up(id, "ed", 98, workout: :speed, second: :technique)
    withdraws("ann", id)
    expect workouts_text(coach, id) == "bo ed (speed) | cy di* (endurance); "
  })
}

// Ed's change in between doesn't cost him his turn.
test "of those who could move up, the one who got their place earliest does" with scenarios {
  is_changed = each(false, true)
  play(() => {
    coach = signed_in("admin")
    id = posted(coach, three_workouts(per_lane: 3))
    for i, name in ["ann", "bo", "cy"] { _ = signed_up(id, name, 90 + i, workout: :speed) }
    _ = signed_up(id, "di", 93)
    ed = signed_up(id, "ed", 95, workout: :speed, second: :endurance)
    _ = signed_up(id, "flo", 94, workout: :speed, second: :endurance)
    if is_changed {
      log_pace(ed, 96)
      ed.send(entering(ed, id, workout: :speed, second: :endurance))
    }

    withdraws("ann", id)
    expect workouts_text(coach, id) == "bo cy ed (speed) | di flo* (endurance); "
    withdraws("di", id)
    expect workouts_text(coach, id) == "bo cy (speed) | flo ed (speed); "
  })
}

test "moving up keeps the pace that was signed up with, and needs no trial" with scenarios {
  play(() => {
    (id, di) = (di_in_second(signed_in("admin")), signed_in("di"))
    deletes_latest(di)
    if each(true, false) { log_pace(di, 130) }
    withdraws("ann", id)
    expect workouts_text(di, id) == "bo di (speed) | cy (endurance); "
  })
}
