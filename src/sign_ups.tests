import calls { Edit, ExportCall }
import tasks
import server/scenarios { TestClient, anonymous, kill, start, wait }
import ./account { joined, signed_in }
import ./board
import ./main { play }
import ./people { invited }
import ./planning { day, posted, tuesday }
import ./sign_ups
import ./trials { log_pace, swimmer_at }

pub fn entering(viewer: TestClient, id: Str, workout: Workout = :endurance) -> ExportCall<()> {
  Server.sign_ups.enter(Seen.of(viewer.send(Server.board.show(id)).slot), workout)
}

// Adds a swimmer to the club, and signs them up.
pub fn signed_up(id: Str, name: Str, pace: Int, workout: Workout = :endurance) -> TestClient {
  swimmer = swimmer_at(name, pace)
  swimmer.send(entering(swimmer, id, workout: workout))
  swimmer
}

// Gives the lanes and then who is waiting, as in "ann bo | cy; di".
pub fn sheet_text(viewer: TestClient, id: Str) -> Text {
  shown = viewer.send(Server.board.show(id))
  by_lane = shown.lanes.map(lane => lane.map(entry => entry.name).join(" ")).join(" | ")
  "{by_lane}; {shown.waiting.map(waiter => waiter.entry.name).join(" ")}"
}

// A scene is too long for `simulate` to repeat often, but each drawn input gets an order of its
// own.
pub type Lag = Int where 0 <= it <= 3

test "of four who sign up together for the last place, one gets it and nobody loses theirs" (
  lags: [Lag; 4],
) with scenarios {
  play(() => {
    id = posted(signed_in("admin"), tuesday(lanes: 1))
    ann = signed_up(id, "ann", 100)
    rivals = [("bo", 90), ("cy", 91), ("di", 110), ("ed", 100)].map(
      ((name, pace)) => swimmer_at(name, pace)
    )
    call = entering(ann, id)
    replies = simulate(only: [], () => tasks.map_index(rivals.size, i => {
      wait(1ms * lags[i])
      rivals[i].post_call(call)
    }))

    expect replies.all(reply => reply.status() == 200)
    shown = ann.send(Server.board.show(id))
    expect shown.standing == :in_lane(1)
      and shown.lanes.flatten().size == 2
      and shown.waiting.size == 3
  })
}

test "someone who signs up just as a place is freed doesn't get it before one who waited" (
  lags: [Lag; 2],
) with scenarios {
  play(() => {
    id = posted(signed_in("admin"), tuesday(lanes: 1, per_lane: 1))
    (ann, _, cy) = (signed_up(id, "ann", 100), signed_up(id, "bo", 130), swimmer_at("cy", 100))
    call = entering(cy, id)
    _ = simulate(only: [], () => tasks.map_index(2, i => {
      wait(1ms * lags[i])
      if i == 0 { ann.post_call(Server.sign_ups.withdraw(id)) } else { cy.post_call(call) }
    }))

    expect sheet_text(ann, id) == "bo; cy"
  })
}

test "a withdrawal and the place that it frees are saved together, even through a crash"
    with scenarios {
  set_time_limit(2m)
  play(() => {
    id = posted(signed_in("admin"), tuesday(lanes: 1, per_lane: 1))
    (ann, bo) = (signed_up(id, "ann", 100), signed_up(id, "bo", 130))
    _ = simulate(() => ann.post_call(Server.sign_ups.withdraw(id)))
    expect sheet_text(bo, id) is "ann; bo" | "bo; "
    ann.send(Server.sign_ups.withdraw(id))
    expect sheet_text(bo, id) == "bo; "
  })
}

test "a turn lasts through a restart and a second sign-up, but not a withdrawal" with scenarios {
  play(() => {
    id = posted(signed_in("admin"), tuesday(lanes: 1))
    (_, bo, _) = (signed_up(id, "ann", 100), signed_up(id, "bo", 130), signed_up(id, "cy", 120))
    kill()
    start([])
    bo.send(entering(bo, id))
    expect sheet_text(bo, id) == "ann; bo cy"
    bo.send(Server.sign_ups.withdraw(id))
    bo.send(entering(bo, id))
    expect sheet_text(bo, id) == "ann; cy bo"
  })
}

test "a change of workout or pace that wouldn't fit leaves the swimmer their place" with scenarios {
  play(() => {
    id = posted(signed_in("admin"), tuesday(lanes: 1))
    (ann, _) = (signed_up(id, "ann", 100), signed_up(id, "bo", 105))
    expect ann.send(entering(ann, id, workout: :speed)) fails e
      and e.message.contains("kept the place")
    log_pace(ann, 116)
    expect ann.send(entering(ann, id)) fails e and e.message.contains("kept the place")
    expect sheet_text(ann, id) == "ann bo; "
    log_pace(ann, 115)
    ann.send(entering(ann, id))
    expect sheet_text(ann, id) == "bo ann; "
  })
}

test "signing up takes a recent trial, and a workout that's offered" with scenarios {
  play(() => {
    (id, (ann, _)) = (posted(signed_in("admin"), tuesday()), invited("ann"))
    expect ann.send(entering(ann, id)) fails e and e.message.contains("trial first")
    log_pace(ann, 100, swum_on: "2026-12-01")
    expect ann.send(entering(ann, id)) fails e and e.message.contains("90 days")
    log_pace(ann, 100, swum_on: "2026-12-02")
    expect ann.send(entering(ann, id, workout: :technique)) fails e
      and e.message.contains("doesn't offer")
    ann.send(entering(ann, id))
  })
}

test "a sign-up stands when its trial is deleted, or its session is put off past the 90 days"
    with scenarios {
  play(() => {
    coach = signed_in("admin")
    id = posted(coach, tuesday(lanes: 1))
    (ann, bo) = (signed_up(id, "ann", 100), signed_up(id, "bo", 130))
    bo.send(Server.trials.delete(bo.send(Server.trials.mine())[0].id))
    var put_off = tuesday(lanes: 1)
    put_off.plan.date = day("2027-05-22")
    _ = coach.send(Server.planning.update(id, Edit.of(tuesday(lanes: 1), put_off)))
    expect ann.send(Server.board.show(id)).trial is none
    expect ann.send(entering(ann, id, workout: :speed)) fails e and e.message.contains("90 days")
    ann.send(Server.sign_ups.withdraw(id))
    expect bo.send(Server.board.show(id)).lanes.flatten().map(it => Int(it.pace)) == [130]
  })
}

test "a sheet closes when its session starts" with scenarios {
  play(() => {
    id = posted(signed_in("admin"), tuesday())
    (ann, bo) = (signed_up(id, "ann", 100), swimmer_at("bo", 100))
    wait(34h)
    expect bo.send(entering(bo, id)) fails e and e.message.contains("has started")
    expect ann.send(Server.sign_ups.withdraw(id)) fails e and e.message.contains("has started")
  })
}

test "a stranger can't see a sheet or get on it" with scenarios {
  play(() => {
    (coach, newcomer) = (signed_in("admin"), joined("mal"))
    id = posted(coach, tuesday())
    expect anonymous().send(Server.board.show(id)) fails e and e.kind is :signed_out
    expect newcomer.send(Server.board.show(id)) fails e and e.kind is :forbidden
    expect newcomer.send(entering(coach, id)) fails e and e.kind is :forbidden
  })
}
