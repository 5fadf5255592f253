import calls { Edit, Seen }
import time
import server/access_test { Customer }
import server/scenarios { TestClient, anonymous }
import server/two_worlds
import ../share/entries { Entry }
import ../share/stamps { SignUpId, Stamp }
import ../share/swimming { Trial, TrialTime, Workout }
import ./account
import ./board
import ./less_room
import ./main { play }
import ./new_pace
import ./people
import ./planning
import ./session { Offer }
import ./sign_ups { Slot }
import ./trials
import ./helpers/club { id_of, invited, joined, log_pace, signed_in, swimmer_at }
import ./helpers/sessions { day, posted, replans, tuesday }
import ./helpers/sheets { entering, sign_up_of }

// This fails if a user can see or change what's another's, or use what's only for coaches. It finds
// each export by itself, and the list has what the club is meant to share.
test "each route keeps users apart" with scenarios {
  set_time_limit(5m)
  access_test.run(play, set_up_users, [
    :shared("/_calls/account/join"),
    :shared("/_calls/reset/*"),
    :shared("/_calls/board/show"),
    :shared("/_calls/schedule/*"),
    :shared("/_calls/sign_ups/*"),
  ])
}

// ## Secrets
// The test above lets a `:shared` route send anything. Each of these plays a scene twice, changing
// only a secret, and fails if any route then sends an outsider something different.

test "only a coach can tell what a member's email address is" with scenarios {
  set_time_limit(5m)
  two_worlds.run(play, worlds => {
    (admin, (bo, _)) = (signed_in("admin"), invited("bo"))
    id = posted(admin, tuesday())
    _ = worlds.secretly_either(
      owner: admin,
      outsiders: [bo, anonymous()],
      () => admin.post_call(Server.people.invite("Ann", "ann@example.com", :swimmer)),
      () => admin.post_call(Server.people.invite("Ann", "amy@example.com", :swimmer)),
    )

    try_writes([bo, anonymous()], id)
  })
}

test "other swimmers can't tell what trials someone has logged" with scenarios {
  set_time_limit(5m)
  two_worlds.run(play, worlds => {
    (ann, bo) = (swimmer_at("ann", 100), swimmer_at("bo", 100))
    id = posted(signed_in("admin"), tuesday())
    ann.send(entering(ann, id))
    _ = worlds.secretly(
      owner: ann,
      outsiders: [bo, anonymous()],
      () => ann.post_call(Server.trials.log(slow_trial("2027-02-27"))),
    )

    try_writes([bo, anonymous()], id)
  })
}

test "other swimmers can't tell that a sign-up has outlived its trial" with scenarios {
  set_time_limit(5m)
  two_worlds.run(play, worlds => {
    (ann, bo) = (swimmer_at("ann", 100), swimmer_at("bo", 100))
    id = posted(signed_in("admin"), tuesday())
    for swimmer in [copy ann, copy bo] { swimmer.send(entering(swimmer, id)) }
    trial_id = ann.send(Server.trials.mine())[0].id
    _ = worlds.secretly(owner: ann, outsiders: [bo, anonymous()], () => {
      ann.post_call(Server.trials.delete(trial_id))
    })

    try_writes([bo, anonymous()], id)
  })
}

test "a coach can't tell what trials came before a swimmer's latest" with scenarios {
  set_time_limit(5m)
  two_worlds.run(play, worlds => {
    (ann, coach) = (swimmer_at("ann", 100), signed_in("admin"))
    id = posted(coach, tuesday())
    ann.send(entering(ann, id))
    _ = worlds.secretly(
      owner: ann,
      outsiders: [coach],
      () => ann.post_call(Server.trials.log(slow_trial("2027-01-15"))),
    )

    try_writes([coach], id, named_id: id_of(coach, "ann"))
    coach.send(Server.people.invite("cy", "cy@example.com", :swimmer))
    coach.send(Server.people.withdraw(id_of(coach, "cy")))
  })
}

test "someone who hasn't been let in can't tell that there's a session" with scenarios {
  set_time_limit(5m)
  two_worlds.run(play, worlds => {
    (admin, mal) = (signed_in("admin"), joined("mal"))
    reply = worlds.secretly(
      owner: admin,
      outsiders: [mal, anonymous()],
      () => admin.post_call(Server.planning.post(tuesday(), 1)),
    )

    id = reply.text_at("")
    try_writes([mal, anonymous()], id)
    slot = Slot { id, starts: time.parse("2027-03-02T19:00:00Z") else never, pool: "Harbor Baths" }
    for outsider in [mal, anonymous()] {
      _ = outsider.post_call(Server.sign_ups.enter(Seen.of(slot), none, :endurance))
    }

    _ = invited("cy")  // so that an outsider has set a password
  })
}

fn slow_trial(swum_on: Str) -> Trial {
  Trial { swum_on: day(swum_on), clocked: TrialTime { seconds: 555 } }
}

// `two_worlds` can't make up these arguments. They repeat the secret's own, since a refusal of a
// duplicate would give it away.
fn try_writes(outsiders: [TestClient], session_id: Str, named_id: Str = "nobody") {
  for outsider in outsiders {
    _ = outsider.post_call(Server.planning.post(tuesday(), 1))
    _ = outsider.post_call(
      Server.planning.update(session_id, Edit.of(tuesday(), tuesday(lanes: 3)))
    )
    for swum_on in ["2027-01-15", "2027-02-27"] {
      _ = outsider.post_call(Server.trials.log(slow_trial(swum_on)))
    }

    (mine, named) = (own_entry(outsider, session_id), SignUpId { swimmer_id: named_id, number: 1 })
    listed = Map.of([session_id], id => (Text(id), mine?.sign_up_id() else named))
    _ = outsider.post_call(Server.new_pace.use_for_all(listed))
    _ = outsider.post_call(Server.new_pace.placings([session_id]))
    _ = outsider.post_call(Server.less_room.rest_fit(session_id, tuesday().limits, [named]))
    _ = outsider.post_call(Server.planning.take_off(session_id, named))
    stamp = own_entry(outsider, session_id)?.stamp else Stamp {}
    _ = outsider.post_call(Server.sign_ups.withdraw(session_id, stamp))
  }
}

fn own_entry(outsider: TestClient, session_id: Str) -> Entry? {
  shown = outsider.send(Server.board.show(session_id)) catch _ { return none }
  shown.my_entry
}

// These name only what a lower role may use, so a route that's added later has to be refused too.
const only_for_admins = """
  /_calls/people/* except /_calls/people/list /_calls/people/invite /_calls/people/withdraw
  /_calls/people/set_disabled /_calls/people/let_in /_calls/people/turn_away
  """

const only_for_members = """
  /_calls/* except /_calls/account/* /_calls/reset/* /_calls/session /_calls/sign_out
  """

// The first test calls this for each of two users, on one server. It makes the calls that the test
// can't make work by itself.
fn set_up_users(name: Str) -> Customer {
  swimmer_at(name, 100).send(Server.account.change_password("a-password", "a-password"))
  (user, signed_out, admin) = (signed_in(name), invited("old-{name}").0, signed_in("admin"))
  expect signed_out.post("/_calls/sign_out", "").status() == 204
  ((clerk, _), (leaver, leaver_id)) =
    (invited("clerk-{name}", :coach), invited("left-{name}", :coach))
  var details = tuesday()
  details.plan.offers = Workout.all.map(workout => Offer { workout })
  details.plan.title = "{name}'s squad"
  id = posted(admin, details)
  for workout in Workout.all { user.send(entering(user, id, workout: workout)) }
  user.send(entering(user, id, workout: :speed, second: :technique))

  // They have one sign-up at another pace, and one at their latest.
  log_pace(user, 101)
  later_id = posted(admin, details)
  user.send(entering(user, later_id))
  _ = user.send(Server.new_pace.placings([later_id]))
  listed = Map.of([later_id], it => (it, sign_up_of(admin, it, name)))
  _ = user.send(Server.new_pace.use_for_all(listed))
  var tighter = copy details
  tighter.limits.lanes = 1
  replans(admin, id, tighter, naming: ["left-{name}", "old-{name}"])
  Customer {
    people: [user],
    staff: [copy admin, copy clerk],  // They may see every user's data.
    staff_only: [
      "/_calls/people/*", "/_calls/planning/*", "/_calls/less_room/*", "/_calls/more_room/*",
      "/_calls/outdated/*",
    ],
    refused: [
      (signed_out, "/_calls/account/me"),
      (joined("new-{name}"), only_for_members),
      (clerk, only_for_admins),
    ],
    leavers: [(leaver, admin.new_call(Server.people.set_disabled(leaver_id, true)))],
  }
}
