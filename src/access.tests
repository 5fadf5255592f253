import server/access_test { Customer }
import server/scenarios { anonymous }
import server/two_worlds
import ../share/swimming { Trial, TrialTime }
import ./account { joined, signed_in }
import ./main { play }
import ./people { invited }
import ./planning { day, posted, tuesday }
import ./sign_ups { entering }
import ./trials { swimmer_at }

// This fails if a user can see or change what's another's, or use what's only for coaches. It finds
// each export by itself, and the list has what the club is meant to share.
test "each route keeps users apart" with scenarios {
  set_time_limit(5m)
  access_test.run(play, set_up_users, [
    :shared("/_calls/account/join"),
    :shared("/_calls/reset/*"),
    :shared("/_calls/board/show"),
    :shared("/_calls/schedule/*"),
    :shared("/_calls/sign_ups/*"),
  ])
}

// The test above lets a `:shared` route send anything. This one plays a scene twice, changing only
// a secret, and fails if any route then sends an outsider something different. Copy it for each
// thing that your app hides, such as a private title or a bid.
test "only a coach can tell what a member's email address is" with scenarios {
  set_time_limit(5m)
  two_worlds.run(play, worlds => {
    (admin, (bo, _)) = (signed_in("admin"), invited("bo"))
    _ = worlds.secretly_either(
      owner: admin,
      outsiders: [bo, anonymous()],
      () => admin.post_call(Server.people.invite("Ann", "ann@example.com", :swimmer)),
      () => admin.post_call(Server.people.invite("Ann", "amy@example.com", :swimmer)),
    )
  })
}

test "other swimmers can't tell what trials someone has logged" with scenarios {
  set_time_limit(5m)
  two_worlds.run(play, worlds => {
    (ann, bo) = (swimmer_at("ann", 100), swimmer_at("bo", 100))
    ann.send(entering(ann, posted(signed_in("admin"), tuesday())))
    trial = Trial { swum_on: day("2027-02-27"), clocked: TrialTime { seconds: 555 } }
    _ = worlds.secretly(
      owner: ann,
      outsiders: [bo, anonymous()],
      () => ann.post_call(Server.trials.log(trial)),
    )
  })
}

// List what a lower role may use after `except`, so that a route that's added later is refused too.
const only_for_admins = """
  /_calls/people/* except /_calls/people/list /_calls/people/invite /_calls/people/withdraw
  /_calls/people/set_disabled /_calls/people/let_in
  """

const only_for_members = """
  /_calls/* except /_calls/account/* /_calls/reset/* /_calls/session /_calls/sign_out
  """

// This is called for each of two users, on one server. If the test can't make an export work, it
// prints a line to add here, and a release waits for that.
fn set_up_users(name: Str) -> Customer {
  (user, signed_out, admin) = (swimmer_at(name, 100), invited("old-{name}").0, signed_in("admin"))
  expect signed_out.post("/_calls/sign_out", "").status() == 204
  ((clerk, _), (leaver, leaver_id)) =
    (invited("clerk-{name}", :coach), invited("left-{name}", :coach))
  user.send(entering(user, posted(admin, tuesday())))
  Customer {
    people: [user],
    staff: [copy admin, copy clerk],  // They may see every user's data.
    staff_only: ["/_calls/people/*", "/_calls/planning/*", "/_calls/more_room/*"],
    refused: [
      (signed_out, "/_calls/account/me"),
      (joined("new-{name}"), only_for_members),
      (clerk, only_for_admins),
    ],
    leavers: [(leaver, admin.new_call(Server.people.set_disabled(leaver_id, true)))],
  }
}
