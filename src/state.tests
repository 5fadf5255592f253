// These tests break each rule in state_rules.stet on purpose. The mutations never do, so nothing
// else would notice if a rule were weakened or removed.
import ../share/stamps { SignUpId, Stamp }
import ../share/swimming { Limits, Pace, Workout }
import ./helpers/sessions { day, tuesday }
import ./helpers/swimmers { at }

const coach = Role.coach.rank()

// Each swimmer's id is their pace. Both lanes are full, and 150, 100 and 91 are waiting.
fn sample() -> Session {
  Session {
    plan: tuesday().plan,
    zone: "UTC",
    starts: Moment.epoch() + 1h,
    sheet: Sheet {
      limits: Limits { lanes: 2, per_lane: 2, gap: 10 },
      confirmed: [at(90), at(92), at(120), at(122)],
      waiting: [at(150), at(100), at(91)],
    },
  }
}

// Some trials, each with its swimmer, its day and its seconds, in the order that they were logged.
type Logged = (Str, Str, Int)

const usual_trials: [Logged] = [("95", "2027-02-20", 380), ("91", "2027-02-20", 364)]

// Returns the rule that stops `user_id` from making this edit to a session, or "" if none does.
fn broken_by(
  user_id: Str,
  role: Int = 0,
  saved: Session = sample(),
  trials: [Logged] = usual_trials,
  make_edit: fn(edit Session),
) -> Text {
  var before = State {}, edited = copy saved
  before.sessions.insert("1", saved)
  for i, (owner, swum_on, seconds) in trials {
    trial = SavedTrial { swum_on: day(swum_on), seconds }
    before.trials.insert((owner, "{i}"), Private(owner, trial))
  }

  var after = copy before
  make_edit(edit edited)
  after.sessions.put("1", edited)
  broken_rule(before, after, user_id, role)
}

fn broken_rule(before: State, after: State, user_id: Str, role: Int) -> Text {
  var tx = saved_state.fake_tx(user_id, Moment.epoch(), role)
  saved_state.run_rules(before, after, edit tx)
  if tx.broken_rule is some(rule) { "{rule.text()}" } else { "" }
}

test "only a coach can set someone else's name" {
  before = State {}
  var after = copy before
  after.names.put("ann", "Ann")
  expect broken_rule(before, after, "ann", 0) == ""
    and broken_rule(before, after, "bo", coach) == ""
  expect broken_rule(before, after, "bo", 0).contains("someone else's name")
}

test "only a coach can post, edit or cancel a session" {
  expect broken_by("cy", role: coach, session => session.is_canceled = true) == ""
  expect broken_by("90", session => session.is_canceled = true).contains("only a coach")
  expect broken_by("90", session => session.plan.title = "Mine").contains("only a coach")
  expect broken_by("90", session => session.sheet.limits.gap = 11).contains("only a coach")
}

test "a new session is held to the rules as if its sheet had been empty, and none is deleted" {
  (nothing, empty) =
    (State {}, Session { ..sample(), sheet: Sheet { limits: sample().sheet.limits } })
  var posted = copy nothing
  posted.sessions.put("1", empty)
  expect broken_rule(nothing, posted, "cy", coach) == ""
  expect broken_rule(posted, nothing, "cy", coach) != ""

  posted.sessions.put("1", Session { ..empty, sheet: Sheet { ..empty.sheet, confirmed: [at(95)] } })
  expect broken_rule(nothing, posted, "cy", coach).contains("your sign-up")
  expect broken_rule(nothing, posted, "95", coach).contains("recent trial")
}

test "a session that has started or been canceled never changes" {
  closed =
    each(Session { ..sample(), starts: Moment.epoch() }, Session { ..sample(), is_canceled: true })
  expect broken_by("cy", role: coach, saved: closed, session => session.sheet.leave("91"))
    .contains("never changes")
}

test "only a swimmer can log or delete their trials" {
  empty = State {}
  var logged = copy empty
  trial = SavedTrial { swum_on: tuesday().plan.date, seconds: 400 }
  logged.trials.insert(("ann", "1"), Private("ann", trial))
  expect broken_rule(empty, logged, "ann", 0) == ""
  expect broken_rule(empty, logged, "cy", coach).contains("their trials")
}

fn with_trials(count: Int) -> State {
  var state = State {}
  trial = SavedTrial { swum_on: tuesday().plan.date, seconds: 400 }
  for i in 0..count { state.trials.insert(("ann", "{i}"), Private("ann", trial)) }
  state
}

test "a swimmer may keep 1,000 trials, and one who has more can still delete them" {
  expect broken_rule(with_trials(999), with_trials(1000), "ann", 0) == ""
  expect broken_rule(with_trials(1000), with_trials(1001), "ann", 0).contains("1,000 trials")
  expect broken_rule(with_trials(1005), with_trials(1004), "ann", 0) == ""
}

test "a confirmed swimmer never goes back to waiting" {
  rule = broken_by("cy", role: coach, session => {
    session.sheet.confirmed[1] = at(100)
    session.sheet.waiting = [at(150), at(91), at(92)]
  })

  expect rule.contains("back to waiting")
}

test "only you or a coach can take you off a sheet, one at a time" {
  expect broken_by("92", session => session.sheet.leave("92")) == ""
  expect broken_by("cy", role: coach, session => session.sheet.leave("92")) == ""
  expect broken_by("100", session => session.sheet.leave("92")).contains("take you off")
  rule = broken_by("cy", role: coach, session => {
    session.sheet.leave("91")
    if each(true, false) { session.sheet.leave("150") } else { session.sheet.limits.gap = 9 }
  })

  expect rule.contains("take you off")
}

fn named(paces: [Pace]) -> List<SignUpId> { paces.map(pace => at(pace).sign_up_id()) }

test "several leave at once only as a coach tightens a limit, and only those who had a place" {
  limits = sample().sheet.limits
  narrower = Limits { ..limits, lanes: 1 }
  expect broken_by("cy", role: coach, session => {
    session.sheet.set_limits(narrower, leaving: named([120, 122]))
  }) == ""

  expect broken_by("cy", role: coach, session => {
    session.sheet.set_limits(narrower, leaving: named([120, 122]))
    session.sheet.leave("150")
  }).contains("take you off")

  expect broken_by("120", session => {
    session.sheet.set_limits(narrower, leaving: named([120, 122]))
  }).contains("only a coach")

  others: [(Limits, List<SignUpId>)] = [
    (limits, named([120, 122])),
    (Limits { ..limits, lanes: 3 }, named([120])),
  ]
  for (no_tighter, leaving) in others {
    expect broken_by("cy", role: coach, session => {
      session.sheet.set_limits(no_tighter, leaving: leaving)
    }).contains("take you off")
  }
}

// Puts a new sign-up at the end of the waiting list.
fn wait_as(edit session: Session, swimmer: Swimmer) {
  session.last_number += 1
  session.sheet.waiting.push(Swimmer { ..swimmer, stamp: Stamp { number: session.last_number } })
}

test "a sign-up that's made or changed gets a stamp that it has never had" {
  used = Session { ..sample(), last_number: 7 }
  for (number, last_number, is_allowed) in [
    (8, 8, true), (7, 7, false), (7, 8, false), (8, 7, false),
  ] {
    rule = broken_by("95", saved: used, session => {
      session.sheet.waiting.push(Swimmer { ..at(95), stamp: Stamp { number } })
      session.last_number = last_number
    })

    expect if is_allowed { rule == "" } else { rule.contains("stamp") }
  }

  for (number, revision, is_allowed) in [(0, 1, true), (0, 0, false), (1, 1, false)] {
    rule = broken_by("91", saved: used, session => {
      session.sheet.waiting[2] = Swimmer { ..at(91, :speed), stamp: Stamp { number, revision } }
    })

    expect if is_allowed { rule == "" } else { rule.contains("stamp") }
  }

  expect broken_by("91", saved: used, session => session.last_number = 6).contains("stamp")
  expect broken_by("91", session => session.sheet.confirmed[0].stamp.revision = 1)
    .contains("your sign-up")
}

test "only you can make or change your sign-up" {
  expect broken_by("95", session => wait_as(edit session, at(95))) == ""
  expect broken_by("cy", role: coach, session => wait_as(edit session, at(95)))
    .contains("your sign-up")
  expect broken_by("92", session => session.sheet.confirmed[0].pace = 89).contains("your sign-up")
}

// The session is on 2027-03-02, and 380 seconds is a pace of 95.
fn sign_up_after(trials: [Logged]) -> Text {
  broken_by("95", trials: trials, session => wait_as(edit session, at(95)))
}

test "a sign-up is at the pace of your own latest trial, from the last 90 days" {
  expect sign_up_after([("95", "2026-12-02", 380)]) == ""
  expect sign_up_after([("95", "2027-02-20", 380), ("95", "2027-02-19", 400)]) == ""
  expect sign_up_after([("95", "2027-02-20", 400), ("95", "2027-02-20", 380)]) == ""

  expect sign_up_after([]).contains("recent trial")
  expect sign_up_after([("950", "2027-02-20", 380)]).contains("recent trial")
  expect sign_up_after([("95", "2026-12-01", 380)]).contains("recent trial")
  expect sign_up_after([("95", "2027-02-20", 382)]).contains("recent trial")
  expect sign_up_after([("95", "2027-02-21", 400), ("95", "2027-02-20", 380)])
    .contains("recent trial")
  expect sign_up_after([("95", "2027-02-20", 380), ("95", "2027-02-20", 400)])
    .contains("recent trial")
  expect broken_by("91", session => session.sheet.waiting[2].pace = 93).contains("recent trial")
}

test "a vacancy goes to the longest-waiting swimmer who fits" {
  rule = broken_by("92", session => {
    session.sheet.confirmed[1] = at(91)
    session.sheet.waiting = [at(150), at(100)]
  })

  expect rule.contains("longest-waiting")
  expect broken_by("91", session => session.sheet.waiting.reverse()).contains("longest-waiting")
}

test "the confirmed swimmers fit, and nobody who is waiting would" {
  expect broken_by("92", session => _ = session.sheet.confirmed.remove(1)).contains("swimmers fit")
  expect broken_by("95", session => session.sheet.confirmed.push(at(95))) != ""
  expect broken_by("cy", role: coach, session => session.sheet.limits.lanes = 1)
    .contains("swimmers fit")
}

test "nobody is on a sheet twice, or down for a workout that isn't offered" {
  expect broken_by("91", session => session.sheet.waiting.push(at(91))).contains("twice")
  expect broken_by("95", session => wait_as(edit session, at(95, :technique))).contains("offered")
}

fn choosing(second: Workout) -> Text {
  broken_by("95", session => wait_as(edit session, Swimmer("95", 95, :endurance, second)))
}

test "a second choice is another workout that's offered" {
  expect choosing(:speed) == ""
  expect choosing(:technique).contains("offered")
  expect choosing(:endurance).contains("same as the first")
  expect broken_by("92", session => session.sheet.confirmed[0].other = :second(:speed))
    .contains("your sign-up")
}

fn hoping(pace: Pace) -> Swimmer { Swimmer("{pace}", pace, :speed, :endurance) }

// The swimmers at 90 to 92 do speed. Those at 94 and 96 would too, but do endurance with 93.
fn with_hopes(waiting: List<Swimmer> = []) -> Session {
  confirmed = [
    hoping(90),
    hoping(91),
    hoping(92),
    at(93),
    hoping(94).in_second(),
    hoping(96).in_second(),
  ]
  limits = Limits { lanes: 2, per_lane: 3, gap: 10 }
  Session { ..sample(), sheet: Sheet { limits, confirmed, waiting } }
}

test "only your own change can take you out of your first choice" {
  rule = broken_by("cy", role: coach, saved: with_hopes(), session => {
    session.sheet.confirmed[2] = hoping(92).in_second()
    session.sheet.confirmed[4] = hoping(94)
  })

  expect rule.contains("out of your first choice")
}

// Returns the rule that stops the swimmer at 90 from leaving, with these confirmed after 93.
fn leaving_with(confirmed: List<Swimmer>, waiting: List<Swimmer> = []) -> Text {
  broken_by("90", saved: with_hopes(waiting: waiting), session => {
    session.sheet.confirmed = [hoping(91), hoping(92), at(93)] + confirmed
    session.sheet.waiting.retain(waiter => not confirmed.any(it => it.id == waiter.id))
  })
}

test "people move up as soon as they can, in turn, and after those who are waiting" {
  (earlier, later, waiter) = (hoping(94), hoping(96), hoping(98))
  expect leaving_with([earlier, later.in_second()]) == ""
  expect leaving_with([earlier.in_second(), later]).contains("move up in turn")
  expect leaving_with([later.in_second(), earlier]).contains("move up in turn")
  expect leaving_with([earlier.in_second(), later.in_second()]).contains("could move up")

  fair = [earlier.in_second(), later.in_second(), waiter]
  expect leaving_with(fair, waiting: [waiter]) == ""
  hasty = [earlier, later.in_second(), waiter.in_second()]
  expect leaving_with(hasty, waiting: [waiter]).contains("move up in turn")
}
