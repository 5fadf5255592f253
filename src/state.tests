// These tests break each rule in `State.rules` on purpose. The mutations never do, so nothing else
// would notice if a rule were weakened or removed.
import ./lanes { at }
import ./planning { tuesday }
import ./sheet { sheet_of }

const coach = Role.coach.rank()

// Each swimmer's id is their pace. Both lanes are full, and 150, 100 and 91 are waiting.
fn sample() -> Session {
  Session {
    plan: tuesday().plan,
    zone: "UTC",
    starts: Moment.epoch() + 1h,
    sheet: sheet_of([at(90), at(92), at(120), at(122), at(150), at(100), at(91)]),
  }
}

// Returns the rule that stops `user_id` from making this edit to a session, or "" if none does.
fn broken_by(
  user_id: Str,
  role: Int = 0,
  saved: Session = sample(),
  make_edit: fn(edit Session),
) -> Text {
  var before = State {}, edited = copy saved
  before.sessions.insert("1", saved)
  var after = copy before
  make_edit(edit edited)
  after.sessions.put("1", edited)
  broken_rule(before, after, user_id, role)
}

fn broken_rule(before: State, after: State, user_id: Str, role: Int) -> Text {
  var tx = saved_state.fake_tx(user_id, Moment.epoch(), role)
  saved_state.run_rules(before, after, edit tx)
  if tx.broken_rule is some(rule) { "{rule.text()}" } else { "" }
}

test "only a coach can set someone else's name" {
  before = State {}
  var after = copy before
  after.names.put("ann", "Ann")
  expect broken_rule(before, after, "ann", 0) == ""
    and broken_rule(before, after, "bo", coach) == ""
  expect broken_rule(before, after, "bo", 0).contains("someone else's name")
}

test "only a coach can post, edit or cancel a session" {
  expect broken_by("cy", role: coach, session => session.is_canceled = true) == ""
  expect broken_by("90", session => session.is_canceled = true).contains("only a coach")
  expect broken_by("90", session => session.plan.title = "Mine").contains("only a coach")
  expect broken_by("90", session => session.sheet.limits.gap = 11).contains("only a coach")
}

test "a session that has started or been canceled never changes" {
  closed =
    each(Session { ..sample(), starts: Moment.epoch() }, Session { ..sample(), is_canceled: true })
  expect broken_by("cy", role: coach, saved: closed, session => session.sheet.leave("91"))
    .contains("never changes")
}

test "only a swimmer can log or delete their trials" {
  empty = State {}
  var logged = copy empty
  trial = SavedTrial { swum_on: tuesday().plan.date, seconds: 400 }
  logged.trials.insert(("ann", "1"), Private("ann", trial))
  expect broken_rule(empty, logged, "ann", 0) == ""
  expect broken_rule(empty, logged, "cy", coach).contains("their trials")
}
