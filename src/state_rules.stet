// The rules that the store holds every change to, whichever mutation, job or sign-up made it. If
// one is broken, nothing is saved. Each is named here. A test of a sheet that needs nothing but its
// own session is in sheet_rules.stet.
part of state

pub State is saved_state.Stored {
  keeps_members = true
  keeps_jobs = true
  staff_role = Role.coach.rank()  // The lowest rank for an export that takes `Staff`.

  // These say how the rows may change. One with a `proved require` is also proved of every
  // mutation.
  fn rules(before: State, after: State, edit tx: saved_state.Tx) {
    State { names, sessions, trials } = after  // so that a new table can't be overlooked

    only_own_name = names.all_changes(before.names, (member_id, _, _) => member_id == tx.user_id)
    tx.guard_rule("only staff can set someone else's name", only_own_name or is_by_coach(tx))

    only_own_trials = trials.all_changes(before.trials, (key, _, _) => key.0 == tx.user_id)
    kept_trials = tx.keeps_rule("only a swimmer can log or delete their trials", only_own_trials)
    proved require kept_trials

    // This isn't an invariant, since someone may have logged more before there was a limit.
    within_limit = trials.all_changes(before.trials, (key, _, now) => {
      now is none or trials.count_under(key.0) <= max_trials
    })

    kept_limit = tx.keeps_rule("a swimmer may keep 1,000 trials", within_limit)
    proved require kept_limit

    only_coaches = is_by_coach(tx) or sessions.all_changes(before.sessions, (_, was, now) => {
      was is some(earlier) and now is some(later) and has_same_setup(earlier, later)
    })

    kept_coaches = tx.keeps_rule("only a coach can post, edit or cancel a session", only_coaches)
    proved require kept_coaches

    only_open =
      sessions.all_old_rows(before.sessions, was => not was.is_canceled and tx.now < was.starts)
    kept_open =
      tx.keeps_rule("a session that has started or been canceled never changes", only_open)
    proved require kept_open

    guard_places(before, after, edit tx)
    guard_sign_ups(before, after, edit tx)
    guard_turns(before, after, edit tx)
    if not tx.skips_proof {
      proved require keeps_sheets_in_order(before, after, tx.user_id)
    }
  }

  // These say what's true of each session, so a new release also runs them on all that are saved.
  fn invariants(before: State, after: State, edit checks: saved_state.Checks) {
    checks.guard_rule(
      "the confirmed swimmers fit, nobody who is waiting would, and nobody could move up",
      all_sessions(before, after, (_, now) => now.sheet.is_settled()),
    )

    checks.guard_rule(
      "nobody is on a sheet twice",
      all_sessions(before, after, (_, now) => sheet_rules.lists_nobody_twice(now.sheet)),
    )

    checks.guard_rule(
      "everyone's choices are workouts that are offered",
      all_sessions(before, after, (_, now) => sheet_rules.offers_every_choice(now)),
    )

    checks.guard_rule(
      "a second choice isn't the same as the first",
      all_sessions(before, after, (_, now) => sheet_rules.has_distinct_choices(now.sheet)),
    )
  }
}

// Nobody loses what they have.
fn guard_places(before: State, after: State, edit tx: saved_state.Tx) {
  keeps_places =
    all_sessions(before, after, (was, now) => { sheet_rules.keeps_places(was.sheet, now.sheet) })

  tx.guard_rule("a confirmed swimmer never goes back to waiting", keeps_places)

  keeps_first = all_sessions(before, after, (was, now) => {
    sheet_rules.keeps_first_choices(was.sheet, now.sheet, tx.user_id)
  })

  tx.guard_rule("only your own change can take you out of your first choice", keeps_first)

  removes_fairly = all_sessions(before, after, (was, now) => {
    sheet_rules.removes_fairly(was.sheet, now.sheet, tx.user_id, is_by_coach(tx))
  })

  tx.guard_rule("only you or a coach can take you off a sheet", removes_fairly)
}

// A sign-up that's made or changed is the user's own, with their pace and a new stamp.
fn guard_sign_ups(before: State, after: State, edit tx: saved_state.Tx) {
  only_own_entry = all_sessions(before, after, (was, now) => {
    sheet_rules.new_entries(was.sheet, now.sheet).all(swimmer => swimmer.id == tx.user_id)
  })

  tx.guard_rule("only you can make or change your sign-up", only_own_entry)

  has_own_pace = all_sessions(before, after, (was, now) => {
    entries = sheet_rules.new_entries(was.sheet, now.sheet)
    entries.all(swimmer => has_recent_trial(after, swimmer, now.plan.date))
  })

  tx.guard_rule("a sign-up is at the pace of your own latest, recent trial", has_own_pace)

  is_stamped = all_sessions(before, after, sheet_rules.has_new_stamps)
  tx.guard_rule("a sign-up that's made or changed gets a stamp that it has never had", is_stamped)
}

// What's free goes to whoever is due it.
fn guard_turns(before: State, after: State, edit tx: saved_state.Tx) {
  tx.guard_rule(
    "a vacancy goes to the longest-waiting swimmer who fits, and then people move up in turn",
    all_sessions(before, after, (was, now) => sheet_rules.keeps_turns(was.sheet, now.sheet)),
  )
}

// Tests each session that has changed, as it was and as it is. A new one's sheet was empty.
fn all_sessions(before: State, after: State, is_allowed: fn(Session, Session) -> Bool) -> Bool {
  after.sessions.all_changes(before.sessions, (_, was, now) => {
    saved = now else return false  // A session is canceled, and never deleted.
    match was {
      some(earlier) => is_allowed(earlier, saved)
      none => is_allowed(Session { ..saved, sheet: Sheet { limits: saved.sheet.limits } }, saved)
    }
  })
}

fn is_by_coach(tx: saved_state.Tx) -> Bool { tx.role >= Role.coach.rank() }

fn has_same_setup(a: Session, b: Session) -> Bool {
  a.plan == b.plan
    and a.zone == b.zone
    and a.starts == b.starts
    and a.is_canceled == b.is_canceled
    and a.sheet.limits == b.sheet.limits
}

// This doesn't ask access.stet for the trial, so that a slip there is caught. Of two on one day,
// the one that was logged last counts.
fn has_recent_trial(db: State, swimmer: Swimmer, day: time.Date) -> Bool {
  reader = private_rows.read_as(swimmer.id)
  var latest: SavedTrial? = none
  for stored in db.trials.all().under(swimmer.id).values() {
    saved = stored.read(reader) else continue
    if latest is some(other) and other.swum_on > saved.swum_on { continue }
    latest = saved
  }

  trial = latest else return false
  TrialTime { seconds: trial.seconds }.pace() == swimmer.pace
    and time.days_between(trial.swum_on, day) <= trial_lasts_days
}

// A new sheet is in order, one that was stays so, and nobody goes back to waiting or is moved down.
// The guards would refuse any other change, and this says that they never have to.
pub spec fn keeps_sheets_in_order(before: State, after: State, user_id: Str) -> Bool {
  every id: Text {
    if after.sessions.row(id) is some(now) {
      match before.sessions.row(id) {
        some(was) => if was.sheet.is_in_order() {
          now.sheet.is_in_order()
            and now.sheet.keeps_places_of(was.sheet)
            and now.sheet.keeps_workouts_of(was.sheet, user_id)
        }
        none => now.sheet.is_in_order()
      }
    }
  }
}
