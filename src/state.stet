// What the server saves, and the rules that it follows. Rows are held in memory, and each change is
// synced to a log on disk before the reply is sent.
import time
import server/members
import server/private_rows { Private }
import server/saved_state
import server/store
import ../share/swimming { TrialSeconds, TrialTime, trial_lasts_days }
import ./lanes { Swimmer }
import ./roles { Role }
import ./session { Session }
import ./sheet { Sheet }
import ./sheet_rules

// A form shows the message that follows each `where`.
pub type UserName = Text
  where not it.is_blank() and it.char_count() <= 100, "Enter a name of up to 100 characters."

pub data SavedTrial { swum_on: time.Date, seconds: TrialSeconds }

pub const max_trials = 1000  // for each swimmer

pub data SessionIndexes { ends: store.Index<Moment> }

pub SessionIndexes is store.Indexes<Text, Session> {
  fn add_keys(edit self, _id: Text, session: Session) { @ends.add(session.ends()) }
}

pub type State {
  // By user id. Show these to others, and not email addresses.
  pub names: store.Table<Text, UserName> = store.Table(),
  // by id
  pub trials: store.Table<(Text, Text), Private<SavedTrial>> = store.Table(),  // by swimmer and id
  pub sessions: store.Table<Text, Session, store.InMemory, SessionIndexes> = store.Table(),
}

pub State is store.Tables

// The sessions that haven't ended, the soonest first.
pub fn State.upcoming_ids(self, now: Moment) -> List<Text> {
  @sessions
    .all_by(it => it.ends)
    .from(now)
    .keys()
    .sorted_by(id => @sessions.get(id)?.starts else now)
}

// All that has changed in the sessions is that this swimmer has left this one.
pub spec fn State.has_taken_off(self, before: State, id: Str, swimmer_id: Str) -> Bool {
  @sessions.differs_only_at(before.sessions, id)
    and before.sessions.row(id) is some(was)
    and @sessions.row(id) is some(now)
    and now == Session { ..was, sheet: now.sheet }
    and now.sheet.follows_leaving(was.sheet, swimmer_id)
}

pub const database = saved_state.Database<State>.new()

// Users sign in with an email address that they've shown is theirs. Their session is in a cookie.
pub const store_options: saved_state.Options = saved_state.Options {
  members: members.Options {
    token_transport: :cookie,
    names: :confirmed_emails,
    // So that an admin who leaves can be removed by another. Any admin can then demote or disable
    // the rest, so say that in your README.
    top_role: Role.admin.rank(),
  },
}

pub State is saved_state.Stored {
  keeps_members = true
  keeps_jobs = true
  staff_role = Role.coach.rank()  // The lowest rank for an export that takes `Staff`.

  // This runs after every change, whichever mutation, job or sign-up made it. If a rule is broken,
  // nothing is saved. A rule with a `proved require` is also proved of every mutation.
  fn rules(before: State, after: State, edit tx: saved_state.Tx) {
    // A new table won't compile until it's listed here. Give it a rule, or write `name: _`.
    State { names, sessions, trials } = after

    only_own_name = names.all_changes(before.names, (member_id, _, _) => member_id == tx.user_id)
    tx.guard_rule(
      "only staff can set someone else's name",
      only_own_name or tx.role >= Role.coach.rank(),
    )

    only_own_trials = trials.all_changes(before.trials, (key, _, _) => key.0 == tx.user_id)
    kept_trials = tx.keeps_rule("only a swimmer can log or delete their trials", only_own_trials)
    proved require kept_trials

    // This isn't an invariant, since someone may have logged more before there was a limit.
    within_limit = trials.all_changes(before.trials, (key, _, now) => {
      now is none or trials.count_under(key.0) <= max_trials
    })

    kept_limit = tx.keeps_rule("a swimmer may keep 1,000 trials", within_limit)
    proved require kept_limit

    only_coaches = tx.role >= Role.coach.rank()
      or sessions.all_changes(before.sessions, (_, was, now) => {
        was is some(earlier) and now is some(later) and has_same_setup(earlier, later)
      })

    kept_coaches = tx.keeps_rule("only a coach can post, edit or cancel a session", only_coaches)
    proved require kept_coaches

    only_open =
      sessions.all_old_rows(before.sessions, was => not was.is_canceled and tx.now < was.starts)
    kept_open =
      tx.keeps_rule("a session that has started or been canceled never changes", only_open)
    proved require kept_open

    guard_sheets(before, after, edit tx)
    if not tx.skips_proof {
      proved require keeps_sheets_in_order(before, after, tx.user_id)
    }
  }

  // These also run over every saved session when a new release starts.
  fn invariants(before: State, after: State, edit checks: saved_state.Checks) {
    is_settled = all_sheets(before, after, (_, now) => now.is_settled())
    checks.guard_rule(
      "the confirmed swimmers fit, nobody who is waiting would, and nobody could move up",
      is_settled,
    )

    is_once = all_sheets(before, after, (_, now) => sheet_rules.lists_nobody_twice(now))
    checks.guard_rule("nobody is on a sheet twice", is_once)

    is_offered = after.sessions.all_changes(before.sessions, (_, _, now) => {
      now is some(saved) and saved.sheet.chosen_workouts().all(it => saved.plan.has_workout(it))
    })

    checks.guard_rule("everyone's choices are workouts that are offered", is_offered)

    is_different = all_sheets(before, after, (_, now) => {
      now.everyone().all(it => it.other is none or it.in_first().workout != it.in_second().workout)
    })

    checks.guard_rule("a second choice isn't the same as the first", is_different)
  }
}

// A new sheet is in order, one that was stays so, and nobody goes back to waiting or is moved down.
// The guards would refuse any other change, and this says that they never have to.
pub spec fn keeps_sheets_in_order(before: State, after: State, user_id: Str) -> Bool {
  every id: Text {
    if after.sessions.row(id) is some(now) {
      match before.sessions.row(id) {
        some(was) => if was.sheet.is_in_order() {
          now.sheet.is_in_order()
            and now.sheet.keeps_places_of(was.sheet)
            and now.sheet.keeps_workouts_of(was.sheet, user_id)
        }
        none => now.sheet.is_in_order()
      }
    }
  }
}

fn guard_sheets(before: State, after: State, edit tx: saved_state.Tx) {
  keeps_places = all_sheets(before, after, sheet_rules.keeps_places)
  tx.guard_rule("a confirmed swimmer never goes back to waiting", keeps_places)

  keeps_first = all_sheets(before, after, (was, now) => {
    sheet_rules.keeps_first_choices(was, now, tx.user_id)
  })

  tx.guard_rule("only your own change can take you out of your first choice", keeps_first)

  is_coach = tx.role >= Role.coach.rank()
  removes_fairly = all_sheets(before, after, (was, now) => {
    sheet_rules.removes_fairly(was, now, tx.user_id, is_coach)
  })

  tx.guard_rule("only you or a coach can take you off a sheet", removes_fairly)

  only_own_entry = all_sheets(before, after, (was, now) => {
    sheet_rules.new_entries(was, now).all(swimmer => swimmer.id == tx.user_id)
  })

  tx.guard_rule("only you can make or change your sign-up", only_own_entry)

  has_own_pace = after.sessions.all_changes(before.sessions, (_, was, now) => {
    saved = now else return true
    earlier = was?.sheet else Sheet { limits: saved.sheet.limits }
    entries = sheet_rules.new_entries(earlier, saved.sheet)
    entries.all(swimmer => has_recent_trial(after, swimmer, saved.plan.date))
  })

  tx.guard_rule("a sign-up is at the pace of your own latest, recent trial", has_own_pace)

  is_stamped = after.sessions.all_changes(before.sessions, (_, was, now) => {
    saved = now else return true
    earlier = was else Session { ..saved, sheet: Sheet { limits: saved.sheet.limits } }
    has_new_stamps(earlier, saved)
  })

  tx.guard_rule("a sign-up that's made or changed gets a stamp that it has never had", is_stamped)

  keeps_turns = all_sheets(before, after, sheet_rules.keeps_turns)
  tx.guard_rule(
    "a vacancy goes to the longest-waiting swimmer who fits, and then people move up in turn",
    keeps_turns,
  )
}

// This doesn't ask access.stet for the trial, so that a slip there is caught. Of two on one day,
// the one that was logged last counts.
fn has_recent_trial(db: State, swimmer: Swimmer, day: time.Date) -> Bool {
  reader = private_rows.read_as(swimmer.id)
  var latest: SavedTrial? = none
  for stored in db.trials.all().under(swimmer.id).values() {
    saved = stored.read(reader) else continue
    if latest is some(other) and other.swum_on > saved.swum_on { continue }
    latest = saved
  }

  trial = latest else return false
  TrialTime { seconds: trial.seconds }.pace() == swimmer.pace
    and time.days_between(trial.swum_on, day) <= trial_lasts_days
}

// A late press is told from a timely one by its stamp, so no stamp may come round again.
fn has_new_stamps(was: Session, now: Session) -> Bool {
  was.last_number <= now.last_number
    and sheet_rules.new_entries(was.sheet, now.sheet).all(entry => {
      match was.sheet.find(entry.id)?.stamp {
        some(stamp) => entry.stamp.number == stamp.number and entry.stamp.revision > stamp.revision
        none => was.last_number < entry.stamp.number <= now.last_number
      }
    })
}

// Tests each sheet that has changed, as it was and as it is. A new session's was empty.
fn all_sheets(before: State, after: State, is_allowed: fn(Sheet, Sheet) -> Bool) -> Bool {
  after.sessions.all_changes(before.sessions, (_, was, now) => {
    saved = now else return false  // A session is canceled, and never deleted.
    match was {
      some(earlier) => is_allowed(earlier.sheet, saved.sheet)
      none => is_allowed(Sheet { limits: saved.sheet.limits }, saved.sheet)
    }
  })
}

fn has_same_setup(a: Session, b: Session) -> Bool {
  a.plan == b.plan
    and a.zone == b.zone
    and a.starts == b.starts
    and a.is_canceled == b.is_canceled
    and a.sheet.limits == b.sheet.limits
}
