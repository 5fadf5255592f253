// Bringing all of a swimmer's sign-ups to their latest pace.
import calls
import time
import server/backend { Now, Tx, User }
import ../share/stamps { SignUpId }
import ../share/swimming { Pace, Trial, Workout }
import ./access { Member }
import ./board { Standing, standing_of }
import ./lanes { Swimmer }
import ./saving { save_session }
import ./session { Session }
import ./sheet { Sheet }
import ./state { State, keeps_sheets_in_order }

// One of the user's sign-ups, and the pace that it has.
pub data SignUp { key session_id: Text, id: SignUpId, title: Text, date: time.Date, pace: Pace }

// The sign-ups that the user saw when they pressed, each under its session's id.
pub type Listed = Map<Text, SignUpId>

// The user's sign-ups that aren't at their latest pace, the soonest first.
export query at_another_pace(user: User, now: Now, db: State) -> List<SignUp> {
  claim if succeeds {
    every shown in result {
      db.sessions.row(shown.session_id) is some(saved)
        and saved.stage(now) is :open
        and (any entry in saved.sheet.entries() {
          entry.id == user.id
            and shown.id == SignUpId { swimmer_id: user.id, number: entry.stamp.number }
            and entry.pace == shown.pace
        })
        and any trial: Trial {
          access.is_latest_trial(db, user.id, trial) and trial.clocked.pace() != shown.pace
        }
    }
  }

  member = access.member(user)
  latest = access.own_latest_trial(db, member) else return []
  db.upcoming_ids(now).filter_map(id => {
    (session, entry) = try open_sign_up(db, member, id, now)
    if entry.pace == latest.clocked.pace() { return none }
    SignUp {
      session_id: id,
      id: entry.sign_up_id(),
      title: session.plan.title,
      date: session.plan.date,
      pace: entry.pace,
    }
  })
}

// The sessions in which a press put the user at `pace`, and those where no lane had room for that.
pub data Report { pace: Pace, updated: List<Text> = [], without_room: List<Text> = [] }

// This only reaches the sign-ups that were listed, so a late press can't change one that's been
// made since. One that can't be updated is left as it is, and doesn't stop the rest.
export mutation use_for_all(user: User, edit db: State, edit tx: Tx, shown: Listed) -> Report {
  // It uses the user's latest trial, changes just the sessions that it reports, and passes over
  // none that could be updated.
  claim if succeeds {
    any trial: Trial {
      access.is_latest_trial(old db, user.id, trial)
        and trial.clocked.pace() == result.pace
        and updates_only(old db, db, result.updated, user.id, trial)
        and every id, named in shown {
          result.updated.has(id) or not could_update(old db, id, named, user.id, trial, tx.now)
        }
    }
  }

  // However late it is, it reaches only the sign-ups that were listed.
  claim if succeeds {
    every id in result.updated { is_listed(old db, id, user.id, shown) }
  }

  member = access.member(user)
  trial = access.own_latest_trial(db, member)
    else fail calls.invalid("You have no trial left, so there's no new pace to use.")
  pace = trial.clocked.pace()
  var report = Report { pace }
  for id, named in shown {
    invariant report.pace == pace and updates_only(old db, db, report.updated, member.id, trial)
    invariant every done in report.updated {
      not _rest.has(done) and is_listed(old db, done, member.id, shown)
    }

    invariant keeps_sheets_in_order(old db, db, member.id)
    invariant every done, its_sign_up in shown {
      _rest.has(done)
        or report.updated.has(done)
        or not could_update(old db, done, its_sign_up, member.id, trial, tx.now)
    }

    (saved, entry) = open_sign_up(db, member, id, tx.now) else continue
    if entry.sign_up_id() != named { continue }
    if entry.pace == pace or not trial.is_recent_on(saved.plan.date) { continue }
    prove not report.updated.has(id)
    var session = saved
    change_pace(edit session.sheet, entry, pace) catch _ {
      report.without_room.push(id)
      continue
    }

    save_session(edit db, edit tx, id, session)
    report.updated.push(id)
  }

  report
}

fn change_pace(edit sheet: Sheet, entry: Swimmer, pace: Pace) {
  proved require sheet.entries().has(entry)
  spec was = old sheet
  claim succeeds == was.can_take(entry.at_pace(pace))
  claim if succeeds {
    has_new_pace(was, sheet, entry.id, pace)
      and (every other in was.confirmed { other.id == entry.id or sheet.has_kept(other) })
      and if was.is_in_order() { sheet.is_in_order() and sheet.keeps_places_of(was) }
  }

  sheet.enter(entry.at_pace(pace))
}

// Each of these sessions has had the swimmer's sign-up put at this trial's pace, and no other has
// changed.
spec fn updates_only(
  before: State,
  after: State,
  ids: [Text],
  swimmer_id: Str,
  trial: Trial,
) -> Bool {
  every id: Text {
    if ids.has(id) {
      before.sessions.row(id) is some(was)
        and after.sessions.row(id) is some(now)
        and now == Session { ..was, sheet: now.sheet }
        and time.days_between(trial.swum_on, was.plan.date) <= 90
        and has_new_pace(was.sheet, now.sheet, swimmer_id, trial.clocked.pace())
    } else {
      identical(after.sessions.row(id), before.sessions.row(id))
    }
  }
}

spec fn is_listed(db: State, id: Str, swimmer_id: Str, listed: Listed) -> Bool {
  db.sessions.row(id) is some(saved)
    and saved.sheet.find(swimmer_id) is some(mine)
    and listed.get(id) == some(SignUpId { swimmer_id, number: mine.stamp.number })
}

spec fn could_update(
  db: State,
  id: Str,
  named: SignUpId,
  swimmer_id: Str,
  trial: Trial,
  now: Moment,
) -> Bool {
  pace = trial.clocked.pace()
  db.sessions.row(id) is some(saved)
    and saved.stage(now) is :open
    and time.days_between(trial.swum_on, saved.plan.date) <= 90
    and saved.sheet.find(swimmer_id) is some(mine)
    and named == SignUpId { swimmer_id, number: mine.stamp.number }
    and mine.pace != pace
    and saved.sheet.can_take(mine.at_pace(pace))
}

// The swimmer was on the sheet, and it has changed as it would for their own choices at this pace.
// They're still on it, with that pace and those choices, and still have any place that they had.
spec fn has_new_pace(was: Sheet, now: Sheet, swimmer_id: Str, pace: Pace) -> Bool {
  opaque

  claim if result {
    every entry in now.entries() { entry.id != swimmer_id or entry.pace == pace }
  }

  any mine in was.entries() {
    mine.id == swimmer_id
      and now.follows_entry(was, mine.at_pace(pace))
      and now.lists(swimmer_id)
      and (every entry in now.entries() {
        entry.id != swimmer_id or (entry.pace == pace and entry.choices() == mine.choices())
      })
      and (now.is_confirmed(swimmer_id) or not was.is_confirmed(swimmer_id))
  }
}

// Where the user stands in one session. If they're waiting, `workout` is their first choice.
pub data Placing {
  key session_id: Text,
  title: Text,
  date: time.Date,
  standing: Standing,
  workout: Workout,
  is_second_choice: Bool,
}

// What the user has in each of these sessions that has them at their latest pace. This isn't part
// of the report, which could stay on a screen after another trial or a withdrawal made it false.
export query placings(user: User, now: Now, db: State, ids: List<Text>) -> List<Placing> {
  // Each session that they're told of has them at their latest pace, in the workout that's shown.
  claim if succeeds {
    every shown in result {
      ids.has(shown.session_id)
        and db.sessions.row(shown.session_id) is some(saved)
        and any entry in saved.sheet.entries() {
          entry.id == user.id and entry.workout == shown.workout and any trial: Trial {
            access.is_latest_trial(db, user.id, trial) and trial.clocked.pace() == entry.pace
          }
        }
    }
  }

  member = access.member(user)
  latest = access.own_latest_trial(db, member) else return []
  db.upcoming_ids(now).filter_map(id => {
    if not ids.has(id) { return none }
    (session, entry) = try open_sign_up(db, member, id, now)
    if entry.pace != latest.clocked.pace() { return none }
    Placing {
      session_id: id,
      title: session.plan.title,
      date: session.plan.date,
      standing: standing_of(member.id, session.sheet),
      workout: entry.workout,
      is_second_choice: entry.is_in_second(),
    }
  })
}

// Returns none unless the member is on this session's sheet, and it may still be changed.
fn open_sign_up(db: State, member: Member, id: Str, now: Moment) -> (Session, Swimmer)? {
  session = try db.sessions.get(id)
  if session.stage(now) is not :open { return none }
  entry = try session.sheet.find(member.id)
  (session, entry)
}
