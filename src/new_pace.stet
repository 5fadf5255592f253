// Bringing all of a swimmer's sign-ups to their latest pace.
import calls
import time
import server/backend { Now, Tx, User }
import ../share/swimming { Pace, Workout }
import ./access { Member }
import ./board { Standing, standing_of }
import ./lanes { Swimmer }
import ./notices
import ./session { Session }
import ./state { State }

// `id` is the session's, and `pace` is the one that they signed up with.
pub data SignUp { key id: Text, title: Text, date: time.Date, pace: Pace }

// The user's sign-ups that aren't at their latest pace, the soonest first.
export query at_another_pace(user: User, now: Now, db: State) -> List<SignUp> {
  member = access.member(user)
  latest = access.own_latest_trial(db, member) else return []
  db.upcoming_ids(now).filter_map(id => {
    (session, entry) = try open_sign_up(db, member, id, now)
    if entry.pace == latest.clocked.pace() { return none }
    SignUp { id, title: session.plan.title, date: session.plan.date, pace: entry.pace }
  })
}

// The sessions in which a press put the user at `pace`, and those where no lane had room for that.
pub data Report { pace: Pace, updated: List<Text> = [], without_room: List<Text> = [] }

// `listed` has the sessions that the user saw, so that a late press can't reach one that they've
// signed up for since. A sign-up that can't be updated is left as it is, and doesn't stop the rest.
export mutation use_for_all(user: User, edit db: State, edit tx: Tx, listed: List<Text>) -> Report {
  member = access.member(user)
  trial = access.own_latest_trial(db, member)
    else fail calls.invalid("You have no trial left, so there's no new pace to use.")
  pace = trial.clocked.pace()
  var report = Report { pace }
  for id in db.upcoming_ids(tx.now) {
    if not listed.has(id) { continue }
    (saved, entry) = open_sign_up(db, member, id, tx.now) else continue
    if entry.pace == pace or not trial.is_recent_on(saved.plan.date) { continue }
    var session = saved
    session.sheet.enter(Swimmer { ..entry.in_first(), pace }) catch _ {
      report.without_room.push(id)
      continue
    }

    notices.save_and_tell(edit db, edit tx, id, session)
    report.updated.push(id)
  }

  report
}

// If they're waiting, `workout` is their first choice.
pub data Placing {
  key id: Text,
  title: Text,
  date: time.Date,
  standing: Standing,
  workout: Workout,
  is_second_choice: Bool,
}

// What the user has in each of these sessions that has them at their latest pace. This isn't part
// of the report, which could stay on a screen after another trial or a withdrawal made it false.
export query placings(user: User, now: Now, db: State, ids: List<Text>) -> List<Placing> {
  member = access.member(user)
  latest = access.own_latest_trial(db, member) else return []
  db.upcoming_ids(now).filter_map(id => {
    if not ids.has(id) { return none }
    (session, entry) = try open_sign_up(db, member, id, now)
    if entry.pace != latest.clocked.pace() { return none }
    Placing {
      id,
      title: session.plan.title,
      date: session.plan.date,
      standing: standing_of(member.id, session.sheet),
      workout: entry.workout,
      is_second_choice: entry.is_in_second(),
    }
  })
}

// Returns none unless the member is on this session's sheet, and it may still be changed.
fn open_sign_up(db: State, member: Member, id: Str, now: Moment) -> (Session, Swimmer)? {
  session = try db.sessions.get(id)
  if session.stage(now) is not :open { return none }
  entry = try session.sheet.find(member.id)
  (session, entry)
}
