// Bringing all of a swimmer's sign-ups to their latest pace.
import time
import server/backend { Now, User }
import ../share/swimming { Pace }
import ./access { Member }
import ./lanes { Swimmer }
import ./session { Session }
import ./state { State }

// `id` is the session's, and `pace` is the one that they signed up with.
pub data SignUp { key id: Text, title: Text, date: time.Date, pace: Pace }

// The user's sign-ups that aren't at their latest pace, the soonest first.
export query at_another_pace(user: User, now: Now, db: State) -> List<SignUp> {
  member = access.member(user)
  latest = access.own_latest_trial(db, member) else return []
  db.upcoming_ids(now).filter_map(id => {
    (session, entry) = try open_sign_up(db, member, id, now)
    if entry.pace == latest.clocked.pace() { return none }
    SignUp { id, title: session.plan.title, date: session.plan.date, pace: entry.pace }
  })
}

// Returns none unless the member is on this session's sheet, and it may still be changed.
fn open_sign_up(db: State, member: Member, id: Str, now: Moment) -> (Session, Swimmer)? {
  session = try db.sessions.get(id)
  if session.stage(now) is not :open { return none }
  entry = try session.sheet.find(member.id)
  (session, entry)
}
