// Getting on a session's sheet, and off it.
import calls { Seen }
import time
import server/backend { Tx, User }
import ../share/stamps { Stamp }
import ../share/swimming { Pace, Trial, Workout, trial_lasts_days }
import ./access { Member }
import ./lanes { Swimmer }
import ./saving { save_session }
import ./session { Plan, Session }
import ./state { State }

// When and where a session is, as a swimmer saw it when they chose to come.
pub data Slot { id: Text, starts: Moment, pool: Text }

pub fn Slot.new(id: Str, session: Session) -> Slot {
  Slot { id, starts: session.starts, pool: session.plan.pool }
}

// Signs the user up at their latest pace. If they were shown a sign-up, `shown` is its stamp, and
// this changes it. They then keep their place or their turn.
export mutation enter(
  user: User,
  edit db: State,
  edit tx: Tx,
  seen: Seen<Slot>,
  shown: Stamp?,
  workout: Workout,
  second: Workout? = none,
) {
  // What's saved is the user's own entry, at the pace of their latest trial, which is recent.
  claim if succeeds {
    (old db).sessions.row(seen.value.id) is some(was)
      and db.sessions.row(seen.value.id) is some(now)
      and now == Session { ..was, sheet: now.sheet, last_number: now.last_number }
      and was.plan.has_workout(workout)
      and (if second is some(other) { was.plan.has_workout(other) and other != workout })
      and any trial: Trial {
        access.is_latest_trial(old db, user.id, trial)
          and time.days_between(trial.swum_on, was.plan.date) <= 90
          and now.sheet.follows_entry(was.sheet, Swimmer {
            id: user.id,
            pace: trial.clocked.pace(),
            workout,
            other: if second is some(other) { some(:second(other)) } else { none },
            stamp: shown?.revised() else Stamp { number: now.last_number },
          })
      }
  }

  // However late it is, a change signs nobody up, and reaches only the sign-up that was shown, as
  // it was shown. A new sign-up replaces none, and takes a number that none has had.
  claim if succeeds {
    (old db).sessions.row(seen.value.id) is some(was)
      and db.sessions.row(seen.value.id) is some(now)
      and match shown {
        some(stamp) => any mine in was.sheet.entries() {
          mine.id == user.id and mine.stamp == stamp
        }
        none => not was.sheet.lists(user.id) and now.last_number > was.last_number
      }
  }

  // They're only ever down for a workout that they chose.
  claim if succeeds and db.sessions.row(seen.value.id) is some(now) {
    every entry in now.sheet.entries() {
      entry.id != user.id or entry.workout == workout or some(entry.workout) == second
    }
  }

  claim db.sessions.differs_only_at((old db).sessions, seen.value.id)

  (member, id) = (access.member(user), seen.value.id)
  var session = access.open_session(db, member, id, tx.now)
  if session.sheet.find(member.id)?.stamp != shown { fail out_of_date() }
  seen.check_unchanged(
    Slot(id, session),
    message: "The coach has moved this session. Check its time and pool, and try again.",
  )
  if not session.plan.has_workout(workout) or not session.plan.has_workout(second else workout) {
    fail calls.invalid("This session doesn't offer that workout.")
  }

  if second == workout {
    fail calls.invalid("Your second choice has to be a different workout from your first.")
  }

  swimmer = Swimmer(member.id, recent_pace(db, member, session.plan), workout, second)
  stamp = shown?.revised() else session.new_stamp()
  session.sheet.enter(Swimmer { ..swimmer, stamp }) catch _ {
    fail calls.invalid("No lane has room for that change, so you've kept the place that you had.")
  }

  save_session(edit db, edit tx, id, session)
}

fn recent_pace(db: State, member: Member, plan: Plan) -> Pace {
  trial = access.own_latest_trial(db, member)
    else fail calls.invalid("Log a 400 m trial first, so that we can find your lane.")
  if not trial.is_recent_on(plan.date) {
    fail calls.invalid("Log a trial that's from the {trial_lasts_days} days before this session.")
  }

  trial.clocked.pace()
}

// `shown` is the stamp of the sign-up that they saw. If they're off the sheet, this does nothing.
export mutation withdraw(user: User, edit db: State, edit tx: Tx, id: Text, shown: Stamp) {
  claim if succeeds { db.has_taken_off(old db, id, user.id) }

  // However late it is, it never reaches a sign-up that they've made or changed since.
  claim if succeeds and (old db).sessions.row(id)?.sheet.find(user.id) is some(mine) {
    mine.stamp == shown
  }

  member = access.member(user)
  var session = access.open_session(db, member, id, tx.now)
  if session.sheet.find(member.id) is some(entry) and entry.stamp != shown { fail out_of_date() }
  session.sheet.leave(member.id)
  save_session(edit db, edit tx, id, session)
}

fn out_of_date() -> calls.CallError {
  calls.invalid("Your sign-up has changed in the meantime, so nothing was done. Please look again.")
}
