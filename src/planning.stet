// What a coach does to sessions.
import calls
import time
import tzdata
import zone { LocalTime }
import server/backend { Staff, Tx }
import ../share/swimming { Limits }
import ./session { Plan, Session }
import ./sheet { Sheet }
import ./state { State }

// All that the coach's form sets.
pub data Details { plan: Plan, limits: Limits }

pub type Weeks = Int where 1 <= it <= 12, "Choose from 1 to 12 weeks."

// Posts a session at the same time of day in each of `weeks` weeks, and returns the first one's id.
export mutation post(
  _: Staff,
  edit db: State,
  edit tx: Tx,
  time_zone: Text,
  details: Details,
  weeks: Weeks,
) -> Text {
  var ids = List<Text>()
  for week in 0..weeks {
    date = details.plan.date.plus_days(7 * week) else fail too_far_ahead()
    plan = Plan { ..details.plan, date }
    starts = start_of(plan, time_zone, tx.now)
    id = tx.new_id()
    db.sessions.insert(id, Session {
      plan,
      zone: time_zone,
      starts,
      sheet: Sheet { limits: details.limits },
    })

    ids.push(id)
  }

  ids[0]
}

// Fails unless the plan starts within the coming year.
fn start_of(plan: Plan, time_zone: Str, now: Moment) -> Moment {
  pool_zone = tzdata.load(time_zone)
    else fail calls.invalid("Your device's time zone isn't one that we know.")
  starts = match pool_zone.to_moment(LocalTime { date: plan.date, time: plan.start }) {
    :unique(moment) | :ambiguous(moment, _) => moment
    :skipped(_, _) => fail calls.invalid(
      "The clocks go forward then, so that time doesn't exist.",
      field: "plan.start",
    )
  }

  if starts <= now {
    fail calls.invalid("That time has already passed.", field: "plan.date")
  }

  if starts > now + 24h * 366 { fail too_far_ahead() }
  starts
}

fn too_far_ahead() -> calls.CallError {
  calls.invalid("Sessions can be posted up to a year ahead.", field: "plan.date")
}
