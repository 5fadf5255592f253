// What a coach does to sessions.
import calls { Edit, Seen }
import time
import tzdata
import zone { LocalTime }
import server/backend { Now, Staff, Tx }
import ../share/stamps { SignUpId }
import ../share/swimming { Limits }
import ./access
import ./saving { save_session }
import ./session { Offer, Plan, Session }
import ./sheet { Sheet }
import ./sign_ups { Slot }
import ./state { State }

// All that the coach's form sets. `zone` is none until a time zone has been chosen.
pub data Details { plan: Plan, zone: Text?, limits: Limits }

fn Details.new(saved: Session) -> Details {
  Details { plan: saved.plan, zone: saved.zone, limits: saved.sheet.limits }
}

pub type Weeks = Int where 1 <= it <= 12, "Choose from 1 to 12 weeks."

// What the form for a new session starts with. Most are like the last one, a week later.
export query suggestion(_: Staff, now: Now, db: State) -> Details {
  tomorrow = time.date(now + 24h)
  newest = db.sessions.all().reversed().limit(1).values()
  last = newest.first() else return first_session(tomorrow)
  next_week = last.plan.date.plus_days(7) else tomorrow
  Details { ..Details(last), plan: Plan { ..last.plan, date: max(next_week, tomorrow) } }
}

fn first_session(date: time.Date) -> Details {
  plan = Plan {
    title: "Club swim",
    pool: "Main pool",
    date,
    start: time.TimeOfDay { hour: 19, minute: 0, second: 0, ms: 0 },
    minutes: 60,
    offers: [Offer { workout: :endurance }, Offer { workout: :technique }],
  }

  Details { plan, zone: none, limits: Limits { lanes: 4, per_lane: 5, gap: 10 } }
}

// A page that follows changes would ask for this every two seconds if it didn't take the store.
export query time_zones(_: Staff, _db: State) -> List<Text> { tzdata.names() }

// Posts a session at the same time of day in each of `weeks` weeks, and returns the first one's id.
export mutation post(
  _: Staff,
  edit db: State,
  edit tx: Tx,
  details: Details,
  weeks: Weeks,
) -> Text {
  time_zone = details.zone else fail unknown_zone()
  var ids = List<Text>()
  for week in 0..weeks {
    date = details.plan.date.plus_days(7 * week) else fail too_far_ahead()
    plan = Plan { ..details.plan, date }
    starts = start_of(plan, time_zone, tx.now)
    id = tx.new_id()
    db.sessions.insert(id, Session {
      plan,
      zone: time_zone,
      starts,
      sheet: Sheet { limits: details.limits },
    })

    ids.push(id)
  }

  ids[0]
}

export query details_of(coach: Staff, db: State, id: Text) -> Details {
  Details(access.any_session(db, access.as_member(coach), id))
}

// `leaving` has the sign-ups that come off to make the new limits fit. One that has ended or has no
// place is passed over.
export mutation update(
  coach: Staff,
  edit db: State,
  edit tx: Tx,
  id: Text,
  change: Edit<Details>,
  leaving: List<SignUpId> = [],
) -> Details {
  // An edit does nothing to the sheet but take off those named, and apply the limits that it
  // returns.
  claim if succeeds {
    (old db).sessions.row(id) is some(was)
      and db.sessions.row(id) is some(now)
      and now.plan == result.plan
      and now.sheet.follows_limits(was.sheet, result.limits, leaving)
  }

  // It costs nobody else their place, their turn or their first choice, and nobody has a place
  // that's been given up.
  claim if succeeds {
    (old db).sessions.row(id) is some(was)
      and db.sessions.row(id) is some(now)
      and (every swimmer in was.sheet.confirmed {
        leaving.has(SignUpId { swimmer_id: swimmer.id, number: swimmer.stamp.number })
          or now.sheet.has_kept(swimmer)
      })
      and (every waiter in was.sheet.waiting { now.sheet.sign_ups().has(waiter.in_first()) })
      and now.sheet.is_settled()
  }

  // Everyone's first and second choices are still offered.
  claim if succeeds and (old db).sessions.row(id) is some(was) {
    every entry in was.sheet.entries() {
      result.plan.has_workout(entry.in_first().workout)
        and result.plan.has_workout(entry.in_second().workout)
    }
  }

  claim db.sessions.differs_only_at((old db).sessions, id)

  var saved = access.open_session(db, access.as_member(coach), id, tx.now)
  Details { plan, zone: time_zone, limits } = change.over(Details(saved))
  if saved.sheet.chosen_workouts().first_where(it => not plan.has_workout(it)) is some(workout) {
    fail calls.invalid("Someone has chosen {workout.name}, so it has to stay.")
  }

  if not leaving.is_empty() and not limits.tightens(saved.sheet.limits) {
    fail calls.invalid("No limit is any tighter, so nobody has to come off.")
  }

  saved.sheet.set_limits(limits, leaving: leaving) catch _ {
    fail calls.invalid(
      "The confirmed swimmers wouldn't all fit within those limits. Choose who comes off."
    )
  }

  saved.zone = time_zone else fail unknown_zone()
  saved.starts = start_of(plan, saved.zone, tx.now)
  saved.plan = plan
  save_session(edit db, edit tx, id, saved)
  Details(saved)
}

export mutation cancel(coach: Staff, edit db: State, edit tx: Tx, seen: Seen<Slot>) {
  id = seen.value.id
  var saved = access.open_session(db, access.as_member(coach), id, tx.now)
  seen.check_unchanged(Slot(id, saved))
  saved.is_canceled = true
  save_session(edit db, edit tx, id, saved)
}

// If the swimmer is off the sheet, this does nothing.
export mutation take_off(coach: Staff, edit db: State, edit tx: Tx, id: Text, named: SignUpId) {
  claim if succeeds { db.has_taken_off(old db, id, named.swimmer_id) }

  // However late it is, it never reaches a sign-up that they've made since.
  claim if succeeds and (old db).sessions.row(id)?.sheet.find(named.swimmer_id) is some(entry) {
    entry.stamp.number == named.number
  }

  var saved = access.open_session(db, access.as_member(coach), id, tx.now)
  if saved.sheet.find(named.swimmer_id) is some(entry) and entry.sign_up_id() != named {
    fail calls.invalid(
      "They've signed up afresh in the meantime, so they weren't taken off. Please look again."
    )
  }

  saved.sheet.leave(named.swimmer_id)
  save_session(edit db, edit tx, id, saved)
}

// Fails unless the plan starts within the coming year.
fn start_of(plan: Plan, time_zone: Str, now: Moment) -> Moment {
  pool_zone = tzdata.load(time_zone) else fail unknown_zone()
  starts = match pool_zone.to_moment(LocalTime { date: plan.date, time: plan.start }) {
    :unique(moment) | :ambiguous(moment, _) => moment
    :skipped(_, _) => fail calls.invalid(
      "The clocks go forward then, so that time doesn't exist.",
      field: "plan.start",
    )
  }

  if starts <= now {
    fail calls.invalid("That time has already passed.", field: "plan.date")
  }

  if starts > now + 24h * 366 { fail too_far_ahead() }
  starts
}

fn unknown_zone() -> calls.CallError {
  calls.invalid("Choose a time zone from the list.", field: "zone")
}

fn too_far_ahead() -> calls.CallError {
  calls.invalid("Sessions can be posted up to a year ahead.", field: "plan.date")
}
