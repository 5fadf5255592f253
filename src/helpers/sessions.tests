// The sessions in a scene, and what a coach does to them.
import calls { Edit, ExportCall, Seen }
import time
import server/scenarios { TestClient }
import ../../share/swimming { Limits }
import ../board
import ../planning { Details }
import ../session { Offer, Plan }
import ./sheets { sign_up_of }

pub fn day(text: Str) -> time.Date { time.Date.parse(text) else panic("not a date") }
pub fn clock(text: Str) -> time.TimeOfDay { time.TimeOfDay.parse(text) else panic("not a time") }

// A scene starts on Monday 2027-03-01, just after 09:00 UTC, so this is the next evening.
pub fn tuesday(lanes: Int = 2, per_lane: Int = 2, gap: Int = 10) -> Details {
  plan = Plan {
    title: "Tuesday squad",
    pool: "Harbor Baths",
    date: day("2027-03-02"),
    start: clock("19:00"),
    minutes: 60,
    offers: [Offer { workout: :endurance, main_set: "3 × 800" }, Offer { workout: :speed }],
  }

  Details { plan, zone: "Europe/London", limits: Limits { lanes, per_lane, gap } }
}

pub fn three_workouts(per_lane: Int = 2) -> Details {
  var details = tuesday(per_lane: per_lane)
  details.plan.offers.push(Offer { workout: :technique })
  details
}

pub fn posted(coach: TestClient, details: Details) -> Text {
  coach.send(Server.planning.post(details, 1))
}

// Saves these details over the session's own. Anyone who is named comes off.
pub fn replans(coach: TestClient, id: Str, details: Details, naming: [Str] = []) {
  leaving = naming.map(name => sign_up_of(coach, id, name))
  was = coach.send(Server.planning.details_of(id))
  _ = coach.send(Server.planning.update(id, Edit.of(was, details), leaving: leaving))
}

pub fn changes_date(coach: TestClient, id: Str, date: Str) {
  var details = coach.send(Server.planning.details_of(id))
  details.plan.date = day(date)
  replans(coach, id, details)
}

// Moves the session to "The lido".
pub fn changes_pool(coach: TestClient, id: Str) {
  var details = coach.send(Server.planning.details_of(id))
  details.plan.pool = "The lido"
  replans(coach, id, details)
}

// Gives the call for the screen as it is now, to send now or late.
pub fn canceling(coach: TestClient, id: Str) -> ExportCall<()> {
  Server.planning.cancel(Seen.of(coach.send(Server.board.show(id)).slot))
}

pub fn cancels(coach: TestClient, id: Str) { coach.send(canceling(coach, id)) }
