// The sessions in a scene, and what a coach does to them.
import time
import server/scenarios { TestClient }
import ../../share/swimming { Limits }
import ../planning { Details }
import ../session { Offer, Plan }

pub fn day(text: Str) -> time.Date { time.Date.parse(text) else panic("not a date") }
pub fn clock(text: Str) -> time.TimeOfDay { time.TimeOfDay.parse(text) else panic("not a time") }

// A scene starts on Monday 2027-03-01, just after 09:00 UTC, so this is the next evening.
pub fn tuesday(lanes: Int = 2, per_lane: Int = 2, gap: Int = 10) -> Details {
  plan = Plan {
    title: "Tuesday squad",
    pool: "Harbor Baths",
    date: day("2027-03-02"),
    start: clock("19:00"),
    minutes: 60,
    offers: [Offer { workout: :endurance, main_set: "3 × 800" }, Offer { workout: :speed }],
  }

  Details { plan, zone: "Europe/London", limits: Limits { lanes, per_lane, gap } }
}

pub fn three_workouts(per_lane: Int = 2) -> Details {
  var details = tuesday(per_lane: per_lane)
  details.plan.offers.push(Offer { workout: :technique })
  details
}

pub fn posted(coach: TestClient, details: Details) -> Text {
  coach.send(Server.planning.post(details, 1))
}
