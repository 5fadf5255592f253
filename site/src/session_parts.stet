// How a session is described, on any screen.
import locale
import ../../share/swimming { Workout, stopwatch }
import ../../src/outdated { Outdated }
import ../../src/session { Plan }

pub fn hours(plan: Plan) -> Text {
  "{locale.time(plan.start)} – {locale.time(plan.start.plus(1m * plan.minutes))}"
}

pub view WorkoutBadge(workout: Workout) {
  <span class="badge workout workout-{workout.name}">{workout.label}</span>
}

// Draws nothing unless this swimmer is among the outdated, which only a coach is sent.
pub view OutdatedBadge(id: Text, outdated: List<Outdated>) {
  entry = outdated.first_where(it => it.id == id) else return

  " "
  <span class="badge warning outdated">
    if entry.latest is some(pace) { "Latest pace {stopwatch(pace)}" } else { "No trial" }
  </span>
}
