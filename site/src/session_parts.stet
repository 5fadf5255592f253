// How a session is described, on any screen.
import locale
import ../../share/swimming { Workout }
import ../../src/session { Plan }

pub fn hours(plan: Plan) -> Text {
  "{locale.time(plan.start)} – {locale.time(plan.start.plus(1m * plan.minutes))}"
}

pub view WorkoutBadge(workout: Workout) {
  <span class="badge workout workout-{workout.name}">{workout.label}</span>
}
