// How a swimmer's panel and its form describe what they have, and what they'd get.
import ../../share/entries { Entry }
import ../../src/board { Board, Choice }

pub fn describe_workout(entry: Entry) -> Text {
  (workout, wishes) = (entry.workout.name, entry.wishes())
  if wishes.second is none { return "You're doing {workout}." }
  if entry.is_in_second() {
    "You're doing {workout}, your second choice. You may still move up to {wishes.first.name}, and we'll email you if you do."
  } else {
    "You're doing {workout}, your first choice, and won't be moved from it."
  }
}

// This is the short form, which goes beside each workout.
pub fn prospect(choice: Choice) -> Text {
  outcome = choice.outcome else return "No room"
  :in_lane(lane) = outcome.standing else return "Waiting list"
  if outcome.workout == choice.first {
    "Lane {lane}"
  } else {
    "Lane {lane}, doing {outcome.workout.name}"
  }
}

// This is the long form, which goes above the button.
pub fn outlook(choice: Choice) -> Text {
  outcome = choice.outcome else return "No lane has room for that change."
  match outcome.standing {
    :in_lane(lane) => "You'd be in lane {lane}, doing {outcome.workout.name}."
    :waiting(turn) => "You'd be number {turn} on the waiting list."
    :absent => panic("a sign-up that's accepted is on the sheet")
  }
}

// Returns none if the choice is just what they're signed up for.
pub fn button_label(shown: Board, chosen: Choice, pace: Int) -> Text? {
  entry = shown.my_entry else {
    return if chosen.outcome?.standing is some(:waiting(_)) {
      "Join the waiting list"
    } else {
      "Sign up"
    }
  }

  saved = entry.wishes()
  if saved.first != chosen.first and chosen.second is none {
    return "Switch to {chosen.first.name}"
  }

  if saved.first != chosen.first or saved.second != chosen.second { return "Save my choices" }
  if entry.pace != pace { "Use my new pace" } else { none }
}
