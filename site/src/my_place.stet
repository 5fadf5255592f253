// The panel in which a swimmer signs up, changes their sign-up or withdraws.
import calls
import locale
import widgets/dialog
import ../../share/swimming { Workout, stopwatch, trial_lasts_days }
import ../../src/board { Board, Choice, Entry, Standing }
import ../../src/sign_ups
import ./today
import ./trials_screen { TrialForm }

pub view MyPlace(shown: Board) {
  <div class="card stack my-place">
    <hgroup role="status">
      match shown.standing {
        :absent => <h2>"Swim this session"</h2>
        :in_lane(lane) => {
          <h2 class="success">"You're in lane {lane}"</h2>
          if shown.my_entry is some(entry) { <p class="my-workout">{describe_workout(entry)}</p> }
          <p>"Your lane may change as others sign up, but your place is safe."</p>
        }
        :waiting(turn) => {
          <h2 class="warning">"You're number {turn} on the waiting list"</h2>
          <p>"We'll email you as soon as a lane can take you."</p>
        }
      }
    </hgroup>
    if shown.trial is some(trial) {
      <SignUpForm shown={shown} pace={trial.clocked.pace()}/>
    } else if shown.plan.date.plus_days(-trial_lasts_days) is some(opens) and today.date < opens {
      <p>
        "You can choose a workout from {locale.date(opens)}, since your trial has to be from the {trial_lasts_days} days before this session."
      </p>
    } else {
      <p>
        "To choose a workout, log a 400 m trial from the {trial_lasts_days} days before this session."
      </p>
      <TrialForm/>
    }
    if shown.standing is not :absent { <WithdrawButton id={shown.slot.id}/> }
  </div>
}

fn describe_workout(entry: Entry) -> Text {
  workout = entry.workout.name
  match entry.other {
    none => "You're doing {workout}."
    some(:second(_)) => "You're doing {workout}, your first choice, and won't be moved from it."
    some(:first(first)) => "You're doing {workout}, your second choice. You may still move up to {first.name}, and we'll email you if you do."
  }
}

view SignUpForm(shown: Board, pace: Int) {
  live decision = calls.deciding_on(shown.slot)
  var picked: Workout? = none
  live wanted = if @picked is none { shown.my_entry?.workout } else { @picked }
  live chosen: Choice =
    shown.choices.first_where(it => it.offer.workout == @wanted) else shown.choices[0]

  <form on.submit={await Server.sign_ups.enter(@decision.seen, @chosen.offer.workout)}>
    <p>"Your pace is " <a href="/pace">"{stopwatch(pace)} per 100 m"</a> "."</p>
    <div class="choices" role="radiogroup" aria-label="Workout">
      for choice in shown.choices key choice.offer.workout {
        workout = choice.offer.workout
        <label class="choice workout-{workout.name}">
          <input
            type="radio"
            name="workout"
            value={workout.name}
            checked={workout == @chosen.offer.workout}
            on.change={@picked = workout}
          />
          <b>{workout.label}</b>
          <small>" {prospect(choice.outcome)}"</small>
        </label>
      }
    </div>
    if button_label(shown, @chosen, pace) is some(label) {
      <button class="primary" disabled={@chosen.outcome is none}>{label}</button>
    }
  </form>
}

fn prospect(outcome: Standing?) -> Text {
  match outcome {
    some(:in_lane(lane)) => "Lane {lane}"
    some(:waiting(_)) => "Waiting list"
    else => "No room"
  }
}

// Returns none if the choice is just what they're signed up for.
fn button_label(shown: Board, chosen: Choice, pace: Int) -> Text? {
  entry = shown.my_entry else {
    return if chosen.outcome is some(:waiting(_)) { "Join the waiting list" } else { "Sign up" }
  }

  if entry.workout != chosen.offer.workout { return "Switch to {chosen.offer.workout.name}" }
  if entry.pace != pace { "Use my new pace" } else { none }
}

view WithdrawButton(id: Text) {
  <button
    on.click={
      detail = "If you sign up again, you'll be behind anyone who is waiting."
      if await dialog.confirm(
        "Withdraw from this session?",
        detail: detail,
        accept: "Yes, withdraw",
        decline: "Stay",
      ) {
        await Server.sign_ups.withdraw(id)
      }
    }
  >
    "Withdraw"
  </button>
}
