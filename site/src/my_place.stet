// The panel in which a swimmer signs up, changes their sign-up or withdraws.
import calls
import locale
import widgets/dialog
import ../../share/entries { Entry, Wishes }
import ../../share/stamps { Stamp }
import ../../share/swimming { Workout, stopwatch, trial_lasts_days }
import ../../src/board { Board, Choice }
import ../../src/sign_ups
import ./today
import ./trials_screen { TrialForm }

pub view MyPlace(shown: Board) {
  var changed_to: Stamp? = none  // what this tab's last change made of the sign-up

  fn withdraw(pressed_on: Stamp) {
    if not await confirm_withdrawal() { return }
    await until Server.sign_ups.enter.pending.is_empty()
    await Server.sign_ups.withdraw(shown.slot.id, following(pressed_on, @changed_to))
  }

  <div class="card stack my-place">
    <hgroup role="status">
      match shown.standing {
        :absent => <h2>"Swim this session"</h2>
        :in_lane(lane) => {
          <h2 class="success">"You're in lane {lane}"</h2>
          if shown.my_entry is some(entry) { <p class="my-workout">{describe_workout(entry)}</p> }
          <p>"Your lane may change as others sign up, but your place is safe."</p>
        }
        :waiting(turn) => {
          <h2 class="warning">"You're number {turn} on the waiting list"</h2>
          <p>"We'll email you as soon as a lane can take you."</p>
        }
      }
    </hgroup>
    if shown.trial is some(trial) {
      <SignUpForm shown={shown} pace={trial.clocked.pace()} changed_to={edit @changed_to}/>
    } else if shown.plan.date.plus_days(-trial_lasts_days) is some(opens) and today.date < opens {
      <p>
        "You can choose a workout from {locale.date(opens)}, since your trial has to be from the {trial_lasts_days} days before this session."
      </p>
    } else {
      <p>
        "To choose a workout, log a 400 m trial from the {trial_lasts_days} days before this session."
      </p>
      <TrialForm/>
    }
    if shown.my_entry is some(entry) {
      <button on.click={await withdraw(entry.stamp)}>"Withdraw"</button>
    }
  </div>
}

// A quick second press follows on from the tab's own change, though the screen didn't show it yet.
fn following(pressed_on: Stamp, changed_to: Stamp?) -> Stamp {
  own = changed_to else return pressed_on
  if own.number == pressed_on.number and own.revision > pressed_on.revision {
    own
  } else {
    pressed_on
  }
}

fn describe_workout(entry: Entry) -> Text {
  (workout, wishes) = (entry.workout.name, entry.wishes())
  if wishes.second is none { return "You're doing {workout}." }
  if entry.is_in_second() {
    "You're doing {workout}, your second choice. You may still move up to {wishes.first.name}, and we'll email you if you do."
  } else {
    "You're doing {workout}, your first choice, and won't be moved from it."
  }
}

view SignUpForm(shown: Board, pace: Int, edit changed_to: Stamp?) {
  live decision = calls.deciding_on(shown.slot)
  live saved = shown.my_entry.map(entry => entry.wishes())
  var picked: Wishes? = none
  live wanted: Wishes = @picked
    else @saved
    else Wishes { first: shown.choices[0].first, second: none }
  live chosen = choice_for(shown, @wanted)
  live is_withdrawing = not Server.sign_ups.withdraw.pending.is_empty()

  fn save() {
    stamp = shown.my_entry.map(entry => following(entry.stamp, @changed_to))
    await Server.sign_ups.enter(@decision.seen, stamp, @chosen.first, second: @chosen.second)
    @changed_to = stamp?.revised()
    @picked = none  // so that the form follows what's saved, even from another device
  }

  <form on.submit={await save()}>
    <p>"Your pace is " <a href="/pace">"{stopwatch(pace)} per 100 m"</a> "."</p>
    <div class="choices" role="radiogroup" aria-label="Workout">
      for offer in shown.plan.offers {
        workout = offer.workout
        wishes = Wishes { first: workout, second: @wanted.second }
        <label class="choice workout-{workout.name}">
          <input
            type="radio"
            name="workout"
            value={workout.name}
            checked={workout == @chosen.first}
            on.change={@picked = wishes}
          />
          <b>{workout.label}</b>
          <small>" {prospect(choice_for(shown, wishes))}"</small>
        </label>
      }
    </div>
    if shown.plan.offers.size > 1 {
      <label>
        "Second choice"
        <select
          aria-describedby="second-hint"
          value={@chosen.second}
          on.change={@picked = Wishes { first: @chosen.first, second: value }}
        >
          <option value="">"None"</option>
          for offer in shown.plan.offers if offer.workout != @chosen.first {
            <option value={offer.workout.name}>{offer.workout.label}</option>
          }
        </select>
      </label>
      <small id="second-hint" class="muted">
        "You'd do this while there's no room in your first choice."
      </small>
    }
    if button_label(shown, @chosen, pace) is some(label) {
      <p class="outlook" role="status">{outlook(@chosen)}</p>
      <button class="primary" disabled={@chosen.outcome is none or @is_withdrawing}>{label}</button>
    }
  </form>
}

// A second choice is dropped if it's the same as the first, or if the coach has just removed it.
fn choice_for(shown: Board, wishes: Wishes) -> Choice {
  with_first = shown.choices.filter(it => it.first == wishes.first)
  with_first.first_where(it => it.second == wishes.second)
    else with_first.first()
    else shown.choices[0]
}

fn prospect(choice: Choice) -> Text {
  outcome = choice.outcome else return "No room"
  :in_lane(lane) = outcome.standing else return "Waiting list"
  if outcome.workout == choice.first {
    "Lane {lane}"
  } else {
    "Lane {lane}, doing {outcome.workout.name}"
  }
}

fn outlook(choice: Choice) -> Text {
  outcome = choice.outcome else return "No lane has room for that change."
  match outcome.standing {
    :in_lane(lane) => "You'd be in lane {lane}, doing {outcome.workout.name}."
    :waiting(turn) => "You'd be number {turn} on the waiting list."
    :absent => panic("a sign-up that's accepted is on the sheet")
  }
}

// Returns none if the choice is just what they're signed up for.
fn button_label(shown: Board, chosen: Choice, pace: Int) -> Text? {
  entry = shown.my_entry else {
    return if chosen.outcome?.standing is some(:waiting(_)) {
      "Join the waiting list"
    } else {
      "Sign up"
    }
  }

  saved = entry.wishes()
  if saved.first != chosen.first and chosen.second is none {
    return "Switch to {chosen.first.name}"
  }

  if saved.first != chosen.first or saved.second != chosen.second { return "Save my choices" }
  if entry.pace != pace { "Use my new pace" } else { none }
}

fn confirm_withdrawal() -> Bool {
  await dialog.confirm(
    "Withdraw from this session?",
    detail: "If you sign up again, you'll be behind anyone who is waiting.",
    accept: "Yes, withdraw",
    decline: "Stay",
  )
}
