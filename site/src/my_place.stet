// The panel in which a swimmer sees where they stand, and signs up or withdraws.
import locale
import widgets/dialog
import ../../share/stamps { Stamp }
import ../../share/swimming { trial_lasts_days }
import ../../src/board { Board }
import ./own_presses { own_presses }
import ./place_wording { describe_workout }
import ./sign_up_form { SignUpForm }
import ./today
import ./trials_screen { TrialForm }

pub view MyPlace(shown: Board) {
  live presses = own_presses(shown.slot.id)

  // The stamp is from before the dialog opened, since the sign-up may change behind it.
  fn withdraw(pressed_on: Stamp) {
    if await confirm_withdrawal() { await @presses.withdraw(pressed_on) }
  }

  <div class="card stack my-place">
    <hgroup role="status">
      match shown.standing {
        :absent => <h2>"Swim this session"</h2>
        :in_lane(lane) => {
          <h2 class="success">"You're in lane {lane}"</h2>
          if shown.my_entry is some(entry) { <p class="my-workout">{describe_workout(entry)}</p> }
          <p>"Your lane may change as others sign up, but your place is safe."</p>
        }
        :waiting(turn) => {
          <h2 class="warning">"You're number {turn} on the waiting list"</h2>
          <p>"We'll email you as soon as a lane can take you."</p>
        }
      }
    </hgroup>
    if shown.trial is some(trial) {
      <SignUpForm shown={shown} pace={trial.clocked.pace()} presses={@presses}/>
    } else if shown.plan.date.plus_days(-trial_lasts_days) is some(opens) and today.date < opens {
      <p>
        "You can choose a workout from {locale.date(opens)}, since your trial has to be from the {trial_lasts_days} days before this session."
      </p>
    } else {
      <p>
        "To choose a workout, log a 400 m trial from the {trial_lasts_days} days before this session."
      </p>
      <TrialForm/>
    }
    if shown.my_entry is some(entry) {
      <button on.click={await withdraw(entry.stamp)}>"Withdraw"</button>
    }
  </div>
}

fn confirm_withdrawal() -> Bool {
  await dialog.confirm(
    "Withdraw from this session?",
    detail: "If you sign up again, you'll be behind anyone who is waiting.",
    accept: "Yes, withdraw",
    decline: "Stay",
  )
}
