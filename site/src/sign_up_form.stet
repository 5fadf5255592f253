// The form in which a swimmer chooses their workouts, and sees beforehand what they'd get.
import calls
import ../../share/entries { Wishes }
import ../../share/swimming { stopwatch }
import ../../src/board { Board, Choice }
import ./own_presses { own_presses }
import ./place_wording { button_label, outlook, prospect }

pub view SignUpForm(shown: Board, pace: Int, presses: own_presses) {
  live decision = calls.deciding_on(shown.slot)
  live saved = shown.my_entry.map(entry => entry.wishes())
  var picked: Wishes? = none
  live wanted: Wishes = @picked
    else @saved
    else Wishes { first: shown.choices[0].first, second: none }
  live chosen = choice_for(shown, @wanted)

  fn save() {
    wishes = Wishes { first: @chosen.first, second: @chosen.second }
    await presses.save(@decision.seen, shown.my_entry?.stamp, wishes)
    @picked = none  // so that the form follows what's saved, even from another device
  }

  <form on.submit={await save()}>
    <p>"Your pace is " <a href="/pace">"{stopwatch(pace)} per 100 m"</a> "."</p>
    <div class="choices" role="radiogroup" aria-label="Workout">
      for offer in shown.plan.offers {
        workout = offer.workout
        wishes = Wishes { first: workout, second: @wanted.second }
        <label class="choice workout-{workout.name}">
          <input
            type="radio"
            name="workout"
            value={workout.name}
            checked={workout == @chosen.first}
            on.change={@picked = wishes}
          />
          <b>{workout.label}</b>
          <small>" {prospect(choice_for(shown, wishes))}"</small>
        </label>
      }
    </div>
    if shown.plan.offers.size > 1 {
      <label>
        "Second choice"
        <select
          aria-describedby="second-hint"
          value={@chosen.second}
          on.change={@picked = Wishes { first: @chosen.first, second: value }}
        >
          <option value="">"None"</option>
          for offer in shown.plan.offers if offer.workout != @chosen.first {
            <option value={offer.workout.name}>{offer.workout.label}</option>
          }
        </select>
      </label>
      <small id="second-hint" class="muted">
        "You'd do this while there's no room in your first choice."
      </small>
    }
    if button_label(shown, @chosen, pace) is some(label) {
      <p class="outlook" role="status">{outlook(@chosen)}</p>
      <button class="primary" disabled={@chosen.outcome is none or not presses.may_save}>
        {label}
      </button>
    }
  </form>
}

// A second choice is dropped if it's the same as the first, or if the coach has just removed it.
fn choice_for(shown: Board, wishes: Wishes) -> Choice {
  with_first = shown.choices.filter(it => it.first == wishes.first)
  with_first.first_where(it => it.second == wishes.second)
    else with_first.first()
    else shown.choices[0]
}
