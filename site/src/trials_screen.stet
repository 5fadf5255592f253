// A swimmer's time trials, and the pace that the latest gives them.
import icons { Icon }
import locale
import widgets/dialog
import ../../share/swimming { Trial, stopwatch, trial_lasts_days }
import ../../src/new_pace
import ../../src/trials { LoggedTrial }
import ./another_pace { AnotherPace }
import ./layout { Club, Field }
import ./today

view TrialsScreen() at "/pace" in Club {
  live logged = await Server.trials.mine()
  live at_another_pace = await Server.new_pace.at_another_pace()

  <title>"My pace"</title>
  <hgroup>
    <h1>"My pace"</h1>
    <p>
      "Swim 400 m as fast as you can hold, and log the time. Your latest trial finds your lane."
    </p>
  </hgroup>
  if @logged.first() is some(latest) {
    <Summary latest={latest.trial} previous={@logged.get(1)?.trial}/>
    <AnotherPace latest={latest.trial} listed={@at_another_pace}/>
  }
  <div class="with-panel">
    <div class="card stack panel"><h2>"Log a trial"</h2><TrialForm/></div>
    <div class="stack">
      <h2>"Your trials"</h2>
      if @logged.is_empty() {
        <p class="empty">"Log your first trial, and you can sign up for a session."</p>
      }
      <ul class="list">
        for entry in @logged { <TrialRow id={entry.id} trial={entry.trial}/> }
      </ul>
    </div>
  </div>
}

view Summary(latest: Trial, previous: Trial?) {
  <dl class="stats">
    <div>
      <dt>"Pace per 100 m"</dt>
      <dd>{stopwatch(latest.clocked.pace())}</dd>
    </div>
    <div>
      <dt>"Latest 400 m"</dt>
      <dd>"{latest.clocked}"</dd>
      if previous is some(before) {
        gain = before.clocked.seconds - latest.clocked.seconds
        if gain > 0 { <dd class="success">"{gain} s faster than before"</dd> }
        if gain < 0 { <dd>"{-gain} s slower than before"</dd> }
      }
    </div>
    if latest.swum_on.plus_days(trial_lasts_days) is some(last_day) {
      <div>
        <dt>"Counts for sessions until"</dt>
        <dd>{locale.date(last_day)}</dd>
        if not latest.is_recent_on(today.date) {
          <dd class="danger">"It's time for a new trial"</dd>
        }
      </div>
    }
  </dl>
}

pub view TrialForm() {
  <form
    on.submit={
      // allow(unchecked-edit): This only adds a trial, and suggests today's date.
      await Server.trials.log(form)
      form.reset()
    }
  >
    <Field
      label="400 m time"
      name="clocked"
      inputmode="decimal"
      placeholder="m:ss"
      required
      autocomplete="off"
    />
    <Field label="Swum on" name="swum_on" type="date" value="{today.date}" required/>
    <button class="primary">"Log trial"</button>
  </form>
}

view TrialRow(id: Text, trial: Trial) {
  live name: Text = "{trial.clocked} on {locale.date(trial.swum_on)}"

  <li>
    <div>"{trial.clocked}"<small>{locale.date(trial.swum_on)}</small></div>
    <span class="number">"{stopwatch(trial.clocked.pace())} per 100 m"</span>
    <button
      class="ghost icon"
      aria-label="Delete {@name}"
      on.click={
        if await dialog.confirm("Delete your {@name}?", accept: "Delete", is_destructive: true) {
          await Server.trials.delete(id)
        }
      }
    >
      <Icon name={icons.trash}/>
    </button>
  </li>
}
