// The part of My pace that brings a swimmer's sign-ups to their latest pace.
import locale
import time
import ../../share/swimming { Trial, stopwatch, trial_lasts_days }
import ../../src/new_pace { Report, SignUp }

pub view AnotherPace(latest: Trial, listed: List<SignUp>) {
  var report: Report? = none
  live pace = latest.clocked.pace()

  // That there was no room at one pace says nothing about the next.
  live without_room: List<Text> =
    if @report is some(report) and report.pace == @pace { report.without_room } else { [] }

  fn use_for_all() { @report = await Server.new_pace.use_for_all(listed.map(it => it.id)) }

  if not listed.is_empty() {
    <div class="card stack another-pace">
      <hgroup>
        <h2>"Signed up at another pace"</h2>
        <p>
          "Your latest is {stopwatch(@pace)} per 100 m. Where your first choice of workout has no room at that pace, you'd get your second, if you have one."
        </p>
      </hgroup>
      <ul class="list">
        for sign_up in listed {
          <li>
            <div>
              <SessionLink id={sign_up.id} title={sign_up.title} date={sign_up.date}/>
              if not latest.is_recent_on(sign_up.date) {
                <small class="warning">
                  "To update this, log a trial from the {trial_lasts_days} days before it."
                </small>
              } else if @without_room.has(sign_up.id) {
                <small class="warning" role="status">
                  "No lane had room at {stopwatch(@pace)}, so you've kept the place that you had."
                </small>
              }
            </div>
            <span class="number">{stopwatch(sign_up.pace)}</span>
          </li>
        }
      </ul>
      <div class="row">
        <button class="primary" on.click={await use_for_all()}>"Use my new pace for all"</button>
      </div>
    </div>
  }
}

view SessionLink(id: Text, title: Text, date: time.Date) {
  <a href="/sessions/{id}">{title}</a>
  <small>{locale.date(date, :full)}</small>
}
