// The part of My pace that brings a swimmer's sign-ups to their latest pace.
import locale
import time
import ../../share/swimming { Trial, stopwatch, trial_lasts_days }
import ../../src/new_pace { Placing, Report, SignUp }

pub view AnotherPace(latest: Trial, listed: List<SignUp>) {
  var report: Report? = none
  live pace = latest.clocked.pace()

  // What a press did at one pace says nothing about the next.
  live current = if @report?.pace == @pace { @report } else { none }

  fn use_for_all() {
    @report = await Server.new_pace.use_for_all(Map.of(listed, it => (it.session_id, it.id)))
  }

  <div role="status">
    if @current is some(current) { <Updated ids={current.updated}/> }
  </div>
  if not listed.is_empty() {
    <div class="card stack another-pace">
      <hgroup>
        <h2>"Signed up at another pace"</h2>
        <p>
          "Your latest is {stopwatch(@pace)} per 100 m. Where your first choice of workout has no room at that pace, you'd get your second, if you have one."
        </p>
      </hgroup>
      <ul class="list">
        for sign_up in listed {
          <li>
            <div>
              <SessionLink id={sign_up.session_id} title={sign_up.title} date={sign_up.date}/>
              if not latest.is_recent_on(sign_up.date) {
                <p class="warning">
                  "To update this, log a trial from the {trial_lasts_days} days before it."
                </p>
              } else if @current is some(current) and current.without_room.has(sign_up.session_id) {
                <p class="warning" role="status">
                  "No lane had room at {stopwatch(@pace)}, so you've kept the place that you had."
                </p>
              }
            </div>
            <span class="number">{stopwatch(sign_up.pace)}</span>
          </li>
        }
      </ul>
      <div class="row">
        <button class="primary" on.click={await use_for_all()}>"Use my new pace for all"</button>
      </div>
    </div>
  }
}

view Updated(ids: List<Text>) {
  live placings = Server.new_pace.placings(ids)

  if ids.is_empty() { <p class="alert">"No session was updated."</p> }
  if @placings is some(placings) and not placings.is_empty() {
    <div class="card stack updated">
      <h2 class="success">"Updated to your new pace"</h2>
      <ul class="list">
        for placing in placings {
          <li>
            <div>
              <SessionLink id={placing.session_id} title={placing.title} date={placing.date}/>
            </div>
            <span class="placing">{describe(placing)}</span>
          </li>
        }
      </ul>
    </div>
  }
}

fn describe(placing: Placing) -> Text {
  workout = placing.workout.name
  match placing.standing {
    :in_lane(lane) if placing.is_second_choice => "Lane {lane}, doing {workout}, your second choice"
    :in_lane(lane) => "Lane {lane}, doing {workout}"
    :waiting(turn) => "Number {turn} on the waiting list"
    :absent => panic("a placing is of someone who is on the sheet")
  }
}

view SessionLink(id: Text, title: Text, date: time.Date) {
  <a href="/sessions/{id}">{title}</a>
  <small>{locale.date(date, :full)}</small>
}
