// One session, with its lanes, its waiting list and its workouts.
import locale
import time
import ../../share/swimming { stopwatch }
import ../../src/account
import ../../src/board { Board, Obstacle, Waiter }
import ../../src/outdated { Outdated }
import ../../src/session { Offer }
import ./coach_menu { CoachMenu }
import ./layout { Club }
import ./my_place { MyPlace }
import ./one_more_lane { OneMoreLane }
import ./pool { Pool }
import ./session_parts { OutdatedBadge, WorkoutBadge, hours }

view SessionScreen(id: Text) at "/sessions/{id}" in Club {
  live shown = await Server.board.show(id)
  live me = await Server.account.me()
  live plan = @shown.plan
  live is_open = @shown.stage is :open
  live needs_room =
    not @shown.waiting.is_empty() or @shown.lanes.flatten().any(it => it.is_in_second())

  <title>{@plan.title}</title>
  <header>
    <hgroup>
      <h1>{@plan.title}</h1>
      <p>"{locale.date(@plan.date, :full)} · {hours(@plan)}{zone_note(@shown)} · {@plan.pool}"</p>
    </hgroup>
    if @me.is_coach and @is_open { <CoachMenu shown={@shown}/> }
  </header>
  if @shown.stage is :canceled {
    <p class="alert danger">"This session has been canceled."</p>
  }
  if @shown.stage is :started {
    <p class="alert">"Sign-up closed when this session started."</p>
  }
  <div class="with-panel">
    if @is_open {
      <div class="panel stack">
        if @me.is_coach and @needs_room { <OneMoreLane id={id}/> }
        <MyPlace shown={@shown}/>
      </div>
    }
    <div class="stack" style.gap="2rem">
      if @me.is_coach { <CoachSheet shown={@shown}/> } else { <Sheet shown={@shown}/> }
      <Workouts offers={@plan.offers}/>
    </div>
  </div>
}

// Names the session's time zone, unless this device's clock will show the same time at the start.
fn zone_note(shown: Board) -> Text {
  starts = shown.slot.starts
  is_same = locale.utc_offset(starts) is some(offset)
    and time.date(starts + offset) == shown.plan.date
    and time.time_of_day(starts + offset) == shown.plan.start
  if is_same { "" } else { " ({shown.zone} time)" }
}

view CoachSheet(shown: Board) {
  live outdated = Server.outdated.entries(shown.slot.id)

  <Sheet shown={shown} outdated={@outdated else []}/>
}

view Sheet(shown: Board, outdated: List<Outdated> = []) {
  <Lanes shown={shown} outdated={outdated}/>
  if not shown.waiting.is_empty() {
    <WaitingList waiting={shown.waiting} gap={shown.limits.gap} outdated={outdated}/>
  }
}

view Lanes(shown: Board, outdated: List<Outdated>) {
  live swimming = shown.lanes.flatten()
  live limits = shown.limits

  <div class="stack">
    <hgroup>
      <h2>"{@swimming.size} swimming"</h2>
      <p>"Up to {@limits.per_lane} to a lane, within {@limits.gap} s per 100 m of each other."</p>
    </hgroup>
    <Pool
      lanes={shown.lanes}
      limits={@limits}
      marked={@swimming.filter(it => it.is_mine).map(it => it.id)}
      outdated={outdated}
    />
  </div>
}

view WaitingList(waiting: List<Waiter>, gap: Int, outdated: List<Outdated>) {
  <div class="stack">
    <hgroup>
      <h2>"{waiting.size} waiting"</h2>
      <p>"A vacancy goes to the first of them who can be fitted in."</p>
    </hgroup>
    <ol class="list waiting">
      for turn, waiter in waiting key waiter.entry.id {
        wishes = waiter.entry.wishes()
        <li>
          <span class="turn" class.mine={waiter.entry.is_mine}>"{turn + 1}"</span>
          <div>
            <span class="name">{waiter.entry.name}</span>
            <OutdatedBadge id={waiter.entry.id} outdated={outdated}/>
            <small>{reason(waiter, gap)}</small>
          </div>
          <span class="wanted">
            <WorkoutBadge workout={wishes.first}/>
            if wishes.second is some(second) {
              <span class="muted">" else " <WorkoutBadge workout={second}/></span>
            }
          </span>
          <span class="number">{stopwatch(waiter.entry.pace)}</span>
        </li>
      }
    </ol>
  </div>
}

fn reason(waiter: Waiter, gap: Int) -> Text {
  match waiter.obstacles {
    [(_, :no_room)] => "No regrouping makes room at this pace"
    [(first, obstacle), (second, other)] if obstacle == other =>
      explain(obstacle, "{first.name} or {second.name}", gap)
    else => waiter.obstacles.map(((workout, it)) => explain(it, workout.name, gap)).join(". ")
  }
}

fn explain(obstacle: Obstacle, workouts: Str, gap: Int) -> Text {
  match obstacle {
    :no_lane_for_workout => "No lane can be freed for {workouts}"
    :no_lane_at_pace => "Nobody swimming {workouts} is within {gap} s"
    :no_room => "No regrouping makes room for {workouts} at this pace"
  }
}

view Workouts(offers: List<Offer>) {
  <div class="stack">
    <h2>"Workouts"</h2>
    <div class="columns main-sets">
      for offer in offers {
        <div class="card">
          <WorkoutBadge workout={offer.workout}/>
          if offer.main_set.is_blank() {
            <p class="muted">"The coach will give the set on the day."</p>
          } else {
            <p>{offer.main_set}</p>
          }
        </div>
      }
    </div>
  </div>
}
