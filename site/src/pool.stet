// The pool from above. Each lane has its swimmers in the order that they push off.
import icons { Icon }
import ../../share/entries { Entry }
import ../../share/swimming { Limits, stopwatch }
import ../../src/outdated { Outdated }
import ./session_parts { OutdatedBadge, WorkoutBadge }

// The swimmers whose ids are in `marked` stand out.
pub view Pool(
  lanes: List<List<Entry>>,
  limits: Limits,
  marked: List<Text>,
  outdated: List<Outdated> = [],
) {
  <ol class="pool" aria-label="Lanes">
    for index in 0..limits.lanes {
      <li class="lane">
        <span class="lane-number"><span class="sr-only">"Lane "</span>"{index + 1}"</span>
        if lanes.get(index) is some(lane) {
          <Lane swimmers={lane} size={limits.per_lane} marked={marked} outdated={outdated}/>
        } else {
          <p class="free-lane"><Icon name={icons.waves_ladder}/>"Free for any pace or workout"</p>
        }
      </li>
    }
  </ol>
}

view Lane(swimmers: List<Entry>, size: Int, marked: List<Text>, outdated: List<Outdated>) {
  leader = swimmers.first() else return
  last = swimmers.last() else return

  <div class="lane-facts">
    <WorkoutBadge workout={leader.workout}/>
    <strong>
      {stopwatch(leader.pace)}
      if last.pace != leader.pace { "–{stopwatch(last.pace)}" }
    </strong>
    <small>"{swimmers.size} of {size}"</small>
  </div>
  <ol class="swimmers workout-{leader.workout.name}">
    for swimmer in swimmers {
      <li class="swimmer" class.marked={marked.has(swimmer.id)}>
        <b>{swimmer.name}</b>
        <small>
          " {stopwatch(swimmer.pace)}" if swimmer.is_mine { " · you" }
        </small>
        if swimmer.is_in_second() {
          <small class="wants">" Wants {swimmer.wishes().first.name}"</small>
        }
        <OutdatedBadge id={swimmer.id} outdated={outdated}/>
      </li>
    }
  </ol>
}
