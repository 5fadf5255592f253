// Swimmers and lanes as plain values, for the tests that need no server.
import ../../share/swimming { Limits, Pace, Workout }
import ../lanes { Lane, Swimmer }

// A swimmer whose id is their pace, so that a test can tell who is where.
pub fn at(pace: Pace, workout: Workout = :endurance) -> Swimmer {
  Swimmer { id: "{pace}", pace, workout }
}

pub fn paces(lanes: [Lane]) -> List<List<Int>> {
  lanes.map(lane => lane.map(swimmer => Int(swimmer.pace)))
}

// Close paces and small lanes, so that generated groups meet both limits.
pub data Drawn { pace: Int where 90 <= it <= 110, is_sprinter: Bool }

pub data DrawnLimits {
  lanes: Int where 1 <= it <= 3,
  per_lane: Int where 1 <= it <= 3,
  gap: Int where 0 <= it <= 12,
}

pub fn Drawn.swimmer(self, id: Str) -> Swimmer {
  Swimmer { id, pace: @pace, workout: if @is_sprinter { :speed } else { :endurance } }
}

// A second choice is often the workout that others put first, so that people compete for lanes.
pub type Fallback = nothing | the_other | technique

pub fn Drawn.second(self, fallback: Fallback) -> Workout? {
  match fallback {
    :nothing => none
    :the_other => if @is_sprinter { :endurance } else { :speed }
    :technique => :technique
  }
}

pub fn DrawnLimits.limits(self) -> Limits {
  Limits { lanes: @lanes, per_lane: @per_lane, gap: @gap }
}

pub fn up_to_seven(drawn: [Drawn]) -> List<Swimmer> {
  List.filled_by(min(drawn.size, 7), i => drawn[i].swimmer("{i}"))
}

// Finds every grouping within the limits, by trying each swimmer in each lane.
pub fn all_groupings(swimmers: [Swimmer], limits: Limits) -> List<List<Lane>> {
  newcomer = swimmers.first() else return [List<Lane>()]
  var found = List<List<Lane>>()
  for others in all_groupings(swimmers[1..], limits) {
    for i, lane in others {
      is_match = lane.all(
        other => other.workout == newcomer.workout
          and (other.pace - newcomer.pace).abs() <= limits.gap
      )
      if not is_match or lane.size == limits.per_lane { continue }
      var joined = copy others
      joined[i].push(newcomer)
      found.push(joined)
    }

    var apart = copy others
    apart.push([newcomer])
    if apart.size <= limits.lanes { found.push(apart) }
  }

  found
}
