// A swimmer whose id is their pace, so that a test can tell who is where.
pub fn at(pace: Pace, workout: Workout = :endurance) -> Swimmer {
  Swimmer { id: "{pace}", pace, workout }
}

pub fn paces(lanes: [Lane]) -> List<List<Int>> {
  lanes.map(lane => lane.map(swimmer => Int(swimmer.pace)))
}

const three_by_ten = Limits { lanes: 2, per_lane: 3, gap: 10 }

test "a lane takes a gap that's just at the limit, and no wider" {
  expect paces(pack([at(100), at(90)], three_by_ten)) == [[90, 100]]
  expect paces(pack([at(101), at(90)], three_by_ten)) == [[90], [101]]
}

test "the gap is from a lane's fastest swimmer to its slowest, and not between neighbors" {
  expect paces(pack([at(90), at(98), at(106)], three_by_ten)) == [[90, 98], [106]]
}

test "a full lane overflows into the next" {
  expect paces(pack([at(90), at(90), at(90), at(90)], three_by_ten)) == [[90, 90, 90], [90]]
}

test "two workouts never share a lane, even at one pace" {
  expect pack([at(90), at(90, :speed)], three_by_ten).size == 2
  expect not can_fit([at(90), at(90, :speed), at(90, :technique)], three_by_ten)
}

test "nobody needs no lanes" { expect pack([], three_by_ten).is_empty() }

// Close paces and small lanes, so that generated groups meet both limits.
pub data Drawn { pace: Int where 90 <= it <= 110, is_sprinter: Bool }

pub data DrawnLimits {
  lanes: Int where 1 <= it <= 3,
  per_lane: Int where 1 <= it <= 3,
  gap: Int where 0 <= it <= 12,
}

pub fn Drawn.swimmer(self, id: Str) -> Swimmer {
  Swimmer { id, pace: @pace, workout: if @is_sprinter { :speed } else { :endurance } }
}

// A second choice is often the workout that others put first, so that people compete for lanes.
pub type Fallback = nothing | the_other | technique

pub fn Drawn.second(self, fallback: Fallback) -> Workout? {
  match fallback {
    :nothing => none
    :the_other => if @is_sprinter { :endurance } else { :speed }
    :technique => :technique
  }
}

pub fn DrawnLimits.limits(self) -> Limits {
  Limits { lanes: @lanes, per_lane: @per_lane, gap: @gap }
}

// Finds every grouping within the limits, by trying each swimmer in each lane.
pub fn all_groupings(swimmers: [Swimmer], limits: Limits) -> List<List<Lane>> {
  newcomer = swimmers.first() else return [List<Lane>()]
  var found = List<List<Lane>>()
  for others in all_groupings(swimmers[1..], limits) {
    for i, lane in others {
      is_match = lane.all(
        other => other.workout == newcomer.workout
          and (other.pace - newcomer.pace).abs() <= limits.gap
      )
      if not is_match or lane.size == limits.per_lane { continue }
      var joined = copy others
      joined[i].push(newcomer)
      found.push(joined)
    }

    var apart = copy others
    apart.push([newcomer])
    if apart.size <= limits.lanes { found.push(apart) }
  }

  found
}

pub fn up_to_seven(drawn: [Drawn]) -> List<Swimmer> {
  List.filled_by(min(drawn.size, 7), i => drawn[i].swimmer("{i}"))
}

test "swimmers fit just when trying every grouping finds one" (
  drawn: List<Drawn>,
  pool: DrawnLimits,
) {
  (swimmers, limits) = (up_to_seven(drawn), pool.limits())
  expect can_fit(swimmers, limits) == (all_groupings(swimmers, limits).size > 0)
}
