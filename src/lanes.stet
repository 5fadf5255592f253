// What makes a lane fit to train in, and how few of them a group of swimmers needs.
import ../share/stamps { SignUpId, Stamp }
import ../share/swimming { Limits, OtherChoice, Pace, Workout }
import ./fewest_lanes

// `workout` is the one that they have now, which is all that a lane goes by. Someone who is waiting
// is down for their first choice.
pub data Swimmer {
  id: Text,
  pace: Pace,
  workout: Workout,
  other: OtherChoice? = none,
  stamp: Stamp = Stamp {},
}

pub fn Swimmer.new(id: Str, pace: Pace, first: Workout, second: Workout?) -> Swimmer {
  Swimmer { id, pace, workout: first, other: second.map(workout => OtherChoice.second(workout)) }
}

pub fn Swimmer.sign_up_id(self) -> SignUpId { SignUpId { swimmer_id: @id, number: @stamp.number } }

pub fn Swimmer.is_in_second(self) -> Bool { @other is some(:first(_)) }

// This is also their sign-up as they made it, whichever workout they've been given since.
pub fn Swimmer.in_first(self) -> Swimmer {
  some(:first(first)) = @other else return self
  Swimmer { ..self, workout: first, other: :second(@workout) }
}

// Someone who has no second choice stays as they are.
pub fn Swimmer.in_second(self) -> Swimmer {
  some(:second(second)) = @other else return self
  Swimmer { ..self, workout: second, other: :first(@workout) }
}

// Their sign-up once they've changed its pace, and nothing else.
pub fn Swimmer.at_pace(self, pace: Pace) -> Swimmer {
  claim result.id == @id and result.pace == pace and result.choices() == @choices()
  claim result.stamp.number == @stamp.number and result.stamp.revision > @stamp.revision

  Swimmer { ..@in_first(), pace, stamp: @stamp.revised() }
}

// The workouts that they chose, in order.
pub fn Swimmer.choices(self) -> List<Workout> {
  match @other {
    none => [@workout]
    some(:second(second)) => [@workout, second]
    some(:first(first)) => [first, @workout]
  }
}

// The claims about a sheet share those helpers with its code, so this ties them to a sign-up.
pub proof fn moves_only_between_choices(
  id: Text,
  pace: Pace,
  first: Workout,
  second: Workout?,
  stamp: Stamp,
) {
  spec made = Swimmer { ..Swimmer(id, pace, first, second), stamp }
  spec down = made.in_second()
  claim made.workout == first and not made.is_in_second() and made.in_first() == made
  claim down.workout == (second else first) and down.is_in_second() == (second is not none)
  claim down.id == id and down.pace == pace and down.in_first() == made and down.in_second() == down
  claim down.stamp == stamp
}

pub type Lane = List<Swimmer>

pub fn can_share(a: Swimmer, b: Swimmer, limits: Limits) -> Bool {
  a.workout == b.workout and (a.pace - b.pace).abs() <= limits.gap
}

pub spec fn is_valid_lane(lane: [Swimmer], limits: Limits) -> Bool {
  1 <= lane.size <= limits.per_lane and every a in lane {
    every b in lane { a.workout == b.workout and a.pace - b.pace <= limits.gap }
  }
}

pub spec fn everyone_in(lanes: [Lane]) -> [Swimmer] { lanes.flat_map(lane => lane) }

// Everyone is in exactly one lane, every lane keeps the limits, and there aren't too many lanes.
pub spec fn is_valid_grouping(lanes: [Lane], swimmers: [Swimmer], limits: Limits) -> Bool {
  is_permutation(everyone_in(lanes), swimmers)
    and lanes.size <= limits.lanes
    and every lane in lanes { is_valid_lane(lane, limits) }
}

pub spec data Grouping { lanes: [Lane] }

// There's some way to group these swimmers within the limits.
pub spec fn fits(swimmers: [Swimmer], limits: Limits) -> Bool {
  opaque

  any grouping: Grouping { is_valid_grouping(grouping.lanes, swimmers, limits) }
}

pub proof fn fits_as(lanes: [Lane], swimmers: [Swimmer], limits: Limits) {
  require is_valid_grouping(lanes, swimmers, limits)
  claim fits(swimmers, limits)

  prove is_valid_grouping(Grouping { lanes }.lanes, swimmers, limits)
}

// Puts every swimmer on one scale, on which the workouts are further apart than any gap.
pub fn Swimmer.mark(self) -> Int { Int(@workout) * 1000 + @pace }

pub spec fn is_lined_up(line: [Swimmer]) -> Bool {
  every j in 0..line.size {
    every i in 0..j { line[i].mark() <= line[j].mark() }
  }
}

// Sorts swimmers by workout, and then fastest first, so that those who can share are neighbors.
pub fn line_up(swimmers: [Swimmer]) -> List<Swimmer> {
  claim is_permutation(result, swimmers) and is_lined_up(result)

  swimmers.sorted_by(swimmer => swimmer.mark())
}

// Groups swimmers into as few lanes as possible, however many the session has. The fastest who is
// left leads each lane, and it takes all who can follow them.
pub fn pack(swimmers: [Swimmer], limits: Limits) -> List<Lane> {
  claim is_permutation(everyone_in(result), swimmers)
  claim identical(everyone_in(result), line_up(swimmers))
  claim every lane in result { is_valid_lane(lane, limits) }
  claim result.size == lanes_from(line_up(swimmers), 0, limits)

  line = line_up(swimmers)
  var lanes = List<Lane>(), start = 0
  while start < line.size {
    invariant 0 <= start <= line.size and identical(everyone_in(lanes), line[..start])
    invariant every lane in lanes { is_valid_lane(lane, limits) }

    invariant lanes.size + lanes_from(line, start, limits) == lanes_from(line, 0, limits)

    end = lane_end(line, start, limits)
    lanes.push(line[start..end])
    start = end
  }

  lanes
}

// Where the longest lane that `line[start]` can lead ends.
pub fn lane_end(line: [Swimmer], start: Int, limits: Limits) -> Int {
  require 0 <= start < line.size
  claim start < result <= min(line.size, start + limits.per_lane)
  claim every i in start..result { can_share(line[start], line[i], limits) }
  claim result == line.size
    or result == start + limits.per_lane
    or not can_share(line[start], line[result], limits)

  var end = start + 1
  while end < line.size
      and end - start < limits.per_lane
      and can_share(line[start], line[end], limits) {
    end += 1
  }

  end
}

// How many lanes `pack` makes of those from `line[start]` on.
pub spec fn lanes_from(line: [Swimmer], start: Int, limits: Limits) -> Int {
  decreases line.size - start

  if 0 <= start < line.size {
    1 + lanes_from(line, lane_end(line, start, limits), limits)
  } else {
    0
  }
}

pub fn can_fit(swimmers: [Swimmer], limits: Limits) -> Bool {
  claim result == (lanes_from(line_up(swimmers), 0, limits) <= limits.lanes)
  claim result == fits(swimmers, limits)

  packed = pack(swimmers, limits)
  prove if packed.size <= limits.lanes { fits(swimmers, limits) } by {
    fits_as(packed, swimmers, limits)
  }

  prove every rival: Grouping {
    if is_valid_grouping(rival.lanes, swimmers, limits) { packed.size <= limits.lanes }
  } by {
    fewest_lanes.finds_room_if_any(swimmers, rival.lanes, limits)
  }

  packed.size <= limits.lanes
}
