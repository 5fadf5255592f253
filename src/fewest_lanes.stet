// A proof that no grouping uses fewer lanes than `lanes.pack` does. None of this is compiled.
//
// Go along the line-up, and compare the packing with any rival grouping. A rival lane is "open"
// once its fastest swimmer has been passed. Whenever the packing starts a lane, the rival has at
// least as many open, so it can't end with fewer.
import ../share/swimming { Limits }
import ./lanes {
  Lane, Swimmer, everyone_in, is_lined_up, is_valid_grouping, is_valid_lane, lane_end, lanes_from,
  line_up,
}

// So `can_fit` never turns down swimmers who could have been grouped in some other way.
pub proof fn finds_room_if_any(swimmers: [Swimmer], rival: [Lane], limits: Limits) {
  require is_valid_grouping(rival, swimmers, limits)
  claim lanes_from(line_up(swimmers), 0, limits) <= limits.lanes

  line = line_up(swimmers)
  if line.size > 0 { rival_keeps_up(line, rival, limits, 0, 0, 0) }
}

spec fn is_open(lane: [Swimmer], mark: Int) -> Bool {
  any swimmer in lane { swimmer.mark() <= mark }
}

spec fn open_at(rival: [Lane], mark: Int) -> Int { rival.count(lane => is_open(lane, mark)) }

spec fn count_between(swimmers: [Swimmer], low: Int, high: Int) -> Int {
  swimmers.count(swimmer => low <= swimmer.mark() <= high)
}

// The packing has made `full` full lanes since `line[first]`, and starts another at `line[start]`.
proof fn rival_keeps_up(
  line: [Swimmer],
  rival: [Lane],
  limits: Limits,
  first: Int,
  full: Int,
  start: Int,
) {
  require is_lined_up(line) and is_permutation(everyone_in(rival), line)
  require every lane in rival { is_valid_lane(lane, limits) }
  require 0 <= first <= start < line.size and full >= 0 and start == first + full * limits.per_lane
  claim open_at(rival, line[first].mark() - limits.gap - 1) + full + lanes_from(line, start, limits)
    <= rival.size
  decreases line.size - start

  // Those swimmers are too many for `full` lanes, so the rival has opened more than that for them.
  (low, high) = (line[first].mark(), line[start].mark())
  stretch_is_between(line, first, start)
  permutation_filter(everyone_in(rival), line, swimmer => low <= swimmer.mark() <= high)
  room_between(rival, limits, low, high)
  prove open_at(rival, high) > open_at(rival, low - limits.gap - 1) + full

  end = lane_end(line, start, limits)
  if end == line.size { return }
  if end == start + limits.per_lane {
    rival_keeps_up(line, rival, limits, first, full + 1, end)
  } else {
    // The next swimmer is too slow for any lane that's open, so the count begins again.
    prove open_at(rival, line[end].mark() - limits.gap - 1) >= open_at(rival, high)
    rival_keeps_up(line, rival, limits, end, 0, end)
  }
}

proof fn stretch_is_between(line: [Swimmer], first: Int, last: Int) {
  require is_lined_up(line) and 0 <= first <= last < line.size
  claim count_between(line, line[first].mark(), line[last].mark()) > last - first
}

// The swimmers between two marks are all in lanes that opened at most one gap before the first.
proof fn room_between(rival: [Lane], limits: Limits, low: Int, high: Int) {
  require low <= high and every lane in rival { is_valid_lane(lane, limits) }
  claim count_between(everyone_in(rival), low, high)
    <= limits.per_lane * (open_at(rival, high) - open_at(rival, low - limits.gap - 1))

  if rival.is_empty() { return }
  (lane, others, before) = (rival[0], rival[1..], low - limits.gap - 1)
  room_between(others, limits, low, high)
  prove is_valid_lane(lane, limits)
  prove count_between(everyone_in(rival), low, high)
    == count_between(lane, low, high) + count_between(everyone_in(others), low, high)
  prove open_at(rival, high) == open_at(others, high) + Int(is_open(lane, high))
  prove open_at(rival, before) == open_at(others, before) + Int(is_open(lane, before))
  if is_open(lane, high) and not is_open(lane, before) {
    prove count_between(lane, low, high) <= limits.per_lane
  } else {
    prove count_between(lane, low, high) == 0 and is_open(lane, high) == is_open(lane, before)
  }
}
