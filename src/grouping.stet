// Chooses the lanes that people actually swim in. The tightest packing decides who gets a place,
// but it would crowd the first lanes and leave the last ones empty.
import ../share/swimming { Limits }
import ./lanes {
  Lane, Swimmer, can_fit, can_share, everyone_in, is_lined_up, is_valid_grouping, lane_end, line_up,
  pack,
}

pub fn arrange(swimmers: [Swimmer], limits: Limits) -> List<Lane> {
  claim if can_fit(swimmers, limits) { is_valid_grouping(result, swimmers, limits) }
  claim every i in 1..result.size { lead_pace(result[i - 1]) <= lead_pace(result[i]) }
  claim every lane in result {
    every i in 1..lane.size { lane[i - 1].pace <= lane[i].pace }
  }

  claim every j in 0..result.size {
    every i in 0..j { is_no_slower(result[i], result[j]) }
  }

  // The search only proposes, so it needs no proof of its own.
  line = line_up(swimmers)
  proposed = spread_out(line, limits)
  chosen = if is_sound(proposed, line, limits) { proposed } else { pack(swimmers, limits) }
  spec unsorted = chosen
  proof cuts_keep_order(unsorted)
  fastest_first = chosen.sorted_by(lane => lead_pace(lane))
  proof reordering_keeps_everyone(fastest_first, unsorted)
  fastest_first
}

spec fn is_ahead(lane: [Swimmer], other: [Swimmer]) -> Bool {
  every a in lane {
    every b in other { a.mark() <= b.mark() }
  }
}

// If two lanes do one workout, all of the first is at least as fast as all of the second.
spec fn is_no_slower(first: [Swimmer], second: [Swimmer]) -> Bool {
  every a in first {
    every b in second { a.workout != b.workout or a.pace <= b.pace }
  }
}

proof fn cuts_keep_order(cut: [Lane]) {
  require is_lined_up(everyone_in(cut))
  claim every lane in cut { is_lined_up(lane) }
  claim every j in 0..cut.size {
    every i in 0..j { is_ahead(cut[i], cut[j]) }
  }

  if cut.is_empty() { return }
  (lane, rest) = (cut[0], everyone_in(cut[1..]))
  prove identical(everyone_in(cut), lane + rest)
  prove is_lined_up(lane) and is_lined_up(rest) and is_ahead(lane, rest)
  cuts_keep_order(cut[1..])
}

proof fn reordering_keeps_everyone(a: [Lane], b: [Lane]) {
  require is_permutation(a, b)
  claim is_permutation(everyone_in(a), everyone_in(b))

  prove every swimmer: Swimmer {
    everyone_in(a).count_of(swimmer) == everyone_in(b).count_of(swimmer)
  } by {
    counts_by_lane(a, swimmer)
    counts_by_lane(b, swimmer)
    permutation_sum(a, b, lane => lane.count_of(swimmer))
  }
}

proof fn counts_by_lane(grouping: [Lane], swimmer: Swimmer) {
  claim everyone_in(grouping).count_of(swimmer) == grouping.sum(lane => lane.count_of(swimmer))

  if grouping.size > 0 { counts_by_lane(grouping[1..], swimmer) }
}

fn lead_pace(lane: [Swimmer]) -> Int { lane.first()?.pace else 0 }

fn is_sound(proposed: [Lane], line: [Swimmer], limits: Limits) -> Bool {
  claim if result {
    is_valid_grouping(proposed, line, limits) and identical(everyone_in(proposed), line)
  }

  proposed.flatten() == line
    and proposed.size <= limits.lanes
    and proposed.all(lane => 1 <= lane.size <= limits.per_lane)
    and proposed.all(lane => lane.all(a => lane.all(b => can_share(a, b, limits))))
}

// How much a lane's swimmers get in each other's way. Two of them pass each other about as often as
// their paces differ, and even two at one pace would rather have the room.
fn friction(lane: [Swimmer]) -> Int {
  var total = 0
  for i, behind in lane {
    total += lane[..i].sum(ahead => (behind.pace - ahead.pace).abs() + 1)
  }

  total
}

// A way to cut up the end of a line-up, and where each of its lanes ends.
data Cuts { friction: Int, ends: List<Int> }

// Cuts a line-up where that gives the least friction. Mixing it up might give less, but a coach
// wants lanes of neighbors in pace. It returns no lanes if they can't fit.
fn spread_out(line: [Swimmer], limits: Limits) -> List<Lane> {
  // `best[start]` is for those from `line[start]` on, and each round allows them one more lane.
  var best = List<Cuts?>.filled(line.size, none)
  best.push(Cuts { friction: 0, ends: [] })
  for _ in 0..limits.lanes {
    for start in 0..line.size { best[start] = best_cuts(line, start, limits, best) }
  }

  ends = best[0]?.ends else return []
  starts = [0] + ends
  List<Lane>.filled_by(ends.size, i => line[starts[i]..ends[i]])
}

// Tries each lane that `line[start]` could lead, followed by the best cuts for those who are left.
fn best_cuts(line: [Swimmer], start: Int, limits: Limits, best: [Cuts?]) -> Cuts? {
  var choices = List<Cuts>()
  for end in start + 1..=lane_end(line, start, limits) {
    rest = best[end] else continue
    choices.push(Cuts {
      friction: friction(line[start..end]) + rest.friction,
      ends: [end] + rest.ends,
    })
  }

  choices.min_by(cuts => cuts.friction)
}
