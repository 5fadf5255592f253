// A session's sign-up sheet, which says who has a place and who is waiting. A place isn't in any
// one lane, so regrouping can't take it away.
import ../share/swimming { Limits }
import ./fewest_lanes
import ./lanes { Lane, Swimmer, can_fit, is_valid_grouping }

// `confirmed` is in the order that they got their places, and `waiting` that they signed up.
pub data Sheet { limits: Limits, confirmed: List<Swimmer> = [], waiting: List<Swimmer> = [] }

// A change was refused, since the confirmed swimmers wouldn't all have fitted.
pub data NoRoom {}

pub fn Sheet.everyone(self) -> List<Swimmer> { @confirmed + @waiting }

pub fn Sheet.find(self, id: Str) -> Swimmer? {
  @everyone().first_where(swimmer => swimmer.id == id)
}

pub fn Sheet.is_confirmed(self, id: Str) -> Bool { @confirmed.any(swimmer => swimmer.id == id) }

pub fn Sheet.has_room_for(self, swimmer: Swimmer) -> Bool {
  can_fit(@confirmed + [swimmer], @limits)
}

// The confirmed swimmers fit in the lanes, and nobody who is waiting would.
pub fn Sheet.is_settled(self) -> Bool {
  can_fit(@confirmed, @limits) and not @waiting.any(swimmer => @has_room_for(swimmer))
}

// However the lanes were regrouped, someone who is waiting couldn't be fitted in.
pub proof fn nobody_waits_needlessly(sheet: Sheet, position: Int, regrouped: [Lane]) {
  require sheet.is_settled() and 0 <= position < sheet.waiting.size
  claim not is_valid_grouping(regrouped, sheet.confirmed + [sheet.waiting[position]], sheet.limits)

  swimmers = sheet.confirmed + [sheet.waiting[position]]
  if is_valid_grouping(regrouped, swimmers, sheet.limits) {
    fewest_lanes.finds_room_if_any(swimmers, regrouped, sheet.limits)
  }
}

// Gives a place to the longest-waiting swimmer who can be fitted in, if there is one.
fn Sheet.admit_next(edit self) -> Bool {
  spec was = old self
  claim @limits == was.limits
  claim if result {
    any i in 0..was.waiting.size {
      was.has_room_for(was.waiting[i])
        and (every earlier in 0..i { not was.has_room_for(was.waiting[earlier]) })
        and @confirmed == was.confirmed + [was.waiting[i]]
        and @waiting == was.waiting.without(i)
    }
  } else {
    identical(self, was) and every swimmer in @waiting { not @has_room_for(swimmer) }
  }

  position = @waiting.find_where(swimmer => @has_room_for(swimmer)) else return false
  @confirmed.push(@waiting.remove(position))
  true
}

fn Sheet.fill_places(edit self) {
  claim @limits == old @limits and (old @confirmed).is_prefix_of(@confirmed)
  claim if can_fit(old @confirmed, @limits) { @is_settled() }

  while @admit_next() {
    invariant @limits == old @limits and (old @confirmed).is_prefix_of(@confirmed)
    invariant if can_fit(old @confirmed, @limits) { can_fit(@confirmed, @limits) }
  }
}

// Signs someone up, or changes their entry if they have one.
pub fn Sheet.enter(edit self, swimmer: Swimmer) {
  if @find(swimmer.id) is none { @join(swimmer) } else { @amend(swimmer) }
}

fn Sheet.join(edit self, swimmer: Swimmer) {
  claim if (old self).is_settled() { @is_settled() }
  claim every other in old @confirmed { @confirmed.has(other) }

  @waiting.push(swimmer)
  @fill_places()
}

pub fn Sheet.leave(edit self, id: Str) {
  claim every swimmer in @waiting { not @has_room_for(swimmer) }
  claim every other in old @confirmed { other.id == id or @confirmed.has(other) }

  @confirmed.retain(swimmer => swimmer.id != id)
  @waiting.retain(swimmer => swimmer.id != id)
  @fill_places()
}

// Changes someone's pace or workout. They keep their place, or their turn for one.
fn Sheet.amend(edit self, amended: Swimmer) {
  claim if fails { identical(self, old self) } else { @is_settled() }
  claim every other in old @confirmed { @is_confirmed(other.id) }

  confirmed = with_amended(@confirmed, amended)
  if not can_fit(confirmed, @limits) { fail NoRoom {} }
  @confirmed = confirmed
  @waiting = with_amended(@waiting, amended)
  @fill_places()
}

fn with_amended(swimmers: [Swimmer], amended: Swimmer) -> List<Swimmer> {
  swimmers.map(swimmer => if swimmer.id == amended.id { amended } else { swimmer })
}

pub fn Sheet.set_limits(edit self, limits: Limits) {
  claim succeeds == can_fit(old @confirmed, limits)
  claim if fails { identical(self, old self) } else { @limits == limits and @is_settled() }
  claim every other in old @confirmed { @confirmed.has(other) }

  if not can_fit(@confirmed, limits) { fail NoRoom {} }
  @limits = limits
  @fill_places()
}

// Those who have a place on this sheet, and had none on an earlier one.
pub fn Sheet.admitted_since(self, earlier: Sheet) -> List<Swimmer> {
  @confirmed.filter(swimmer => not earlier.is_confirmed(swimmer.id))
}
