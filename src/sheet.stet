// A session's sign-up sheet, which says who has a place and who is waiting. A place isn't in any
// one lane, so regrouping can't take it away.
import ../share/stamps { SignUpId }
import ../share/swimming { Limits, Workout }
import ./fewer_swimmers { some_still_fit }
import ./lanes { Lane, Swimmer, can_fit, fits, fits_as, is_valid_grouping }
import ./turns {
  Places, admitting, could_move_up, has_room, moving_up, next_mover, nobody_could_move_up, settled,
}

// `confirmed` is in the order that they got their places, and `waiting` that they signed up.
pub data Sheet { limits: Limits, confirmed: List<Swimmer> = [], waiting: List<Swimmer> = [] }

// A change was refused, since the confirmed swimmers wouldn't all have fitted.
pub data NoRoom {}

pub fn Sheet.everyone(self) -> List<Swimmer> { @confirmed + @waiting }

pub fn Sheet.find(self, id: Str) -> Swimmer? {
  @everyone().first_where(swimmer => swimmer.id == id)
}

pub fn Sheet.is_confirmed(self, id: Str) -> Bool { @confirmed.any(swimmer => swimmer.id == id) }

// Everyone's first and second choices.
pub fn Sheet.chosen_workouts(self) -> List<Workout> {
  claim every entry in @entries() {
    result.has(entry.in_first().workout) and result.has(entry.in_second().workout)
  }

  @everyone().flat_map(swimmer => swimmer.choices())
}

pub fn Sheet.has_room_for(self, swimmer: Swimmer) -> Bool {
  claim result == has_room(@confirmed, swimmer, @limits)

  can_fit(@confirmed + [swimmer.in_first()], @limits)
    or (swimmer.other is not none and can_fit(@confirmed + [swimmer.in_second()], @limits))
}

// Whether this confirmed swimmer is in their second choice, and could have their first.
fn Sheet.can_move_up(self, place: Int) -> Bool {
  require 0 <= place < @confirmed.size
  claim result == could_move_up(@confirmed, place, @limits)

  if not @confirmed[place].is_in_second() { return false }
  var moved = copy @confirmed
  moved[place] = moved[place].in_first()
  can_fit(moved, @limits)
}

fn Sheet.next_to_move_up(self) -> Int? {
  claim result == next_mover(@confirmed, @limits)
  claim if result is some(place) {
    could_move_up(@confirmed, place, @limits)
  } else {
    nobody_could_move_up(@confirmed, @limits)
  }

  for place in 0..@confirmed.size {
    invariant every earlier in 0..place { not could_move_up(@confirmed, earlier, @limits) }

    if @can_move_up(place) { return place }
  }

  none
}

// The confirmed swimmers fit in the lanes, nobody who is waiting would, and nobody could move up.
pub fn Sheet.is_settled(self) -> Bool {
  claim result
    == (fits(@confirmed, @limits)
      and (every swimmer in @waiting { not has_room(@confirmed, swimmer, @limits) })
      and nobody_could_move_up(@confirmed, @limits))

  can_fit(@confirmed, @limits)
    and not @waiting.any(swimmer => @has_room_for(swimmer))
    and @next_to_move_up() is none
}

// However the lanes were regrouped, someone who is waiting couldn't be fitted into either choice.
pub proof fn nobody_waits_needlessly(
  sheet: Sheet,
  position: Int,
  placed: Swimmer,
  regrouped: [Lane],
) {
  require sheet.is_settled() and 0 <= position < sheet.waiting.size
  require placed == sheet.waiting[position].in_first()
    or placed == sheet.waiting[position].in_second()
  claim not is_valid_grouping(regrouped, sheet.confirmed + [placed], sheet.limits)

  swimmers = sheet.confirmed + [placed]
  if is_valid_grouping(regrouped, swimmers, sheet.limits) {
    fits_as(regrouped, swimmers, sheet.limits)
  }
}

// Gives a place to the longest-waiting swimmer who can be fitted in, if there is one.
fn Sheet.admit_next(edit self) -> Bool {
  spec was = old self
  claim @limits == was.limits and identical(@due_places(), was.due_places())
  claim is_permutation(@sign_ups(), was.sign_ups())
  claim if result {
    any i in 0..was.waiting.size {
      was.has_room_for(was.waiting[i])
        and (every earlier in 0..i { not was.has_room_for(was.waiting[earlier]) })
        and @confirmed == admitting(was.confirmed, was.waiting[i], @limits)
        and @waiting == was.waiting.without(i)
    }
  } else {
    identical(self, was) and every swimmer in @waiting { not @has_room_for(swimmer) }
  }

  position = @waiting.find_where(swimmer => @has_room_for(swimmer)) else return false
  proof turns.serves_first_who_fits(@confirmed, @waiting, position, @limits)
  admitted = @waiting.remove(position)
  is_first_free = can_fit(@confirmed + [admitted.in_first()], @limits)
  @confirmed.push(if is_first_free { admitted.in_first() } else { admitted.in_second() })
  true
}

// Gives their first choice to whoever got their place earliest, of those who could have it.
fn Sheet.move_up_next(edit self) -> Bool {
  // Nobody moves up while someone who is waiting could be fitted in.
  proved require every swimmer in @waiting { not has_room(@confirmed, swimmer, @limits) }
  spec was = old self
  claim @limits == was.limits and identical(@due_places(), was.due_places())
  claim identical(@waiting, was.waiting) and identical(@sign_ups(), was.sign_ups())
  claim if result {
    fits(@confirmed, @limits) and @keeps_order_of(was.confirmed)
  } else {
    identical(self, was)
      and nobody_could_move_up(@confirmed, @limits)
      and @is_served_from(@confirmed, @waiting)
  }

  proof turns.serves_nobody(@confirmed, @waiting, @limits)
  place = @next_to_move_up() else return false
  @confirmed[place] = @confirmed[place].in_first()
  true
}

// Serves the waiting list before each move up, and after the last.
fn Sheet.settle(edit self) {
  claim @limits == old @limits and @keeps_order_of(old @confirmed)
  claim if fits(old @confirmed, @limits) { @is_settled() }
  claim @is_served_from(old @confirmed, old @waiting)
  claim every waiter in @waiting { (old @waiting).has(waiter) and not @has_room_for(waiter) }
  claim is_permutation(@sign_ups(), (old self).sign_ups())
  claim if fits(old @confirmed, @limits) and are_distinct((old self).entries()) { @is_in_order() }

  while @admit_next() or @move_up_next() {
    invariant @limits == old @limits and @keeps_order_of(old @confirmed)
    invariant if fits(old @confirmed, @limits) { fits(@confirmed, @limits) }
    invariant every waiter in @waiting { (old @waiting).has(waiter) }
    invariant identical(@due_places(), (old self).due_places())
    invariant is_permutation(@sign_ups(), (old self).sign_ups())
  }
}

// Signs someone up, or changes their entry if they have one.
pub fn Sheet.enter(edit self, swimmer: Swimmer) {
  spec was = old self
  claim succeeds == was.can_take(swimmer)
  claim if fails { identical(self, was) } else { @follows_entry(was, swimmer) }

  // It's recorded, and nobody else's sign-up is changed, dropped, moved down or sent back to wait.
  claim if succeeds { @sign_ups().has(swimmer.in_first()) }
  claim every entry in @entries() {
    fails or entry.id != swimmer.id or entry.in_first() == swimmer.in_first()
  }

  claim is_permutation(apart_from(@sign_ups(), swimmer.id), apart_from(was.sign_ups(), swimmer.id))
  claim every other in was.confirmed {
    if other.id == swimmer.id { @is_confirmed(other.id) } else { @has_kept(other) }
  }

  claim if succeeds and fits(was.confirmed, @limits) { @is_settled() }
  claim if was.is_in_order() { @is_in_order() and @keeps_places_of(was) }

  if @find(swimmer.id) is none {
    @join(swimmer)
    proof permutation_filter(
      @sign_ups(),
      was.sign_ups() + [swimmer.in_first()],
      it => it.id != swimmer.id,
    )
  } else {
    @amend(swimmer)
    proof permutation_filter(
      @sign_ups(),
      replacing(was.sign_ups(), swimmer.in_first()),
      it => it.id != swimmer.id,
    )
    proof replacing_spares_others(was.sign_ups(), swimmer.in_first())
  }
}

fn Sheet.join(edit self, swimmer: Swimmer) {
  claim if fits(old @confirmed, @limits) { @is_settled() }
  claim every other in old @confirmed { @has_kept(other) }
  claim @limits == old @limits and @is_served_from(old @confirmed, old @waiting + [swimmer])
  claim is_permutation(@sign_ups(), (old self).sign_ups() + [swimmer.in_first()])
  claim if (old self).is_in_order() and not (old self).lists(swimmer.id) { @is_in_order() }

  @waiting.push(swimmer)
  @settle()
}

pub fn Sheet.leave(edit self, id: Str) {
  spec was = old self
  claim @follows_leaving(was, id)

  // They're gone, and nobody else's sign-up is changed, dropped, moved down or sent back to wait.
  claim is_permutation(@sign_ups(), apart_from(was.sign_ups(), id)) and not @lists(id)
  claim every other in was.confirmed { other.id == id or @has_kept(other) }
  claim every waiter in @waiting { was.waiting.has(waiter) }
  claim if fits(was.confirmed, @limits) { @is_settled() }
  claim every swimmer in @waiting { not @has_room_for(swimmer) }
  claim if was.is_in_order() { @is_in_order() and @keeps_places_of(was) }

  @confirmed.retain(swimmer => swimmer.id != id)
  @waiting.retain(swimmer => swimmer.id != id)
  prove identical(@entries(), apart_from(was.entries(), id))
  prove identical(@sign_ups(), apart_from(was.sign_ups(), id))
  proof leaving_keeps_distinct(was.entries(), id)
  prove if fits(was.confirmed, @limits) { fits(@confirmed, @limits) } by {
    some_still_fit(@confirmed, was.confirmed.filter(it => it.id == id), was.confirmed, @limits)
  }

  @settle()
}

// Changes someone's pace or choices. They keep their place, or their turn for one.
fn Sheet.amend(edit self, amended: Swimmer) {
  spec was = old self
  claim succeeds == fits(was.confirmed_with(amended), @limits)
  claim if fails { identical(self, was) } else { @is_settled() }
  claim every other in was.confirmed {
    @is_confirmed(other.id) and (other.id == amended.id or @has_kept(other))
  }

  claim if was.is_in_order() { @is_in_order() }
  claim if succeeds {
    @limits == was.limits
      and @keeps_order_of(was.confirmed_with(amended))
      and @is_served_from(was.confirmed_with(amended), replacing(was.waiting, amended))
      and is_permutation(@sign_ups(), replacing(was.sign_ups(), amended.in_first()))
  }

  var confirmed = with_amended(@confirmed, amended.in_first())
  if not can_fit(confirmed, @limits) {
    confirmed = with_amended(@confirmed, amended.in_second())
    if not can_fit(confirmed, @limits) { fail NoRoom {} }
  }

  @confirmed = confirmed
  @waiting = with_amended(@waiting, amended)
  prove identical(@sign_ups(), replacing(was.sign_ups(), amended.in_first()))
  @settle()
}

fn with_amended(swimmers: [Swimmer], amended: Swimmer) -> List<Swimmer> {
  claim identical(result, replacing(swimmers, amended))

  swimmers.map(swimmer => if swimmer.id == amended.id { amended } else { swimmer })
}

// Those in `leaving` who have a place come off first, so that no place that they free is given away
// under the old limits.
pub fn Sheet.set_limits(edit self, limits: Limits, leaving: [SignUpId] = []) {
  spec was = old self
  claim succeeds == fits(unnamed(was.confirmed, leaving), limits)
  claim if fails {
    identical(self, was)
  } else {
    @follows_limits(was, limits, leaving) and @is_settled()
  }

  // Nobody else's sign-up is changed, dropped, moved down or sent back to wait.
  claim fails or is_permutation(@sign_ups(), as_made(unnamed(was.confirmed, leaving) + was.waiting))
  claim every other in was.confirmed { leaving.has(other.sign_up_id()) or @has_kept(other) }
  claim if was.is_in_order() { @is_in_order() and @keeps_places_of(was) }

  staying = @confirmed_apart_from(leaving)
  if not can_fit(staying, limits) { fail NoRoom {} }
  @confirmed = staying
  @limits = limits
  @settle()
}

pub fn Sheet.confirmed_apart_from(self, leaving: [SignUpId]) -> List<Swimmer> {
  claim identical(result, unnamed(@confirmed, leaving))

  @confirmed.filter(swimmer => not leaving.has(swimmer.sign_up_id()))
}

// Those who have a place on this sheet, and had none on an earlier one.
pub fn Sheet.admitted_since(self, earlier: Sheet) -> List<Swimmer> {
  @confirmed.filter(swimmer => not earlier.is_confirmed(swimmer.id))
}

// Those who have their first choice on this sheet, and had their second on an earlier one.
pub fn Sheet.moved_up_since(self, earlier: Sheet) -> List<Swimmer> {
  @confirmed.filter(swimmer => not swimmer.is_in_second() and earlier.is_in_second(swimmer.id))
}

fn Sheet.is_in_second(self, id: Str) -> Bool {
  @confirmed.any(swimmer => swimmer.id == id and swimmer.is_in_second())
}

// The confirmed swimmers fit, nobody who is waiting would, nobody could move up, and nobody is
// listed twice.
pub spec fn Sheet.is_in_order(self) -> Bool {
  opaque

  fits(@confirmed, @limits)
    and (every swimmer in @waiting { not has_room(@confirmed, swimmer, @limits) })
    and nobody_could_move_up(@confirmed, @limits)
    and are_distinct(@entries())
}

spec fn are_distinct(swimmers: [Swimmer]) -> Bool { swimmers.all_distinct(swimmer => swimmer.id) }

// Nobody who had a place is waiting.
pub spec fn Sheet.keeps_places_of(self, was: Sheet) -> Bool {
  every waiter in @waiting {
    every other in was.confirmed { other.id != waiter.id }
  }
}

// This swimmer still has a place, with the same sign-up, in the same workout or their first choice.
pub spec fn Sheet.has_kept(self, swimmer: Swimmer) -> Bool {
  @confirmed.has(swimmer) or @confirmed.has(swimmer.in_first())
}

// That's so of each of these swimmers, who also still come first, in the same order.
spec fn Sheet.keeps_order_of(self, earlier: [Swimmer]) -> Bool {
  earlier.size <= @confirmed.size and every i in 0..earlier.size {
    @confirmed[i] == earlier[i] or @confirmed[i] == earlier[i].in_first()
  }
}

// Nobody but the user has been moved down, unless they've left the sheet.
pub spec fn Sheet.keeps_workouts_of(self, was: Sheet, user_id: Str) -> Bool {
  every other in was.confirmed {
    other.id == user_id or not @lists(other.id) or @has_kept(other)
  }
}

pub proof fn empty_sheet_is_in_order(sheet: Sheet) {
  about sheet.is_in_order()
  claim if sheet.entries().is_empty() { sheet.is_in_order() }

  fits_as([], [], sheet.limits)
}

// ## What each change has to leave
// Each of these allows just one sheet, so it fixes everyone's pace, workout, place and turn.

// A newcomer joins the end of the queue, and anyone else's entry is changed where it stands.
pub spec fn Sheet.follows_entry(self, was: Sheet, swimmer: Swimmer) -> Bool {
  @limits == was.limits
    and if was.lists(swimmer.id) {
      @is_served_from(was.confirmed_with(swimmer), replacing(was.waiting, swimmer))
    } else {
      @is_served_from(was.confirmed, was.waiting + [swimmer])
    }
}

pub spec fn Sheet.follows_leaving(self, was: Sheet, id: Str) -> Bool {
  @limits == was.limits
    and @is_served_from(apart_from(was.confirmed, id), apart_from(was.waiting, id))
}

pub spec fn Sheet.follows_limits(self, was: Sheet, limits: Limits, leaving: [SignUpId]) -> Bool {
  @limits == limits and @is_served_from(unnamed(was.confirmed, leaving), was.waiting)
}

// A newcomer can always wait. A change is only refused if the confirmed swimmers wouldn't fit.
pub spec fn Sheet.can_take(self, swimmer: Swimmer) -> Bool {
  not @lists(swimmer.id) or fits(@confirmed_with(swimmer), @limits)
}

// Someone who changes their entry has their first choice if everyone would fit, or else their
// second.
spec fn Sheet.confirmed_with(self, amended: Swimmer) -> [Swimmer] {
  in_first = replacing(@confirmed, amended.in_first())
  if fits(in_first, @limits) { in_first } else { replacing(@confirmed, amended.in_second()) }
}

spec fn Sheet.is_served_from(self, confirmed: [Swimmer], queue: [Swimmer]) -> Bool {
  identical(Places { confirmed: @confirmed, waiting: @waiting }, settled(confirmed, queue, @limits))
}

spec fn Sheet.due_places(self) -> Places { settled(@confirmed, @waiting, @limits) }

pub spec fn Sheet.entries(self) -> [Swimmer] { @confirmed + @waiting }

// Everyone's pace and choices, whichever workout they've been given.
pub spec fn Sheet.sign_ups(self) -> [Swimmer] { as_made(@entries()) }

spec fn as_made(swimmers: [Swimmer]) -> [Swimmer] { swimmers.map(it => it.in_first()) }

pub spec fn Sheet.lists(self, id: Str) -> Bool {
  any entry in @entries() { entry.id == id }
}

spec fn apart_from(swimmers: [Swimmer], id: Str) -> [Swimmer] { swimmers.filter(it => it.id != id) }

pub spec fn unnamed(swimmers: [Swimmer], ids: [SignUpId]) -> [Swimmer] {
  swimmers.filter(it => not ids.has(it.sign_up_id()))
}

spec fn replacing(swimmers: [Swimmer], entry: Swimmer) -> [Swimmer] {
  swimmers.map(it => if it.id == entry.id { entry } else { it })
}

proof fn replacing_spares_others(swimmers: [Swimmer], entry: Swimmer) {
  claim identical(apart_from(replacing(swimmers, entry), entry.id), apart_from(swimmers, entry.id))
}

proof fn leaving_keeps_distinct(swimmers: [Swimmer], id: Str) {
  claim if are_distinct(swimmers) { are_distinct(apart_from(swimmers, id)) }
}
