// The store's tests of a sheet, which state_rules.stet runs on every change. They only see a
// session as it was and as it is now, so they don't depend on how the change was made.
import ./lanes { Swimmer, can_fit }
import ./session { Session }
import ./sheet { Sheet }

fn ids(swimmers: [Swimmer]) -> List<Text> { swimmers.map(swimmer => swimmer.id) }

// ## What any sheet has to be

pub fn lists_nobody_twice(now: Sheet) -> Bool {
  Set.of(ids(now.everyone())).size == now.everyone().size
}

pub fn offers_every_choice(now: Session) -> Bool {
  now.sheet.chosen_workouts().all(workout => now.plan.has_workout(workout))
}

pub fn has_distinct_choices(now: Sheet) -> Bool {
  now.everyone().all(it => it.other is none or it.in_first().workout != it.in_second().workout)
}

// ## Places

// Whoever was confirmed still is, unless they've left the sheet.
pub fn keeps_places(was: Sheet, now: Sheet) -> Bool {
  not now.waiting.any(swimmer => was.is_confirmed(swimmer.id))
}

// Nobody but the user has lost their first choice, while keeping their place.
pub fn keeps_first_choices(was: Sheet, now: Sheet, user_id: Str) -> Bool {
  had_first = Set.of(ids(was.confirmed.filter(swimmer => not swimmer.is_in_second())))
  not now.confirmed.any(it => it.is_in_second() and had_first.has(it.id) and it.id != user_id)
}

// People leave one at a time, by their own choice or a coach's, while the limits stay as they are.
// The exception is a coach who tightens a limit, who may take off any of those who had a place.
pub fn removes_fairly(was: Sheet, now: Sheet, user_id: Str, is_coach: Bool) -> Bool {
  staying = Set.of(ids(now.everyone()))
  gone = ids(was.everyone()).filter(id => not staying.has(id))
  gone.is_empty()
    or (gone.size == 1 and (is_coach or gone[0] == user_id) and was.limits == now.limits)
    or (is_coach and now.limits.tightens(was.limits) and gone.all(id => was.is_confirmed(id)))
}

// ## Sign-ups

// The sign-ups that are new, or whose pace or choices have changed. Being given one choice or the
// other isn't a change.
pub fn new_entries(was: Sheet, now: Sheet) -> List<Swimmer> {
  earlier = was.everyone().map(swimmer => swimmer.in_first())
  now.everyone().filter(swimmer => not earlier.has(swimmer.in_first()))
}

// A late press is told from a timely one by its stamp, so no stamp may come round again.
pub fn has_new_stamps(was: Session, now: Session) -> Bool {
  was.last_number <= now.last_number and new_entries(was.sheet, now.sheet).all(entry => {
    match was.sheet.find(entry.id)?.stamp {
      some(stamp) => entry.stamp.number == stamp.number and entry.stamp.revision > stamp.revision
      none => was.last_number < entry.stamp.number <= now.last_number
    }
  })
}

// ## Turns

// The waiting list keeps its order, and each place and each move up went to whoever was due it. Who
// could be fitted in depends on all that came before, so this retraces the change a step at a time.
// It shares no step with sheet.stet, so that a slip there is caught.
pub fn keeps_turns(was: Sheet, now: Sheet) -> Bool {
  var due = before_any_step(was, now)
  while due != now {
    if not give_next_place(edit due) and not give_next_move(edit due) { return false }
  }

  true
}

// Those who are on the sheet now, with the places and turns that they had.
fn before_any_step(was: Sheet, now: Sheet) -> Sheet {
  entries = Map.of(now.everyone(), swimmer => (swimmer.id, swimmer.in_first()))
  var confirmed = List<Swimmer>(), changed = List<Int>()
  for swimmer in was.confirmed {
    entry = entries.get(swimmer.id) else continue
    is_changed = entry != swimmer.in_first()
    if is_changed { changed.push(confirmed.size) }
    confirmed.push(if is_changed { entry } else { swimmer })
  }

  for i in changed {
    if not can_fit(confirmed, now.limits) { confirmed[i] = confirmed[i].in_second() }
  }

  queue = now.everyone().filter(swimmer => not was.is_confirmed(swimmer.id))
  waiting = queue.map(swimmer => swimmer.in_first()).sorted_by(swimmer => turn_of(swimmer, was))
  Sheet { limits: now.limits, confirmed, waiting }
}

fn give_next_place(edit due: Sheet) -> Bool {
  for turn in 0..due.waiting.size {
    placed = place_for(due.waiting[turn], due) else continue
    due.confirmed.push(placed)
    _ = due.waiting.remove(turn)
    return true
  }

  false
}

fn place_for(waiter: Swimmer, due: Sheet) -> Swimmer? {
  if can_fit(due.confirmed + [waiter], due.limits) { return waiter }
  if waiter.other is none { return none }
  if can_fit(due.confirmed + [waiter.in_second()], due.limits) { waiter.in_second() } else { none }
}

fn give_next_move(edit due: Sheet) -> Bool {
  for place in 0..due.confirmed.size {
    if not due.confirmed[place].is_in_second() { continue }
    due.confirmed[place] = due.confirmed[place].in_first()
    if can_fit(due.confirmed, due.limits) { return true }
    due.confirmed[place] = due.confirmed[place].in_second()
  }

  false
}

// Someone who has just signed up comes after all who were waiting.
fn turn_of(swimmer: Swimmer, was: Sheet) -> Int {
  was.waiting.find_where(other => other.id == swimmer.id) else was.waiting.size
}
