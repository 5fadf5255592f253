// What any change to a sheet has to respect. `State.rules` asks these of every change, by comparing
// the sheet as it was with what it is now, so they don't depend on how the change was made.
import ./lanes { Swimmer, can_fit }
import ./sheet { Sheet }

fn ids(swimmers: [Swimmer]) -> List<Text> { swimmers.map(swimmer => swimmer.id) }

pub fn lists_nobody_twice(now: Sheet) -> Bool {
  Set.of(ids(now.everyone())).size == now.everyone().size
}

// Whoever was confirmed still is, unless they've left the sheet.
pub fn keeps_places(was: Sheet, now: Sheet) -> Bool {
  not now.waiting.any(swimmer => was.is_confirmed(swimmer.id))
}

// People leave one at a time, by their own choice or a coach's, while the limits stay as they are.
// The exception is a coach who tightens a limit, who may take off any of those who had a place.
pub fn removes_fairly(was: Sheet, now: Sheet, user_id: Str, is_coach: Bool) -> Bool {
  staying = Set.of(ids(now.everyone()))
  gone = ids(was.everyone()).filter(id => not staying.has(id))
  gone.is_empty()
    or (gone.size == 1 and (is_coach or gone[0] == user_id) and was.limits == now.limits)
    or (is_coach and now.limits.tightens(was.limits) and gone.all(id => was.is_confirmed(id)))
}

// The sign-ups that are new, or whose pace or workout has changed.
pub fn new_entries(was: Sheet, now: Sheet) -> List<Swimmer> {
  earlier = was.everyone()
  now.everyone().filter(swimmer => not earlier.has(swimmer))
}

// The waiting list keeps its order, and whoever got a place only passed people who didn't fit.
pub fn keeps_turns(was: Sheet, now: Sheet) -> Bool {
  waiting_turns = now.waiting.map(swimmer => turn_of(swimmer, was))
  if waiting_turns != waiting_turns.sorted() { return false }
  everyone = now.everyone()
  for i, admitted in now.confirmed {
    if was.is_confirmed(admitted.id) { continue }
    passed = everyone[i + 1..].filter(other => turn_of(other, was) < turn_of(admitted, was))
    if passed.any(other => can_fit(now.confirmed[..i] + [other], now.limits)) { return false }
  }

  true
}

// Someone who has just signed up comes after all who were waiting.
fn turn_of(swimmer: Swimmer, was: Sheet) -> Int {
  was.waiting.find_where(other => other.id == swimmer.id) else was.waiting.size
}
