// Who should get a place or move up, in the brief's terms. The claims in sheet.stet hold the code
// to this, and none of it is compiled.
import ../share/swimming { Limits }
import ./fewer_swimmers { some_still_fit }
import ./lanes { Swimmer, fits }

pub spec data Places { confirmed: [Swimmer], waiting: [Swimmer] }

// There's some way to fit this swimmer in with the others, in one of their choices.
pub spec fn has_room(confirmed: [Swimmer], swimmer: Swimmer, limits: Limits) -> Bool {
  fits(confirmed + [swimmer.in_first()], limits) or fits(confirmed + [swimmer.in_second()], limits)
}

// Adds a swimmer in their first choice if it can be fitted in, or else in their second.
pub spec fn admitting(confirmed: [Swimmer], swimmer: Swimmer, limits: Limits) -> [Swimmer] {
  in_first = confirmed + [swimmer.in_first()]
  if fits(in_first, limits) { in_first } else { confirmed + [swimmer.in_second()] }
}

// Goes down the queue once, from the longest-waiting. Each gets a place just if there's any way to
// fit them in with those who have one by then. The others go on waiting, in the same order.
pub spec fn served(confirmed: [Swimmer], queue: [Swimmer], limits: Limits) -> Places {
  claim steps_left(result.confirmed, result.waiting) <= steps_left(confirmed, queue)
  decreases queue.size

  first = queue.first() else return Places { confirmed, waiting: [] }
  if has_room(confirmed, first, limits) {
    return served(admitting(confirmed, first, limits), queue[1..], limits)
  }

  rest = served(confirmed, queue[1..], limits)
  Places { confirmed: rest.confirmed, waiting: [first] + rest.waiting }
}

// Gives one swimmer their first choice, and leaves everyone else in the workout that they have.
pub spec fn moving_up(confirmed: [Swimmer], place: Int) -> [Swimmer] {
  require 0 <= place < confirmed.size

  confirmed.with_item_at(place, confirmed[place].in_first())
}

pub spec fn could_move_up(confirmed: [Swimmer], place: Int, limits: Limits) -> Bool {
  0 <= place < confirmed.size
    and confirmed[place].is_in_second()
    and fits(moving_up(confirmed, place), limits)
}

pub spec fn nobody_could_move_up(confirmed: [Swimmer], limits: Limits) -> Bool {
  every place in 0..confirmed.size { not could_move_up(confirmed, place, limits) }
}

// Of those who could move up, the one who got their place earliest.
pub spec fn next_mover(confirmed: [Swimmer], limits: Limits) -> Int? {
  claim if result is some(place) {
    could_move_up(confirmed, place, limits)
      and every earlier in 0..place { not could_move_up(confirmed, earlier, limits) }
  } else {
    nobody_could_move_up(confirmed, limits)
  }

  range_list(0, confirmed.size).find_where(place => could_move_up(confirmed, place, limits))
}

// Serves the queue, moves one swimmer up, and so on until nothing changes.
pub spec fn settled(confirmed: [Swimmer], queue: [Swimmer], limits: Limits) -> Places {
  decreases steps_left(confirmed, queue)

  places = served(confirmed, queue, limits)
  place = next_mover(places.confirmed, limits) else return places
  settled(moving_up(places.confirmed, place), places.waiting, limits)
}

// Nobody gets in or moves up more than once, which is why that ends.
pub spec fn steps_left(confirmed: [Swimmer], queue: [Swimmer]) -> Int {
  2 * queue.size + confirmed.count(swimmer => swimmer.is_in_second())
}

// Admitting someone never makes room for those whom they passed.
pub proof fn serves_first_who_fits(confirmed: [Swimmer], queue: [Swimmer], i: Int, limits: Limits) {
  require 0 <= i < queue.size and has_room(confirmed, queue[i], limits)
  require every earlier in 0..i { not has_room(confirmed, queue[earlier], limits) }
  claim identical(
    served(admitting(confirmed, queue[i], limits), queue.without(i), limits),
    served(confirmed, queue, limits),
  )
  decreases i

  if i == 0 {
    prove identical(queue.without(0), queue[1..])
    return
  }

  serves_first_who_fits(confirmed, queue[1..], i - 1, limits)
  prove identical(queue.without(i)[1..], queue[1..].without(i - 1))
  for_one_more_too(confirmed, queue[i].in_first(), queue[0], limits)
  for_one_more_too(confirmed, queue[i].in_second(), queue[0], limits)
}

proof fn for_one_more_too(confirmed: [Swimmer], added: Swimmer, waiter: Swimmer, limits: Limits) {
  claim if has_room(confirmed + [added], waiter, limits) { has_room(confirmed, waiter, limits) }

  (first, second) = (waiter.in_first(), waiter.in_second())
  if fits(confirmed + [added] + [first], limits) {
    some_still_fit(confirmed + [first], [added], confirmed + [added] + [first], limits)
  } else if fits(confirmed + [added] + [second], limits) {
    some_still_fit(confirmed + [second], [added], confirmed + [added] + [second], limits)
  }
}

pub proof fn serves_nobody(confirmed: [Swimmer], queue: [Swimmer], limits: Limits) {
  require every swimmer in queue { not has_room(confirmed, swimmer, limits) }
  claim identical(served(confirmed, queue, limits), Places { confirmed, waiting: queue })

  if queue.size > 0 { serves_nobody(confirmed, queue[1..], limits) }
}
