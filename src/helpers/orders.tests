// For tests that try things in more than one order.

// A scene is too long for `simulate` to repeat often, but each drawn input gets an order of its
// own.
pub type Lag = Int where 0 <= it <= 3

// Every way to put these in order.
pub fn orders_of<T: Owned + Copy>(items: [T]) -> List<List<T>> {
  first = items.first() else return [List<T>()]
  orders_of(items[1..])
    .flat_map(order => List.filled_by(items.size, at => order[..at] + [first] + order[at..]))
}
