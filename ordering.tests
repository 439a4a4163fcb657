expect common_order(0, []) == []
expect common_order(2, [[], [1], [0]]) == [0, 1]

// A later row's siblings go between an earlier row's, where it says that they belong.
expect common_order(4, [[0, 1], [2, 0, 3, 1]]) == [2, 0, 3, 1]

// Nothing places 2, so it doesn't get ahead of 0 and 1 while they wait for 3.
expect common_order(4, [[0, 1], [2], [3, 0]]) == [3, 0, 1, 2]

expect common_order(2, [[0, 1], [1, 0]]) is none

// No two of these rows disagree, but the three of them do.
expect common_order(3, [[0, 1], [1, 2], [2, 0]]) is none

// There are few siblings, so that rows overlap and all of their orders can be tried.
const sibling_count = 5

type Sibling = Int where 0 <= it < sibling_count

fn rows_of(drawn: [List<Sibling>]) -> List<List<Size>> {
  drawn.map(siblings => {
    var row = List<Size>()
    for sibling in siblings { _ = row.push_unique(sibling) }
    row
  })
}

// Lists the orders of 0..count. Those that have 0 earliest come first, and then likewise for 1.
fn all_orders(count: Size) -> List<List<Size>> {
  var orders: List<List<Size>> = [[]]
  for sibling in 0..count {
    orders = orders.flat_map(order => List.filled_by(order.size + 1, at => {
      var longer = copy order
      longer.insert(at, sibling)
      longer
    }))
  }

  orders.sorted_by(order => List.filled_by(count, sibling => position(order, sibling)))
}

fn position(order: [Size], sibling: Size) -> Size {
  order.find(sibling) else panic("{sibling} isn't in the order")
}

fn is_respected(row: [Size], order: [Size]) -> Bool {
  order.filter(sibling => row.has(sibling)) == row
}

const every_order = all_orders(sibling_count)

test "the common order is the first of all orders that suits each row" (
  drawn: List<List<Sibling>>,
) {
  rows = rows_of(drawn)
  for size in 0..=min(rows.size, 6) {
    expected = every_order.first_where(order => rows[..size].all(row => is_respected(row, order)))
    expect common_order(sibling_count, rows[..size]) == expected
  }
}
