import random

expect common_order(0, []) == []
expect common_order(2, [[], [1], [0]]) == [0, 1]

// A later row's siblings go between an earlier row's, where it says that they belong.
expect common_order(4, [[0, 1], [2, 0, 3, 1]]) == [2, 0, 3, 1]

// Nothing places 2, so it doesn't get ahead of 0 and 1 while they wait for 3.
expect common_order(4, [[0, 1], [2], [3, 0]]) == [3, 0, 1, 2]

expect common_order(2, [[0, 1], [1, 0]]) is none

// No two of these rows disagree, but the three of them do.
expect common_order(3, [[0, 1], [1, 2], [2, 0]]) is none

// There are few siblings, so that rows overlap and all of their orders can be tried.
const sibling_count = 5

type Sibling = Int where 0 <= it < sibling_count

fn rows_of(drawn: [List<Sibling>]) -> List<List<Size>> {
  drawn.map(siblings => {
    var row = List<Size>()
    for sibling in siblings { _ = row.push_unique(sibling) }
    row
  })
}

// Lists the orders of 0..count. Those that have 0 earliest come first, and then likewise for 1.
fn all_orders(count: Size) -> List<List<Size>> {
  var orders: List<List<Size>> = [[]]
  for sibling in 0..count {
    orders = orders.flat_map(order => List.filled_by(order.size + 1, at => {
      var longer = copy order
      longer.insert(at, sibling)
      longer
    }))
  }

  orders.sorted_by(order => List.filled_by(count, sibling => position(order, sibling)))
}

fn position(order: [Size], sibling: Size) -> Size {
  order.find(sibling) else panic("{sibling} isn't in the order")
}

fn is_respected(row: [Size], order: [Size]) -> Bool {
  order.filter(sibling => row.has(sibling)) == row
}

const every_order = all_orders(sibling_count)

test "the common order is the first of all orders that suits each row" (
  drawn: List<List<Sibling>>,
) {
  rows = rows_of(drawn)
  for size in 0..=min(rows.size, 6) {
    expected = every_order.first_where(order => rows[..size].all(row => is_respected(row, order)))
    expect common_order(sibling_count, rows[..size]) == expected
  }
}

expect merge(2, [[0, 1], [1, 0]]) == [0, 1]
expect merge(3, [[0, 1], [1, 2], [2, 0]]) == [0, 1, 2]

// Two later rows don't outvote an earlier one.
expect merge(2, [[0, 1], [1, 0], [1, 0]]) == [0, 1]

// A row that loses one pair keeps the others.
expect merge(5, [[0, 1], [1, 2, 3, 4, 0]]) == [0, 1, 2, 3, 4]
expect merge(4, [[0, 1], [2, 1, 0, 3]]) == [2, 0, 1, 3]

// A clash between two rows doesn't cost a third its order.
expect merge(3, [[0, 1], [1, 0], [2, 0]]) == [2, 0, 1]

// Lists each (a, b) where the row has a anywhere before b.
fn pairs_of(row: [Size]) -> List<(Size, Size)> {
  var pairs = List<(Size, Size)>()
  for at, a in row {
    for b in row[at + 1..] { pairs.push((a, b)) }
  }

  pairs
}

// Checks rule 3 by trying all orders. If `order` reverses a pair in some row, then no order could
// have that pair right along with those that `order` has right in this row and the earlier ones.
fn expect_no_needless_loss(rows: [List<Size>], order: [Size]) {
  var rivals = copy every_order
  for row in rows {
    pairs = pairs_of(row)
    for (a, b) in pairs {
      if is_respected([a, b], order) { rivals.retain(rival => is_respected([a, b], rival)) }
    }

    for (a, b) in pairs {
      expect is_respected([a, b], order) or not rivals.any(rival => is_respected([a, b], rival))
    }
  }
}

test "a row is overruled only by itself and earlier rows" (drawn: List<List<Sibling>>) {
  rows = rows_of(drawn)
  order = merge(sibling_count, rows)
  expect order.sorted() == [0, 1, 2, 3, 4]
  expect_no_needless_loss(rows, order)
}

test "the rows before the first clash are all respected" (drawn: List<List<Sibling>>) {
  rows = rows_of(drawn)
  merged = merge(sibling_count, rows)
  var possible = copy every_order
  for row in rows {
    possible.retain(order => is_respected(row, order))
    expect possible.is_empty() or is_respected(row, merged)
  }
}

// Two separate clashes are each settled, and the order between them is kept.
expect merge(6, [[0, 1], [3, 2], [2, 3, 4, 1, 0, 5]]) == [3, 2, 4, 0, 1, 5]

// The pairs that the rule for new siblings asks of a row, given how `order` has its known ones.
fn pairs_for_new(row: [Size], earlier: [List<Size>], order: [Size]) -> List<(Size, Size)> {
  known = row.filter(sibling => earlier.any(other => other.has(sibling)))
  var pairs = List<(Size, Size)>()
  for run in row.chunks_by(sibling => known.has(sibling)) {
    if known.has(run[0]) { continue }
    start = position(row, run[0])
    (before, after) = (row.get(start - 1), row.get(start + run.size))
    pairs.append(pairs_of(run))
    if before is some(a) { pairs.append(run.map(sibling => (a, sibling))) }
    if after is some(b) and not (before is some(a) and is_respected([b, a], order)) {
      pairs.append(run.map(sibling => (sibling, b)))
    }
  }

  pairs
}

fn expect_new_beside_neighbors(rows: [List<Size>], order: [Size]) {
  for at, row in rows {
    for (a, b) in pairs_for_new(row, rows[..at], order) { expect is_respected([a, b], order) }
  }
}

// The second row can have its new siblings anywhere, and the third can tie them into any knot.
test "new siblings stay beside their neighbors, and no row loses a pair for that" {
  first = List<Size>.filled_by(each(2..sibling_count), sibling => sibling)
  for second in every_order {
    for third in [List<Size>(), second.reversed()] {
      rows: List<List<Size>> = [first, second, third]
      order = merge(sibling_count, rows)
      expect_new_beside_neighbors(rows, order)
      expect_no_needless_loss(rows, order)
    }
  }
}

test "new siblings stay beside their neighbors in many longer rows" (seed: u64) {
  var rng = random.new(seed)
  rows = List.filled_by(6, at => {
    var row = List<Size>.filled_by(5 + 3 * at, sibling => sibling)
    rng.shuffle(edit row)
    row.truncate(rng.below(row.size + 1))
    row
  })

  expect_new_beside_neighbors(rows, merge(20, rows))
}

test "a section with one line moved and three added keeps them in place" (seed: u64) {
  var rng = random.new(seed)
  budget = List<Size>.filled_by(30, line => line)
  var forecast = copy budget
  moved = forecast.remove(rng.below(30))
  for line in [moved, 30, 31, 32] { forecast.insert(rng.below(forecast.size + 1), line) }
  rows: List<List<Size>> = [budget, forecast]
  expect_new_beside_neighbors(rows, merge(33, rows))
}
