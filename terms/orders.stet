// The terms in which claims speak of the order of siblings. merging.stet says what a row is.

part proofs/names, proofs/orders

// Where a sibling is in an order.
pub spec fn place<T: Equal + Exact>(order: [T], sibling: T) -> Int {
  order.find_where(each => each == sibling) else order.size
}

// The order has each sibling exactly once, and nothing else.
pub spec fn is_complete(order: [Size], count: Int) -> Bool {
  order.size == count and every sibling: Size {
    order.count_of(sibling) == if sibling < count { 1 } else { 0 }
  }
}

// The list has only siblings, and none of them twice.
pub spec fn is_row(row: [Size], count: Int) -> Bool {
  (every sibling in row { sibling < count }) and row.all_distinct(sibling => sibling)
}

pub spec fn are_rows(rows: [List<Size>], count: Int) -> Bool {
  every row in rows { is_row(row, count) }
}

// The order has the row's siblings in the row's order.
pub spec fn follows<T: Equal + Exact>(order: [T], row: [T]) -> Bool {
  every at in 1..row.size { place(order, row[at - 1]) < place(order, row[at]) }
}

pub spec fn respects<T: Equal + Exact>(order: [T], rows: [List<T>]) -> Bool {
  every row in rows { follows(order, row) }
}

pub spec fn clash_somewhere(rows: [List<Size>]) -> Bool {
  every order: List<Size> { not respects(order, rows) }
}

// `order` has in the row's order each pair of the row that `other` has so, neighbors or not.
pub spec fn keeps_as_much<T: Equal + Exact>(order: [T], other: [T], row: [T]) -> Bool {
  every j in 0..row.size {
    every i in 0..j {
      if place(other, row[i]) < place(other, row[j]) { place(order, row[i]) < place(order, row[j]) }
    }
  }
}

// However many of the first rows you consider, no order keeps all that this one does of them, and
// more. So no row loses a pair for the sake of a later row, or without need.
pub spec fn lets_earlier_win<T: Equal>(order: [T], rows: [List<T>]) -> Bool {
  every size in 0..=rows.size {
    every rival: List<T> {
      if (every at in 0..size { keeps_as_much(rival, order, rows[at]) }) {
        every at in 0..size { keeps_as_much(order, rival, rows[at]) }
      }
    }
  }
}

// Says of each sibling in the row at `index` whether no earlier row has it.
pub spec fn newness<T: Equal + Exact>(rows: [List<T>], index: Int) -> [Bool] {
  row = rows.get(index) else return []
  row.map(sibling => not rows[..index].any(earlier => earlier.has(sibling)))
}

// Those from `start` up to `end` are new, and any just before or after them are known.
pub spec fn is_new_run(is_new: [Bool], start: Int, end: Int) -> Bool {
  0 <= start < end <= is_new.size
    and (every at in start..end { is_new[at] })
    and (start == 0 or not is_new[start - 1])
    and (end == is_new.size or not is_new[end])
}

// Each run of new siblings keeps its order and comes after the known sibling before it. It comes
// before the one after it too, unless the order has those two the other way round.
pub spec fn keeps_new_runs<T: Equal + Exact>(order: [T], row: [T], is_new: [Bool]) -> Bool {
  is_new.size == row.size
    and (every at in 1..row.size {
      if is_new[at] { place(order, row[at - 1]) < place(order, row[at]) }
    })
    and every end in 1..row.size {
      every start in 0..end {
        if is_new_run(is_new, start, end) {
          place(order, row[end - 1]) < place(order, row[end])
            or (start > 0 and place(order, row[end]) < place(order, row[start - 1]))
        }
      }
    }
}

pub spec fn keeps_every_new_run<T: Equal + Exact>(order: [T], rows: [List<T>]) -> Bool {
  every index, row in rows { keeps_new_runs(order, row, newness(rows, index)) }
}

// This is about the harm, and says nothing of runs. Where a sibling is first listed, it's between
// its two neighbors if those are in their row's order.
pub spec fn tears_none_away<T: Equal + Exact>(order: [T], rows: [List<T>]) -> Bool {
  every index, row in rows {
    every at in 1..row.size - 1 {
      (before, after) = (place(order, row[at - 1]), place(order, row[at + 1]))
      if before < after and (every earlier in rows[..index] { not earlier.has(row[at]) }) {
        before < place(order, row[at]) < after
      }
    }
  }
}

// The row at `index` has `before` ahead of `after`, and the rows before it rule that out.
pub spec fn is_clash<T: Equal>(rows: [List<T>], index: Int, before: T, after: T) -> Bool {
  rows.get(index) is some(row)
    and place(row, before) < place(row, after) < row.size
    and every order: List<T> {
      if respects(order, rows[..index]) { place(order, after) < place(order, before) }
    }
}

// Nor do the rows before it clash among themselves.
pub spec fn is_first_clash<T: Equal>(rows: [List<T>], index: Int, before: T, after: T) -> Bool {
  is_clash(rows, index, before, after) and any order: List<T> { respects(order, rows[..index]) }
}

// The numbers in `row` are the positions that the siblings in `named` have in `names`.
pub spec fn stands_for<T: Equal + Exact>(row: [Size], names: [T], named: [T]) -> Bool {
  row.size == named.size
    and every at, position in row { position < names.size and names[position] == named[at] }
}

pub spec fn stand_for<T: Equal + Exact>(rows: [List<Size>], names: [T], named: [List<T>]) -> Bool {
  rows.size == named.size and every at, row in rows { stands_for(row, names, named[at]) }
}
