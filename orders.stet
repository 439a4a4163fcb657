// The terms in which claims speak of the order of siblings. ordering.stet says what a row is.

part proofs/orders

// Where a sibling is in an order.
pub spec fn place(order: [Size], sibling: Int) -> Int {
  order.find_where(each => each == sibling) else order.size
}

// The order has each sibling exactly once, and nothing else.
pub spec fn is_complete(order: [Size], count: Int) -> Bool {
  order.size == count and every sibling: Size {
    order.count_of(sibling) == if sibling < count { 1 } else { 0 }
  }
}

// The list has only siblings, and none of them twice.
pub spec fn is_row(row: [Size], count: Int) -> Bool {
  (every sibling in row { sibling < count }) and row.all_distinct(sibling => sibling)
}

// The order has the row's siblings in the row's order.
pub spec fn follows(order: [Size], row: [Size]) -> Bool {
  every at in 1..row.size { place(order, row[at - 1]) < place(order, row[at]) }
}

pub spec fn respects(order: [Size], rows: [List<Size>]) -> Bool {
  every row in rows { follows(order, row) }
}
