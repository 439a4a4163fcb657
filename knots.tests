// One knot of everything would give the same orders, so only this notices if that's all we get.
test "a clash ties together only the siblings that are in it" {
  expect find_knots(6, [[0, 1], [3, 2], [2, 3, 4, 1, 0, 5]]) == [2, 2, 0, 0, 1, 3]
}

expect has_knots_in_order([2, 0, 1], [1, 1, 0]) and not has_knots_in_order([0, 2], [1, 1, 0])

type Sibling = Int where 0 <= it < 8

test "rows settle the same way in one knot of all the siblings" (drawn: List<List<Sibling>>) {
  rows = drawn.map(siblings => Set.of(siblings.map(sibling => Size(sibling))).keys())
  var whole = Knots(List<Size>.filled(8, 0))
  all_settled = settle(8, rows)
  expect all_settled.size == rows.size
  for at, settled in all_settled {
    is_new = rows[at].map(sibling => not rows[..at].any(row => row.has(sibling)))
    expect whole.fit_and_keep_row(rows[at], is_new) == settled
  }
}
