// Merges several orders of the same siblings into one.
//
// The siblings are numbered from 0, in the order in which they were first seen. A row lists some of
// them, once each, in the order that one input has them.

import graph { Graph }

// Says which siblings have to come before which. `earlier[b]` has those that must precede b.
type Constraints { earlier: List<List<Size>> }

fn Constraints.of(count: Size, rows: [List<Size>]) -> Constraints {
  var earlier = List.filled(count, List<Size>())
  for row in rows {
    for at in 1..row.size { earlier[row[at]].push(row[at - 1]) }
  }

  Constraints { earlier }
}

// Returns an order that meets every constraint, or none if they go round in a circle. It fills the
// order from the end, each time with the sibling of highest rank that's free to go there.
fn Constraints.sort(self, rank: fn(Size) -> Int) -> List<Size>? {
  // For each sibling, this counts the constraints that put it before one that isn't placed yet.
  var blockers = List.filled(@earlier.size, 0)
  for siblings in @earlier {
    for sibling in siblings { blockers[sibling] += 1 }
  }

  var free = Heap<Size>(), order = List<Size>()
  for sibling, count in blockers {
    if count == 0 { free.push(sibling, (a, b) => rank(a) > rank(b)) }
  }

  while free.pop((a, b) => rank(a) > rank(b)) is some(placed) {
    order.push(placed)
    for sibling in @earlier[placed] {
      blockers[sibling] -= 1
      if blockers[sibling] == 0 { free.push(sibling, (a, b) => rank(a) > rank(b)) }
    }
  }

  if order.size < @earlier.size { return none }
  order.reverse()
  order
}

// Reorders a row just enough to meet the constraints, which mustn't go round in a circle, and then
// adds its new order to them.
//
// Siblings that aren't in the row outrank all that are, so they never hold one back. Two neighbors
// in the result are therefore out of the row's order only if the constraints force that.
fn Constraints.fit_in(edit self, row: [Size]) -> List<Size> {
  var ranks = List.filled(@earlier.size, row.size)
  for at, sibling in row { ranks[sibling] = at }
  order = @sort(sibling => ranks[sibling]) else panic("the kept constraints have no circle")
  fitted = order.filter(sibling => ranks[sibling] < row.size)

  // Without `push_unique`, each row would slow down the next, even if they all said the same.
  for at in 1..fitted.size { _ = @earlier[fitted[at]].push_unique(fitted[at - 1]) }
  fitted
}

// Returns an order of all `count` siblings that respects every row, if there is one. Where the rows
// leave a choice, sibling 0 comes as early as it can, then sibling 1, and so on.
fn common_order(count: Size, rows: [List<Size>]) -> List<Size>? {
  Constraints.of(count, rows).sort(sibling => sibling)
}

// Reorders each row in turn to fit those before it, so that they all have a common order.
//
// A knot is a largest set of siblings in which the rows, taken together, put each before every
// other. Only pairs inside a knot can clash, and a knot's members are neighbors in each row. So
// each knot is settled by itself, and a small clash costs little however many siblings there are.
fn settle(count: Size, rows: [List<Size>]) -> List<List<Size>> {
  knots = Graph
    .of(Constraints.of(count, rows).earlier, (edit links, siblings) => links.add_all(siblings))
    .strongly_connected_components()

  // A knot's constraints refer to its members by their positions in it.
  var kept = List<Constraints>(), positions = List<Size>.filled(count, 0)
  for knot in 0..knots.count {
    kept.push(Constraints.of(knots.members(knot).size, []))
    for at, sibling in knots.members(knot) { positions[sibling] = at }
  }

  rows.map(row => row.chunks_by(sibling => knots.labels[sibling]).flat_map(run => {
    if run.size == 1 { return copy run }
    knot = knots.labels[run[0]]
    fitted = kept[knot].fit_in(run.map(sibling => positions[sibling]))
    fitted.map(at => Size(knots.members(knot)[at]))
  }))
}

// Returns the rows' common order if they have one. If they clash, the earlier rows win.
pub fn merge(count: Size, rows: [List<Size>]) -> List<Size> {
  common_order(count, rows)
    else common_order(count, settle(count, rows))
    else panic("settled rows have a common order")
}

// Neighbors in a row that an order has the other way round.
pub data Overruled { row: Size, before: Size, after: Size }

// Finds the first row that `order`, which came from `merge`, doesn't respect.
pub fn first_overruled(rows: [List<Size>], order: [Size]) -> Overruled? {
  var positions = List.filled(order.size, 0)
  for at, sibling in order { positions[sibling] = at }
  for index, row in rows {
    for at in 1..row.size {
      if positions[row[at - 1]] > positions[row[at]] {
        return Overruled { row: index, before: row[at - 1], after: row[at] }
      }
    }
  }

  none
}
