// Sorts siblings, given which have to come before which.

part proofs/constraints

import ./orders { is_complete, place, respects }

// The order has each of `earlier[later]` before `later`.
pub spec fn meets(order: [Size], earlier: [List<Size>]) -> Bool {
  every later, siblings in earlier {
    every sibling in siblings { place(order, sibling) < place(order, later) }
  }
}

// Says which siblings have to come before which. `earlier[b]` has those that must precede b.
pub type Constraints { pub readonly earlier: List<List<Size>> }
  claim every siblings in @earlier {
    every sibling in siblings { sibling < @earlier.size }
  }

pub fn Constraints.of(count: Size, rows: [List<Size>]) -> Constraints {
  require rows.all(row => row.all(sibling => sibling < count))
  claim result.earlier.size == count
  claim every order: List<Size> { meets(order, result.earlier) == respects(order, rows) }

  var earlier = List.filled(count, List<Size>())
  for done, row in rows {
    invariant every siblings in earlier {
      every sibling in siblings { sibling < count }
    }

    for at in 1..row.size {
      invariant every order: List<Size> {
        meets(order, earlier)
          == (respects(order, rows[..done])
            and every i in 1..min(at, row.size) { place(order, row[i - 1]) < place(order, row[i]) })
      }

      earlier[row[at]].push(row[at - 1])
    }
  }

  Constraints { earlier }
}

// Returns an order that meets every constraint, or none if there's no such order. It fills the
// order from the end, each time with the sibling of highest rank that's free to go there.
pub fn Constraints.sort(self, rank: fn(Size) -> Int) -> List<Size>? {
  claim if result is some(order) { is_complete(order, @earlier.size) and meets(order, @earlier) }
  claim if result is none {
    every order: List<Size> { not meets(order, @earlier) }
  }

  // A sibling is blocked by each constraint that puts it before one that isn't placed yet.
  var blockers = @count_blockers()
  var free = unblocked(blockers, rank), placed = List<Size>()
  spec var unmet = @earlier
  while take_free(edit free, rank) is some(next) {
    // Nothing has been placed until all that it must precede was.
    invariant is_progress(@earlier, unmet, placed)
    invariant every sibling in 0..blockers.size { blockers[sibling] == mentions(unmet, sibling) }
    invariant every sibling: Size {
      free.items().count_of(sibling) + placed.count_of(sibling)
        == if sibling < blockers.size and blockers[sibling] == 0 { 1 } else { 0 }
    }

    proof one_more_placed(@earlier, unmet, placed, next)
    spec unmet = unmet.with_item_at(next, [])
    placed.push(next)
    unblock(@earlier[next], edit blockers, edit free, rank)
  }

  proof when_none_is_free(@earlier, unmet, placed)
  if placed.size < @earlier.size { return none }
  placed.reversed()
}

fn Constraints.count_blockers(self) -> List<Int> {
  claim result.size == @earlier.size
  claim every sibling in 0..result.size { result[sibling] == mentions(@earlier, sibling) }

  var blockers = List.filled(@earlier.size, 0)
  for done, siblings in @earlier {
    for at, sibling in siblings {
      invariant every each in 0..blockers.size {
        blockers[each] == mentions(@earlier[..done], each) + siblings[..at].count_of(each)
      }

      blockers[sibling] += 1
    }
  }

  blockers
}

fn unblocked(blockers: [Int], rank: fn(Size) -> Int) -> Heap<Size> {
  claim every sibling: Size {
    result.items().count_of(sibling)
      == if sibling < blockers.size and blockers[sibling] == 0 { 1 } else { 0 }
  }

  var free = Heap<Size>()
  for sibling, count in blockers {
    if count == 0 { set_free(sibling, edit free, rank) }
  }

  free
}

// Takes one blocker from each of the siblings, and frees those that have none left.
fn unblock(siblings: [Size], edit blockers: [Int], edit free: Heap<Size>, rank: fn(Size) -> Int) {
  proved require every each in 0..blockers.size { blockers[each] >= siblings.count_of(each) }
  claim every each in 0..blockers.size {
    blockers[each] == (old blockers)[each] - siblings.count_of(each)
  }

  claim every each: Size {
    free.items().count_of(each)
      == (old free).items().count_of(each)
        + if each < blockers.size and (old blockers)[each] > 0 and blockers[each] == 0 {
          1
        } else {
          0
        }
  }

  for sibling in siblings {
    blockers[sibling] -= 1
    if blockers[sibling] == 0 { set_free(sibling, edit free, rank) }
  }
}

fn set_free(sibling: Size, edit free: Heap<Size>, rank: fn(Size) -> Int) {
  claim every each: Size {
    free.items().count_of(each)
      == (old free).items().count_of(each) + if each == sibling { 1 } else { 0 }
  }

  free.push(sibling, (a, b) => rank(a) > rank(b))
}

fn take_free(edit free: Heap<Size>, rank: fn(Size) -> Int) -> Size? {
  claim (result is none) == (old free).is_empty()
  claim every each: Size {
    (old free).items().count_of(each)
      == free.items().count_of(each) + if result == each { 1 } else { 0 }
  }

  free.pop((a, b) => rank(a) > rank(b))
}

// Reorders a row just enough to meet the constraints, which mustn't go round in a circle, and then
// adds its new order to them. It returns the row's indexes, in that order.
//
// Siblings that aren't in the row outrank all that are, so they never hold one back. Two neighbors
// in the result are therefore out of the row's order only if the constraints force that.
pub fn Constraints.fit_in(edit self, row: [Size]) -> List<Size> {
  var ranks = List<Size>.filled(@earlier.size, row.size)
  for at, sibling in row { ranks[sibling] = at }
  order = @sort(sibling => ranks[sibling]) else panic("the kept constraints have no circle")
  fitted = order.map(sibling => ranks[sibling]).filter(at => at < row.size)

  // Without `push_unique`, each row would slow down the next, even if they all said the same.
  for at in 1..fitted.size {
    _ = @earlier[row[fitted[at]]].push_unique(row[fitted[at - 1]])
  }

  fitted
}
