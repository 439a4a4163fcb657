// Sorts siblings, given which have to come before which.

part newcomers, proofs/constraints, proofs/newcomers

import ./impossible { impossible }
import ./terms/orders {
  complete_is_row, follows, follows_every_pair, is_complete, is_new_run, is_row, keeps_new_runs,
  place, places_are_indexes, places_when_joined, respects, row_is_complete,
}

// The order has each of `earlier[later]` before `later`.
pub spec fn meets(order: [Size], earlier: [List<Size>]) -> Bool {
  every later, siblings in earlier {
    every sibling in siblings { place(order, sibling) < place(order, later) }
  }
}

// The constraints don't go round in a circle.
pub spec fn can_be_met(earlier: [List<Size>]) -> Bool {
  any order: List<Size> { is_complete(order, earlier.size) and meets(order, earlier) }
}

// Gives each sibling a place, which may be any number. So it can describe an order that has other
// siblings too, or that numbers these ones differently.
pub spec data Layout { places: List<Int> }

pub spec fn Layout.place(self, sibling: Int) -> Int { @places.get(sibling) else 0 }

pub spec fn Layout.meets(self, earlier: [List<Size>]) -> Bool {
  every later, siblings in earlier {
    every sibling in siblings { @place(sibling) < @place(later) }
  }
}

// The constraints can only be met with `first` before `second`.
pub spec fn is_forced(earlier: [List<Size>], first: Int, second: Int) -> Bool {
  every layout: Layout {
    if layout.meets(earlier) { layout.place(first) < layout.place(second) }
  }
}

// Something that `sibling` has to precede comes no later than `other`.
spec fn is_held_before(order: [Size], earlier: [List<Size>], sibling: Size, other: Size) -> Bool {
  any later, siblings in earlier {
    siblings.has(sibling) and place(order, later) <= place(order, other)
  }
}

// A sibling only comes before one of lower rank if the constraints hold it there.
spec fn is_by_rank(order: [Size], earlier: [List<Size>], rank: fn(Size) -> Int) -> Bool {
  every high in order {
    every low in order {
      if rank(high) > rank(low) and place(order, high) < place(order, low) {
        is_held_before(order, earlier, high, low)
      }
    }
  }
}

// Says which siblings have to come before which. `earlier[b]` has those that must precede b.
pub type Constraints { pub readonly earlier: List<List<Size>> }
  claim every siblings in @earlier {
    every sibling in siblings { sibling < @earlier.size }
  }

pub fn Constraints.empty(count: Size) -> Constraints {
  claim result.earlier.size == count, can_be_met(result.earlier)
  claim every siblings in result.earlier { siblings.is_empty() }

  earlier = List.filled(count, List<Size>())
  spec order = range_list(0, count).map(sibling => Size(sibling))
  proof row_is_complete(order, count)
  Constraints { earlier }
}

pub fn Constraints.of(count: Size, rows: [List<Size>]) -> Constraints {
  require rows.all(row => row.all(sibling => sibling < count))
  claim result.earlier.size == count
  claim every order: List<Size> { meets(order, result.earlier) == respects(order, rows) }

  var earlier = List.filled(count, List<Size>())
  for done, row in rows {
    invariant every siblings in earlier {
      every sibling in siblings { sibling < count }
    }

    for at in 1..row.size {
      invariant every order: List<Size> {
        meets(order, earlier)
          == (respects(order, rows[..done])
            and every i in 1..min(at, row.size) { place(order, row[i - 1]) < place(order, row[i]) })
      }

      earlier[row[at]].push(row[at - 1])
    }
  }

  Constraints { earlier }
}

// Returns an order that meets every constraint, or none if there's no such order. It fills the
// order from the end, each time with the sibling of highest rank that's free to go there.
pub fn Constraints.sort(self, rank: fn(Size) -> Int) -> List<Size>? {
  claim if result is some(order) { is_complete(order, @earlier.size) and meets(order, @earlier) }
  claim if result is some(order) { is_by_rank(order, @earlier, rank) }
  claim if result is none {
    every order: List<Size> { not meets(order, @earlier) }
  }

  // A sibling is blocked by each constraint that puts it before one that isn't placed yet.
  var blockers = @count_blockers()
  var free = unblocked(blockers, rank), placed = List<Size>()
  spec var unmet = @earlier
  while take_free(edit free, rank) is some(next) {
    // Nothing has been placed until all that it must precede was.
    invariant is_progress(@earlier, unmet, placed)
    invariant every sibling in 0..blockers.size { blockers[sibling] == mentions(unmet, sibling) }
    invariant every sibling: Size {
      free.items().count_of(sibling) + placed.count_of(sibling)
        == if sibling < blockers.size and blockers[sibling] == 0 { 1 } else { 0 }
    }

    invariant is_ranked(free.items(), rank)
    invariant is_placed_by_rank(@earlier, placed, rank)

    proof one_more_placed(@earlier, unmet, placed, next)
    proof highest_is_placed(@earlier, unmet, placed, next, rank)
    spec unmet = unmet.with_item_at(next, [])
    placed.push(next)
    unblock(@earlier[next], edit blockers, edit free, rank)
  }

  proof when_none_is_free(@earlier, unmet, placed)
  if placed.size < @earlier.size { return none }
  proof reversed_is_by_rank(@earlier, placed, rank)
  placed.reversed()
}

fn Constraints.count_blockers(self) -> List<Int> {
  claim result.size == @earlier.size
  claim every sibling in 0..result.size { result[sibling] == mentions(@earlier, sibling) }

  var blockers = List.filled(@earlier.size, 0)
  for done, siblings in @earlier {
    for at, sibling in siblings {
      invariant every each in 0..blockers.size {
        blockers[each] == mentions(@earlier[..done], each) + siblings[..at].count_of(each)
      }

      blockers[sibling] += 1
    }
  }

  blockers
}

fn unblocked(blockers: [Int], rank: fn(Size) -> Int) -> Heap<Size> {
  claim is_ranked(result.items(), rank)
  claim every sibling: Size {
    result.items().count_of(sibling)
      == if sibling < blockers.size and blockers[sibling] == 0 { 1 } else { 0 }
  }

  var free = Heap<Size>()
  for sibling, count in blockers {
    if count == 0 { set_free(sibling, edit free, rank) }
  }

  free
}

// Takes one blocker from each of the siblings, and frees those that have none left.
fn unblock(siblings: [Size], edit blockers: [Int], edit free: Heap<Size>, rank: fn(Size) -> Int) {
  proved require every each in 0..blockers.size { blockers[each] >= siblings.count_of(each) }
  proved require is_ranked(free.items(), rank)
  claim is_ranked(free.items(), rank)
  claim every each in 0..blockers.size {
    blockers[each] == (old blockers)[each] - siblings.count_of(each)
  }

  claim every each: Size {
    free.items().count_of(each)
      == (old free).items().count_of(each)
        + if each < blockers.size and (old blockers)[each] > 0 and blockers[each] == 0 {
          1
        } else {
          0
        }
  }

  for sibling in siblings {
    blockers[sibling] -= 1
    if blockers[sibling] == 0 { set_free(sibling, edit free, rank) }
  }
}

fn set_free(sibling: Size, edit free: Heap<Size>, rank: fn(Size) -> Int) {
  proved require is_ranked(free.items(), rank)
  claim is_ranked(free.items(), rank)
  claim every each: Size {
    free.items().count_of(each)
      == (old free).items().count_of(each) + if each == sibling { 1 } else { 0 }
  }

  free.push(sibling, (a, b) => rank(a) > rank(b))
}

fn take_free(edit free: Heap<Size>, rank: fn(Size) -> Int) -> Size? {
  proved require is_ranked(free.items(), rank)
  claim is_ranked(free.items(), rank)
  claim if result is some(next) {
    every each in (old free).items() { rank(each) <= rank(next) }
  }

  claim (result is none) == (old free).is_empty()
  claim every each: Size {
    (old free).items().count_of(each)
      == free.items().count_of(each) + if result == each { 1 } else { 0 }
  }

  free.pop((a, b) => rank(a) > rank(b))
}

// Reorders a row just enough to meet the constraints, and returns its indexes in the new order.
internal fn Constraints.fit_whole_row(self, row: [Size]) -> List<Size> {
  proved require is_row(row, @earlier.size), can_be_met(@earlier)
  claim is_complete(result, row.size), is_row(result, row.size)
  claim any order: List<Size> {
    is_complete(order, @earlier.size) and meets(order, @earlier) and every at in 1..result.size {
      place(order, row[result[at - 1]]) < place(order, row[result[at]])
    }
  }

  // Two neighbors are out of the row's order only if the constraints force that.
  claim every at in 1..result.size {
    result[at - 1] < result[at] or is_forced(@earlier, row[result[at - 1]], row[result[at]])
  }

  // Siblings that aren't in the row outrank all that are, so they never hold one back.
  ranks = places_in(row, @earlier.size)
  order = @sort(sibling => ranks.get(sibling) else row.size)
    else impossible("the constraints have a circle")
  fitted = order.map(sibling => ranks[sibling]).filter(at => at < row.size)
  proof picks_out_the_row(order, row, ranks, fitted)
  prove is_by_rank(order, @earlier, sibling => place(row, sibling))
  proof yields_only_by_force(@earlier, order, row, fitted)
  fitted
}

// Like `fit_known_then_new`, but it also adds the row's new order to the constraints.
internal fn Constraints.fit_and_keep(edit self, row: [Size], is_new: [Bool]) -> List<Size> {
  proved require is_row(row, @earlier.size), can_be_met(@earlier)
  proved require are_unconstrained(@earlier, row, is_new)
  claim is_complete(result, row.size), is_row(result, row.size)
  claim keeps_new_runs(result, indexes_of(is_new), is_new)
  claim @earlier.size == old @earlier.size, can_be_met(@earlier)
  claim every sibling: Size {
    if is_unconstrained(old @earlier, sibling) and not row.has(sibling) {
      is_unconstrained(@earlier, sibling)
    }
  }

  claim every at in 1..result.size {
    result[at - 1] < result[at] or is_forced(old @earlier, row[result[at - 1]], row[result[at]])
  }

  claim every layout: Layout {
    layout.meets(@earlier)
      == (layout.meets(old @earlier) and every at in 1..result.size {
        layout.place(row[result[at - 1]]) < layout.place(row[result[at]])
      })
  }

  fitted = @fit_known_then_new(row, is_new)
  for at in 1..fitted.size {
    invariant every layout: Layout {
      layout.meets(@earlier)
        == (layout.meets(old @earlier) and every i in 1..min(at, fitted.size) {
          layout.place(row[fitted[i - 1]]) < layout.place(row[fitted[i]])
        })
    }

    invariant every order: List<Size> {
      if meets(order, old @earlier)
          and (every i in 1..fitted.size {
            place(order, row[fitted[i - 1]]) < place(order, row[fitted[i]])
          }) {
        meets(order, @earlier)
      }
    }

    // Without `push_unique`, each row would slow down the next, even if they all said the same.
    _ = @earlier[row[fitted[at]]].push_unique(row[fitted[at - 1]])
  }

  fitted
}

// Says where each of `count` siblings is in a row. For one that isn't there, that's the row's size.
fn places_in(row: [Size], count: Size) -> List<Size> {
  proved require is_row(row, count)
  claim result.size == count
  claim every sibling in 0..count { result[sibling] == place(row, sibling) }

  var places = List<Size>.filled(count, row.size)
  for at, sibling in row {
    invariant every each in 0..count {
      places[each] == if place(row, each) < at { place(row, each) } else { row.size }
    }

    prove place(row, sibling) == at
    places[sibling] = at
  }

  places
}
