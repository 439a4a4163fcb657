// Keeps a row's new siblings beside their neighbors when its known ones are reordered.
//
// A sibling is known if an earlier row has it, and otherwise it's new. A run is as many new
// siblings as stand together in a row.
part of constraints

// No constraint mentions the sibling.
pub spec fn is_unconstrained(earlier: [List<Size>], sibling: Size) -> Bool {
  every later, siblings in earlier {
    every each in siblings { each != sibling and later != sibling }
  }
}

pub spec fn are_unconstrained(earlier: [List<Size>], row: [Size], is_new: [Bool]) -> Bool {
  is_new.size == row.size and every at, sibling in row {
    if is_new[at] { is_unconstrained(earlier, sibling) }
  }
}

// A row's indexes, in the row's own order. Every real index is a Size, but a `require` that said so
// would stop slow/user-claim.sh from proving.
pub spec fn indexes_of(is_new: [Bool]) -> [Size] {
  range_list(0, is_new.size).map(at => Size.of(at) else 0)
}

// Like `fit_whole_row`, but only the known siblings are reordered, and the new ones then go between
// them.
fn Constraints.fit_known_then_new(self, row: [Size], is_new: [Bool]) -> List<Size> {
  proved require is_row(row, @earlier.size), can_be_met(@earlier)
  proved require are_unconstrained(@earlier, row, is_new)
  claim is_complete(result, row.size), is_row(result, row.size)
  claim keeps_new_runs(result, indexes_of(is_new), is_new)
  claim any order: List<Size> {
    is_complete(order, @earlier.size) and meets(order, @earlier) and every at in 1..result.size {
      place(order, row[result[at - 1]]) < place(order, row[result[at]])
    }
  }

  claim every at in 1..result.size {
    result[at - 1] < result[at] or is_forced(@earlier, row[result[at - 1]], row[result[at]])
  }

  if not is_new.has(true) { return @fit_whole_row(row) }

  known = List<Size>.filled_by(row.size, at => at).filter(at => not is_new[at])
  indexes = @fit_whole_row(known.map(at => row[at]))
  fitted = indexes.map(at => known[at])
  proof complete_is_row(indexes, known.size)
  prove lists_the_known(fitted, is_new)
  prove every j in 0..known.size {
    every i in 0..j { known[i] < known[j] }
  }

  prove every at in 1..fitted.size {
    fitted[at - 1] < fitted[at] or is_forced(@earlier, row[fitted[at - 1]], row[fitted[at]])
  }

  all = place_new(fitted, is_new)
  proof new_ones_fit(@earlier, row, is_new, fitted, all)
  all
}

// Orders all of a row's indexes, given the order of the known ones. The sort puts each run as late
// as the row's order lets it, and so after the sibling before it.
fn place_new(known: [Size], is_new: [Bool]) -> List<Size> {
  proved require lists_the_known(known, is_new)
  claim is_complete(result, is_new.size), is_row(result, is_new.size)
  claim follows(result, known), only_goes_back_with(result, known)
  claim keeps_new_runs(result, indexes_of(is_new), is_new)

  places = places_in(known, is_new.size)
  var earlier = List.filled(is_new.size, List<Size>())
  for at, index in known {
    // Each known index so far has to follow the one before it, and any run that it holds back.
    invariant are_linked(earlier, known, is_new, at)

    earlier[index] = run_to_precede(index, is_new, places)
    if at > 0 { earlier[index].push(known[at - 1]) }
  }

  proof links_have_no_circle(earlier, known, is_new)
  links = Constraints { earlier }
  order = links.sort(index => index) else impossible("a run made a circle")
  proof keeps_the_known(order, links.earlier, known, is_new)
  proof keeps_the_runs(order, links.earlier, known, is_new)
  order
}

// Lists the run that's just before a known sibling, unless its neighbors are the other way round.
fn run_to_precede(end: Size, is_new: [Bool], places: [Size]) -> List<Size> {
  proved require end < is_new.size, places.size == is_new.size
  spec first = start_of_run(is_new, end)
  claim every index: Size {
    result.has(index) == (first <= index < end and (first == 0 or places[first - 1] <= places[end]))
  }

  var start = end
  while start > 0 and is_new[start - 1] { start -= 1 }
  if start > 0 and places[end] < places[start - 1] { return [] }
  run = List<Size>.filled_by(end - start, at => start + at)
  prove start == first
  prove every index in start..end { run[index - start] == index }
  run
}
