// Keeps a row's new siblings beside their neighbors when its known ones are reordered.
//
// A sibling is known if an earlier row has it, and otherwise it's new. Here a run is as many new
// siblings as stand together in a row.
part of constraints

// Like `fit`, but only the known siblings are reordered, and the new ones then go between them.
fn Constraints.fit_with_new(self, row: [Size], is_new: [Bool]) -> List<Size> {
  if not is_new.has(true) { return @fit(row) }

  known = List<Size>.filled_by(row.size, at => at).filter(at => not is_new[at])
  fitted = @fit(known.map(at => row[at])).map(at => known[at])
  place_new(fitted, is_new)
}

// Orders all of a row's indexes, given the order of the known ones. The sort puts each run as late
// as the row's order lets it, and so after the sibling before it.
fn place_new(known: [Size], is_new: [Bool]) -> List<Size> {
  places = places_in(known, is_new.size)
  var earlier = List.filled(is_new.size, List<Size>())
  for at, index in known {
    earlier[index] = run_to_precede(index, is_new, places)
    if at > 0 { earlier[index].push(known[at - 1]) }
  }

  Constraints { earlier }.sort(index => index) else impossible("new siblings made a circle")
}

// Lists the run that's just before a known sibling, unless its neighbors are the other way round.
fn run_to_precede(end: Size, is_new: [Bool], places: [Size]) -> List<Size> {
  var start = end
  while start > 0 and is_new[start - 1] { start -= 1 }
  if start > 0 and places[end] < places[start - 1] { return [] }
  List<Size>.filled_by(end - start, at => start + at)
}
