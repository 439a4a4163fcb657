// Settles clashes between rows.
//
// A knot is a largest set of siblings in which the rows, taken together, put each before every
// other. Only pairs inside a knot can clash, and a knot's members are neighbors in each row. So
// each knot is settled by itself, and a small clash costs little however many siblings there are.

import graph { Graph }
import ./constraints { Constraints }

// Reorders each row in turn to fit those before it, so that they all have a common order.
pub fn settle(count: Size, rows: [List<Size>]) -> List<List<Size>> {
  knots = Graph
    .of(Constraints.of(count, rows).earlier, (edit links, siblings) => links.add_all(siblings))
    .strongly_connected_components()

  // A knot's constraints refer to its members by their positions in it.
  var kept = List<Constraints>(), positions = List<Size>.filled(count, 0)
  for knot in 0..knots.count {
    kept.push(Constraints.of(knots.members(knot).size, []))
    for at, sibling in knots.members(knot) { positions[sibling] = at }
  }

  rows.map(row => row.chunks_by(sibling => knots.labels[sibling]).flat_map(run => {
    if run.size == 1 { return copy run }
    knot = knots.labels[run[0]]
    fitted = kept[knot].fit_in(run.map(sibling => positions[sibling]))
    fitted.map(at => run[at])
  }))
}
