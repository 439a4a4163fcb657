// Lemmas for the claims about a rolling walk.
part of lockstep

spec fn Visited.tells_of<Node, Value, K: Key>(
  self,
  step: Step<K, Node, Value>,
  join: Join,
  tree_count: Size,
) -> Bool {
  (if step.lists.is_empty() { identical(@unopened, step.spot.item) } else { @unopened.is_empty() })
    and (step.decision is :combine(_) or step.lists.is_empty())
    and every tree: Size {
      @left_out.has(tree) == leaves_out(step.lists, tree, join, tree_count)
    }
}

spec fn Visited.arrival<Node, Value, K>(self, path: [Segment<K>]) -> Arrival<K, Value> {
  match @decision {
    :combine(value) | :prune(value) => {
      Arrival<K, Value> {
        path,
        value: some(value),
        short: @left_out + trees_of(branches_in(@unopened)),
      }
    }
    :skip | :stop => Arrival<K, Value> { path, value: none, short: trees_of(@unopened) }
  }
}

// What the roller has been told so far agrees with the record.
spec fn Walker.has_told<K: Key, Node, Value, Final>(
  self,
  roller: Roller<K, Value, Final>,
  record: Record<K, Node, Value>,
) -> Bool {
  roller.is_valid()
    and @agenda.has_nothing_deeper(roller.depth())
    and identical(roller.root_key, @root_key)
    and identical(record.steps.first()?.key else @root_key, @root_key)
    and record.begins_with(roller.history.arrivals, @rules.join, @tree_count)
}

// The roller has been told of every visit, and of all else that's no longer on the agenda.
spec fn Walker.is_passing_over<K: Key, Node, Value, Final>(
  self,
  roller: Roller<K, Value, Final>,
  record: Record<K, Node, Value>,
) -> Bool {
  told = roller.history.arrivals.size
  @has_told(roller, record)
    and roller.is_ready_for(@agenda.path)
    and record.steps.size <= told <= record.spots().size
    and identical(@agenda.waiting(), record.spots()[told..])
}
