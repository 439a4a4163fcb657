// Walks trees, and records each call that the walk makes of its caller's functions.
import lockstep { Choice, Closing, Conflict, Decision, Outcome, Rules, Segment, Visit }
import ./outline { Node, parse }

pub type Route = List<Segment<Text>>

// A visit, with the names of its nodes: as `held` lists them, and as `nodes` gives them by tree.
pub data Seen { path: Route, key: Text, held: List<Text>, names: List<List<Text>> }

// A closing, with its values as text, so that they can be of any type.
pub data Closed {
  path: Route,
  key: Text,
  value: Text,
  children: List<ClosedChild>,
  short: List<Size>,
}

pub data ClosedChild { segment: Segment<Text>, value: Text, is_hidden: Bool }

// The first three have the name of the node that was asked about.
pub type Call = key(Text) | is_branch(Text) | children(Text) | visit(Seen) | close(Closed)

// The call whose index is `failing_call` is recorded, and then fails with Broken.
pub data Recorder { calls: List<Call> = [], failing_call: Size? = none }
pub data Broken { call: Size }

// Two closures of one call can't both edit a variable, so they note their calls through a port.
port Calls {
  note(call: Call) fails Broken
}

Recorder is Calls {
  fn note(edit self, call: Call) fails Broken {
    @calls.push(call)
    if @failing_call == @calls.size - 1 { fail Broken { call: @calls.size - 1 } }
  }
}

pub fn Recorder.walk<Value: Owned>(
  edit self,
  take roots: List<Node>,
  decide: fn(Visit<Text, Node>) -> Decision<Value>,
  rules: Rules = Rules {},
) -> Outcome<Text, Value> {
  with Calls = edit self {
    lockstep.walk(roots, noted_key, noted_is_branch, noted_children, visit => {
      note_visit(visit)
      decide(visit)
    }, rules)
  }
}

pub fn Recorder.rolling_walk<Value: Owned + Shown, Final: Owned + Shown>(
  edit self,
  take roots: List<Node>,
  decide: fn(Visit<Text, Node>) -> Decision<Value>,
  choose: fn(Closing<Text, Value, Final>) -> Choice<Final>,
  rules: Rules = Rules {},
) -> Outcome<Text, Final> {
  with Calls = edit self {
    lockstep.rolling_walk(
      roots,
      noted_key,
      noted_is_branch,
      noted_children,
      visit => {
        note_visit(visit)
        decide(visit)
      },
      closing => {
        note_closing(closing)
        choose(closing)
      },
      rules,
    )
  }
}

fn noted_key(node: Node) -> Text {
  Calls.note(:key(node.name))
  node.key
}

fn noted_is_branch(node: Node) -> Bool {
  Calls.note(:is_branch(node.name))
  node.is_branch
}

fn noted_children(take node: Node) -> List<Node> {
  Calls.note(:children(node.name))
  node.children
}

fn note_visit(visit: Visit<Text, Node>) {
  held = visit.held.map(each => each.node.name)
  names = List.filled_by(visit.tree_count, tree => visit.nodes(tree).map(node => copy node.name))
  Calls.note(:visit(Seen { path: visit.path, key: visit.key, held, names }))
}

fn note_closing<Value: Shown, Final: Shown>(closing: Closing<Text, Value, Final>) {
  Closing { path, key, value, short, .. } = closing
  children = closing.children.map(child => ClosedChild {
    segment: Segment<Text> { key: child.key, occurrence: child.occurrence },
    value: "{child.value}",
    is_hidden: child.is_hidden,
  })

  Calls.note(:close(Closed { path, key, value: "{value}", children, short }))
}

pub fn Recorder.visits(self) -> List<Seen> {
  @calls.filter_map(call => if call is :visit(seen) { copy seen } else { none })
}

// The names of the branches whose children were requested.
pub fn Recorder.requests(self) -> List<Text> {
  @calls.filter_map(call => if call is :children(name) { copy name } else { none })
}

pub fn Recorder.visited_keys(self) -> Text { @visits().map(seen => seen.key).join(" ") }

// Writes each visit as "+key", and each closing as "-key".
pub fn Recorder.visits_and_closings(self) -> Text {
  @calls
    .filter_map(call => match call {
      :visit(seen) => "+{seen.key}"
      :close(closed) => "-{closed.key}"
      :key(_) | :is_branch(_) | :children(_) => none
    })
    .join(" ")
}

// Lists each closing at which a tree was short, as in "Travel [0, 1]".
pub fn Recorder.short_closings(self) -> List<Text> {
  @calls.filter_map(call => {
    :close(closed) = call else return none
    if closed.short.is_empty() { none } else { "{closed.key} {closed.short}" }
  })
}

// What a walk that combines every visit refuses, if anything.
pub fn conflict_in(outlines: [Str], rules: Rules = Rules {}) -> Conflict<Text>? {
  var recorder = Recorder {}
  outcome = recorder.walk(parse(outlines), _ => :combine(0), rules) catch Conflict(conflict) {
    return conflict
  }

  expect outcome is :finished(some(_))
  none
}

pub fn refused(outlines: [Str], rules: Rules = Rules {}) -> Text {
  if conflict_in(outlines, rules) is some(conflict) { "{conflict}" } else { "nothing" }
}
