// Lets tests write trees as text, and read combined trees the same way.
//
//   Travel(Flights Hotels)   A branch with two leaves.
//   Travel()                 An empty branch, which isn't a leaf.
//   Rent=100                 A node with an amount. Without one, it has 0.
//   a1 a2                    Two nodes whose key is a. The digits only tell their names apart.
//   'Petty cash'             A key that isn't all letters.
import lockstep { Outcome, Segment, Tree, Visit }
import scan

pub data Node { key: Text, name: Text, amount: Int = 0, is_branch: Bool, children: List<Node> = [] }

const letters = ascii_set_where(c => c is 'a'..='z' | 'A'..='Z')
const digits = ascii_set("0123456789")

pub fn parse(outlines: [Str]) -> List<Node> {
  outlines.map(outline => {
    var input = scan.new(outline)
    root = parse_node(edit input)
    if not input.is_at_end() { panic("expected just one root") }
    root
  })
}

fn parse_node(edit input: scan.Scanner) -> Node {
  key = parse_key(edit input)
  name = key + input.eat_while(digits)
  amount = if input.eat("=") { parse_amount(edit input) } else { 0 }
  var node = Node { key, name, amount, is_branch: input.eat("(") }
  while node.is_branch and not input.eat_token(")") { node.children.push(parse_node(edit input)) }
  node
}

fn parse_key(edit input: scan.Scanner) -> Text {
  if input.eat_token("'") {
    quoted: Text = input.eat_until('\'')
    if not input.eat("'") { panic("expected a closing quote") }
    return quoted
  }

  key = input.eat_word(letters)
  if key.is_empty() { panic("expected a key") }
  key
}

fn parse_amount(edit input: scan.Scanner) -> Int {
  input.eat_while(digits).to_int() else panic("expected an amount")
}

pub fn borrow_all(nodes: [Node]) -> List<read Node> {
  var borrowed = List<read Node>()
  for node in nodes { borrowed.push(node) }
  borrowed
}

// An amount for each tree.
pub type Amounts = List<Int>

pub fn amounts_at(visit: Visit<Text, Node>) -> Amounts {
  List.filled_by(visit.tree_count, tree => visit.nodes(tree).sum(node => node.amount))
}

pub fn finished_tree<K, Value>(take outcome: Outcome<K, Value>) -> Tree<K, Value> {
  :finished(some(tree)) = take outcome else panic("the walk didn't finish with a tree")
  tree
}

// Writes a combined tree's values.
pub fn show(tree: Tree<Text, Text>) -> Text { outline_of(tree, node => node.value) }

// Writes a combined tree's segments with their amounts, as in "Root=3/4(Rent=1/4 Rent#2=2/0)".
pub fn show_amounts(tree: Tree<Text, Amounts>) -> Text {
  outline_of(tree, node => {
    segment = Segment<Text> { key: node.key, occurrence: node.occurrence }
    "{segment}={node.value.map(amount => "{amount}").join("/")}"
  })
}

fn outline_of<Value>(tree: Tree<Text, Value>, describe: fn(Tree<Text, Value>) -> Text) -> Text {
  if tree.children.is_empty() { return describe(tree) }
  "{describe(tree)}({tree.children.map(child => outline_of(child, describe)).join(" ")})"
}
