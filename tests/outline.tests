// Lets tests write trees as text. In "r(a1 b2(c3) d4())", r, b2 and d4 are branches, and a1 and c3
// are leaves. A node's key is the first letter of its name.
import lockstep { Tree }
import scan

pub data Node { name: Text, is_branch: Bool, children: List<Node> = [] }

pub fn Node.key(self) -> Text { @name[..1] }

const name_bytes = ascii_set_where(c => c is 'a'..='z' | '0'..='9')

fn parse_node(edit input: scan.Scanner) -> Node {
  name = input.eat_word(name_bytes)
  if name.is_empty() { panic("expected a name") }
  var node = Node { name, is_branch: input.eat_token("(") }
  while node.is_branch and not input.eat_token(")") { node.children.push(parse_node(edit input)) }
  node
}

pub fn parse(outlines: [Str]) -> List<Node> {
  outlines.map(outline => {
    var input = scan.new(outline)
    parse_node(edit input)
  })
}

// Writes a combined tree's values in the same way.
pub fn show(tree: Tree<Text, Text>) -> Text {
  if tree.children.is_empty() { return tree.value }
  "{tree.value}({tree.children.map(child => show(child)).join(" ")})"
}
