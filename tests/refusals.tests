// How refusals print, whatever their keys' text is.
import lockstep { Conflict, Problem, Rules, Segment }
import scan
import ./helpers/recorder { conflict_in, refused }

test "a key with a slash doesn't print as two keys" {
  expect refused(["r('A/R' 'A/R')"]) == `tree 0 has more than one node at /"A/R"`
  expect refused(["r(A(R R))"]) == "tree 0 has more than one node at /A/R"
}

test "a key with a # doesn't print as a later occurrence" {
  rules = Rules { repeated_keys: :pair_in_order, leaf_and_branch: :refuse }
  expect refused(["r('Lot#2')", "r('Lot#2'(x))"], rules)
    == `tree 0 has a leaf at /"Lot#2", where there's also a branch`

  (key, printed) = each(("Lot", "/Lot#2"), ("Lot#2", `/"Lot#2"#2`))
  expect refused(["r('{key}' '{key}')", "r('{key}' '{key}'(x))"], rules)
    == "tree 0 has a leaf at {printed}, where there's also a branch"
}

test "a blank key doesn't print as the roots, and a quote in a key is doubled" {
  (key, printed) = each(("", `/""`), (`6" pipe`, `/"6"" pipe"`))
  expect refused(["r('{key}' '{key}')"]) == "tree 0 has more than one node at {printed}"
}

test "the siblings of a clash are quoted too, but a step that's printed alone isn't" {
  first = "r('Cash in hand'(Interest 'Profit before tax'))"
  second = "r('Cash in hand'('Profit before tax' Interest))"
  rules = Rules { clashing_orders: :refuse }
  conflict = conflict_in([first, second], rules) else panic("nothing was refused")
  expect "{conflict}"
    == `tree 1 has "Profit before tax" before Interest in /"Cash in hand", `
      + "which clashes with an earlier order"

  expect conflict.path.map(step => "{step}") == ["Cash in hand"]
}

// Reads a printed refusal back, as its reader would. If that always gives the refusal that was
// printed, then no two print alike.
fn read_refusal(text: Str) -> Conflict<Text>? {
  (number, after) = (try text.strip_prefix("tree ")).cut_text(" has ")
  tree = try Size.of(try number.to_int())
  rest = try after
  if rest.strip_prefix("more than one node at ") is some(printed) {
    return Conflict<Text> { tree, path: try read_path(printed), problem: :repeated_key }
  }

  if rest.strip_prefix("a leaf at ") is some(end) {
    path = try read_path(try end.strip_suffix(", where there's also a branch"))
    return Conflict<Text> { tree, path, problem: :leaf_and_branch }
  }

  var input = scan.new(try rest.strip_suffix(", which clashes with an earlier order"))
  first = try read_step(edit input)
  if not input.eat(" before ") { return none }
  second = try read_step(edit input)
  if not input.eat(" in ") { return none }
  path = try read_path(input.eat_chars_while(_ => true))
  Conflict<Text> { tree, path, problem: :clashing_order(first, second) }
}

fn read_path(text: Str) -> List<Segment<Text>>? {
  var input = scan.new(text), path = List<Segment<Text>>()
  if text == "/" { return path }
  while input.eat("/") { path.push(try read_step(edit input)) }
  if input.is_at_end() { path } else { none }
}

fn read_step(edit input: scan.Scanner) -> Segment<Text>? {
  // A doubled quote ends one of these and starts the next.
  var quoted = List<Text>()
  while input.eat(`"`) {
    quoted.push(input.eat_until('"'))
    if not input.eat(`"`) { return none }
  }

  key = if quoted.is_empty() {
    "{input.eat_until_one_of(ascii_set(" /#"))}"
  } else {
    quoted.join(`"`)
  }

  count = if input.eat("#") { try input.eat_while(ascii_set("0123456789")).to_int() } else { 1 }
  Segment<Text> { key, occurrence: try Size.of(count - 1) }
}

// Keys are made of these, so that they often look like other parts of a refusal.
table Piece | text: Str {
  letter    | "a"
  digit     | "2"
  accent    | "é"
  space     | " "
  slash     | "/"
  hash      | "#"
  quote     | `"`
  comma     | ","
  order     | " before "
  in_path   | " in /"
  leaf      | "a leaf at "
}

data Step { pieces: List<Piece>, occurrence: u8 }

fn Step.segment(self) -> Segment<Text> {
  Segment<Text> { key: @pieces.map(piece => piece.text).join(""), occurrence: @occurrence }
}

test "a printed refusal reads back as itself" (tree: Size, steps: List<Step>, a: Step, b: Step) {
  path = steps.map(step => step.segment())
  clash = Problem<Text>.clashing_order(a.segment(), b.segment())
  for problem in [clash, :repeated_key, :leaf_and_branch] {
    conflict = Conflict<Text> { tree, path, problem }
    expect read_refusal("{conflict}") == conflict
  }
}

// Prints the path of a refusal at one child of the roots.
fn printed_path<K: Shown + Owned>(take key: K) -> Text {
  conflict = Conflict<K> { tree: 0, path: [Segment<K> { key }], problem: :repeated_key }
  "{conflict}".trim_prefix("tree 0 has more than one node at ")
}

test "no other character has a key quoted" {
  for code in 0..256 {
    letter = Char(u8(code))
    if letter is not ' ' | '/' | '#' | '"' { expect printed_path("a{letter}") == "/a{letter}" }
  }
}

data Account { ledger: Int, number: Int }

Account is Shown {
  fn text(self) -> Text { "{@ledger}/{@number}" }
}

test "a key of any type is quoted by its text" {
  expect printed_path(-7) == "/-7"
  expect printed_path((1, 2)) == `/"(1, 2)"`
  expect printed_path(Account { ledger: 4, number: 10 }) == `/"4/10"`
}
