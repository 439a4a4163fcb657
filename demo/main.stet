// Lines up a budget, last year's spending and a forecast, whose hierarchies differ a little.
import lockstep { Choice, Closing, Decision, Rules, Tree, Visit }

// A section has a list of parts, even if it's empty. A plain line has `none`, and only plain lines
// have amounts.
data Line { name: Text, dollars: Int = 0, parts: List<Line>? }

fn item(name: Str, dollars: Int) -> Line { Line { name, dollars, parts: none } }

fn section(name: Str, take parts: List<Line>) -> Line { Line { name, parts } }

fn budget() -> Line {
  section("Budget", [
    section("Payroll", [item("Ann", 90_000), item("Raj", 85_000)]),
    item("Travel", 12_000),
    section("Office", [item("Rent", 30_000), item("Supplies", 2_000)]),
  ])
}

// This breaks Travel down, and has Flights twice.
fn spending() -> Line {
  section("Spending", [
    section("Payroll", [item("Ann", 86_000), item("Raj", 80_000)]),
    section("Travel", [item("Flights", 5_200), item("Hotels", 4_100), item("Flights", 1_900)]),
    section("Office", [item("Rent", 28_500), item("Repairs", 700), item("Supplies", 2_400)]),
  ])
}

// This has a section of its own, and Office's lines the other way round.
fn forecast() -> Line {
  section("Forecast", [
    section("Payroll", [item("Ann", 90_000), item("Raj", 88_000)]),
    item("Training", 4_000),
    item("Travel", 13_500),
    section("Office", [item("Supplies", 2_100), item("Rent", 30_000)]),
  ])
}

// An amount for each tree, or none where a tree doesn't have the line.
type Amounts = List<Int?>

fn compare(visit: Visit<Text, Line>) -> Decision<Amounts> {
  amounts: Amounts = List.filled_by(visit.tree_count, tree => {
    lines = visit.nodes(tree)
    if lines.is_empty() { none } else { lines.sum(line => line.dollars) }
  })

  :combine(amounts)
}

fn add_up(closing: Closing<Text, Amounts, Amounts>) -> Choice<Amounts> {
  totals: Amounts = List.filled_by(closing.value.size, tree => {
    closing.value[tree].map(own => own + closing.children.sum(child => child.value[tree] else 0))
  })

  // The report has the payroll's total, but nobody's salary.
  if closing.key == "Payroll" { :fold(totals) } else { :keep(totals) }
}

fn print_row(title: Str, cells: [Text]) {
  Console.print(title.pad_end(12) + cells.map(cell => cell.pad_start(10)).join(""))
}

// allow(deep-input): the trees above have three levels.
fn print_tree(tree: Tree<Text, Amounts>, title: Str, indent: Str) {
  print_row(title, tree.value.map(amount => amount?.with_commas() else "-"))
  for child in tree.children { print_tree(child, indent + child.key, indent + "  ") }
}

fn main() {
  outcome = lockstep.rolling_walk(
    [budget(), spending(), forecast()],
    key: line => line.name,
    is_branch: line => line.parts is not none,
    children: line => line.parts else [],
    visit: compare,
    close: add_up,
    rules: Rules { repeated_keys: :group },
  )

  :finished(some(tree)) =
    outcome else panic("nothing is skipped or hidden, and nothing stops the walk")
  print_row("", ["Budget", "Spending", "Forecast"])
  print_tree(tree, "Total", "  ")
}
