#!/bin/sh
# Walks ledgers that have empty sections, as someone would who copied an example. It takes the Line,
# `is_branch` and `children` from the text of each example in README.md, and of the demo.
set -eu

package=$PWD
project=$(mktemp -d)
trap 'rm -rf "$project"' EXIT
cd "$project"

stet new . tool empty
rm -f src/main.tests
stet add "$package" trees/lockstep

mkdir examples
cp "$package/demo/main.stet" examples/demo
awk '/^```/ { file = $0 == "```stet" ? "examples/readme_" (++seen) : ""; next }
  file { print > file }' "$package/README.md"

cat > ledger-tests <<'END'
import random
import trees/lockstep { Join, LeafAndBranch }

const collapse = Rules { leaf_and_branch: :collapse }

fn budget() -> Line {
  travel = section("Travel", [item("Flights", 50), item("Hotels", 30)])
  section("Budget", [travel, item("Rent", 100)])
}

// Lists the visits after the roots.
fn against_budget(take spending: List<Line>, rules: Rules) -> Text {
  rows = walk([budget(), section("Spending", spending)], rules)
  rows[1..].map(row => "{row.key} {row.dollars[0]}/{row.dollars[1]}").join(", ")
}

test "an empty section is still a section" {
  rules = each(collapse, Rules { leaf_and_branch: :refuse })
  expect against_budget([section("Travel", []), item("Rent", 90)], rules)
    == "Travel 0/0, Flights 50/0, Hotels 30/0, Rent 100/90"
}

test "so is an empty ledger" {
  expect against_budget([], Rules { ..collapse, join: :leading })
    == "Travel 0/0, Flights 50/0, Hotels 30/0, Rent 100/0"
}

test "a plain line collapses a section, whose children aren't requested" {
  expect against_budget([item("Travel", 95), item("Rent", 90)], collapse)
    == "Travel 0/95, Rent 100/90"
  expect Requests.note.calls.map(call => call.args.name) == ["Budget", "Spending"]
}

// Returns a section, which is often empty, and the sum of the amounts that were put in it. A name
// is a section's in every ledger or in none, so no plain line ever meets a section.
fn random_section(edit rng: random.Rng, name: Str, depth: Int) -> (Line, Int) {
  var parts = List<Line>(), total = 0
  for part in ["A", "x", "B", "y"] {
    if depth == 3 or rng.below(2) == 0 { continue }
    (line, dollars) = if part is "A" | "B" {
      random_section(edit rng, part, depth + 1)
    } else {
      amount = 1 + rng.below(100)
      (item(part, amount), amount)
    }

    parts.push(line)
    total += dollars
  }

  (section(name, parts), total)
}

test "ledgers that agree on what's a section lose no amount, whatever is empty" (seed: u64) {
  var rng = random.new(seed)
  drawn = List.filled_by(3, _ => random_section(edit rng, "Ledger", 0))
  for leaf_and_branch in LeafAndBranch.all {
    // A leading walk only promises all of the first ledger.
    for (join, whole_ledgers) in [(Join.outer, 3), (Join.leading, 1)] {
      rows = walk(drawn.map(ledger => ledger.0), Rules { join, leaf_and_branch })
      for tree in 0..whole_ledgers { expect rows.sum(row => row.dollars[tree]) == drawn[tree].1 }
    }
  }
}
END

# Prints the body of the closure that an example passes for a parameter.
closure() { sed -n "s/^ *$2: line => \(.*\),\$/\1/p" "$1"; }

for example in examples/*; do
  name=${example#examples/}
  cp ledger-tests "src/$name.tests"
  cat > "src/$name.stet" <<END
import trees/lockstep { Rules }

$(grep '^data Line ' "$example")

fn item(name: Str, dollars: Int) -> Line { Line { name, dollars, parts: none } }
fn section(name: Str, take parts: List<Line>) -> Line { Line { name, dollars: 0, parts } }

fn is_branch(line: Line) -> Bool { $(closure "$example" is_branch) }

port Requests { note(name: Text) }

fn children(take line: Line) -> List<Line> {
  Requests.note(line.name)
  $(closure "$example" children)
}

// A visit, with each tree's own amount there.
data Row { key: Text, dollars: List<Int> }

fn walk(take ledgers: List<Line>, rules: Rules) -> List<Row> {
  var rows = List<Row>()
  _ = lockstep.walk(ledgers, line => line.name, is_branch, children, visit => {
    own = List.filled_by(visit.tree_count, tree => visit.nodes(tree).sum(line => line.dollars))
    rows.push(Row { key: visit.key, dollars: own })
    :combine(0)
  }, rules)

  rows
}
END
done

stet test --thorough
