// How refusals print, whatever their keys' text is.
import lockstep { Conflict, Rules }

data Line { name: Text, parts: List<Line>? }

fn item(name: Str) -> Line { Line { name, parts: none } }
fn section(name: Str, names: [Str]) -> Line { Line { name, parts: names.map(each => item(each)) } }

// Takes the children of each tree's root.
fn conflict_in(trees: [List<Line>], rules: Rules = Rules {}) -> Conflict<Text> {
  _ = lockstep.walk(
    trees.map(parts => Line { name: "Root", parts }),
    line => line.name,
    line => line.parts is not none,
    line => line.parts else [],
    _ => :combine(0),
    rules,
  ) catch conflict {
    return conflict
  }

  panic("nothing was refused")
}

fn refused(trees: [List<Line>], rules: Rules = Rules {}) -> Text { "{conflict_in(trees, rules)}" }

test "a key with a slash doesn't print as two keys" {
  expect refused([[item("A/R"), item("A/R")]]) == `tree 0 has more than one node at /"A/R"`
  expect refused([[section("A", ["R", "R"])]]) == "tree 0 has more than one node at /A/R"
}

test "a key with a # doesn't print as a later occurrence" {
  rules = Rules { repeated_keys: :pair_in_order, leaf_and_branch: :refuse }
  expect refused([[item("Lot#2")], [section("Lot#2", ["x"])]], rules)
    == `tree 0 has a leaf at /"Lot#2", where there's also a branch`

  (key, place) = each(("Lot", "/Lot#2"), ("Lot#2", `/"Lot#2"#2`))
  expect refused([[item(key), item(key)], [item(key), section(key, ["x"])]], rules)
    == "tree 0 has a leaf at {place}, where there's also a branch"
}

test "a blank key doesn't print as the roots, and a quote in a key is doubled" {
  (key, place) = each(("", `/""`), (`6" pipe`, `/"6"" pipe"`))
  expect refused([[item(key), item(key)]]) == "tree 0 has more than one node at {place}"
}

test "the siblings of a clash are quoted too, but a step that's printed alone isn't" {
  first = section("Cash in hand", ["Interest", "Profit before tax"])
  second = section("Cash in hand", ["Profit before tax", "Interest"])
  conflict = conflict_in([[first], [second]], Rules { clashing_orders: :refuse })
  expect "{conflict}"
    == `tree 1 has "Profit before tax" before Interest in /"Cash in hand", `
      + "which clashes with an earlier order"

  expect conflict.path.map(step => "{step}") == ["Cash in hand"]
}
