# lockstep
A Stet package that walks any number of keyed trees side by side. It pairs their children by key, visits each path once with whatever each tree holds there, and builds one combined tree from your answers. The trees are of your own type, and their children are only requested when they're needed.

Add it with `stet add PATH_TO_THIS_FOLDER trees/lockstep`.

```stet
import trees/lockstep { Decision, Rules, Visit }

data Line { name: Text, dollars: Int, parts: List<Line> = [] }

// How much more was spent than was budgeted. A tree that lacks the path has no nodes there.
fn overspend(visit: Visit<Text, Line>) -> Decision<Int> {
  budgeted = visit.nodes(0).sum(line => line.dollars)
  spent = visit.nodes(1).sum(line => line.dollars)
  :combine(spent - budgeted)
}

fn main() {
  budget = Line { name: "2027", dollars: 50, parts: [
    Line { name: "Travel", dollars: 20 },
    Line { name: "Rent", dollars: 30 },
  ] }

  spending = Line { name: "2026", dollars: 35, parts: [
    Line { name: "Repairs", dollars: 7 },
    Line { name: "Rent", dollars: 28 },
  ] }

  outcome = lockstep.walk(
    [budget, spending],
    key: line => line.name,
    is_branch: line => not line.parts.is_empty(),
    children: line => line.parts,
    visit: overspend,
    rules: Rules { join: :outer },
  )

  if outcome is :finished(some(tree)) {
    for child in tree.children { Console.print("{child.key} {child.value}") }
  }
}
```
This prints `Travel -20`, `Repairs 7` and `Rent -2`. demo/main.stet is a longer example, with three trees, repeated keys and a pruned branch.

## Visits
The walk goes depth first, with each parent before its children. The roots are paired whatever their keys are. A visit has its `path` and `key`, and `nodes(tree)` gives what one tree holds there, counting trees from 0. `held` lists every node that's there, with its tree.

| Your function returns | In the combined tree | And then the walk |
|-|-|-|
| `:combine(value)` | the value | goes on to the children |
| `:prune(value)` | the value | skips all that's beneath |
| `:skip` | nothing | skips all that's beneath |
| `:stop` | nothing | ends |

`walk` returns `:finished(tree)`, or `:stopped(tree)` with what it had built so far. The tree is none if there were no roots, or their visit gave no value. Each of its nodes has a `key`, a `value` and `children`.

`children` is called at most once for each branch, and only after that branch's visit has returned `:combine`. So it can read a folder or query a database, and a tree can even be endless. If any of your functions fails, `walk` fails in the same way.

`walk` takes the roots, so it copies a tree once if you still use it afterward. To avoid that, let the nodes be ids or `read` borrows. To walk trees of different types, let a node be a variant with a case for each.

## Rules
The first choice for each is the default.

| Rule | Choice | What it does |
|-|-|-|
| `join` | `:outer` | Visits the paths that any tree has. |
| | `:inner` | Visits the paths that every tree has. |
| | `:leading` | Visits the paths that the first tree has. |
| `repeated_keys` | `:refuse` | Fails if a node has two children with the same key. |
| | `:pair_in_order` | Pairs each tree's first with the others' first, then the second, and so on. A path's segments have an `occurrence` to tell them apart. |
| | `:group` | Puts them all in one visit, and pools their children. Only here can `nodes(tree)` have more than one. |
| `clashing_orders` | `:earlier_wins` | If no order of siblings suits every tree, takes the trees in turn, and keeps as much of each one's order as still fits. |
| | `:refuse` | Fails instead. |
| `leaf_and_branch` | `:descend` | Visits a leaf and a branch together, and goes on to the branch's children. |
| | `:collapse` | Visits them together, and skips all that's beneath. |
| | `:refuse` | Fails instead. |

A refusal is a `Conflict`, with a `path`, a `tree` and a `problem`. It prints as, for example, `tree 1 has more than one node at /Travel/Flights`.

## Size
There's no limit on depth, width or the number of trees. Three trees of a million nodes each take between 0.3 s and 1.5 s, depending on their shape (test/large.stet). The slow case is a clash of orders that ties many siblings together across many trees. It costs a sort of those siblings for each tree that has two or more of them.

## What's proved, and what's tested
These are proved of the steps that handle one path's children, for calls that return:
- Pairing puts each child in the group for its own key, once, and in no other. This is generic code, and is proved for the key and node types of the demo.
- Given the trees that have a path, the outer, inner and leading joins admit it exactly when the table above says.
- The merged order has each sibling exactly once, whether or not the orders clash.
- If any order suits all of the orders that are being merged, the merged order does, and the check behind `clashing_orders: :refuse` finds a clash exactly when there's no such order.

The rest is only tested: that the earlier tree wins a clash and that settling one never panics, reading each tree's order from its children, the policies, skipping and stopping, building the combined tree, and the walk that joins these steps. So the promises about a whole walk, such as that a full outer walk has every node in exactly one visit, rest on tests. Those compare walks of random trees with a slow model under all 54 combinations of rules, and merged orders with every possible order of five siblings.

It's checked at run time that `visit.nodes(tree)` names a tree that exists.
