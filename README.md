# lockstep
An analyst has this year's budget, last year's spending and a forecast, and wants to compare them line by line. Each is a hierarchy of sections, and no two are quite alike. One has a line that the others lack, one lists its sections in another order, and one breaks down what the others give as a single amount.

This Stet package lines such trees up. It walks any number of them side by side, pairs their children by a key that you choose, and visits each path once with whatever each tree holds there. It builds one combined tree from what your function returns at those visits. The trees are of your own type.

## Comparing two ledgers
Make a project, and add this package to it.

```sh
stet new report tool empty
cd report
stet add PATH_TO_THIS_FOLDER trees/lockstep
```

Put this in src/main.stet, and run it with `stet run`.

```stet
import trees/lockstep { Decision, Rules, Visit }

// A section has a list of parts, even if it's empty. A plain line has `none`.
data Line { name: Text, dollars: Int, parts: List<Line>? }

// How much more was spent than was budgeted. A tree that lacks the path has no nodes there.
fn overspend(visit: Visit<Text, Line>) -> Decision<Int> {
  budgeted = visit.nodes(0).sum(line => line.dollars)
  spent = visit.nodes(1).sum(line => line.dollars)
  :combine(spent - budgeted)
}

fn main() {
  budget = Line { name: "2027", dollars: 50, parts: [
    Line { name: "Travel", dollars: 20, parts: none },
    Line { name: "Rent", dollars: 30, parts: none },
  ] }

  spending = Line { name: "2026", dollars: 35, parts: [
    Line { name: "Repairs", dollars: 7, parts: none },
    Line { name: "Rent", dollars: 28, parts: none },
  ] }

  outcome = lockstep.walk(
    [budget, spending],
    key: line => line.name,
    is_branch: line => line.parts is not none,
    children: line => line.parts else [],
    visit: overspend,
    rules: Rules { join: :outer },
  )

  if outcome is :finished(some(tree)) {
    for child in tree.children { Console.print("{child.key} {child.value}") }
  }
}
```
It prints `Travel -20`, `Repairs 7` and `Rent -2`. Here every line has its own amount. If only the leaves have amounts, use a [rolling walk](#rolling-totals-up).

## Your trees
The walk takes `is_branch`'s word for what's a branch. **Have it say whether a node *can* have children,** and not whether it has any, since an empty section is still a section.

`children` is called at most once for each branch, and only after that branch's visit has returned `:combine`. So it can read a folder or query a database, and a tree can even be endless.

`walk` takes the roots, so it copies a tree once if you still use it afterward. To avoid that, let the nodes be ids or `read` borrows. To walk trees of different types, let a node be a variant with a case for each.

## Visits
The walk goes depth first, with each parent before its children. The roots are paired whatever their keys are.

A visit has its `path` and `key`. Its `nodes(tree)` gives what one tree holds there, counting trees from 0, and panics if there's no such tree. Its `held` lists every node that's there, each with its `tree` and `is_branch`.

| Your function returns | In the combined tree | And then the walk |
|-|-|-|
| `:combine(value)` | the value | goes on to the children |
| `:prune(value)` | the value | skips all that's beneath |
| `:skip` | nothing | skips all that's beneath |
| `:stop` | nothing | ends |

**A line that you skip still counts for repeats and for order,** so it can be refused, or move its siblings. To ignore a line, such as a subtotal, leave it out of the list that `children` returns for its parent.

`walk` returns `:finished(tree)`, or `:stopped(tree)` with what it had built so far. The tree is none if there were no roots, or their visit gave no value. Each of its nodes has a `key`, an `occurrence`, a `value` and `children`. If any of your functions fails, the walk fails in the same way.

## Rules
`Rules` says what to do where the trees differ. The first choice for each rule is its default.

| Rule | Choice | What the walk does |
|-|-|-|
| `join` | `:outer` | It visits the paths that any tree has. |
| | `:inner` | It visits the paths that every tree has. |
| | `:leading` | It visits the paths that the first tree has. |
| [`repeated_keys`](#repeated-keys) | `:refuse` | It fails if a node has two children with the same key. |
| | `:pair_in_order` | It pairs the trees' first ones, then their second ones, and so on. |
| | `:group` | It puts them all in one visit, and pools their children. |
| [`clashing_orders`](#the-order-of-siblings) | `:earlier_wins` | It favors the earlier trees if no order of siblings suits them all. |
| | `:refuse` | It fails instead. |
| [`leaf_and_branch`](#a-leaf-that-meets-a-branch) | `:descend` | It visits a leaf and a branch together, and goes on to the children. |
| | `:collapse` | It visits them together, and **leaves out all that's beneath.** |
| | `:refuse` | It fails instead. |
| [`depth_limit`](#only-the-top-levels) | `none` | It goes as deep as the trees do. |
| | 0, 1, 2, … | It goes no deeper than that. |

### Repeated keys
Under `:pair_in_order`, each repeat is a sibling of its own. The steps of a path and the nodes of the combined tree have an `occurrence` to tell them apart, counting from 0. **An inner or leading walk leaves out the repeats that have no partner** where the join needs one, such as a second Flights when the first tree has only one. To keep those, use `:group`.

Under `:group`, a repeated key stands where it first occurs among its siblings. Only under this choice can `nodes(tree)` have more than one node.

### The order of siblings
Each branch in a visit has a list of children, which counts without those that the join leaves out. That's one list for each tree, or under `:group` one for each grouped node, so even two lists from the same tree can clash.

If some order suits every list, the walk uses one that does. Otherwise `:earlier_wins` takes the lists in turn. Each gives up only the pairs of siblings that would contradict what has been kept, though that may not be the fewest.

A list that gives way still keeps its new siblings beside their neighbors. A sibling is *known* if an earlier list has it, and otherwise it's *new*. Each unbroken run of new siblings in a list:
- keeps its own order,
- comes after the known sibling just before it, if there is one, and
- comes before the known sibling just after it, if there is one, unless the walk visits those two known siblings the other way round.

So `A B C D E` and `E A x B y C D` give `A x B y C D E`. A later tree can't pull a run away from its neighbors, but other siblings may come between them, since no tree's order is overruled without need: `A B C` and `B A x C` give `A B x C`.

### A leaf that meets a branch
**`:collapse` leaves out any amounts that are held only beneath the branch.** That also happens if your `is_branch` calls an empty section a leaf. Only a rolling walk reports the loss, by making the branch's tree [short](#partial-totals).

### Only the top levels
The roots are at depth 0, so `Rules { depth_limit: 1 }` visits just the roots and their children. With a limit, a walk of endlessly deep trees ends. Making `Rules` with a negative limit panics.

**A branch at the limit stays a branch.** The walk visits it as usual, with `is_branch` set in `held`, but never requests its children. So `:combine` and `:prune` do the same there, and in a rolling walk the branch makes its tree [short](#partial-totals).

A leaf that meets a branch at the limit isn't refused. The join, and the rules for repeated keys and clashing orders, still apply to the siblings there.

### Refusals
A walk that refuses something fails with a `Conflict`, which has a `path`, a `tree` and a `problem`. It prints as, for example, `tree 1 has more than one node at /Travel/Flights`. A refused clash names the first tree that can't have its order, and two siblings that the earlier lists put the other way round. It may take several of those lists together to do so.

**Only what the walk reaches is refused,** and it has made the earlier visits by then. So a conflict, such as a repeated key, goes unreported if the join leaves it out, it's beneath a skip or beyond the depth limit, or a stop comes first.

If one of your functions makes a walk of its own, catch that walk's `Conflict` there, or it will look like the outer one's.

In a printed refusal, a key is in double quotes if its text is empty, or has a space, `/`, `#` or `"`. Each `"` inside it is doubled, and the mark of a later occurrence follows the closing quote. So `/"A/R"/"6"" pipe"#2` is the second `6" pipe` beneath `A/R`. That goes for each key in the path and for the two siblings of a clash, whatever the keys' type, so two different refusals never print alike as long as different keys have different text. A step of a path that you print alone isn't quoted.

## Rolling totals up
`rolling_walk` makes the same visits, requests and refusals as `walk`, in the same order. It also *closes* each path after its children, so that the path's final value can depend on theirs.

```stet
import trees/lockstep { Choice, Closing, Decision, Rules, Visit }

// A section has a list of parts, even if it's empty. A plain line has `none`.
data Line { name: Text, dollars: Int = 0, parts: List<Line>? }
data Total { overspend: Int, is_whole: Bool }

fn overspend(visit: Visit<Text, Line>) -> Decision<Int> {
  :combine(visit.nodes(1).sum(line => line.dollars) - visit.nodes(0).sum(line => line.dollars))
}

// Adds up the children, and hides what's known to be on budget.
fn add_up(closing: Closing<Text, Int, Total>) -> Choice<Total> {
  total = Total {
    overspend: closing.value + closing.children.sum(child => child.value.overspend),
    is_whole: closing.short.is_empty(),
  }

  is_on_budget = total.is_whole and total.overspend == 0
  if is_on_budget and closing.children.all(child => child.is_hidden) { return :hide(total) }
  :keep(total)
}

fn main() {
  budget = Line { name: "2027", parts: [
    Line { name: "Travel", dollars: 20, parts: none },
    Line { name: "Rent", dollars: 30, parts: none },
  ] }

  spending = Line { name: "2026", parts: [
    Line { name: "Travel", dollars: 25, parts: none },
    Line { name: "Repairs", dollars: 7, parts: none },
    Line { name: "Rent", dollars: 30, parts: none },
  ] }

  outcome = lockstep.rolling_walk(
    [budget, spending],
    key: line => line.name,
    is_branch: line => line.parts is not none,
    children: line => line.parts else [],
    visit: overspend,
    close: add_up,
    rules: Rules { join: :leading },
  )

  if outcome is :finished(some(tree)) {
    for child in tree.children { Console.print("{child.key} {child.value.overspend}") }
    title = if tree.value.is_whole { "Total" } else { "Partial total" }
    Console.print("{title} {tree.value.overspend}")
  }
}
```
This prints `Travel 5` and `Partial total 5`. Rent is hidden, and the total is partial because the leading walk left out Repairs. For a longer example, with three trees, repeated keys and a folded branch, run `stet run demo/main.stet` in this folder.

### Closings
Each path whose visit gave a value, by `:combine` or `:prune`, is closed once. That's after all that's beneath it has been closed, and before the walk goes on to any other path.

Your `close` function is given a `Closing`, which has the visit's `path` and `key`, and the `value` that it gave. Its `children` are the closed children, in the order of their visits. Each has a `key`, an `occurrence`, its final `value`, and `is_hidden`.

| `close` returns | In the combined tree |
|-|-|
| `:keep(value)` | the value, with the children that weren't hidden |
| `:fold(value)` | the value, and nothing beneath |
| `:hide(value)` | neither this path nor anything beneath |

The parent's closing is given the value in all three cases. If the roots are hidden, the tree is none. Hiding changes no other sibling's order or occurrence.

The final value may be of another type than the visit's. If `close` is a closure, Stet needs to be told that type, as in `outcome: Outcome<Text, Total> = lockstep.rolling_walk(…)`.

After a stop, the paths that are still open are closed, innermost first, with the children that they have so far, and the walk ends as `:stopped`. `close` can fail, but it can't stop the walk. After any failure or refusal, nothing more is closed.

### Partial totals
**Look at a closing's `short` before you trust its total.** That has the numbers of the trees that are *short* at the path, in rising order, once each. A tree is short in just these cases:
- It has a branch there whose children weren't requested, for any reason, even if the branch is in fact empty.
- One of its requested children there gave no value: the join left it out, its visit skipped or stopped, or a stop came first.
- It's short at one of that path's children, hidden or not.

## Size
The package sets no limit of its own on depth, width or the number of trees. Three trees of a million nodes each take between 0.3 s and 1.7 s, depending on their shape.

A rolling walk takes up to about 1.5 times as long as a plain one, with thousands of trees too. What's hidden or folded away is let go as it goes on, so folding two trees of 11 million paths, made on demand, takes under 5 MB.

**Settling a clash can take minutes if it ties thousands of siblings together across thousands of trees,** or of grouped nodes. It sorts those siblings again for each one that has two or more of them, so the time grows with the square of the input. With three children each, in random order out of 10,000 keys, 20,000 trees take 10 s, and 100,000 grouped nodes take between 70 s and 150 s. If their order doesn't matter, have `children` sort them by key, so that nothing clashes. Refusing a clash is quick at any of these sizes.

## What's proved, and what's tested
### Proved
Read these with [the limits of the proofs](#the-limits-of-the-proofs).

These are proved of every walk that finishes or stops, plain or rolling, under any rules:
- **No node is counted twice.** An outer walk that finishes loses no root, and no child that it requested.
- **No path is visited twice.** Visits go depth first, and each has just the nodes that each tree holds there.
- **Nothing is left out unless you ask for that.** After `:combine`, every branch has its children requested, unless it's at the depth limit, it's collapsed or the join could use none of them. A walk that finishes has visited just those of them that the join includes.
- **Siblings are visited in [the order described above](#the-order-of-siblings),** new ones included. No list gives way for the sake of a later one, or without need.
- **The rules do what their table says.** Nothing that they refuse is let through where the walk goes.
- **A plain walk's combined tree has just the values that you kept,** each at its path, in the order of their visits.

These are proved of every rolling walk that finishes or stops:
- **Just the paths that gave a value are closed,** once each, after their children. Each closing has its visit's path, key and value, and just its closed children, in order.
- **Every final value reaches its parent's closing exactly once.**
- **No total is partial without warning.** `short` is just [as described](#partial-totals), so if a tree isn't short at a path, each of its nodes beneath is at a path that was closed. Adding up the values is your function's job.
- **The combined tree has just what the closings chose** to keep or fold.

These are proved of every walk, even one that fails or never ends:
- **Nothing beneath a skip or a prune is requested.** `children` is only called for a branch of the latest visit.
- **None of your functions but `close` is called after a stop,** and nothing is closed after one of them has failed.
- **Nothing beyond the depth limit is requested, visited or refused.**
- **Every refusal is for a real conflict** that your rules refuse there, and a clash names the tree and the siblings [as described](#refusals).
- **The walk never gives up on settling or naming a clash.**

### The limits of the proofs
- **They don't cover reading your trees from a folder or a database.** They're about the nodes that the walk has gathered. That those are just what `key`, `is_branch` and `children` answered is only tested if those functions read or change anything outside, or if the walk is refused. It's proved if they don't, and the walk finishes or stops.
- **They don't cover your own types.** They're for ledgers with text keys, for `Int`, and for bare ids whose functions may answer anything or fail. To rely on a rule for your own types, claim it on your function that calls `walk` or `rolling_walk`, as slow/user-claim.sh does.
- **They don't cover panics, time or memory.** It isn't proved that a walk can't panic on an index or a size, or that it ends, even with finite trees or a depth limit.
- **Most of them trust the walk's own record of its calls.** That goes for the first two lists, and for what's proved about refusals. A visit, request or closing that was left out of that record wouldn't be noticed.
- **They assume that Stet's standard library and its `graph` package do what they claim.** Which siblings a clash ties together, as `graph` finds them, is checked at each clash, and a slower way is used if that check fails.

### Only tested
- `children` is called at most once for a branch.
- A failure of yours comes out of a walk unchanged.
- The paths down to a depth limit are visited in the very same order, with the same nodes, as with no limit.
- A rolling walk makes the very same calls as a plain one, apart from `close`.
- A path is closed before the walk's next visit elsewhere.
- The closings before a failure or a refusal are right, and there are none after a refusal.
- A refusal comes before or after its path's visit, as NOTES.md says.
- Where several orders of siblings are equally good, the walk picks the one that NOTES.md gives.
- Refusals print as described, and no two print alike.
- The examples here, and the demo, lose no amount because a section is empty.

The tests also compare plain and rolling walks of random trees with a slow model, under all 54 combinations of the first four rules, with and without a depth limit. Scripts run both examples above, and measure walks of millions of nodes.

To check it all, run `stet prove --thorough` and then `stet test --thorough --scripts` in this folder. AGENTS.md says where the claims and the tests are.
