# lockstep
A Stet package that walks any number of keyed trees side by side. It pairs their children by key, visits each path once with whatever each tree holds there, and builds one combined tree from your answers. The trees are of your own type, and their children are only requested when they're needed.

Add it with `stet add PATH_TO_THIS_FOLDER trees/lockstep`.

```stet
import trees/lockstep { Decision, Rules, Visit }

// A section has a list of parts, even if it's empty. A plain line has `none`.
data Line { name: Text, dollars: Int, parts: List<Line>? }

// How much more was spent than was budgeted. A tree that lacks the path has no nodes there.
fn overspend(visit: Visit<Text, Line>) -> Decision<Int> {
  budgeted = visit.nodes(0).sum(line => line.dollars)
  spent = visit.nodes(1).sum(line => line.dollars)
  :combine(spent - budgeted)
}

fn main() {
  budget = Line { name: "2027", dollars: 50, parts: [
    Line { name: "Travel", dollars: 20, parts: none },
    Line { name: "Rent", dollars: 30, parts: none },
  ] }

  spending = Line { name: "2026", dollars: 35, parts: [
    Line { name: "Repairs", dollars: 7, parts: none },
    Line { name: "Rent", dollars: 28, parts: none },
  ] }

  outcome = lockstep.walk(
    [budget, spending],
    key: line => line.name,
    is_branch: line => line.parts is not none,
    children: line => line.parts else [],
    visit: overspend,
    rules: Rules { join: :outer },
  )

  if outcome is :finished(some(tree)) {
    for child in tree.children { Console.print("{child.key} {child.value}") }
  }
}
```
This prints `Travel -20`, `Repairs 7` and `Rent -2`. If only the leaves have amounts, use a [rolling walk](#rolling-totals-up).

## Visits
The walk goes depth first, with each parent before its children. The roots are paired whatever their keys are. A visit has its `path` and `key`, and `nodes(tree)` gives what one tree holds there, counting trees from 0. `held` lists every node that's there, with its tree.

| Your function returns | In the combined tree | And then the walk |
|-|-|-|
| `:combine(value)` | the value | goes on to the children |
| `:prune(value)` | the value | skips all that's beneath |
| `:skip` | nothing | skips all that's beneath |
| `:stop` | nothing | ends |

`walk` returns `:finished(tree)`, or `:stopped(tree)` with what it had built so far. The tree is none if there were no roots, or their visit gave no value. Each of its nodes has a `key`, an `occurrence`, a `value` and `children`.

The walk takes `is_branch`'s word for what's a branch. Have it say whether a node *can* have children, and not whether it has any, since an empty section is still a section.

`children` is called at most once for each branch, and only after that branch's visit has returned `:combine`. So it can read a folder or query a database, and a tree can even be endless. If any of your functions fails, `walk` fails in the same way.

`walk` takes the roots, so it copies a tree once if you still use it afterward. To avoid that, let the nodes be ids or `read` borrows. To walk trees of different types, let a node be a variant with a case for each.

## Rules
The first choice for each is the default.

| Rule | Choice | What it does |
|-|-|-|
| `join` | `:outer` | Visits the paths that any tree has. |
| | `:inner` | Visits the paths that every tree has. |
| | `:leading` | Visits the paths that the first tree has. |
| `repeated_keys` | `:refuse` | Fails if a node has two children with the same key. |
| | `:pair_in_order` | Pairs each tree's first with the others' first, then the second, and so on. A path's segments and the combined tree's nodes have an `occurrence` to tell them apart, counting from 0. An inner or leading walk leaves out the repeats that have no partner where the join needs one, such as a second Flights when the first tree has only one. To keep those, use `:group`. |
| | `:group` | Puts them all in one visit, and pools their children. Only here can `nodes(tree)` have more than one. |
| `clashing_orders` | `:earlier_wins` | If no order of siblings suits every tree, takes the trees in turn. Each gives up only the pairs of siblings that would contradict what has been kept, though that may not be the fewest. Its new siblings stay beside their neighbors, as below. |
| | `:refuse` | Fails instead. |
| `leaf_and_branch` | `:descend` | Visits a leaf and a branch together, and goes on to the branch's children. |
| | `:collapse` | Visits them together, and skips all that's beneath. **Amounts that are held only beneath the branch are left out.** That also happens if your `is_branch` calls an empty section a leaf. Only a rolling walk reports it, by making the branch's tree [short](#rolling-totals-up). |
| | `:refuse` | Fails instead, unless they're at the depth limit. |
| `depth_limit` | `none` | Goes as deep as the trees do. |
| | 0, 1, 2, … | Goes no deeper than that. The roots are at depth 0, and their children are at depth 1. |

A refusal is a `Conflict`, with a `path`, a `tree` and a `problem`. It prints as, for example, `tree 1 has more than one node at /Travel/Flights`. Only what the walk reaches is refused, so a repeated key goes unreported if the join leaves it out, it's beneath a skip, or a stop comes first. If one of your functions makes a walk of its own, catch that walk's `Conflict` there, or it will look like the outer one's.

In a printed refusal, a key is in double quotes if its text is empty, or has a space, `/`, `#` or `"`. Each `"` inside it is doubled, and the mark of a later occurrence follows the closing quote. So `/"A/R"/"6"" pipe"#2` is the second `6" pipe` beneath `A/R`. That goes for each key in the path and for the two siblings of a clash, whatever the keys' type, so two different refusals never print alike as long as different keys have different text. A step of a path that you print alone isn't quoted.

A line that you `:skip` still counts for repeats and for order, so it can be refused, or move its siblings. To ignore a line, such as a subtotal, leave it out of the list that `children` returns for its parent.

### Only the top levels
`Rules { depth_limit: 1 }` visits just the roots and their children, in a plain walk or a rolling one. With a limit, a walk of endlessly deep trees ends.

The walk treats every node at the limit as a leaf. It's visited as usual, and its children are never requested. So `:combine` and `:prune` do the same there, and a leaf that meets a branch there isn't refused. The join, and the policies for repeated keys and clashing orders, still apply to the siblings at the limit. Nothing deeper is ever refused.

You can still tell where there may be more: a branch at the limit has `is_branch` set in the visit's `held`, and in a rolling walk it makes its tree [short](#rolling-totals-up).

### New siblings in a clash
Take each tree's list of siblings in turn, without those that the join leaves out. A sibling is *known* if an earlier list has it, and otherwise it's *new*. Each unbroken run of new siblings in a list:
- keeps its own order,
- comes after the known sibling just before it, if there is one, and
- comes before the known sibling just after it, if there is one, unless the walk visits those two known siblings the other way round.

So `A B C D E` and `E A x B y C D` give `A x B y C D E`. A later tree can't pull a run away from its neighbors, but other siblings may come between them, since no tree's order is overruled without need: `A B C` and `B A x C` give `A B x C`. Under `:group`, each grouped node's children are a list. Under `:pair_in_order`, each occurrence is a sibling of its own.

## Rolling totals up
`rolling_walk` makes the same visits, requests and refusals as `walk`, in the same order. It also *closes* each path after its children, so that the path's final value can depend on theirs.

```stet
import trees/lockstep { Choice, Closing, Decision, Rules, Visit }

// A section has a list of parts, even if it's empty. A plain line has `none`.
data Line { name: Text, dollars: Int = 0, parts: List<Line>? }
data Total { overspend: Int, is_whole: Bool }

fn overspend(visit: Visit<Text, Line>) -> Decision<Int> {
  :combine(visit.nodes(1).sum(line => line.dollars) - visit.nodes(0).sum(line => line.dollars))
}

// Adds up the children, and hides what's known to be on budget.
fn add_up(closing: Closing<Text, Int, Total>) -> Choice<Total> {
  total = Total {
    overspend: closing.value + closing.children.sum(child => child.value.overspend),
    is_whole: closing.short.is_empty(),
  }

  is_on_budget = total.is_whole and total.overspend == 0
  if is_on_budget and closing.children.all(child => child.is_hidden) { return :hide(total) }
  :keep(total)
}

fn main() {
  budget = Line { name: "2027", parts: [
    Line { name: "Travel", dollars: 20, parts: none },
    Line { name: "Rent", dollars: 30, parts: none },
  ] }

  spending = Line { name: "2026", parts: [
    Line { name: "Travel", dollars: 25, parts: none },
    Line { name: "Repairs", dollars: 7, parts: none },
    Line { name: "Rent", dollars: 30, parts: none },
  ] }

  outcome = lockstep.rolling_walk(
    [budget, spending],
    key: line => line.name,
    is_branch: line => line.parts is not none,
    children: line => line.parts else [],
    visit: overspend,
    close: add_up,
    rules: Rules { join: :leading },
  )

  if outcome is :finished(some(tree)) {
    for child in tree.children { Console.print("{child.key} {child.value.overspend}") }
    title = if tree.value.is_whole { "Total" } else { "Partial total" }
    Console.print("{title} {tree.value.overspend}")
  }
}
```
This prints `Travel 5` and `Partial total 5`. Rent is hidden, and the total is partial because the leading walk left out Repairs. demo/main.stet is a longer example, with three trees, repeated keys and a folded branch.

Each path whose visit gave a value, by `:combine` or `:prune`, is closed once. That's after all that's beneath it has been closed, and before the walk goes on to any other path. A `Closing` has:
- the visit's `path` and `key`, and the `value` that it gave.
- `children`, the closed children in the order of their visits. Each has a `key`, an `occurrence`, its final `value`, and `is_hidden`.
- `short`, the numbers of the trees that are short here, in rising order, once each.

| `close` returns | In the combined tree |
|-|-|
| `:keep(value)` | the value, with the children that weren't hidden |
| `:fold(value)` | the value, and nothing beneath |
| `:hide(value)` | neither this path nor anything beneath |

The parent's closing is given the value in all three cases. If the roots are hidden, the tree is none. Hiding changes no other sibling's order or occurrence. The final value may be of another type than the visit's. If `close` is a closure, Stet needs to be told that type, as in `outcome: Outcome<Text, Total> = lockstep.rolling_walk(…)`.

A tree is *short* at a path in just these cases, so look at `short` before you trust a total:
- It has a branch there whose children weren't requested, for any reason, including the depth limit, even if the branch is in fact empty.
- One of its requested children there gave no value: the join left it out, its visit skipped or stopped, or a stop came first.
- It's short at one of that path's children, hidden or not.

After a stop, the paths that are still open are closed, innermost first, with the children that they have so far. None of your other functions is called, and the walk ends as `:stopped`. `close` can't stop the walk, but if it fails, the walk fails in the same way. After any failure or refusal, nothing more is closed.

## Size
The package sets no limit of its own on depth, width or the number of trees. Three trees of a million nodes each take between 0.3 s and 1.7 s, depending on their shape (test/large.stet).

A rolling walk takes up to about 1.5 times as long as a plain one, with thousands of trees too (test/rolling.stet). What's hidden or folded away is let go as it goes on, so folding two trees of 11 million paths, made on demand, takes under 5 MB.

**Settling a clash can take minutes if it ties thousands of siblings together across thousands of trees,** or of grouped nodes. It sorts those siblings again for each one that has two or more of them, so the time grows with the square of the input. With three children each, in random order out of 10,000 keys, 20,000 trees take 10 s, and 100,000 grouped nodes take between 70 s and 150 s. If their order doesn't matter, have `children` sort them by key, so that nothing clashes. Refusing a clash is quick at any of these sizes.

## What's proved, and what's tested
### Proved
A walk *returns* if it finishes or stops, with no failure or refusal. [Where the proofs stop](#where-the-proofs-stop) has the gaps that these rules share.

Of every walk that returns, plain or rolling, under any rules:
- **No node is counted twice, and a full outer walk loses none.** No root or requested child is in more than one visit, and in an outer walk that finishes, each is in exactly one. An inner or leading walk can leave nodes out. Under `:pair_in_order`, those include the repeats that have no partner where the join needs one, which `:group` would keep. After `:combine`, every branch in the visit has its children requested, unless it's at the depth limit, it's collapsed or the join could use none of them.
- **No path is visited twice,** and visits go depth first. Each has just the nodes that the trees hold there, and `nodes(tree)` picks out just that tree's. A walk that finishes has visited all of the requested children that the join includes, and no others.
- **The siblings that are visited are in an order that suits every tree,** if there is one. Otherwise the earlier trees win: the first tree's order always survives, and no tree has two siblings swapped for the sake of a later tree, or without need. Under `:group`, a repeated key stands where it first occurs, and each grouped node's children count as a tree of their own.
- **New siblings stay beside their neighbors,** by all three parts of the rule above. So a new sibling is between its two neighbors whenever they're visited in the order that its list has them.
- **The policies do what the table says, wherever the walk goes.** Nothing that they refuse is let through there. What it doesn't visit isn't checked.
- **A plain walk's combined tree has just the values that your function kept,** each at its path, in the order of their visits. That holds after a stop too.

Of every rolling walk that returns, even after a stop:
- **Each path whose visit gave a value is closed once,** with that visit's path, key and value, and no other path is. That's after its children are closed. That it's also before the walk's next visit elsewhere is only tested.
- **Every final value reaches its parent's closing exactly once,** whether it's kept, folded or hidden. A closing has just its closed children, in the order of their visits.
- **A tree is short in just the three cases above,** and `short` is in rising order, with no repeats. So if a tree isn't short at a path, each of its nodes beneath that path was requested, and is at a path that was closed. Adding up the values is your function's job.
- **The combined tree has just what the closings chose** to keep or fold, as their table says.

Of every walk, even one that fails or never ends:
- **Nothing beneath a skip or a prune is requested.** `children` is only called for a branch of the latest visit, and only if that returned `:combine`. After a stop, none of your functions is called, apart from `close`.
- **No node deeper than the depth limit is requested, visited or refused.** Nor is a leaf that meets a branch refused at the limit.
- **Nothing is closed after one of your functions has failed.**
- **A walk only raises a `Conflict` of a kind that you asked it to refuse,** and only if the nodes that it has gathered at that path really have one. A clash names the first tree that can't have its order, and two siblings that the earlier orders force the other way round.
- **The walk never gives up on settling or naming a clash.**

The claims are on `recorded_walk` in lockstep.stet, which is all that `walk` calls, on `recorded_rolling_walk` in rolling.stet, which is all that `rolling_walk` calls, and in proved.stet. promises.stet, history.stet and orders.stet define their terms.

### Where the proofs stop
- **Trees that are read from a folder or a database.** The rules are proved of the nodes that the walk has gathered. That those are just what `key`, `is_branch` and `children` answered is proved if the walk returns, and those functions have no effects. It's only tested if they read or change anything outside, or if the walk is refused.
- **Your own types.** The proofs are for ledgers with text keys, for `Int`, and for the bare ids in proved.stet, whose functions may answer anything or fail. To rely on a rule for your own types, claim it on your function that calls `walk` or `rolling_walk`, as slow/user-claim.sh does.
- **Panics, time and memory.** It isn't proved that a walk can't panic on an index or a size, or that it ends, even with finite trees or a depth limit. Nothing is proved about its time or memory.
- **The record of calls.** The first two lists, and the rules about refusals, are proved of a record that the walk keeps for the prover, of its visits, requests and closings. A call that was left out of the record wouldn't be noticed.
- **Other packages.** The proofs assume the claims of std and `graph`. Which siblings a clash ties together, as `graph` finds them, is checked at each clash, and a slower way is used if that check fails.

### Only tested
- That `children` is called at most once for a branch.
- That the paths down to a depth limit are visited in the very same order, with the same nodes, as with no limit. What's proved above holds of each walk, but no claim compares the two.
- That the examples lose no amount because a section is empty.
- That a failure of yours comes out of a walk unchanged.
- That a rolling walk makes the very same calls as a plain one, apart from `close`. They share the code that makes them.
- That the closings before a failure or a refusal are right, and that there are none after a refusal.
- Whether a refusal comes before or after its path's visit.
- How a refusal prints, and that no two print alike. Random ones are read back from their text.
- Which order is chosen where several are equally good, such as which of several places a new sibling takes.

The tests compare plain and rolling walks of random trees with a slow model under all 54 combinations of the join and the policies, with and without a depth limit, and merged orders with every possible order of five siblings. Scripts walk trees of millions of nodes, time refusals, measure a rolling walk's time and memory, and release the examples above from a fresh project. Another tries their lines, and the demo's, on random ledgers with empty sections.

### Checked at run time
`visit.nodes(tree)` panics if there's no such tree, and making `Rules` panics if `depth_limit` is negative.
