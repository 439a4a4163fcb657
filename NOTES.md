# Notes

## Rules that must always hold
Rules 9 to 12 are about rolling walks, and the rest hold of both kinds.

1. In a full outer walk, every input node appears in exactly one visit. No amount is lost or counted twice. So no policy for repeated keys drops a node there. When repeats are paired in order, an inner or leading walk leaves out those that have no partner where the join needs one.
2. Every path is visited once, with just the nodes that the trees hold at that path.
3. If some order of siblings suits every tree, the walk uses one that does.
4. If none does, the earlier tree wins. A tree's order is never overruled for the sake of a later tree, or without need, even if that makes a clash among thousands of trees slow to settle.
5. Nothing beneath a skipped branch is ever requested, and nothing at all after a stop.
6. An inner walk visits just the paths that every tree has, and a leading walk just those that the first tree has.
7. The combined tree has each value that the caller's function kept, at its path, and nothing else. In a rolling walk, those are the final values that weren't hidden or folded away.
8. A new sibling, which no earlier list has, stays between its two neighbors whenever they're visited in the order that its tree has them. This only chooses among the orders that rule 4 allows. README.md has the whole rule, for runs of new siblings.
9. A rolling walk makes the same visits, requests and refusals as a plain one, in the same order.
10. Each path whose visit gave a value is closed once, after all that's beneath it and before the walk goes on to any other path. That holds after a stop too, but nothing is closed after a failure or a refusal.
11. Every closed path's final value reaches its parent's closing exactly once, whether it's kept, folded or hidden.
12. A total never leaves out any of a tree's nodes beneath it unless that tree is reported short there. That includes nodes beyond the depth limit.
13. No node deeper than the depth limit is ever requested or visited, and nothing deeper is refused.
14. Where nothing stops, fails or is refused, the paths down to the depth limit are visited in the same order, with the same nodes, as with no limit.
15. Someone who copies an example, from README.md or the demo, never loses an amount just because a section is empty.
16. Two different refusals never print alike, so long as different keys have different text.

## Other rules
- A full outer walk is an outer join in which nothing is skipped. Collapsing a branch that meets a leaf counts as a skip that the caller asked for, and so does a depth limit.
- Where the trees leave the order of siblings open, the first one seen comes as early as it can, then the second, and so on.
- Where rules 4 and 8 leave a run of new siblings several places in its list, it takes the last.
- A grouped key stands where it first occurs among its siblings. Each of its nodes' lists of children counts as an order of its own, so two of them can clash, and then the earlier list wins.
- A leaf and a branch that are grouped from the same tree count as a leaf meeting a branch.
- The roots' path is empty. Their visit and the combined tree's root have the first root's key.
- A conflict is refused only when the walk reaches it, so earlier visits have been made by then. One that's beneath a skip, or that the join leaves out, is never refused.
- Repeated keys, and a leaf that meets a branch, are refused before that path's visit, even if it would have been a skip. A clash of orders is refused after the parent's visit, and before any child's.
- A refused clash names the first tree that can't have its order, and two siblings that the earlier orders put the other way round. It may take several of those orders together to do so.
- In a printed refusal, only the plain space counts as a space. A tab, a line break or a no-break space prints as it is, and doesn't put its key in quotes.
- Siblings that the join leaves out have no say in the order of the rest.
- A branch's children aren't requested if a tree that the join needs has no branch there. If it has an empty branch, they are.
- A rolling walk closes nothing if the roots' visit skips or stops, so no tree is reported short.
- A path that's kept while all of its children are hidden looks the same in the combined tree as one that's folded.
- A branch at the depth limit still has `is_branch` set in its visit's `held`, so a caller can tell that there may be more beneath it.
- A pattern that takes `Rules` apart needs `..` unless it names every field.
