# Notes

## Rules that must always hold
Rules 8 to 10 are about rolling walks, and the rest hold of both kinds. Comments in the tests cite some of them by number.

1. In a full outer walk, every input node appears in exactly one visit, whatever the policy for repeated keys. No amount is lost or counted twice. A full outer walk is an outer join in which nothing is skipped. Collapsing a branch that meets a leaf counts as a skip that the caller asked for, and so does a depth limit.
2. Every path is visited once, with just the nodes that the trees hold at that path. An inner walk visits just the paths that every tree has, and a leading walk just those that the first tree has.
3. If some order of siblings suits every tree, the walk uses one that does. If none does, the earlier tree wins. A tree's order is never overruled for the sake of a later tree, or without need, even if that makes a clash among thousands of trees slow to settle.
4. A new sibling, which no earlier list has, stays between its two neighbors whenever they're visited in the order that its tree has them. This only chooses among the orders that rule 3 allows. README.md has the whole rule, for runs of new siblings.
5. Nothing beneath a skipped branch is ever requested, and nothing at all after a stop.
6. No node deeper than the depth limit is ever requested, visited or refused. Where nothing stops, fails or is refused, the paths down to the limit are visited in the same order, with the same nodes, as with no limit.
7. The combined tree has each value that the caller's function kept, at its path, and nothing else. In a rolling walk, those are the final values that weren't hidden or folded away.
8. A rolling walk makes the same visits, requests and refusals as a plain one, in the same order.
9. Each path whose visit gave a value is closed once, after all that's beneath it and before the walk goes on to any other path. Its final value reaches its parent's closing exactly once, whether it's kept, folded or hidden. That holds after a stop too, but nothing is closed after a failure or a refusal.
10. A total never leaves out any of a tree's nodes beneath it unless that tree is reported short there. That includes nodes beyond the depth limit.
11. Someone who copies an example, from README.md or the demo, never loses an amount just because a section is empty.
12. Two different refusals never print alike, so long as different keys have different text.

## Other rules
- The roots' path is empty. Their visit and the combined tree's root have the first root's key.
- Where the trees leave the order of siblings open, the first one seen comes as early as it can, then the second, and so on. Where rules 3 and 4 leave a run of new siblings several places in its list, it takes the last.
- Siblings that the join leaves out have no say in the order of the rest.
- A branch's children aren't requested if a tree that the join needs has no branch there. If it has an empty branch, they are.
- A leaf and a branch that are grouped from the same tree count as a leaf meeting a branch.
- Repeated keys, and a leaf that meets a branch, are refused before that path's visit, even if it would have been a skip. A clash of orders is refused after the parent's visit, and before any child's.
- In a printed refusal, only the plain space counts as a space. A tab, a line break or a no-break space prints as it is, and doesn't put its key in quotes.
- A rolling walk closes nothing if the roots' visit skips or stops, so no tree is reported short.
- A path that's kept while all of its children are hidden looks the same in the combined tree as one that's folded.
