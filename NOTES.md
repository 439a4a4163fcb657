# Notes

## Open questions
- **Does a "full outer walk" allow policies that drop nodes?** I read it as an outer join in which nothing is skipped. So no policy for repeated keys drops a node (there's no "keep the first"). The one policy that leaves nodes out, collapsing a branch that meets a leaf, counts as a skip that the caller asked for.
- **Which tree leads?** The spec doesn't say. It's the first.
- **What does "the earlier tree wins" mean with three trees or more?** Orders can clash in a circle although no two trees disagree. I take the trees in turn, and each gives up only the pairs that would contradict what has been kept.
- **Should a tree that loses a clash keep its new lines beside their neighbors?** It often doesn't. `A B C D E` and `E A x B y C D` give `A B C D E x y`, since x and y stay after E. `A x B y C D E` would keep more of the second tree's pairs. The spec allows both. Keeping the most pairs is impractical in general, but a new line could follow the one just before it.
- **Is it acceptable that a clash among thousands of trees can take minutes to settle?** README.md has the sizes. Rule 4 asks of each tree what all the earlier ones force, and today a fresh sort answers that. Updating one order from tree to tree should be much quicker, but needs new code and proofs. Ordering a clash's siblings as they were first seen would need no such sorts, but would give up rule 4's "without need".

## Rules that must always hold
1. In a full outer walk, every input node appears in exactly one visit. No amount is lost or counted twice.
2. Every path is visited once, with just the nodes that the trees hold at that path.
3. If some order of siblings suits every tree, the walk uses one that does.
4. If none does, the earlier tree wins. A tree's order is never overruled for the sake of a later tree, or without need.
5. Nothing beneath a skipped branch is ever requested, and nothing at all after a stop.
6. An inner walk visits just the paths that every tree has, and a leading walk just those that the first tree has.
7. The combined tree has each value that the caller's function kept, at its path, and nothing else.

## Other rules
- Where the trees leave the order of siblings open, the first one seen comes as early as it can, then the second, and so on.
- A grouped key stands where it first occurs among its siblings. Each of its nodes' lists of children counts as an order of its own, so two of them can clash, and then the earlier list wins.
- A leaf and a branch that are grouped from the same tree count as a leaf meeting a branch.
- An empty branch is a branch, if `is_branch` says so.
- The roots' path is empty. Their visit and the combined tree's root have the first root's key.
- A conflict is refused only when the walk reaches it, so earlier visits have been made by then. One that's beneath a skip, or that the join leaves out, is never refused.
- Repeated keys, and a leaf that meets a branch, are refused before that path's visit, even if it would have been a skip. A clash of orders is refused after the parent's visit, and before any child's.
- A refused clash names the first tree that can't have its order, and two siblings that the earlier orders put the other way round. It may take several of those orders together to do so.
- Siblings that the join leaves out have no say in the order of the rest. Those that are skipped do.
- A branch's children aren't requested if a tree that the join needs has no branch there. If it has an empty branch, they are.
