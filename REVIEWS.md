# Reviews

## 2027-01-08, after the depth limit
**No bug found.** These were tried from a separate project that imports the package:
- **Order.** 6,000 random sets of two to four lists, each against every order of up to six siblings. Rules 4 and 8 held, as did both of NOTES.md's rules for ties. Adding a later tree never changed which pairs an earlier one kept.
- **Depth limits** of 0 to 3 and the largest Int on real folders, and limits with repeats, grouping and a leaf that meets a branch. A negative limit panics, as README.md says.
- **Types.** Borrowed nodes, nodes and values that can't be copied, optional keys and values, and empty, tuple and list keys.
- **Failures** of a different type from each of `children`, `visit` and `close`, and a folder that can't be listed. Each came out unchanged.
- **Size.** The same chain of a million nodes given twice, 300,000 siblings with one key, a million roots and 5,000 trees. Folding 11 million paths took under 5 MB. A rolling walk took at most 1.4 times as long as a plain one, except on a million bare roots (35 ms against 15 ms).
- **A user's own claims** about a walk's result and its calls, which were proved.

### For the owner to decide
Each is already in README.md or NOTES.md, and was tried.
1. **A repeated key isn't refused if the walk doesn't reach it.** With the default `:refuse`, a leading walk of `a` and `a x x` finishes. So do an inner walk, and a walk that stops before x. Someone who uses a walk to check a ledger for duplicates could miss them. README.md's table read as if every repeat were refused, and now gives the exception.
2. **A depth limit makes a tree short even if each line has its own total,** as in the limit's ticket. Those totals are whole, but README.md's `add_up` would call them partial, and wouldn't hide a section at the limit that's on budget. Where only the leaves have amounts, it's the only warning: README.md's rolling example with a limit of 0 prints `Partial total 0`, where the whole total is 12. I'd keep it.
3. **A pattern that names the four older fields of `Rules`, with no `..`, no longer compiles,** though the ticket says that programs with no limit compile unchanged. The error says what to add.

### Gaps that the owner has already accepted
- A large clash is as slow as README.md says: 9 s for 20,000 trees, and 92 s for 100,000 grouped nodes, which take 0.08 s with their children sorted. It doesn't take thousands of trees to notice. With a list of a million keys and 365 lists of 30, one more list that swaps the first and last keys takes the walk from 0.3 s to 8 s.
- A walk inside a visit, if its `Conflict` isn't caught, made an outer walk that groups repeats fail with `tree 0 has more than one node at /x`.
