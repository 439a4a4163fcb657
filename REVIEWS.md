# Reviews
The owner has since decided every point in the two reviews of 2027-01-08. README.md and NOTES.md say what holds now.

## 2027-01-08, after the depth limit
**No bug found.** These were tried from a separate project that imports the package:
- **Order.** 6,000 random sets of two to four lists, each against every order of up to six siblings. Rules 4 and 8 held, as did both of NOTES.md's rules for ties. Adding a later tree never changed which pairs an earlier one kept.
- **Depth limits** of 0 to 3 and the largest Int on real folders, and limits with repeats, grouping and a leaf that meets a branch. A negative limit panics, as README.md says.
- **Types.** Borrowed nodes, nodes and values that can't be copied, optional keys and values, and empty, tuple and list keys.
- **Failures** of a different type from each of `children`, `visit` and `close`, and a folder that can't be listed. Each came out unchanged.
- **Size.** The same chain of a million nodes given twice, 300,000 siblings with one key, a million roots and 5,000 trees. Folding 11 million paths took under 5 MB. A rolling walk took at most 1.4 times as long as a plain one, except on a million bare roots (35 ms against 15 ms).
- **A user's own claims** about a walk's result and its calls, which were proved.

### For the owner to decide
Each is already in README.md or NOTES.md, and was tried.
1. **A repeated key isn't refused if the walk doesn't reach it.** With the default `:refuse`, a leading walk of `a` and `a x x` finishes. So do an inner walk, and a walk that stops before x. Someone who uses a walk to check a ledger for duplicates could miss them. README.md's table read as if every repeat were refused, and now gives the exception.
2. **A depth limit makes a tree short even if each line has its own total,** as in the limit's ticket. Those totals are whole, but README.md's `add_up` would call them partial, and wouldn't hide a section at the limit that's on budget. Where only the leaves have amounts, it's the only warning: README.md's rolling example with a limit of 0 prints `Partial total 0`, where the whole total is 12. I'd keep it.
3. **A pattern that names the four older fields of `Rules`, with no `..`, no longer compiles,** though the ticket says that programs with no limit compile unchanged. The error says what to add.

### Gaps that the owner has already accepted
- A large clash is as slow as README.md says: 9 s for 20,000 trees, and 92 s for 100,000 grouped nodes, which take 0.08 s with their children sorted. It doesn't take thousands of trees to notice. With a list of a million keys and 365 lists of 30, one more list that swaps the first and last keys takes the walk from 0.3 s to 8 s.
- A walk inside a visit, if its `Conflict` isn't caught, made an outer walk that groups repeats fail with `tree 0 has more than one node at /x`.

## 2027-01-08, a second look
**No bug found.** This looked where the review above didn't, again from a separate project:
- **Other targets, against a new model.** 30,000 random plain and rolling walks, each built for JavaScript, for Wasm and for Python. They drew every rule, depth limits, skips, prunes, stops, folds and hides, and keys such as `a#2`, `a/b`, `__proto__` and the empty text. Each visit, request, closing, short list, refusal and tree matched. Where orders clashed, the model took the order from a one-level walk.
- **Known answers.** An order of 200,000 keys was rebuilt from its shuffled pairs of neighbors, one in each tree, in 0.2 s. 365 shuffles of 10,000 keys gave the first one's order in 0.8 s. In 20,000 random sets of lists, repeating the lists, adding empty ones or renaming the keys never changed the order.
- **Chains a million deep** that are stopped, failed or refused partway, used again afterward, or of two node types. Their results could be compared and dropped. In JavaScript and Wasm, 200,000 levels, siblings or trees each took at most 1.3 s.
- **Time.** A million keys that might hash badly, such as multiples of 2^32, took under 0.7 s. A rolling walk took at most 1.5 times as long as a plain one, even with 100,000 trees short at every level.
- **Tasks.** Six walks at once, whose functions wait. One panicked, and the other five had the right totals. A deadline during a walk came out as the caller's own failure.
- **`stet publish`** passes. It says that there's no LICENSE, and that users will have to prove again the claims that they rely on. slow/user-claim.sh does that in 26 s.

### For the owner to decide
Each follows from README.md or NOTES.md, and was tried.
1. **Under `:collapse`, an empty section wipes out the other trees' amounts there, and a plain walk gives no warning.** README.md's examples use `is_branch: line => not line.parts.is_empty()`, which makes an empty section a leaf. With that, `Travel(Flights 50, Hotels 30), Rent 100` and `Travel(), Rent 90` give Travel 0/0. If the second ledger is wholly empty, the tree is a lone root of 0/0, even in a leading walk. With `:group` too, one ledger's `Travel 5, Travel(Flights 50)` gives Travel 5. A rolling walk does report the tree as short. README.md could warn of this beside `:collapse`.
2. **A leading walk with `:pair_in_order` leaves out a later tree's extra repeats.** With one Flights in the budget and two in the spending, the second is never visited, though the budget has that key. Again only a rolling walk reports it, while the comment on `RepeatedKeys` says "None of these drops a node".
3. **Skipping a line doesn't take it out of the comparison.** With s skipped, `a s b s` is still refused for its repeat, and so are `a s` and `s a` if clashes are refused. `a s`, `s b` and `b a` give `a b`, though the only tree that has both says `b a`. Only NOTES.md spells this out. To ignore a line, such as a subtotal, a caller has to leave it out in `children`.
4. **A printed `Conflict` can point to the wrong place.** A repeated key `A/R`, and an R that's repeated under A, both print as `/A/R`. A key `Lot#2` prints like the second Lot, and a blank key under the roots prints as `/`. The `path` field is exact.
