expect Join.outer.admits([2], 3) and not Join.outer.admits([], 3)
expect Join.leading.admits([0], 3) and not Join.leading.admits([1, 2], 3)
expect Join.inner.admits([0, 1, 2], 3) and not Join.inner.admits([0, 2], 3)

// A tree that has a path twice doesn't make up for one that lacks it.
expect not Join.inner.admits([0, 0, 2], 3)
