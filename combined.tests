expect Builder<Text, Int>.new().finish() is none

test "each node goes under the latest one that's a level up" {
  var builder = Builder<Text, Int>.new()
  builder.add(0, Segment { key: "root" }, 1)
  builder.add(1, Segment { key: "a" }, 2)
  builder.add(2, Segment { key: "b" }, 3)
  builder.add(3, Segment { key: "c" }, 4)
  builder.add(1, Segment { key: "d" }, 5)
  builder.add(2, Segment { key: "e" }, 6)

  b = Tree<Text, Int> { key: "b", value: 3, children: [Tree { key: "c", value: 4 }] }
  a = Tree<Text, Int> { key: "a", value: 2, children: [b] }
  d = Tree<Text, Int> { key: "d", value: 5, children: [Tree { key: "e", value: 6 }] }
  expect builder.finish() == Tree<Text, Int> { key: "root", value: 1, children: [a, d] }
}
