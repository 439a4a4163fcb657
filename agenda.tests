test "children come next, in order, and then what was waiting before them" {
  var agenda = Agenda<Text, Int>.new()
  agenda.add([Labeled { label: "a", item: 1 }, Labeled { label: "d", item: 4 }])
  expect agenda.advance() == 1 and agenda.path == ["a"]
  agenda.add([Labeled { label: "b", item: 2 }, Labeled { label: "c", item: 3 }])
  expect agenda.advance() == 2 and agenda.path == ["a", "b"]
  expect agenda.advance() == 3 and agenda.path == ["a", "c"]
  expect agenda.advance() == 4 and agenda.path == ["d"]
  expect agenda.advance() is none
}
