// Labels each word with its first letter.
fn by_initial(words: Str) -> List<Labeled<u8, Text>> {
  words.words().map(word => Labeled<u8, Text> { label: word[0], item: word })
}

test "items are grouped by label, and each list's order is recorded" {
  pairing = pair([by_initial("ant bee"), by_initial(""), by_initial("cow bat ape")])
  expect pairing.groups.values() == [["ant", "ape"], ["bee", "bat"], ["cow"]]
  expect pairing.rows == [[0, 1], [], [2, 1, 0]]
}

test "a repeated label keeps all of its items, and its first position" {
  pairing = pair([by_initial("ant bee ape")])
  expect pairing.groups.values() == [["ant", "ape"], ["bee"]]
  expect pairing.rows == [[0, 1]]
}
