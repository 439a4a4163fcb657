// The steps that lead from the roots to a visit, and to its value in the combined tree.

// `occurrence` tells apart siblings that have the same key, counting from 0.
pub data Segment<K> { key: K, occurrence: Size = 0 }

// A key's second occurrence prints as "Travel#2".
Segment<K: Shown> is Shown {
  fn text(self) -> Text { with_occurrence("{@key}", @occurrence) }
}

pub fn with_occurrence(take key: Text, occurrence: Size) -> Text {
  if occurrence == 0 { key } else { "{key}#{occurrence + 1}" }
}

// The roots' path is empty, so they go by the first root's key.
pub fn last_segment<K: Copy + Owned>(path: [Segment<K>], root_key: K) -> Segment<K> {
  path.last() else Segment<K> { key: root_key }
}
