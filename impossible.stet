// A panic that each caller has to prove it never reaches.
internal fn impossible(what: Str) -> never {
  proved require false

  panic("{what}")
}
