test "tokens are equal just if their values are" (a: List<Int>, b: List<Int>) {
  expect (Token.of(a) == Token.of(b)) == (a == b) and Token.of(a) == Token.of(a)
}

expect Token.of(u8(1)) != Token.of(Int(1))
