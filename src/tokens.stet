// Lets code keep and compare a value whose type it can't name, as an axis can't name its key's.

// Two tokens are equal if their values have the same type and are equal.
pub type Token { holder: fn(()) }
Token is Equal

pub fn Token.of<T: Owned + Copy + Equal>(take value: T) -> Token {
  Token { holder: hold(value, _) }
}

// This is never called. A stored function's type doesn't show the arguments that are bound to it,
// but `==` compares them, so it's only here to have the value bound to it.
fn hold<T: Owned>(_value: T, _unbound: ()) {}
