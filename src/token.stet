// A token gets a player's seat back. It's kept in capitals, as `command.parse` reads it.
pub type Token = Text

// 0, 1, I and O are left out, since they're easily misread. There are 32, so a byte picks fairly.
const alphabet = "23456789ABCDEFGHJKLMNPQRSTUVWXYZ"

// This comes from the system, and not from a circle's luck, which isn't made to withstand guessing.
pub fn new() -> Token {
  var token = ""
  for byte in Random.bytes(12) { token.push(alphabet[byte % 32]) }
  token
}

test "a token is 12 letters and digits, and any of 32 can be in each position" {
  tokens = List.filled_by(1000, _ => new())
  expect Set.of(tokens).size == 1000
  expect tokens.all(token => token.size == 12 and token.bytes.all(b => b is 'A'..='Z' | '0'..='9'))
  for at in 0..12 { expect Set.of(tokens.map(token => token[at])).size == 32 }
}
