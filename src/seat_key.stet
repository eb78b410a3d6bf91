// The secret that lets a player come back to their seat. Its text is private, so other modules
// can't put one in a message except through `expose`, and main.stet's claims say who may call that.
import codec
import sha256

pub type SeatKey { text: Text }

pub fn SeatKey.random() -> SeatKey { SeatKey { text: codec.hex(Random.bytes(16)) } }

// What a client offers as a key is just as secret, since it may be right.
pub fn SeatKey.offered(word: Str) -> SeatKey { SeatKey { text: word } }

pub fn SeatKey.matches(self, other: SeatKey) -> Bool {
  claim result == (self == other)

  sha256.constant_time_eq(@text, other.text)
}

pub fn SeatKey.expose(self) -> Text { @text }

test "a key has 16 random bytes" {
  keys = List.filled_by(200, _ => SeatKey.random().expose())
  expect Set.of(keys).size == 200 and keys.all(key => key.size == 32)
  for at in 0..32 { expect Set.of(keys.map(key => key[at])).size == 16 }
}
