// The word that lets friends into a private town. Its text is private, and nothing gives it out, so
// other modules can only compare one with another.
import sha256

pub type TownWord { text: Text }

pub fn TownWord.new(text: Str) -> TownWord { TownWord { text } }

pub fn TownWord.matches(self, other: TownWord) -> Bool {
  claim result == (self == other)

  sha256.constant_time_eq(@text, other.text)
}
