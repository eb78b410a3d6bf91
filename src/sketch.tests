// Helpers that let a test name plots and draw a layout in words.
import ./grid { Plot }
import ./layout { Floors, House, Ladder, Layout, Seat }

pub fn at(name: Str) -> Plot { grid.parse(name) else panic("no such plot") }

pub fn names(plots: [Plot]) -> Text { plots.map(plot => grid.name(plot)).join(" ") }

// "e3:0:2" is seat 0's house of two floors at e3, and "e3=e4" is a ladder.
pub fn sketch(words: Str) -> Layout {
  var drawn = Layout {}
  for word in words.words() {
    if word.split(':').list() is [plot, owner, floors] {
      drawn.houses[at(plot)] = House { owner: Seat(number(owner)), floors: Floors(number(floors)) }
    } else {
      drawn.ladders.push(Ladder { owner: 0, ends: (at(word[..2]), at(word[3..])) })
    }
  }

  drawn
}

fn number(word: Str) -> Int { word.to_int() else panic("not a number") }
