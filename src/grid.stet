// The shared grid: its plots, their names, and where the well and the fields are.

pub const columns = 9
pub const rows = 7
pub const plot_count = columns * rows

// Plots are numbered in reading order: a1, b1 and so on to i7.
pub type Plot = Int where 0 <= it < plot_count

pub const well: Plot = plot_count / 2
const column_letters = "abcdefghi"

// Claims spell out the numbers in README.md, so that a slip in a constant can't change them too.
spec fn column_of(plot: Plot) -> Int { plot % 9 + 1 }

spec fn row_of(plot: Plot) -> Int { plot / 9 + 1 }

// The well is at e4.
pub spec fn has_well(plot: Plot) -> Bool { column_of(plot) == 5 and row_of(plot) == 4 }

// The fields are columns a and i.
pub spec fn has_field(plot: Plot) -> Bool { column_of(plot) == 1 or column_of(plot) == 9 }

pub spec fn share_a_side(a: Plot, b: Plot) -> Bool {
  (column_of(a) - column_of(b)).abs() + (row_of(a) - row_of(b)).abs() == 1
}

pub fn is_field(plot: Plot) -> Bool {
  claim result == has_field(plot)

  plot % columns == 0 or plot % columns == columns - 1
}

// Returns the plots that share a side with this one, in reading order.
pub fn neighbors(plot: Plot) -> List<Plot> {
  claim every other: Plot { result.has(other) == share_a_side(plot, other) }
  claim every j in 0..result.size {
    every i in 0..j { result[i] < result[j] }
  }

  var found = List<Plot>()
  if plot >= columns { found.push(plot - columns) }
  if plot % columns > 0 { found.push(plot - 1) }
  if plot % columns < columns - 1 { found.push(plot + 1) }
  if plot < plot_count - columns { found.push(plot + columns) }
  found
}

pub fn column_name(plot: Plot) -> Char { Char(column_letters[plot % columns]) }

pub fn name(plot: Plot) -> Text { "{column_name(plot)}{plot / columns + 1}" }

// Reads a name such as "e4".
pub fn parse(word: Str) -> Plot? {
  [letter, digit] = word.bytes else return none
  column = try column_letters.bytes.find(letter)
  row = Int(try digit.to_digit(10)) - 1
  Plot.of(row * columns + column)
}

expect name(well) == "e4" and name(plot_count - 1) == "i7"
expect neighbors(well).map(plot => name(plot)) == ["e3", "d4", "f4", "e5"]
expect neighbors(8).map(plot => name(plot)) == ["h1", "i2"]

test "a plot's name reads back" {
  plot = Plot(each(0..plot_count))
  expect parse(name(plot)) == plot
}

test "a name that's off the grid is refused" {
  expect parse(each("", "a", "a0", "i0", "a8", "j1", "a10", "1a", "é")) is none
}
