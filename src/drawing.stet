// Draws the town from above, in plain ASCII.
import ./grid { Plot, columns, rows }
import ./layout { Layout, Seat, max_floors }

// Letters or digits would read as the name of a plot.
const marks = "@$%&*"

pub fn mark(seat: Seat) -> Char { Char(marks[seat]) }

pub const legend: Text = "[@@ ] house, with a mark for each floor   = H ladders   ,,, field   . mud"

// Each row of plots has a line, and so has the gap below it, for the ladders that stand there.
pub fn map(layout: Layout) -> Text {
  var lines = List<Text>()
  lines.push("  " + draw_row(0, plot => "  {grid.column_name(plot)}   "))
  for row in 0..rows {
    lines.push(
      "{row + 1} " + draw_row(row, plot => draw_plot(layout, plot) + draw_east_side(layout, plot))
    )
    if row < rows - 1 {
      lines.push("  " + draw_row(row, plot => draw_south_side(layout, plot)))
    }
  }

  lines.map(line => Text(line.trim_end())).join("\n")
}

fn draw_row(row: Int, draw: fn(Plot) -> Text) -> Text {
  List.filled_by(columns, column => draw(row * columns + column)).join("")
}

fn draw_plot(layout: Layout, plot: Plot) -> Text {
  if layout.houses[plot] is some(house) {
    return "[{"{mark(house.owner)}".repeat(house.floors).pad_end(max_floors)}]"
  }

  if plot == grid.well { "( W )" } else if grid.is_field(plot) { " ,,, " } else { "  .  " }
}

fn draw_east_side(layout: Layout, plot: Plot) -> Text {
  if Plot.of(plot + 1) is some(east) and layout.has_ladder(plot, east) { "=" } else { " " }
}

fn draw_south_side(layout: Layout, plot: Plot) -> Text {
  if layout.has_ladder(plot, plot + columns) { "  H   " } else { "      " }
}
