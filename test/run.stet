// Plays many five-player games at once on the built server, each of which fills the whole grid.
import net
import tasks
import ./harness { Caller, with_server }

const towns = 50

fn main() {
  with_server(port => {
    endings = tasks.map_index(towns * 5, i => play(port, "town{i / 5}", "p{i % 5}"))
    if endings.any(ending => ending != endings[0]) { panic("the same moves scored differently") }
  })
}

// Plays one seat, and returns the numbers in the last round's table.
fn play(port: net.Port, town: Str, name: Str) -> Text {
  var caller = Caller(port), turns = 0, table = ""
  moves = all_moves()
  caller.send("join {town} {name}\n")
  loop {
    line = caller.next_line()
    if line.starts_with("error") { panic("{line}") }
    if line.starts_with("{name} joins") and line.count(",") == 4 { caller.send("start\n") }
    if line.contains(" adds a room ") or line.ends_with(" passes.") { turns += 1 }
    if line == "Your turn." { caller.send("{moves.get(turns) else "pass"}\n") }
    if turns == 50
        and line.words().list() is [_, player, ..]
        and player.size == 2
        and player.starts_with("p") {
      table.add(line[4..])
    }

    if line.starts_with("The game is over") {
      if table.is_empty() { panic("there was no last table") }
      return table
    }
  }
}

// Every plot gets a room, nearest to the well first, with ladders to the well and to both fields.
fn all_moves() -> List<Text> {
  var moves = List<Text>()
  for distance in 1..=6 {
    for row in 1..=7 {
      for column, letter in "bcdefgh".bytes {
        if (row - 4).abs() + (column - 3).abs() != distance { continue }
        plot = "{Char(letter)}{row}"
        ladder = if distance == 1 {
          "e4"
        } else if plot == "b4" {
          "a4"
        } else if plot == "h4" {
          "i4"
        } else {
          ""
        }

        moves.push("room {plot} {ladder}")
      }
    }
  }

  moves
}
