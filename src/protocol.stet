// Reads a line from a client as a command.
import ./grid { Plot }
import ./refusal { Refusal }
import ./seat_key { SeatKey }
import ./strategy { Level }
import ./town { Move }
import ./town_word { TownWord }

// The name of a player or a town. Others see it, so it can't hold anything that passes for news.
pub type Name = Text
  where 1 <= it.size <= 16 and it.bytes.all(byte => byte is 'a'..='z' | '0'..='9')

pub type Command =
  | help
  | rules
  | quit
  | towns
  | join(town: Name, player: Name, word: TownWord?)
  | rejoin(town: Name, key: SeatKey)
  | computer(name: Name, level: Level)
  | dismiss(name: Name)
  | leave
  | start
  | play(Move)
  | pass
  | stand_in(name: Name)
  | preview(Move)
  | hint
  | route(home: Plot)
  | map
  | score
  | ladders

// Capitals and extra spaces make no difference.
pub fn parse(line: [u8]) -> Command {
  text = (line.utf8() else fail Refusal.not_a_command).lower_ascii()
  words = text.words().list()
  match words {
    ["help"] => :help
    ["rules"] => :rules
    ["quit"] => :quit
    ["towns"] => :towns
    ["join", town, player] => :join(parse_name(town), parse_name(player), none)
    ["join", town, player, word] =>
      :join(parse_name(town), parse_name(player), TownWord(parse_name(word)))
    ["rejoin", town, key] => :rejoin(parse_name(town), SeatKey.offered(key))
    ["computer", name, word] => {
      level = Level.from_name(word) else fail Refusal.bad_level
      :computer(parse_name(name), level)
    }
    ["dismiss", name] => :dismiss(parse_name(name))
    ["leave"] => :leave
    ["start"] => :start
    ["pass"] => :pass
    ["standin", name] => :stand_in(parse_name(name))
    ["try", ..] => :preview(parse_move(words[1..]))
    ["hint"] => :hint
    ["route", home] => :route(parse_plot(home))
    ["map"] => :map
    ["score"] => :score
    ["ladders"] => :ladders
    else => :play(parse_move(words))
  }
}

fn parse_move(words: [Str]) -> Move {
  match words {
    ["room", plot] => :room(parse_plot(plot), none)
    ["room", plot, to] => :room(parse_plot(plot), parse_plot(to))
    ["raise", plot] => :raise(parse_plot(plot), none)
    ["raise", plot, to] => :raise(parse_plot(plot), parse_plot(to))
    ["ladder", from, to] => :ladder(parse_plot(from), parse_plot(to))
    ["lift", from, to] => :lift(parse_plot(from), parse_plot(to))
    else => fail Refusal.not_a_command
  }
}

// Returns the command that makes a move, or passes if there's none.
pub fn command_for(move: Move?) -> Text {
  match move {
    none => "pass"
    :room(plot, to) => "room {plot_words(plot, to)}"
    :raise(plot, to) => "raise {plot_words(plot, to)}"
    :ladder(from, to) => "ladder {plot_words(from, to)}"
    :lift(from, to) => "lift {plot_words(from, to)}"
  }
}

fn plot_words(plot: Plot, to: Plot?) -> Text {
  if to is some(end) { "{grid.name(plot)} {grid.name(end)}" } else { grid.name(plot) }
}

fn parse_plot(word: Str) -> Plot { grid.parse(word) else fail Refusal.bad_plot }

fn parse_name(word: Str) -> Name { Name.of(word) else fail Refusal.bad_name }

expect parse(" JOIN  Tell2\tAnn") == :join("tell2", "ann", none)
expect parse("join ur ann Barley") == :join("ur", "ann", TownWord("barley"))
expect parse("join ur ann barley wheat") fails :not_a_command
expect parse("join tell") fails :not_a_command
expect parse("Computer Enki HARD") == :computer("enki", :hard)
expect parse("computer enki!! clever") fails :bad_level
expect parse("computer enki") fails :not_a_command
expect parse("raise A1 b1") == :play(:raise(0, 1))
expect parse("try ladder a1 b1") == :preview(:ladder(0, 1))
expect parse("try") fails :not_a_command
expect parse("room j9") fails :bad_plot
expect parse([0xff]) fails :not_a_command

test "the command for a move reads back as that move" (move: Move?) {
  expect parse(command_for(move)) == if move is some(made) { Command.play(made) } else { :pass }
}

test "a name or a word is short and plain" {
  name = each("a".repeat(17), "a\u{1b}b", "ann:", "zoë")
  expect parse("join tell {name}") fails :bad_name
  expect parse("join tell ann {name}") fails :bad_name
  expect parse("computer {name} easy") fails :bad_name
}
