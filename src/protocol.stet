// Reads a line from a client as a command.

pub type Command = help | quit

// Capitals and extra spaces make no difference.
pub fn parse(line: [u8]) -> Command? {
  text = (try line.utf8()).lower_ascii()
  match text.words().list() {
    ["help"] => :help
    ["quit"] => :quit
    else => none
  }
}
