// The fixed texts that teach a player the game.

pub const welcome: Text = "Welcome to The Town Without Streets. Type 'help' for the commands."

pub const commands: Text = """
  help                print this list
  quit                close the connection
  """
