// The fixed texts that teach a player the game.

pub const welcome: Text = "Welcome to The Town Without Streets. Type 'help' for the commands."

pub const commands: Text = """
  towns               list the towns that are waiting for players
  join TOWN NAME      take a seat in a town, or found it
  leave               give up your seat
  help                print this list
  quit                close the connection
  """
