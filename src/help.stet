// The fixed texts that teach a player the game.

pub const welcome: Text = "Welcome to The Town Without Streets. Type 'help' for the commands."

pub const commands: Text = """
  towns               list the towns that are waiting for players
  join TOWN NAME      take a seat in a town, or found it
  start               start the game, once two to five players have joined
  room PLOT [TO]      add a room, as in 'room e3', or with a ladder, as in 'room e3 e4'
  raise PLOT [TO]     raise one of your houses by a floor, with or without a ladder
  ladder PLOT TO      place a ladder, which doesn't end your turn
  pass                end your turn
  try MOVE            show what a move would do, as in 'try raise e3 e2'
  route PLOT          show the routes that a house's households take
  map                 draw the town
  score               show the points so far
  leave               leave the town, where your turns will be passed over
  rejoin TOWN KEY     come back to a game
  help                print this list
  quit                leave, and close the connection
  """
