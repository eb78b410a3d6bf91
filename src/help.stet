// The fixed texts that teach a player the game.

pub const welcome: Text =
  "Welcome to The Town Without Streets. Type 'rules', 'help' or 'join TOWN NAME'."

pub const commands: Text = """
  towns                list the towns that are waiting for players
  join TOWN NAME       take a seat in a town, or found it
  join TOWN NAME WORD  take a seat in a private town, or found one with that word
  computer NAME LEVEL  seat an easy or a hard computer before the start, as in 'computer enki easy'
  dismiss NAME         remove a computer before the start
  start                start the game, once two to five players have joined
  room PLOT [TO]       add a room, as in 'room e3', or with a ladder, as in 'room e3 e4'
  raise PLOT [TO]      raise one of your houses by a floor, with or without a ladder
  ladder PLOT TO       place a ladder, which doesn't end your turn
  lift PLOT TO         take one of your ladders back into your hand, which doesn't end your turn
  pass                 end your turn
  try MOVE             show what a move would do, as in 'try raise e3 e2'
  hint                 show what a hard computer would do, in a game against computers alone
  route PLOT           show the routes that a house's households take
  map                  draw the town
  ladders              list your ladders that are standing
  score                show the points so far
  leave                leave the town, where your turns will be passed over
  rejoin TOWN KEY      come back to a game
  standin NAME         have a hard computer play for someone who has left, until they're back
  rules                explain the game
  help                 print this list
  quit                 leave, and close the connection
  """

pub const rules: Text = """
  Houses are entered through the roof, and each floor holds one household.
  The well is at e4, the fields are columns a and i, and the rest is mud.

  BUILDING. On your turn, add a room, raise a floor or pass.
  - A room goes on mud, and shares a wall with a house or the well.
  - Your own house can be raised to three floors.
  - You have three ladders. Place them with your move, or before it.
    A ladder climbs exactly one floor, and anyone may use it.
  - In your turn, 'lift' takes up a ladder of your own, and you may place it
    again at once. You may take up three ladders in a turn.
    'ladders' says which are yours.
  - Building on a plot sends the ladders that touch it back to their owners.
  - No move may leave any household without a way to the well.

  WALKING. After each round, every household goes to the well and the fields.
  - People walk north, west, east and south. Changing level takes a ladder.
  - A step takes an effort of 1 onto a roof, and 3 onto the ground.
    A ladder adds 1.
  - Each rival roof that's crossed costs a favor, which goes to its owner.
  - A household takes the route with the least effort plus favors.
    In a tie it goes north if it can, or else west, east or south.

  SCORING. The most points after the last round wins.
  - A journey scores 10 less its effort, and never less than 0.
    That's 12 from a house of two floors, and 14 from one of three.
  - A roof that six or more journeys cross in a round earns its owner 3.
  - A favor is worth a point.

  A good first move is 'room d4 e4'. Use 'try' to see what a move would do.
  """
