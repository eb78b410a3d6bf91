fn State.client_in(edit self, edit tx: Tx, town: Name, player: Name) -> Client {
  client = @connect(edit tx)
  @run(edit tx, client, :join(town, player))
  client
}

test "deserted games don't pile up, and never push out one that's being played" {
  var state = State {}, tx = Tx.for_test()
  for i in 0..crowded_town_count + 20 {
    ann = state.client_in(edit tx, "t{i}", "ann")
    bob = state.client_in(edit tx, "t{i}", "bob")
    state.run(edit tx, ann, :start)
    state.disconnect(edit tx, ann)
    if i >= 5 { state.disconnect(edit tx, bob) }
  }

  expect state.parties.size() == crowded_town_count and state.town_of.size() == 5
  for i in 0..5 { expect state.parties.has("t{i}") }
}
