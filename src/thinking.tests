import ./arrivals

fn news_for(client: Client) -> Text {
  shared_state.change(Shared, (state, _) => state.outboxes.take_output(client)).text
}

test "a decision that comes after its turn's time isn't played, even before the next tick"
    with Shared = state.new(arrivals.usual_pace, turn_seconds: 5) {
  ann = shared_state.change(Shared, (state, tx) => state.connect(edit tx, address: 1))
  for line in ["join tell ann", "computer enki hard", "computer utu hard", "start", "pass"] {
    _ = shared_state.change(Shared, (state, tx) => state.run(edit tx, ann, protocol.parse(line)))
  }

  position = shared_state.read(Shared, state => state.computers_position("tell"))
    else panic("it's enki's turn")
  _ = (news_for(ann), tasks.sleep(10s))

  play("tell", Decision(position))
  news = news_for(ann)
  expect news.starts_with("enki runs out of time, and passes.\n") and not news.contains("adds")
}
