import ./sketch { names, sketch }

fn scored(words: Str) -> Tallies { forecast(sketch(words)) }

test "a journey scores ten less its effort, and never less than nothing" {
  // The well takes an effort of 4, and the fields 4 + 3 + 3 + 3 + 3.
  expect scored("e3:0:1 e3=e4")[0] == Tally { journey_points: 6 }

  // The fields now take 4 + 3 + 3, and the well 4 + 3 + 3.
  expect scored("d4:0:1 d4=c4")[0] == Tally { journey_points: 0 }
}

test "a household that can't reach the fields still goes to the well" {
  walled_in = "e3:0:1 d4:0:1 f4:0:1 e5:0:1 e3=e4 d4=e4 f4=e4 e5=e4"
  expect scored(walled_in)[0] == Tally { journey_points: 24 }
}

test "each rival roof is paid for, to its own owner" {
  tallies = scored("d4:0:1 c4:1:1 b4:2:1 d4=e4 b4=a4")
  expect tallies[..3].map(tally => (tally.favors_paid, tally.favors_received))
    == [(2, 2), (2, 2), (2, 2)]

  one_way = scored("d4:0:1 c4:1:1 b4:2:1 d4=e4")
  expect one_way[..3].map(tally => (tally.favors_paid, tally.favors_received))
    == [(0, 4), (2, 2), (4, 0)]
}

test "each floor has a household that walks and pays" {
  tallies = scored("e3:0:1 e2:1:2 e3=e4 e2=e3")
  expect tallies[1] == Tally { journey_points: 2 * 6, favors_paid: 4 }
  expect tallies[0].favors_received == 4
}

test "a taller house allows for its climb" {
  // The well takes efforts of 4, 6 and 8, and the fields more than any house allows.
  expect scored("e3:0:1 e2:1:2 e1:2:3 e3=e4 e2=e3 e1=e2")[..3].map(tally => tally.journey_points)
    == [6, 2 * 6, 3 * 6]
}

test "each busy roof earns its own owner 3, round after round" {
  layout = sketch("e3:0:1 e2:1:1 d2:0:1 c2:2:3 c1:2:2 d1:2:1 e3=e4 c2=c1 c1=d1")
  var tallies = blank
  for _ in 0..2 { score(edit tallies, layout, journeys.plan(layout)) }
  expect names(busy_roofs(layout, journeys.plan(layout))) == "c1 d1 d2 e2 e3"
  expect tallies.map(tally => tally.roof_points) == [2 * 6, 2 * 3, 2 * 6, 0, 0]
}

test "a roof is busy from six crossings, which may be its owner's" {
  // Three households cross e3 on both errands.
  expect scored("e3:0:1 e2:0:1 d3:0:1 f3:0:1 e3=e4")[0].roof_points == 3

  // Here d3 has its own way to the fields, so only five journeys cross e3.
  expect scored("e3:0:1 e2:0:2 d3:0:1 e3=e4 e2=e3 d3=c3")[0].roof_points == 0
}
