import random
import ./sketch { at, names, sketch }

fn town(words: Str) -> Town { Town.checked(sketch(words)) }

test "the first room stands by the well, and needs a ladder" {
  expect Town().after(0, :room(at("e3"), at("e4"))).layout == sketch("e3:0:1 e3=e4")
  expect Town().after(0, :room(at("e3"), none)) fails :cuts_off(22)
  expect Town().after(0, :room(at("d3"), at("d4"))) fails :stands_alone
}

test "a room can't go on the well, a field or a house" {
  row = town("d4:0:1 c4:0:1 b4:0:1 d4=e4")
  expect row.after(0, :room(at(each("e4", "a4", "c4")), none)) fails :not_open_ground
}

test "a room can rely on a neighbor's ladder" {
  expect town("e3:0:1 e3=e4").after(1, :room(at("e2"), none)).layout
    == sketch("e3:0:1 e2:1:1 e3=e4")
}

test "a room can't bury a neighbor's only ladder, unless it brings another" {
  start = town("e3:0:1 e3=d3")
  expect start.after(1, :room(at("d3"), none)) fails :cuts_off(_)

  changed = start.after(1, :room(at("d3"), at("d4"))).layout
  expect (ladders_left(changed, 0), ladders_left(changed, 1)) == (3, 2)
}

test "a room can't close the last gap that leads to the well" {
  start = town("e3:0:1 d4:0:1 f4:0:1 e3=e2 d4=c4 f4=g4")
  expect start.after(1, :room(at("e5"), at("e6"))) fails :cuts_off(22)
  expect start.after(1, :room(at("e5"), at("e4"))) fails :cuts_off(22)
}

test "a floor can't block the roof that a neighbor depends on" {
  start = town("e3:0:1 e2:1:1 d3:0:1 e3=e4 d3=d4")
  expect start.after(0, :raise(at("e3"), at("d3"))) fails :cuts_off(13)

  with_way_round = start.after(1, :ladder(at("e2"), at("f2")))
  expect with_way_round.after(0, :raise(at("e3"), at("d3"))).layout.level(at("e3")) == 2
}

test "only a house's owner can raise it, and only to three floors" {
  steps = town("e3:0:1 e2:0:2 e1:0:3 e3=e4 e2=e3 e1=e2")
  expect steps.after(1, :raise(at(each("e2", "d2")), none)) fails :not_your_house
  expect steps.after(0, :raise(at("e1"), none)) fails :too_tall
}

test "a floor sends back just the ladders that touch it, whoever owns them" {
  start = town("e3:0:1 d3:1:2 e2:1:2 d2:1:2 e3=e4 e2=e3 d3=e3")
  raised = start.after(1, :raise(at("e2"), at("d2"))).layout
  expect raised.ladders.map(ladder => (ladder.owner, names([ladder.ends.0, ladder.ends.1])))
    == [(0, "e3 e4"), (0, "d3 e3"), (1, "e2 d2")]
}

test "a ladder that a move sends back can go up again with that move" {
  start = town("e3:0:1 e3=d3 e3=f3 e3=e2")
  expect start.after(0, :room(at("d3"), at("d4"))).layout
    == sketch("e3:0:1 d3:0:1 e3=f3 e3=e2 d3=d4")
}

test "a ladder joins neighbors that are one floor apart, and a player has three" {
  start = town("e3:0:1 e2:0:2 e3=e4 e2=e3")
  expect start.after(0, :ladder(at("e3"), at(each("e3", "d4")))) fails :not_neighbors
  expect start.after(0, :ladder(at("d2"), at(each("e2", "d3")))) fails :not_one_floor_apart
  expect start.after(1, :ladder(at("e4"), at("e3"))) fails :ladder_is_there

  third = start.after(0, :ladder(at("e3"), at("d3")))
  expect third.after(0, :ladder(at("e3"), at("f3"))) fails :no_ladder_left
  expect third.after(1, :ladder(at("e3"), at("f3"))).layout.ladders.size == 4
}

test "only a ladder's owner can take it up, by either end, and no other ladder goes with it" {
  start = town("e3:0:1 e3=e4 e3=e2").after(1, :ladder(at("e3"), at("d3")))
  (from, to) = each((at("e3"), at("e2")), (at("e2"), at("e3")))
  expect start.after(0, :lift(from, to))
    == town("e3:0:1 e3=e4").after(1, :ladder(at("e3"), at("d3")))
  expect start.after(1, :lift(from, to)) fails :not_your_ladder
  expect start.after(0, :lift(at("e3"), at("f3"))) fails :not_your_ladder
  expect start.after(0, :lift(at("e3"), at(each("e3", "d4")))) fails :not_neighbors
}

test "a ladder can't be taken up if it's anyone's last way to the well" {
  expect town("e3:{each(0, 1)}:1 e3=e4").after(0, :lift(at("e3"), at("e4"))) fails :cuts_off(22)
}

test "whatever is built, every ladder fits and nobody has too many" (seed: u64) {
  var rng = random.new(seed), built = Town()
  for _ in 0..300 {
    plot = Plot(rng.below(plot_count))
    next = rng.choice(grid.neighbors(plot)) else panic("every plot has neighbors")
    moves: List<Move> = [
      :room(plot, none),
      :room(plot, next),
      :raise(plot, none),
      :raise(plot, next),
      :ladder(plot, next),
      :lift(plot, next),
    ]
    built = built.after(Seat(rng.below(5)), moves[rng.below(6)]) catch _ { continue }

    layout = built.layout
    for ladder in layout.ladders {
      expect (layout.level(ladder.ends.0) - layout.level(ladder.ends.1)).abs() == 1
      expect layout.ladders.count(other => other.owner == ladder.owner) <= 3
    }
  }
}
