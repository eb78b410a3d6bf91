import random
import ./layout { Floors, House, Ladder }
import ./sketch { at, names, sketch }

fn route(town: Str, walker: Seat, errand: Errand, from: Str) -> Text {
  names(Chart(sketch(town), walker, errand).route(at(from)) else return "no way")
}

test "a household climbs down to the well, if there's a ladder" {
  expect route("e3:0:1 e3=e4", 0, :well, "e3") == "e4"
  expect route("e3:0:1", 0, :well, "e3") == "no way"
  expect route("e3:0:2 e3=e4", 0, :well, "e3") == "no way"
}

test "a household prefers its own roofs to a rival's, and a rival's to the mud" {
  town = "d3:0:1 e3:1:1 d4:0:1 e3=e4 d4=e4"
  expect route(town, 0, :well, "d3") == "d4 e4"
  expect route(town, 1, :well, "d3") == "e3 e4"
  expect route("c4:0:1 d4:1:1 e3:1:1 c3:1:1 b4:1:1 b4=a4 c4=c5", 0, :fields, "c4") == "b4 a4"
}

test "a tie goes north, then west, then east, then south" {
  expect route("", 0, :well, "d5") == "d4 e4"
  expect route("", 0, :well, "f3") == "e3 e4"
  expect route("", 0, :fields, "e2") == "d2 c2 b2 a2"
  expect route("", 0, :well, "d3") == "e3 e4"
}

// The model lists every plot's best (cost, route) by trying longer and longer routes. It's written
// from README.md's rules, and works in columns and rows.
fn model_routes(town: Layout, walker: Seat, errand: Errand) -> List<(Int, List<Int>)?> {
  var best = List<(Int, List<Int>)?>()
  for plot in 0..63 {
    is_end = if errand is :well { plot == 31 } else { plot % 9 is 0 | 8 }
    best.push(if is_end { (0, List<Int>()) } else { none })
  }

  loop {
    before = copy best
    for from in 0..63 {
      for (right, down) in [(0, 1), (1, 0), (-1, 0), (0, -1)] {
        (column, row) = (from % 9 + right, from / 9 + down)
        if not (0 <= column < 9 and 0 <= row < 7) { continue }
        to = row * 9 + column
        (rest_cost, rest) = before[to] else continue
        found = (rest_cost + (model_cost(town, walker, from, to) else continue), [to] + rest)
        if best[from] is some(known) and known <= found { continue }
        best[from] = found
      }
    }

    if best == before { return best }
  }
}

fn model_cost(town: Layout, walker: Seat, from: Int, to: Int) -> Int? {
  climb = ((town.houses[from]?.floors else 0) - (town.houses[to]?.floors else 0)).abs()
  has_ladder = town.ladders.any(ladder => ladder.ends == (from, to) or ladder.ends == (to, from))
  if climb > 1 or (climb == 1 and not has_ladder) { return none }
  house = town.houses[to] else return 3 + climb
  (if house.owner == walker { 1 } else { 2 }) + climb
}

test "routes match the model in crowded towns" (seed: u64, walker: Seat, errand: Errand) {
  var rng = random.new(seed), town = Layout {}
  for plot in 0..plot_count {
    floors = [0, 0, 1, 1, 1, 1, 2, 3][rng.below(8)]
    if floors > 0 and plot != grid.well and not grid.is_field(plot) {
      town.houses[plot] = House { owner: Seat(rng.below(5)), floors: Floors(floors) }
    }

    for other in grid.neighbors(plot) {
      if rng.below(5) == 0 { town.ladders.push(Ladder { owner: 0, ends: (plot, other) }) }
    }
  }

  chart = Chart(town, walker, errand)
  for from, expected in model_routes(town, walker, errand) {
    expect chart.route(from).map(route => route.map(plot => Int(plot))) == expected?.1
  }
}

test "a long route can wind through the whole grid" {
  // Walls of three floors stand in rows 2, 4 and 6, with a gap at alternate ends.
  var town = Layout {}
  for plot in 0..plot_count {
    (column, row) = (plot % 9 + 1, plot / 9 + 1)
    if column is 1 | 9 { continue }
    is_gap = column == if row == 4 { 2 } else { 8 }
    town.houses[plot] = House { owner: 1, floors: if row % 2 == 0 and not is_gap { 3 } else { 1 } }
  }

  town.ladders.push(Ladder { owner: 0, ends: (at("b7"), at("a7")) })
  expect Chart(town, 0, :fields).route(at("b1"))?.size == 4 * 7 + 3
}
