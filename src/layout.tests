import ./sketch { at, names, sketch }

test "a change of level takes a ladder, which reaches one floor" {
  expect names(sketch("c3:0:1 d3:1:1").steps_from(at("c3"))) == "d3"
  expect names(sketch("c3:0:1 d3:1:1 c3=c4").steps_from(at("c3"))) == "d3 c4"
  expect names(sketch("c3:0:1 c3=c4").steps_from(at("c4"))) == "c3 b4 d4 c5"
  expect names(sketch("c3:0:2 d3:1:1 c3=c4 d3=c3").steps_from(at("c3"))) == "d3"
}

test "a step costs its footing, its ladder and its favor" {
  town = sketch("c3:0:1 d3:1:1 c3=c4")
  expect town.step_cost(0, at("d3"), at("c3")) == 1
  expect town.step_cost(1, at("d3"), at("c3")) == 2
  expect town.step_cost(0, at("c4"), at("c5")) == 3
  expect town.step_cost(0, at("c3"), at("c4")) == 4
  expect town.step_cost(1, at("c4"), at("c3")) == 3
}
