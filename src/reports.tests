import ./sketch { at, sketch }

test "busy roofs are named, and so are the houses that can't reach the fields" {
  layout = sketch("e3:0:1 d4:0:1 f4:0:1 e5:0:1 e2:1:2 e1:1:2 d2:1:2 e3=e4 d4=e4 f4=e4 e5=e4 e2=e3")
  expect talk_of_the_town(layout) == "Busy roofs: e3. No way to the fields: e1 d2 e2 e3 d4 f4 e5."
  expect routes_from(layout, ["ann", "bob"], at("e1")) == """
    To the well: e1 e2 e3 e4, effort 7 for 5 points, paying 1 favor to ann.
    To the fields: no way.
    """
}

test "a route's favors are added up for each rival" {
  layout = sketch("e3:0:1 e2:2:1 e1:0:1 d1:1:1 e3=e4")
  expect routes_from(layout, ["ann", "bob", "cy"], at("d1")).lines()[0]
    == "To the well: d1 e1 e2 e3 e4, effort 7 for 3 points, paying 2 favors to ann and 1 favor to cy."
}
