import random
import ./helpers { drawn, founders_door, hurried_door, new_town }
import ./state { Order }

test "the news has the latest signs, with what changed and what went wrong" {
  var town = new_town()
  for paths in [founders_door, "b5-b1-d1-d5 c3-d3 a5-d5", hurried_door, "c3-d3"] {
    _ = town.deliver(:scribe(:mago), Order { source: 2, drawing: drawn(paths) }, :abdi)
  }

  expect show(town).lines()[6..] == [
    "  #6 Founders drew water.",
    "  #7 Mago ordered a door.",
    "  #8 Mago ordered a door, in a new shape.",
    "  #9 Mago ordered a door, cut to 4 strokes. Abdi brought an ox.",
    "  #10 Mago ordered a door, cut to 1 stroke. Abdi couldn't read it.",
  ]
}

test "the richest trader is listed first" {
  var town = new_town(), rng = random.new(0)
  town.join("ann", [1; 32], edit rng)
  town.join("bo", [2; 32], edit rng)
  wall_sign = town.wall_sign(town.trader("ann").errand.good) else panic("it has a sign")
  order = Order { source: wall_sign.sign, drawing: wall_sign.drawing }
  _ = town.run_errand("ann", order, town.trader("ann").errand.clerk, edit rng)
  expect show(town).ends_with("Most coins: ann {10 - wall_sign.drawing.stroke_count()}, bo 0")
}
