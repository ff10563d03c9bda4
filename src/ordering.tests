import ./helpers { drawn, hornless_ox, hurried_door, new_ox, new_town }

// ## Reading and learning

test "a copy that's understood becomes the wall's sign, and only its clerk learns it" {
  var town = new_town()
  receipt = town.hand_in(1, hornless_ox)
  delivery = Delivery { clerk: :abdi, good: :ox }
  expect receipt == Receipt { sign: 7, wanted: :ox, delivery, outdated: none }
  expect town.sign(7).source() == 1
  expect town.wall_sign(:ox)?.sign == 7
  expect town.memory(:abdi).examples[0].drawing == drawn(hornless_ox)
  expect town.memory(:hanno).examples == new_town().memory(:hanno).examples
}

test "a hurried door fetches an ox, and is recorded but not learned" {
  var town = new_town()
  expect town.hand_in(2, hurried_door).delivery.good == :ox
  expect town.sign(7).good == :door and town.sign(7).source() == 2
  expect town.examples() == new_town().examples()
}

test "the same strokes fetch the same good, whatever was meant" {
  var town = new_town()
  expect town.hand_in(each(1..=6), hurried_door + " c4-d3").delivery.good == :ox
}

test "a form that's too worn for one clerk is read by another who saw it wear down" {
  var town = new_town()
  for paths in [hornless_ox, "a2-e2 b4-c5-d4"] { expect town.hand_in(1, paths).is_right() }
  expect town.hand_in(1, "b4-c5-d4", :abdi).delivery.good == :ox
  expect town.hand_in(1, "b4-c5-d4", :hanno).delivery.good is none
}

test "a copy needs a source that exists, and has to have something of it" {
  var town = new_town()
  expect town.hand_in(7, hornless_ox) fails :no_such_sign
  expect town.hand_in(2, "a1-e5") fails :not_a_copy
  expect town.hand_in(2, "") fails :stroke_count(1, 9)
}

// ## Outdated copies

test "an outdated copy leaves every memory as it was, whoever wrote it" {
  var town = town_with_ann()
  expect town.hand_in(1, hornless_ox).sign == 7
  expect town.redraw_as_ann(:ox, new_ox) == 8
  known = town.examples()
  order = Order { source: each(1, 7), drawing: drawn(hornless_ox) }
  receipt = town.deliver(each(Author.trader("ann"), :scribe(:mago)), order, each(Clerk.all))
  expect receipt.is_right() and receipt.outdated == :by_source
  expect town.sign(9).source() == order.source and town.examples() == known
}

test "a copy of the new sign that's read by an old one is recorded but not learned, whoever wrote it" {
  var town = town_with_ann()
  expect town.redraw_as_ann(:ox, new_ox) == 7
  known = town.examples()
  order = Order { source: 7, drawing: drawn(hornless_ox) }
  receipt = town.deliver(each(Author.trader("ann"), :scribe(:mago)), order, each(Clerk.all))
  expect receipt.is_right() and receipt.outdated == :by_reading
  expect town.sign(8).source() == 7 and town.examples() == known
}

test "a copy that's just as like the new sign as the old one is read by the newer, and learned" {
  var town = town_with_ann()
  expect town.redraw_as_ann(:ox, "a1-b2 e1-d2 a2-e2 b2-b4 d2-d4") == 7
  expect town.redraw_as_ann(:ox, "a1-b2 e1-d2 a2-e2 b2-b4 d2-d4") == 8
  expect town.hand_in(8, "a2-e2 b2-b4 d2-d4", :hanno).outdated is none
  expect town.wall_sign(:ox)?.sign == 9
}

test "the same strokes get the same reading, whether or not their source has been replaced" {
  var town = town_with_ann()
  _ = town.redraw_as_ann(:ox, new_ox)
  (paths, good) = each((new_ox, Good.ox), (hornless_ox, Good.ox), ("b5-b1-d1-d5 a5-e5", :door))
  expect town.hand_in(each(1, 7), paths, each(Clerk.all)).delivery.good == good
}

test "a town whose wall lost a redraw before it was saved goes on learning the line that it shows" {
  var town = town_with_lost_redraw()
  town.found()
  expect town.wall_sign(:ox)?.sign == 1
  expect town.hand_in(1, hornless_ox).outdated is none
  expect town.wall_sign(:ox)?.sign == 8
}
