import ./helpers { drawn, hornless_ox, new_ox, new_town, wheel }

// ## First pictures

test "a town is founded once, and every clerk can read the founders' pictures" {
  var town = new_town()
  town.found()
  expect town.signs.size() == 6
  for sign in town.signs.all().values() {
    expect 5 <= sign.drawing.stroke_count() <= 9
    expect town.memory(each(Clerk.all)).reading(sign.drawing) == sign.good
  }
}

test "a good's first picture is free, and every clerk can read it at once" {
  var town = town_with_ann()
  expect town.picture_as_ann(:wheel, wheel) == 7
  expect town.sign(7).source() is none
  expect town.hand_in(7, wheel, each(Clerk.all)).delivery.good == :wheel
}

test "a picture has to be careful, and can't take over another good's sign" {
  var town = town_with_ann()
  expect town.picture_as_ann(:wheel, "a3-c1-e3-c5-a3") fails :stroke_count(5, 9)
  expect town.picture_as_ann(:wheel, hornless_ox) fails :too_alike(:ox)
}

const just_apart = "b5-b1-d1-d5 a5-e5 a1-d4 a3-c5 e1-e4"  // from the founders' door

test "a picture is refused at 80% like another good's sign, and accepted at 79%" {
  var town = town_with_ann()
  too_close = "b5-b1-d1-d5 a5-e5 a1-c3 e1-c3 a3-c5"
  door = town.sign(2).drawing
  expect [too_close, just_apart].map(paths => drawings.likeness(drawn(paths), door)) == [80, 79]
  expect town.picture_as_ann(:wheel, too_close) fails :too_alike(:door)
  expect town.picture_as_ann(:wheel, just_apart) == 7
}

test "a picture can't take over a form that only one clerk remembers" {
  var town = town_with_ann()
  expect town.hand_in(2, just_apart, each(Clerk.all)).is_right()
  expect town.picture_as_ann(:wheel, just_apart) fails :too_alike(:door)
}

// ## Redraws

test "a sign is replaced only by someone who means to, and pays" {
  var town = town_with_ann()
  _ = town.traders.update("ann", ann => { ann.coins = 39 })
  expect town.picture_as_ann(:ox, wheel) fails :already_drawn(:ox)
  expect town.picture_as_ann(:wheel, wheel, is_redraw: true) fails :not_drawn(:wheel)
  expect town.picture_as_ann(:ox, wheel, is_redraw: true) == 7
  expect town.wall_sign(:ox)?.sign == 7 and town.trader("ann").coins == 19
  expect town.picture_as_ann(:ox, wheel, is_redraw: true) fails :too_few_coins(20)
}

test "a redraw isn't refused for a copy that went up while it was being written" {
  var town = town_with_lost_redraw()
  _ = town.traders.update("ann", ann => { ann.coins = 20 })
  _ = town.hand_in(each(1, 7), hornless_ox)
  expect town.wall_sign(:ox)?.sign == 8
  expect town.put_up_picture(
    "ann",
    Picture { good: :ox, drawing: drawn(wheel), is_redraw: true },
    signs_seen: 7,
  ) == 9
}

test "a redraw that was overtaken is refused for that, even if it has also become too like a sign" {
  var town = town_with_ann()
  _ = town.redraw_as_ann(:ox, new_ox)
  _ = town.picture_as_ann(:wheel, wheel)
  _ = town.traders.update("ann", ann => { ann.coins = 20 })
  late = Picture { good: :ox, drawing: drawn(wheel), is_redraw: true }
  expect town.put_up_picture("ann", late, signs_seen: 6) fails :just_redrawn(:ox)
  expect town.put_up_picture("ann", late, signs_seen: 7) fails :too_alike(:wheel)
}
