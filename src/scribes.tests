import ./drawings { max_strokes }
import ./helpers { drawn, new_town, town_after_scribes }
import ./clerks { Clerk }

expect piece_count(drawn("a1-e1 a3-e3")) == 2
expect piece_count(drawn("a1-a3 e1-e3 a3-e3")) == 1

test "a scribe only moves a sign's stroke count toward three" (
  first: Stroke,
  rest: List<Stroke>,
  scribe: Scribe,
  seed: Int,
) {
  original = Drawing.of(rest.first_items(max_strokes - 1) + [first])
  var rng = random.new(seed)
  for _ in 0..20 {
    count = scribe.copy_of(original, edit rng).stroke_count()
    expect min(original.stroke_count(), 3) <= count <= max(original.stroke_count(), 3)
  }
}

test "left to the scribes, every picture wears down, and most orders still arrive" {
  var town = new_town(), rng = random.new(each(1, 2, 3)), mistakes = 0
  for round in 0..600 {
    scribe = Scribe.all[round % Scribe.all.size]
    order = town.scribe_order(scribe, edit rng)
    receipt = town.deliver(:scribe(scribe), order, Clerk.at_random(edit rng))
    if not receipt.is_right() { mistakes += 1 }
  }

  expect town.wall_signs().all(wall_sign => 3 <= wall_sign.drawing.stroke_count() <= 4)
  expect 1 <= mistakes <= 90
}

test "a scribe adds a tail to a lone stroke" (stroke: Stroke, scribe: Scribe, seed: Int) {
  var rng = random.new(seed)
  original = Drawing.of([stroke])
  expect scribe.copy_of(original, edit rng).stroke_count() == 2
}

test "a scribe's source is the wall's sign, and their copy changes at most one of its strokes" {
  town = town_after_scribes(each(1, 2, 3))
  scribe = each(Scribe.all)
  var rng = random.new(0)
  for _ in 0..50 {
    order = town.scribe_order(scribe, edit rng)
    source = town.sign(order.source)
    expect town.wall_sign(source.good)?.sign == order.source
    ink = order.drawing.strokes()
    expect source.drawing.strokes().count(stroke => Drawing.of(ink + [stroke]) != order.drawing)
      <= 1
  }
}

test "a scribe adds a third stroke to a corner" {
  var rng = random.new(each(0..20))
  expect Scribe.mago.copy_of(drawn("a1-e1-e5"), edit rng).stroke_count() == 3
}

test "a scribe keeps all of any sign that's too short, and adds one stroke" (
  first: Stroke,
  second: Stroke,
  scribe: Scribe,
  seed: Int,
) {
  var rng = random.new(seed)
  original = Drawing.of([first, second])
  for _ in 0..20 {
    copied = scribe.copy_of(original, edit rng)
    expect copied.stroke_count() == original.stroke_count() + 1
    expect Drawing.of(copied.strokes() + [first, second]) == copied
  }
}
