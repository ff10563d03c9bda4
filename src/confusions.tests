import random
import ./helpers { drawn, new_town, order_recklessly, town_after_scribes }
import ./state { Order }
import ./wall

// Asks each clerk to read both signs, and counts those who take either for the other.
fn State.clerks_fooled_by(self, first: Example, second: Example) -> Int {
  Clerk.all.count(clerk => {
    @memory(clerk).reading(first.drawing) == second.good
      or @memory(clerk).reading(second.drawing) == first.good
  })
}

test "in a new town, every pair is ranked by likeness, and none is misread" {
  pairs = ranked(new_town())
  expect pairs.size == 15 and pairs.map(pair => -pair.likeness).is_sorted()
  expect pairs.all(pair => pair.likeness == likeness(pair.first.drawing, pair.second.drawing))
  expect pairs.all(pair => pair.misreadings.is_empty())
}

test "a door that has worn toward the ox goes to the top, with the clerks who misread it" {
  var town = new_town()
  for paths in ["b5-b1-d1-d5", "b4-b1-d1-d4", "b4-b2-d2-d4 b1-d1", "b4-b2-d2-d4"] {
    order = Order { source: 2, drawing: drawn(paths) }
    expect town.deliver(:trader("ann"), order, :abdi).is_right()
  }

  top = ranked(town)[0]
  expect (top.first.sign, top.second.sign) == (1, 10)
  expect top.misreadings == [
    Misreading { clerk: :batnoam, meant: :door, brought: :ox },
    Misreading { clerk: :hanno, meant: :door, brought: :ox },
  ]
  expect wall.show(town, :wall).contains("\nHanno would bring an ox instead of a door.")
}

test "after the scribes' copying, the pairs that are misread come first, and then the most alike" {
  town = town_after_scribes(each(0..20))
  pairs = ranked(town)
  expect pairs.size == 15
  expect pairs
    .map(pair => (-town.clerks_fooled_by(pair.first, pair.second), -pair.likeness))
    .is_sorted()
  for pair in pairs {
    var mistakes = 0
    for (sign, other) in [(pair.first, pair.second.good), (pair.second, pair.first.good)] {
      mistakes += Clerk.all.count(clerk => town.memory(clerk).reading(sign.drawing) == other)
    }

    expect pair.misreadings.size == mistakes
    expect pair.likeness == likeness(pair.first.drawing, pair.second.drawing)
  }
}

test "a pair that two clerks misread comes before one that a single clerk misreads both ways" {
  var town = new_town()
  orders: List<(Int, Text, Clerk)> = [
    (2, "a5-e5 b5-b1-d1 c3-d3", :abdi),
    (2, "b5-b1", :abdi),
    (1, "a1-b2-b4 b1-d1 c3-d3 e3-c5", :abdi),
    (2, "b5-b1 d4-d2", :abdi),
    (2, "b5-b1-d1 c1-e3 c3-d3", :hanno),
    (1, "a1-b2-b4-c5 d4-d2-e1", :hanno),
    (5, "a3-a5-e5 c3-c5 d1-d2-e1", :abdi),
  ]
  for (source, paths, clerk) in orders {
    expect town.deliver(:trader("ann"), Order { source, drawing: drawn(paths) }, clerk).is_right()
  }

  pairs = ranked(town)
  expect pairs[0].misreadings == [
    Misreading { clerk: :batnoam, meant: :tent, brought: :door },
    Misreading { clerk: :hanno, meant: :tent, brought: :door },
  ]
  expect pairs[1].misreadings == [
    Misreading { clerk: :abdi, meant: :ox, brought: :door },
    Misreading { clerk: :abdi, meant: :door, brought: :ox },
  ]
}

test "however recklessly traders write, the pairs that fool the most clerks come first" {
  set_time_limit(120s)
  var town = new_town(), rng = random.new(each(0..20))
  for _ in 0..150 {
    order_recklessly(edit town, edit rng)
    expect ranked(town)
      .map(pair => (-town.clerks_fooled_by(pair.first, pair.second), -pair.likeness))
      .is_sorted()
  }
}

// The numbers and figures that belong under the wall's three pairs, in the order that they're read.
fn State.plain_captions(self) -> List<Text> {
  var pairs = List<(Example, Example)>()
  for first in @wall_signs() {
    for second in @wall_signs() {
      if Int(first.good) < Int(second.good) { pairs.push((first, second)) }
    }
  }

  pairs.sort_by(
    ((a, b)) => (
      -@clerks_fooled_by(a, b),
      -likeness(a.drawing, b.drawing),
      Int(a.good),
      Int(b.good),
    )
  )
  pairs[..3].flat_map(((a, b)) => ["#{a.sign}", "#{b.sign}"])
    + pairs[..3].map(((a, b)) => "{likeness(@sign(a.sign).drawing, @sign(b.sign).drawing)}%")
}

test "however recklessly traders write, the wall measures and ranks the signs that it draws" (
  seed: Int,
) {
  set_time_limit(120s)
  var town = new_town(), rng = random.new(seed)
  for _ in 0..40 {
    order_recklessly(edit town, edit rng)
    pairs = wall.show(town, :wall).cut_text("MOST EASILY CONFUSED").1 else panic("it has pairs")
    expect pairs.words().filter(word => word.starts_with("#") or word.ends_with("%")).join(" ")
      == town.plain_captions().join(" ")
  }
}
