import ./helpers { drawn, founders_door, hornless_ox, hurried_door, wheel }

fn State.order_as_ann(edit self, source: SignId, paths: Str, seed: Int = 0) -> Receipt {
  var rng = random.new(seed)
  @run_errand("ann", Order { source, drawing: drawn(paths) }, :hanno, edit rng)
}

test "each stroke that's left out earns a coin, but only if the right good comes" {
  (paths, coins) = each(
    (founders_door, 5),
    ("b5-b1-d1-d5 a5-e5", 6),
    ("b5-b1-d1-d5", 7),
    (hurried_door, 0),
    ("c3-d3", 0),
  )
  var town = town_with_ann()
  expect town.order_as_ann(2, paths).delivery.clerk == :hanno
  expect town.trader("ann").coins == coins
}

test "a trader can't order what their customer didn't ask for" {
  var town = town_with_ann()
  expect town.order_as_ann(1, hornless_ox) fails :wrong_good(:ox)
}

test "the next customer wants something else that has a sign" (seed: Int) {
  var town = town_with_ann()
  _ = town.order_as_ann(2, hurried_door, seed)
  expect town.trader("ann").errand.good is :ox | :fish | :jar | :tent | :water
}

test "customers come to ask for a good that a player has drawn, and at every counter" {
  var town = town_with_ann(), rng = random.new(0)
  _ = town.picture_as_ann(:wheel, wheel)
  errands = List.filled_by(200, _ => town.new_errand(:door, edit rng))
  expect Set.of(errands.map(errand => errand.good.name))
    == Set.of(["ox", "fish", "jar", "tent", "water", "wheel"])
  expect Clerk.all.all(clerk => errands.any(errand => errand.clerk == clerk))
}
