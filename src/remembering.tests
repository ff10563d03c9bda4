import ./helpers { first_picture_of, hornless_ox, new_door, new_ox, new_town, wheel }

test "Abdi, Batnoam and Hanno remember the last 2, 4 and 6 examples of each good" {
  (clerk, kept) =
    each((Clerk.abdi, "13 12"), (Clerk.batnoam, "13 12 11 10"), (Clerk.hanno, "13 12 11 10 9 8"))
  var town = new_town()
  for _ in 7..=13 { expect town.hand_in(1, hornless_ox, clerk).is_right() }
  expect town.memory(clerk).examples.map(example => "{example.sign}").join(" ")
    == "{kept} 6 5 4 3 2"
}

// A scribe's copy of any sign for an ox or a door, however old.
fn State.any_order(self, edit rng: Rng) -> Order {
  loop {
    source: SignId = rng.below(@signs.size()) + 1
    original = @sign(source)
    if original.good is not :ox | :door { continue }
    drawing = Scribe.mago.copy_of(original.drawing, edit rng)
    if drawings.likeness(drawing, original.drawing) > 0 { return Order { source, drawing } }
  }
}

// Now and then Ann redraws the ox or the door, unless that's refused. Returns her new picture.
fn State.maybe_redraw(edit self, edit rng: Rng) -> SignId? {
  if rng.below(30) > 0 { return none }
  good = rng.choice([Good.ox, :door]) else panic("there are two")
  paths = rng.choice([new_ox, new_door, wheel]) else panic("there are three")
  some(@redraw_as_ann(good, paths)) catch :too_alike(_) { none }
}

test "whatever is copied, the wall's sign descends from its good's latest picture" (seed: Int) {
  var town = town_with_ann(), rng = random.new(seed)
  var latest = Map.of(town.wall_signs(), first => (first.good.name, first.sign))
  for _ in 0..200 {
    if town.maybe_redraw(edit rng) is some(id) { latest[town.sign(id).good.name] = id }
    author = rng.choice([Author.trader("ann"), :scribe(:mago)]) else panic("there are two")
    _ = town.deliver(author, town.any_order(edit rng), Clerk.at_random(edit rng))
    for wall_sign in town.wall_signs() {
      expect latest.get(wall_sign.good.name) == first_picture_of(town, wall_sign.sign)
    }
  }
}
