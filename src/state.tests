import ./helpers {
  drawn, first_picture_of, founders_door, hornless_ox, hurried_door, new_door, new_ox, new_town,
  wheel,
}

fn trader_with_seal(byte: u8) -> Trader {
  Trader { seal: [byte; 32], errand: Errand { good: :door, clerk: :hanno } }
}

// A new town in which Ann has no coins, and has to get a door from Hanno.
fn town_with_ann() -> State {
  var town = new_town()
  town.traders.put("ann", trader_with_seal(1))
  town
}

// Adds a trader with any errand and purse, as no command could. Their seal is their name.
pub fn seat_trader(edit town: State, name: Name, errand: Errand, coins: Size) {
  town.traders.put(name, Trader { seal: seals.hash(name), errand, coins })
}

// Makes a clerk forget a sign, even their last of its good, as they may have in a saved town.
pub fn force_out(edit town: State, id: SignId) {
  (clerk, example) = town.find_example(id) else panic("it's remembered")
  var memory = town.memory(clerk)
  memory.forget(example)
  town.memories.put(clerk.name, memory)
}

// Returns whether the rules allow an edit to a new town in which Ann trades.
fn is_allowed(make_edit: fn(edit State) fails Refusal) -> Bool {
  before = town_with_ann()
  var after = copy before, tx = saved_state.fake_tx("", Moment.epoch())
  make_edit(edit after)
  saved_state.run_rules(before, after, edit tx)
  tx.broken_rule is none
}

test "a town is founded once, and every clerk can read the founders' pictures" {
  var town = new_town()
  town.found()
  expect town.signs.size() == 6
  for sign in town.signs.all().values() {
    expect 5 <= sign.drawing.stroke_count() <= 9
    expect town.memory(each(Clerk.all)).reading(sign.drawing) == sign.good
  }
}

test "a name can't pass to another seal" {
  expect is_allowed(town => town.traders.put("bo", trader_with_seal(2)))
  expect not is_allowed(town => town.traders.put("ann", trader_with_seal(2)))
  expect not is_allowed(town => town.traders.remove("ann"))
}

test "a sign can't be changed or removed" {
  expect is_allowed(town => { _ = town.add_picture(:founders, :hook, drawn("a1-a5")) })
  expect not is_allowed(town => town.signs.remove(1))
  expect not is_allowed(town => {
    _ = town.signs.update(1, sign => { sign.good = :door })
  })
}

fn State.hand_in(edit self, source: SignId, paths: Str, clerk: Clerk = :abdi) -> Receipt {
  @deliver(:trader("ann"), Order { source, drawing: drawn(paths) }, clerk)
}

test "a copy that's understood becomes the sign in use, and only its clerk learns it" {
  var town = new_town()
  receipt = town.hand_in(1, hornless_ox)
  delivery = Delivery { clerk: :abdi, good: :ox }
  expect receipt == Receipt { sign: 7, wanted: :ox, delivery, outdated: none }
  expect town.sign(7).source() == 1
  expect town.current_sign(:ox)?.sign == 7
  expect town.memory(:abdi).examples[0].drawing == drawn(hornless_ox)
  expect town.memory(:hanno).examples == new_town().memory(:hanno).examples
}

test "a hurried door fetches an ox, and is recorded but not learned" {
  var town = new_town()
  expect town.hand_in(2, hurried_door).delivery.good == :ox
  expect town.sign(7).good == :door and town.sign(7).source() == 2
  expect town.examples() == new_town().examples()
}

test "the same strokes fetch the same good, whatever was meant" {
  var town = new_town()
  expect town.hand_in(each(1..=6), hurried_door + " c4-d3").delivery.good == :ox
}

test "a form that's too worn for one clerk is read by another who saw it wear down" {
  var town = new_town()
  for paths in [hornless_ox, "a2-e2 b4-c5-d4"] { expect town.hand_in(1, paths).is_right() }
  expect town.hand_in(1, "b4-c5-d4", :abdi).delivery.good == :ox
  expect town.hand_in(1, "b4-c5-d4", :hanno).delivery.good is none
}

test "a copy needs a source that exists, and has to have something of it" {
  var town = new_town()
  expect town.hand_in(7, hornless_ox) fails :no_such_sign
  expect town.hand_in(2, "a1-e5") fails :not_a_copy
  expect town.hand_in(2, "") fails :stroke_count(1, 9)
}

fn State.forge_ox(edit self, id: SignId, source: SignId) {
  ancestry = Ancestry { source, picture: 1, copies: 1, form: id }
  origin = signs.Origin.copied(ancestry, Delivery { clerk: :abdi, good: none })
  @signs.put(id, Sign { good: :ox, drawing: drawn(hornless_ox), author: :founders, origin })
}

test "a source can't be missing, later, the copy itself or a sign for another good" {
  expect is_allowed(town => town.forge_ox(7, source: 1))
  expect not is_allowed(town => town.forge_ox(7, source: each(2, 7, 8)))
  expect not is_allowed(town => town.forge_ox(9, source: 8))
  expect not is_allowed(town => {
    town.forge_ox(8, source: 1)
    town.forge_ox(7, source: 8)
  })
}

fn State.order_as_ann(edit self, source: SignId, paths: Str, seed: Int = 0) -> Receipt {
  var rng = random.new(seed)
  @run_errand("ann", Order { source, drawing: drawn(paths) }, :hanno, edit rng)
}

test "each stroke that's left out earns a coin, but only if the right good comes" {
  (paths, coins) = each(
    (founders_door, 5),
    ("b5-b1-d1-d5 a5-e5", 6),
    ("b5-b1-d1-d5", 7),
    (hurried_door, 0),
    ("c3-d3", 0),
  )
  var town = town_with_ann()
  expect town.order_as_ann(2, paths).delivery.clerk == :hanno
  expect town.trader("ann").coins == coins
}

test "the next customer wants something else that has a sign" (seed: Int) {
  var town = town_with_ann()
  _ = town.order_as_ann(2, hurried_door, seed)
  expect town.trader("ann").errand.good is :ox | :fish | :jar | :tent | :water
}

test "a trader can't order what their customer didn't ask for" {
  var town = town_with_ann()
  expect town.order_as_ann(1, hornless_ox) fails :wrong_good(:ox)
}

fn State.picture_as_ann(edit self, good: Good, paths: Str, is_redraw: Bool = false) -> SignId {
  @show_picture("ann", Picture { good, drawing: drawn(paths), is_redraw }, @signs.size())
}

test "a good's first picture is free, and every clerk can read it at once" {
  var town = town_with_ann()
  expect town.picture_as_ann(:wheel, wheel) == 7
  expect town.sign(7).source() is none
  expect town.hand_in(7, wheel, each(Clerk.all)).delivery.good == :wheel
}

test "customers come to ask for a good that a player has drawn, and at every counter" {
  var town = town_with_ann(), rng = random.new(0)
  _ = town.picture_as_ann(:wheel, wheel)
  errands = List.filled_by(200, _ => town.new_errand(:door, edit rng))
  expect Set.of(errands.map(errand => errand.good.name))
    == Set.of(["ox", "fish", "jar", "tent", "water", "wheel"])
  expect Clerk.all.all(clerk => errands.any(errand => errand.clerk == clerk))
}

test "a sign is replaced only by someone who means to, and pays" {
  var town = town_with_ann()
  _ = town.traders.update("ann", ann => { ann.coins = 39 })
  expect town.picture_as_ann(:ox, wheel) fails :already_drawn(:ox)
  expect town.picture_as_ann(:wheel, wheel, is_redraw: true) fails :not_drawn(:wheel)
  expect town.picture_as_ann(:ox, wheel, is_redraw: true) == 7
  expect town.current_sign(:ox)?.sign == 7 and town.trader("ann").coins == 19
  expect town.picture_as_ann(:ox, wheel, is_redraw: true) fails :too_few_coins(20)
}

test "a picture has to be careful, and can't take over another good's sign" {
  var town = town_with_ann()
  expect town.picture_as_ann(:wheel, "a3-c1-e3-c5-a3") fails :stroke_count(5, 9)
  expect town.picture_as_ann(:wheel, hornless_ox) fails :too_alike(:ox)
}

const just_apart = "b5-b1-d1-d5 a5-e5 a1-d4 a3-c5 e1-e4"  // from the founders' door

test "a picture is refused at 80% like another good's sign, and accepted at 79%" {
  var town = town_with_ann()
  too_close = "b5-b1-d1-d5 a5-e5 a1-c3 e1-c3 a3-c5"
  door = town.sign(2).drawing
  expect [too_close, just_apart].map(paths => drawings.likeness(drawn(paths), door)) == [80, 79]
  expect town.picture_as_ann(:wheel, too_close) fails :too_alike(:door)
  expect town.picture_as_ann(:wheel, just_apart) == 7
}

test "a picture can't take over a form that only one clerk remembers" {
  var town = town_with_ann()
  expect town.hand_in(2, just_apart, each(Clerk.all)).is_right()
  expect town.picture_as_ann(:wheel, just_apart) fails :too_alike(:door)
}

test "Abdi, Batnoam and Hanno remember the last 2, 4 and 6 examples of each good" {
  (clerk, kept) =
    each((Clerk.abdi, "13 12"), (Clerk.batnoam, "13 12 11 10"), (Clerk.hanno, "13 12 11 10 9 8"))
  var town = new_town()
  for _ in 7..=13 { expect town.hand_in(1, hornless_ox, clerk).is_right() }
  expect town.memory(clerk).examples.map(example => "{example.sign}").join(" ")
    == "{kept} 6 5 4 3 2"
}

// Ann is given just enough coins for this.
fn State.redraw_as_ann(edit self, good: Good, paths: Str) -> SignId {
  _ = @traders.update("ann", ann => { ann.coins = 20 })
  @picture_as_ann(good, paths, is_redraw: true)
}

test "an outdated copy leaves every memory as it was, whoever wrote it" {
  var town = town_with_ann()
  expect town.hand_in(1, hornless_ox).sign == 7
  expect town.redraw_as_ann(:ox, new_ox) == 8
  known = town.examples()
  order = Order { source: each(1, 7), drawing: drawn(hornless_ox) }
  receipt = town.deliver(each(Author.trader("ann"), :scribe(:mago)), order, each(Clerk.all))
  expect receipt.is_right() and receipt.outdated == :by_source
  expect town.sign(9).source() == order.source and town.examples() == known
}

test "a copy of the new sign that's read by an old one is recorded but not learned, whoever wrote it" {
  var town = town_with_ann()
  expect town.redraw_as_ann(:ox, new_ox) == 7
  known = town.examples()
  order = Order { source: 7, drawing: drawn(hornless_ox) }
  receipt = town.deliver(each(Author.trader("ann"), :scribe(:mago)), order, each(Clerk.all))
  expect receipt.is_right() and receipt.outdated == :by_reading
  expect town.sign(8).source() == 7 and town.examples() == known
}

test "a copy that's just as like the new sign as the old one is read by the newer, and learned" {
  var town = town_with_ann()
  expect town.redraw_as_ann(:ox, "a1-b2 e1-d2 a2-e2 b2-b4 d2-d4") == 7
  expect town.redraw_as_ann(:ox, "a1-b2 e1-d2 a2-e2 b2-b4 d2-d4") == 8
  expect town.hand_in(8, "a2-e2 b2-b4 d2-d4", :hanno).outdated is none
  expect town.current_sign(:ox)?.sign == 9
}

test "the same strokes get the same reading, whether or not their source has been replaced" {
  var town = town_with_ann()
  _ = town.redraw_as_ann(:ox, new_ox)
  (paths, good) = each((new_ox, Good.ox), (hornless_ox, Good.ox), ("b5-b1-d1-d5 a5-e5", :door))
  expect town.hand_in(each(1, 7), paths, each(Clerk.all)).delivery.good == good
}

// As a town may have been saved: the ox was redrawn as #7, and no clerk remembers that.
fn town_with_lost_redraw() -> State {
  var town = town_with_ann()
  town.signs.insert(7, Sign {
    good: :ox,
    drawing: drawn(new_ox),
    author: :trader("ann"),
    origin: :picture,
  })

  town
}

test "a town whose wall lost a redraw before it was saved goes on learning the line that it shows" {
  var town = town_with_lost_redraw()
  town.found()
  expect town.current_sign(:ox)?.sign == 1
  expect town.hand_in(1, hornless_ox).outdated is none
  expect town.current_sign(:ox)?.sign == 8
}

test "a redraw isn't refused for a copy that went up while it was being written" {
  var town = town_with_lost_redraw()
  _ = town.traders.update("ann", ann => { ann.coins = 20 })
  _ = town.hand_in(each(1, 7), hornless_ox)
  expect town.current_sign(:ox)?.sign == 8
  expect town.show_picture(
    "ann",
    Picture { good: :ox, drawing: drawn(wheel), is_redraw: true },
    signs_seen: 7,
  ) == 9
}

test "a redraw that was overtaken is refused for that, even if it has also become too like a sign" {
  var town = town_with_ann()
  _ = town.redraw_as_ann(:ox, new_ox)
  _ = town.picture_as_ann(:wheel, wheel)
  _ = town.traders.update("ann", ann => { ann.coins = 20 })
  late = Picture { good: :ox, drawing: drawn(wheel), is_redraw: true }
  expect town.show_picture("ann", late, signs_seen: 6) fails :just_redrawn(:ox)
  expect town.show_picture("ann", late, signs_seen: 7) fails :too_alike(:wheel)
}

// A scribe's copy of any sign for an ox or a door, however old.
fn State.any_order(self, edit rng: Rng) -> Order {
  loop {
    source: SignId = rng.below(@signs.size()) + 1
    original = @sign(source)
    if original.good is not :ox | :door { continue }
    drawing = Scribe.mago.copy_of(original.drawing, edit rng)
    if drawings.likeness(drawing, original.drawing) > 0 { return Order { source, drawing } }
  }
}

// Now and then Ann redraws the ox or the door, unless that's refused. Returns her new picture.
fn State.maybe_redraw(edit self, edit rng: Rng) -> SignId? {
  if rng.below(30) > 0 { return none }
  good = rng.choice([Good.ox, :door]) else panic("there are two")
  paths = rng.choice([new_ox, new_door, wheel]) else panic("there are three")
  some(@redraw_as_ann(good, paths)) catch :too_alike(_) { none }
}

test "whatever is copied, the wall's sign descends from its good's latest picture" (seed: Int) {
  var town = town_with_ann(), rng = random.new(seed)
  var latest = Map.of(town.current_signs(), first => (first.good.name, first.sign))
  for _ in 0..200 {
    if town.maybe_redraw(edit rng) is some(id) { latest[town.sign(id).good.name] = id }
    author = rng.choice([Author.trader("ann"), :scribe(:mago)]) else panic("there are two")
    _ = town.deliver(author, town.any_order(edit rng), Clerk.at_random(edit rng))
    for shown in town.current_signs() {
      expect latest.get(shown.good.name) == first_picture_of(town, shown.sign)
    }
  }
}
