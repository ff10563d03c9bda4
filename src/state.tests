import ./helpers { drawn, founders_door, hornless_ox, hurried_door, new_ox, new_town, wheel }

fn trader_with_seal(byte: u8) -> Trader {
  Trader { seal: [byte; 32], errand: Errand { good: :door, clerk: :hanno } }
}

// A new town in which Ann has no coins, and has to get a door from Hanno.
fn town_with_ann() -> State {
  var town = new_town()
  town.traders.put("ann", trader_with_seal(1))
  town
}

// Adds a trader with any errand and purse, as no command could. Their seal is their name.
pub fn seat_trader(edit town: State, name: Name, errand: Errand, coins: Size) {
  town.traders.put(name, Trader { seal: seals.hash(name), errand, coins })
}

// Makes a clerk forget a sign, even their last of its good, as they may have in a saved town.
pub fn force_out(edit town: State, id: SignId) {
  (clerk, example) = town.find_example(id) else panic("it's remembered")
  var memory = town.memory(clerk)
  memory.forget(example)
  town.memories.put(clerk.name, memory)
}

// Returns whether the rules allow an edit to a new town in which Ann trades.
fn is_allowed(make_edit: fn(edit State) fails Refusal) -> Bool {
  before = town_with_ann()
  var after = copy before, tx = saved_state.fake_tx("", Moment.epoch())
  make_edit(edit after)
  saved_state.run_rules(before, after, edit tx)
  tx.broken_rule is none
}

test "a town is founded once, and every clerk can read the founders' pictures" {
  var town = new_town()
  town.found()
  expect town.signs.size() == 6
  for sign in town.signs.all().values() {
    expect 5 <= sign.drawing.stroke_count() <= 9
    expect town.memory(each(Clerk.all)).reading(sign.drawing) == sign.good
  }
}

test "a name can't pass to another seal" {
  expect is_allowed(town => town.traders.put("bo", trader_with_seal(2)))
  expect not is_allowed(town => town.traders.put("ann", trader_with_seal(2)))
  expect not is_allowed(town => town.traders.remove("ann"))
}

test "a sign can't be changed or removed" {
  expect is_allowed(town => { _ = town.add_picture(:founders, :hook, drawn("a1-a5")) })
  expect not is_allowed(town => town.signs.remove(1))
  expect not is_allowed(town => {
    _ = town.signs.update(1, sign => { sign.good = :door })
  })
}

fn State.hand_in(edit self, source: SignId, paths: Str, clerk: Clerk = :abdi) -> Receipt {
  @deliver(:trader("ann"), Order { source, drawing: drawn(paths) }, clerk)
}

fn State.forge_ox(edit self, id: SignId, source: SignId) {
  ancestry = Ancestry { source, picture: 1, copies: 1, form: id }
  origin = signs.Origin.copied(ancestry, Delivery { clerk: :abdi, good: none })
  @signs.put(id, Sign { good: :ox, drawing: drawn(hornless_ox), author: :founders, origin })
}

test "a source can't be missing, later, the copy itself or a sign for another good" {
  expect is_allowed(town => town.forge_ox(7, source: 1))
  expect not is_allowed(town => town.forge_ox(7, source: each(2, 7, 8)))
  expect not is_allowed(town => town.forge_ox(9, source: 8))
  expect not is_allowed(town => {
    town.forge_ox(8, source: 1)
    town.forge_ox(7, source: 8)
  })
}

fn State.order_as_ann(edit self, source: SignId, paths: Str, seed: Int = 0) -> Receipt {
  var rng = random.new(seed)
  @run_errand("ann", Order { source, drawing: drawn(paths) }, :hanno, edit rng)
}

test "each stroke that's left out earns a coin, but only if the right good comes" {
  (paths, coins) = each(
    (founders_door, 5),
    ("b5-b1-d1-d5 a5-e5", 6),
    ("b5-b1-d1-d5", 7),
    (hurried_door, 0),
    ("c3-d3", 0),
  )
  var town = town_with_ann()
  expect town.order_as_ann(2, paths).delivery.clerk == :hanno
  expect town.trader("ann").coins == coins
}

test "the next customer wants something else that has a sign" (seed: Int) {
  var town = town_with_ann()
  _ = town.order_as_ann(2, hurried_door, seed)
  expect town.trader("ann").errand.good is :ox | :fish | :jar | :tent | :water
}

test "a trader can't order what their customer didn't ask for" {
  var town = town_with_ann()
  expect town.order_as_ann(1, hornless_ox) fails :wrong_good(:ox)
}

fn State.picture_as_ann(edit self, good: Good, paths: Str, is_redraw: Bool = false) -> SignId {
  @show_picture("ann", Picture { good, drawing: drawn(paths), is_redraw }, @signs.size())
}

test "a good's first picture is free, and every clerk can read it at once" {
  var town = town_with_ann()
  expect town.picture_as_ann(:wheel, wheel) == 7
  expect town.sign(7).source() is none
  expect town.hand_in(7, wheel, each(Clerk.all)).delivery.good == :wheel
}

test "customers come to ask for a good that a player has drawn, and at every counter" {
  var town = town_with_ann(), rng = random.new(0)
  _ = town.picture_as_ann(:wheel, wheel)
  errands = List.filled_by(200, _ => town.new_errand(:door, edit rng))
  expect Set.of(errands.map(errand => errand.good.name))
    == Set.of(["ox", "fish", "jar", "tent", "water", "wheel"])
  expect Clerk.all.all(clerk => errands.any(errand => errand.clerk == clerk))
}

test "a sign is replaced only by someone who means to, and pays" {
  var town = town_with_ann()
  _ = town.traders.update("ann", ann => { ann.coins = 39 })
  expect town.picture_as_ann(:ox, wheel) fails :already_drawn(:ox)
  expect town.picture_as_ann(:wheel, wheel, is_redraw: true) fails :not_drawn(:wheel)
  expect town.picture_as_ann(:ox, wheel, is_redraw: true) == 7
  expect town.current_sign(:ox)?.sign == 7 and town.trader("ann").coins == 19
  expect town.picture_as_ann(:ox, wheel, is_redraw: true) fails :too_few_coins(20)
}

test "a picture has to be careful, and can't take over another good's sign" {
  var town = town_with_ann()
  expect town.picture_as_ann(:wheel, "a3-c1-e3-c5-a3") fails :stroke_count(5, 9)
  expect town.picture_as_ann(:wheel, hornless_ox) fails :too_alike(:ox)
}

const just_apart = "b5-b1-d1-d5 a5-e5 a1-d4 a3-c5 e1-e4"  // from the founders' door

test "a picture is refused at 80% like another good's sign, and accepted at 79%" {
  var town = town_with_ann()
  too_close = "b5-b1-d1-d5 a5-e5 a1-c3 e1-c3 a3-c5"
  door = town.sign(2).drawing
  expect [too_close, just_apart].map(paths => drawings.likeness(drawn(paths), door)) == [80, 79]
  expect town.picture_as_ann(:wheel, too_close) fails :too_alike(:door)
  expect town.picture_as_ann(:wheel, just_apart) == 7
}

test "a picture can't take over a form that only one clerk remembers" {
  var town = town_with_ann()
  expect town.hand_in(2, just_apart, each(Clerk.all)).is_right()
  expect town.picture_as_ann(:wheel, just_apart) fails :too_alike(:door)
}

// Ann is given just enough coins for this.
fn State.redraw_as_ann(edit self, good: Good, paths: Str) -> SignId {
  _ = @traders.update("ann", ann => { ann.coins = 20 })
  @picture_as_ann(good, paths, is_redraw: true)
}

// As a town may have been saved: the ox was redrawn as #7, and no clerk remembers that.
fn town_with_lost_redraw() -> State {
  var town = town_with_ann()
  town.signs.insert(7, Sign {
    good: :ox,
    drawing: drawn(new_ox),
    author: :trader("ann"),
    origin: :picture,
  })

  town
}

test "a redraw isn't refused for a copy that went up while it was being written" {
  var town = town_with_lost_redraw()
  _ = town.traders.update("ann", ann => { ann.coins = 20 })
  _ = town.hand_in(each(1, 7), hornless_ox)
  expect town.current_sign(:ox)?.sign == 8
  expect town.show_picture(
    "ann",
    Picture { good: :ox, drawing: drawn(wheel), is_redraw: true },
    signs_seen: 7,
  ) == 9
}

test "a redraw that was overtaken is refused for that, even if it has also become too like a sign" {
  var town = town_with_ann()
  _ = town.redraw_as_ann(:ox, new_ox)
  _ = town.picture_as_ann(:wheel, wheel)
  _ = town.traders.update("ann", ann => { ann.coins = 20 })
  late = Picture { good: :ox, drawing: drawn(wheel), is_redraw: true }
  expect town.show_picture("ann", late, signs_seen: 6) fails :just_redrawn(:ox)
  expect town.show_picture("ann", late, signs_seen: 7) fails :too_alike(:wheel)
}
