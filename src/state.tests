import ./helpers { drawn, hornless_ox, new_ox, new_town }
import ./signs { Ancestry }

// ## Towns and steps that the tests of each part share

fn trader_with_seal(byte: u8) -> Trader {
  Trader { seal: [byte; 32], errand: Errand { good: :door, clerk: :hanno } }
}

// A new town in which Ann has no coins, and has to get a door from Hanno.
fn town_with_ann() -> State {
  var town = new_town()
  town.traders.put("ann", trader_with_seal(1))
  town
}

// As a town may have been saved: the ox was redrawn as #7, and no clerk remembers that.
fn town_with_lost_redraw() -> State {
  var town = town_with_ann()
  town.signs.insert(7, Sign {
    good: :ox,
    drawing: drawn(new_ox),
    author: :trader("ann"),
    origin: :picture,
  })

  town
}

// Adds a trader with any errand and purse, as no command could. Their seal is their name.
pub fn seat_trader(edit town: State, name: Name, errand: Errand, coins: Size) {
  town.traders.put(name, Trader { seal: seals.hash(name), errand, coins })
}

// Makes a clerk forget a sign, even their last of its good, as they may have in a saved town.
pub fn force_out(edit town: State, id: SignId) {
  (clerk, example) = town.find_example(id) else panic("it's remembered")
  var memory = town.memory(clerk)
  memory.forget(example)
  town.memories.put(clerk.name, memory)
}

fn State.hand_in(edit self, source: SignId, paths: Str, clerk: Clerk = :abdi) -> Receipt {
  @deliver(:trader("ann"), Order { source, drawing: drawn(paths) }, clerk)
}

fn State.picture_as_ann(edit self, good: Good, paths: Str, is_redraw: Bool = false) -> SignId {
  @put_up_picture("ann", Picture { good, drawing: drawn(paths), is_redraw }, @signs.size())
}

// Ann is given just enough coins for this.
fn State.redraw_as_ann(edit self, good: Good, paths: Str) -> SignId {
  _ = @traders.update("ann", ann => { ann.coins = 20 })
  @picture_as_ann(good, paths, is_redraw: true)
}

// ## The rules that are checked before each save

// Returns whether the rules allow an edit to a new town in which Ann trades.
fn is_allowed(make_edit: fn(edit State) fails Refusal) -> Bool {
  before = town_with_ann()
  var after = copy before, tx = saved_state.fake_tx("", Moment.epoch())
  make_edit(edit after)
  saved_state.run_rules(before, after, edit tx)
  tx.broken_rule is none
}

test "a name can't pass to another seal" {
  expect is_allowed(town => town.traders.put("bo", trader_with_seal(2)))
  expect not is_allowed(town => town.traders.put("ann", trader_with_seal(2)))
  expect not is_allowed(town => town.traders.remove("ann"))
}

test "a sign can't be changed or removed" {
  expect is_allowed(town => { _ = town.add_picture(:founders, :hook, drawn("a1-a5")) })
  expect not is_allowed(town => town.signs.remove(1))
  expect not is_allowed(town => {
    _ = town.signs.update(1, sign => { sign.good = :door })
  })
}

fn State.forge_ox(edit self, id: SignId, source: SignId) {
  ancestry = Ancestry { source, picture: 1, copies: 1, form: id }
  origin = signs.Origin.copied(ancestry, Delivery { clerk: :abdi, good: none })
  @signs.put(id, Sign { good: :ox, drawing: drawn(hornless_ox), author: :founders, origin })
}

test "a source can't be missing, later, the copy itself or a sign for another good" {
  expect is_allowed(town => town.forge_ox(7, source: 1))
  expect not is_allowed(town => town.forge_ox(7, source: each(2, 7, 8)))
  expect not is_allowed(town => town.forge_ox(9, source: 8))
  expect not is_allowed(town => {
    town.forge_ox(8, source: 1)
    town.forge_ox(7, source: 8)
  })
}
