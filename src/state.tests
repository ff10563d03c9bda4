import ./helpers { drawn, new_town }

// Returns whether the rules allow an edit to a new town in which Ann trades.
fn is_allowed(make_edit: fn(edit State)) -> Bool {
  var before = new_town()
  before.traders.put("ann", Trader { seal: [1; 32] })

  var after = copy before, tx = saved_state.fake_tx("", Moment.epoch())
  make_edit(edit after)
  saved_state.run_rules(before, after, edit tx)
  tx.broken_rule is none
}

test "a town is founded once, and every clerk can read the founders' pictures" {
  var town = new_town()
  town.found()
  expect town.signs.size() == 6
  for sign in town.signs.all().values() {
    expect 5 <= sign.drawing.stroke_count() <= 9
    expect town.memory(each(Clerk.all)).reading(sign.drawing) == sign.good
  }
}

test "a name can't pass to another seal" {
  expect is_allowed(town => town.traders.put("bo", Trader { seal: [2; 32] }))
  expect not is_allowed(town => town.traders.put("ann", Trader { seal: [2; 32] }))
  expect not is_allowed(town => town.traders.remove("ann"))
}

test "a sign can't be changed or removed" {
  expect is_allowed(town => { _ = town.add_picture(:founders, :hook, drawn("a1-a5")) })
  expect not is_allowed(town => town.signs.remove(1))
  expect not is_allowed(town => {
    _ = town.signs.update(1, sign => { sign.good = :door })
  })
}
