import ./helpers { drawn, founders_ox, new_ox, new_town, remembered, town_with_worn_jar, worn_jar }
import ./wall

// Withdraws one of Ann's signs, and returns who forgot it and the number that's then on the wall.
fn State.withdraw_as_ann(edit self, id: SignId) -> (Clerk, Int) {
  Withdrawal { clerk, wall_sign } = @withdraw("ann", id)
  (clerk, wall_sign.sign)
}

// Ann hands a clerk a faithful copy of the wall's sign.
fn State.copy_wall(edit self, good: Good, clerk: Clerk) {
  wall_sign = @wall_sign(good) else panic("that good has a sign")
  order = Order { source: wall_sign.sign, drawing: wall_sign.drawing }
  expect @deliver(:trader("ann"), order, clerk).is_right()
}

fn State.redraw_ox(edit self) -> SignId { @add_picture(:trader("ann"), :ox, drawn(new_ox)) }

// ## What a withdrawal changes

test "a withdrawal takes one example out, keeps the rest in order, and brings none back" {
  before = town_with_worn_jar()
  var town = copy before
  town.copy_wall(:ox, :abdi)
  expect remembered(town, :abdi) == [9, 8, 7, 6, 5, 3, 2, 1]
  expect town.withdraw_as_ann(8) == (:abdi, 7)
  expect remembered(town, :abdi) == [9, 7, 6, 5, 3, 2, 1]
  for other in [Clerk.batnoam, :hanno] { expect town.memory(other) == before.memory(other) }
  expect town.signs.size() == 9 and town.sign(8) == before.sign(8)
}

test "a copy of a withdrawn sign is still remembered, and keeps the wall" {
  var town = town_with_worn_jar()
  expect town.withdraw_as_ann(7) == (:abdi, 8)
  expect town.sign(8).source() == 7 and remembered(town, :abdi) == [8, 6, 5, 3, 2, 1]
}

test "a clerk fills the place of a withdrawn example before forgetting another" {
  var town = town_with_worn_jar()
  _ = town.withdraw_as_ann(8)
  town.copy_wall(:jar, :abdi)
  expect remembered(town, :abdi) == [9, 7, 6, 5, 3, 2, 1]
}

// ## What may be withdrawn

test "a withdrawal is refused for the first reason that applies" {
  var town = town_with_worn_jar()
  expect town.redraw_ox() == 9
  _ = town.withdraw_as_ann(8)
  expect town.withdraw("bob", 10) fails :no_such_sign
  expect town.withdraw("bob", each(4, 7, 8, 9)) fails :not_yours
  expect town.withdraw("ann", 8) fails :not_remembered

  for clerk in Clerk.all {
    for _ in 0..each(0, 6) { town.copy_wall(:ox, clerk) }
  }

  expect town.withdraw("ann", 9) fails :first_picture
}

test "a trader can't withdraw a scribe's or the founders' sign by taking their name" {
  var town = new_town()
  _ = town.deliver(:scribe(:mago), Order { source: 1, drawing: town.sign(1).drawing }, :abdi)
  expect town.withdraw("mago", 7) fails :not_yours
  expect town.withdraw("founders", 1) fails :not_yours
}

test "no clerk remembers a sign that was misread, outdated or pushed out" {
  var town = town_with_worn_jar()
  misread = town.deliver(:trader("ann"), Order { source: 8, drawing: drawn(worn_jar) }, :hanno)
  _ = town.redraw_ox()
  outdated = town.deliver(:trader("ann"), Order { source: 1, drawing: town.sign(1).drawing }, :abdi)
  expect not misread.is_right() and outdated.is_right() and outdated.outdated == :by_source
  town.copy_wall(:jar, :abdi)
  expect town.withdraw("ann", each(misread.sign, outdated.sign, 7)) fails :not_remembered
}

test "a sign from a line that has been replaced can be withdrawn, even the last of them" {
  var town = new_town()
  for _ in 7..=8 { town.copy_wall(:ox, :abdi) }
  expect town.redraw_ox() == 9
  for _ in 10..=12 { town.copy_wall(:ox, :batnoam) }
  for _ in 13..=17 { town.copy_wall(:ox, :hanno) }
  expect town.examples().count(example => example.picture == 1) == 1
  expect town.withdraw_as_ann(8) == (:abdi, 17)
}

test "each clerk keeps their last example of a good, whichever it is" {
  var town = new_town()
  clerk = each(Clerk.all)
  for _ in 0..clerk.span { town.copy_wall(:door, clerk) }
  last = each(7, 6 + clerk.span)
  for id in 7..7 + clerk.span {
    if id != last { _ = town.withdraw_as_ann(id) }
  }

  expect town.withdraw("bob", last) fails :not_yours
  expect town.withdraw("ann", last) fails :only_example(clerk, :door)
}

// ## In a town that an older build saved

test "the last sign that's remembered for a good stays, until a clerk learns another" {
  var town = new_town()
  expect town.redraw_ox() == 7
  for clerk in Clerk.all {
    for _ in 0..clerk.span { town.copy_wall(:ox, clerk) }
  }

  last = each(8, 13, 19)
  for id in 8..=19 {
    if id != last { force_out(edit town, id) }
  }

  expect town.withdraw("ann", last) fails :last_in_line
  expect town.wall_sign(:ox)?.sign == last

  town.copy_wall(:ox, town.find_example(last)?.0 else panic("it stayed"))
  expect town.withdraw_as_ann(last).1 == 20
}

test "a withdrawal doesn't take the wall back to an older line" {
  var town = town_with_lost_redraw()
  _ = town.hand_in(7, founders_ox)
  expect town.wall_sign(:ox)?.picture == 7
  expect town.withdraw("ann", 8) fails :last_in_line
}

test "a clerk who has been left with no example at all reads nothing, and can be taught" {
  var town = new_town()
  for sign in town.wall_signs() {
    for _ in 0..2 { town.copy_wall(sign.good, :abdi) }
  }

  for id in 7..=18 { force_out(edit town, id) }
  expect wall.show(town, :clerk(:abdi)).trim_end()
    == "Abdi remembers the last 2 signs for each good:"
  expect wall.show(town, :script).count("Abdi can't read the sign for ") == 6
  expect wall.show(town, :wall).contains("MOST EASILY CONFUSED")

  town.traders.put("ann", Trader {
    seal: [0; 32],
    errand: Errand { good: :ox, clerk: :abdi },
    coins: 5,
  })

  expect town.give_lesson("ann", town.plan_lesson("ann", :abdi, :jar)) == 19
  expect remembered(town, :abdi) == [19]
}

// ## A plain model of the rules, which is kept apart from the code that it checks

// The sign that the wall would have, if the clerks remembered just these.
fn plain_wall(examples: [Example], good: Good) -> Example? {
  examples.filter(it => it.good == good).sorted_by(it => (it.picture, it.sign)).last()
}

fn State.plain_refusal(self, name: Name, id: SignId) -> Refusal? {
  sign = @signs.get(id) else return :no_such_sign
  if sign.author.title() != name { return :not_yours }
  if sign.source() is none { return :first_picture }
  if not @examples().any(it => it.sign == id) { return :not_remembered }

  line = plain_wall(@examples(), sign.good)?.picture
  later_line = plain_wall(@examples().filter(it => it.sign != id), sign.good)?.picture
  if later_line != line { return :last_in_line }

  for clerk in Clerk.all {
    known = @memory(clerk).examples.filter(it => it.good == sign.good)
    if known is [only] and only.sign == id { return :only_example(clerk, sign.good) }
  }

  none
}

fn State.expect_as_modeled(edit self, name: Name, id: SignId) {
  before = copy self
  withdrawal = @withdraw(name, id) catch refusal {
    expect before.plain_refusal(name, id) == refusal
    expect Clerk.all.all(clerk => @memory(clerk) == before.memory(clerk))
    return
  }

  expect before.plain_refusal(name, id) is none
  expect Clerk.all.filter(clerk => remembered(before, clerk).has(id)) == [withdrawal.clerk]
  expect withdrawal.wall_sign == plain_wall(@examples(), before.sign(id).good)
  for clerk in Clerk.all {
    expect @memory(clerk).examples == before.memory(clerk).examples.filter(it => it.sign != id)
  }
}

// Each round has a run of orders and then a run of withdrawals. Both are often long enough to
// reach a clerk's last ox. Half of the towns then lose that too, as a saved town may have, since
// the last in a line isn't reached otherwise.
test "among fickle traders, withdrawals go as the model says, and the latest ox keeps the wall" (
  seed: Int,
) {
  set_time_limit(120s)
  var town = town_with_worn_jar(), rng = random.new(seed), latest = 1
  names: List<Name> = ["ann", "bob"]
  is_old_town = rng.below(2) == 0
  for _ in 0..4 {
    if rng.below(2) == 0 { latest = town.redraw_ox() }
    for _ in 0..rng.below(50) {
      source: SignId = if rng.below(4) == 0 { rng.below(town.signs.size()) + 1 } else { latest }
      order = Order { source, drawing: town.sign(source).drawing }
      _ = town.deliver(:trader(names[rng.below(2)]), order, Clerk.at_random(edit rng))
    }

    var ids = town.examples().map(it => it.sign) + [rng.below(town.signs.size() + 1) + 1]
    rng.shuffle(edit ids)
    for id in ids[rng.below(3)..] {
      for name in names {
        town.expect_as_modeled(name, id)
        if is_old_town and town.plain_refusal(name, id) is some(:only_example(_, _)) {
          force_out(edit town, id)
        }
      }

      expect town.wall_signs().size == 6 and town.wall_sign(:ox)?.picture == latest
    }
  }
}
