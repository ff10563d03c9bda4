import random
import ./descent
import ./drawings { Drawing, likeness }
import ./goods { Good }
import ./helpers {
  drawn, half_worn_jar, hornless_ox, new_town, order_recklessly, remembered, town_with_worn_jar,
  warnings_in, wear, worn_door, worn_jar,
}
import ./news
import ./pictures { Picture }
import ./protocol
import ./state { Order, State }
import ./traders { Errand }
import ./wall

fn State.give_ann(edit self, coins: Size) {
  state.seat_trader(edit self, "ann", Errand { good: :ox, clerk: :abdi }, coins)
}

// The jar has worn down to #8 in front of Abdi alone.
fn town_to_teach(coins: Size = 10) -> State {
  var town = town_with_worn_jar()
  town.give_ann(coins)
  town
}

fn State.teach_as_ann(edit self, clerk: Clerk, good: Good) -> SignId {
  @give_lesson("ann", @plan_lesson("ann", clerk, good))
}

fn sample(good: Good, paths: Str) -> Example {
  Example { sign: 1, picture: 1, good, drawing: drawn(paths) }
}

// ## Giving a lesson

test "a lesson is a faithful copy that one clerk learns, and it goes on the wall" {
  before = town_to_teach()
  var town = copy before
  expect town.teach_as_ann(:hanno, :jar) == 9
  expect town.sign(9).source() == 8 and town.sign(9).drawing == drawn(worn_jar)
  expect town.wall_sign(:jar)?.sign == 9
  expect town.trader("ann").coins == 5 and town.trader("ann").errand == before.trader("ann").errand
  expect remembered(town, :hanno) == [9, 6, 5, 4, 3, 2, 1]
  for other in [Clerk.abdi, :batnoam] { expect town.memory(other) == before.memory(other) }
  expect town.teach_as_ann(each(Clerk.hanno, :abdi), :jar) fails :already_known(_)
}

test "the news and a lesson's page say who taught whom, and it counts as a copy in its line" {
  var town = town_to_teach()
  _ = town.teach_as_ann(:hanno, :jar)
  expect news.show(town).contains("\n  #9 ann taught Hanno the sign for a jar.\n")
  expect descent.show(town, 9).lines()[0]
    == "#9 was copied from #8 by ann, to teach Hanno the sign for a jar."

  wear(edit town, :jar, worn_jar, :hanno)
  page = descent.show(town, 10)
  expect page.starts_with("#10 was copied from #9 by ann, to order a jar. Hanno brought a jar.")
  expect page.contains("It's copy 4 in its line.")
  expect page.ends_with("  #4           #7           #8\n  Founders     ann          ann")
}

test "a clerk who reads a sign rightly but hasn't seen it can be taught, and may forget for it" {
  var town = town_to_teach()
  wear(edit town, :jar, "b1-d1-d2-e3-c5-a3-b2-b1 c1-c2", :hanno)
  wear(edit town, :jar, half_worn_jar, :hanno)
  wear(edit town, :jar, "b1-d1 b1-b2 d1-d3", :hanno)
  expect warnings_in(wall.show(town, :script)).all(line => not line.starts_with("Abdi"))
  expect remembered(town, :abdi) == [8, 7, 6, 5, 3, 2, 1]
  expect town.teach_as_ann(:abdi, :jar) == 12
  expect remembered(town, :abdi) == [12, 8, 6, 5, 3, 2, 1]
}

test "a clerk who remembers a drawing, but takes it for another good, can be taught it again" {
  var memory = Memory()
  jar = sample(:jar, worn_jar)
  memory.remember(jar, 6)
  memory.remember(sample(:door, worn_jar), 6)
  expect check(:hanno, memory, jar, [jar], 5) succeeds
}

test "a lesson in a drawing that two goods share is given to a clerk who reads it as neither" {
  (door, jar) = (sample(:door, worn_jar), sample(:jar, worn_jar))
  expect check(:hanno, Memory(), jar, [door, jar], 5) succeeds
}

test "a lesson keeps its source if the wall's sign changes and then changes back" {
  var town = town_to_teach()
  begun = town.plan_lesson("ann", :hanno, :jar)
  for paths in ["b1-d1 b1-b3", worn_jar] { wear(edit town, :jar, paths, :abdi) }
  expect town.give_lesson("ann", begun) == 11 and town.sign(11).source() == 8
}

// ## Refusals and their advice

test "a lesson is refused for the first reason that applies" {
  var town = town_to_teach(coins: 4)
  begun = Lesson { clerk: :hanno, source: 8 }
  expect town.teach_as_ann(:hanno, :wheel) fails :not_drawn(:wheel)
  expect town.give_lesson("ann", begun) fails :too_few_coins(5)
  wear(edit town, :door, worn_door, :batnoam)
  expect town.give_lesson("ann", begun) fails :would_confuse(:hanno, :jar, :door, :teach_first)
  expect town.teach_as_ann(:abdi, :jar) fails :already_known(:abdi)
  wear(edit town, :jar, "b1-d1 b1-b3", :abdi)
  expect town.give_lesson("ann", Lesson { clerk: each(Clerk.all), source: 8 }) fails :just_changed(
    :jar
  )
}

test "a lesson is refused if its good has been redrawn since it began, even as the same drawing" {
  var town = new_town()
  town.give_ann(25)
  wear(edit town, :ox, hornless_ox, :abdi)
  begun = town.plan_lesson("ann", :hanno, :ox)
  _ = town.put_up_picture(
    "ann",
    Picture { good: :ox, drawing: drawn(hornless_ox), is_redraw: true },
    7,
  )
  expect town.give_lesson("ann", begun) fails :just_changed(:ox)
}

test "a lesson that would spoil another good's sign is refused until that one has been taught" {
  var town = town_to_teach()
  wear(edit town, :door, worn_door, :batnoam)
  expect town.teach_as_ann(:hanno, :jar) fails :would_confuse(:hanno, :jar, :door, :teach_first)
  expect town.teach_as_ann(:hanno, :door) == 10 and town.teach_as_ann(:hanno, :jar) == 11
  expect warnings_in(wall.show(town, :script))
    == ["Abdi would bring a jar instead of a door.", "Batnoam would bring a door instead of a jar."]
}

test "a lesson that would spoil two signs names the first on the wall" {
  var memory = Memory()
  memory.remember(sample(:ox, "a5-a1-e1"), 6)
  memory.remember(sample(:door, "a1-e1-e5"), 6)
  (ox, door, jar) = (sample(:ox, "a2-a1-e1"), sample(:door, "a1-e1-e2"), sample(:jar, "a1-e1"))
  expect check(:hanno, memory, ox, [ox, door, jar], 5) fails _
  expect check(:hanno, memory, jar, [ox, door, jar], 5) fails :would_confuse(
    :hanno, :jar, :ox, :order_first,
  )
  expect check(:hanno, memory, jar, [door, jar], 5) fails :would_confuse(
    :hanno, :jar, :door, :teach_first,
  )
}

test "when two goods have one drawing, a clerk can't be taught out of the one that they read" {
  var town = town_to_teach()
  wear(edit town, :door, worn_jar, :hanno)
  expect town.teach_as_ann(:hanno, :jar) fails :would_confuse(:hanno, :jar, :door, :change_one)
  expect town.teach_as_ann(:hanno, :door) fails :already_known(:hanno)
}

test "a refusal says that two goods have the same sign only if it names that pair" {
  var memory = Memory()
  memory.remember(sample(:ox, "a5-a1-e1"), 6)
  memory.remember(sample(:door, "a1-e1 c1-c2"), 6)
  (ox, door, jar) = (sample(:ox, "a3-a1-e1"), sample(:door, "a2-a1-e1"), sample(:jar, "a2-a1-e1"))
  expect check(:hanno, memory, ox, [ox, door, jar], 5) fails _
  expect check(:hanno, memory, jar, [ox, door, jar], 5) fails :would_confuse(
    :hanno, :jar, :ox, :order_first,
  )
  expect check(:hanno, memory, jar, [door, jar], 5) fails :would_confuse(
    :hanno, :jar, :door, :change_one,
  )
}

// ## A plain model of the rules, which is kept apart from the code that it checks

fn plain_reading(examples: [Example], drawing: Drawing) -> Good? {
  var best = 49, good: Good? = none
  for example in examples {
    if likeness(drawing, example.drawing) > best {
      best = likeness(drawing, example.drawing)
      good = example.good
    }
  }

  good
}

// Why nobody may teach this wall sign, whatever their coins. Its `:teach_first` isn't checked yet.
fn State.plain_objection(self, clerk: Clerk, wall_sign: Example) -> Refusal? {
  known = copy @memory(clerk).examples
  alike = known.filter(example => example.good == wall_sign.good)
  if alike.any(example => example.drawing == wall_sign.drawing)
      and plain_reading(known, wall_sign.drawing) == wall_sign.good {
    return :already_known(clerk)
  }

  kept = alike.first_items(2 * Int(clerk) + 1)
  later = [wall_sign] + known.filter(example => example.good != wall_sign.good or kept.has(example))
  for sign in @wall_signs() {
    if sign.good != wall_sign.good and plain_reading(known, sign.drawing) == sign.good {
      brought = plain_reading(later, sign.drawing) else panic("its example is still remembered")
      if brought == sign.good { continue }
      if sign.drawing == wall_sign.drawing {
        return :would_confuse(clerk, brought, sign.good, :change_one)
      }

      return :would_confuse(clerk, brought, sign.good, :teach_first)
    }
  }

  none
}

// Why Ann may not teach `begun`, which was on the wall when she began to write.
fn State.plain_refusal(self, clerk: Clerk, begun: Example) -> Refusal? {
  wall_sign = @wall_sign(begun.good) else panic("it has a sign")
  if (wall_sign.drawing, wall_sign.picture) != (begun.drawing, begun.picture) {
    return :just_changed(begun.good)
  }

  objection = @plain_objection(clerk, wall_sign)
  if objection is some(:would_confuse(_, brought, meant, :teach_first)) {
    named = @wall_sign(meant) else panic("it has a sign")
    if @plain_objection(clerk, named) is not none {
      return :would_confuse(clerk, brought, meant, :order_first)
    }
  }

  if objection is none and @trader("ann").coins < 5 { :too_few_coins(5) } else { objection }
}

fn State.expect_no_harm(self, before: State, clerk: Clerk, taught: Example) {
  wall_signs = before.wall_signs()
  expect @wall_signs().map(sign => sign.drawing) == wall_signs.map(sign => sign.drawing)
  expect @memory(clerk).reading(taught.drawing) == taught.good
  for reader in Clerk.all {
    for sign in wall_signs {
      if before.memory(reader).reading(sign.drawing) == sign.good {
        expect @memory(reader).reading(sign.drawing) == sign.good
      }
    }
  }
}

// Tries a lesson on a copy of the town, and returns the town that comes of it.
fn State.after_lesson(self, clerk: Clerk, begun: Example) -> State {
  var town = copy self
  id = town.give_lesson("ann", Lesson { clerk, source: begun.sign }) catch refusal {
    expect @plain_refusal(clerk, begun) == refusal
    expect town.examples() == @examples() and town.signs.size() == @signs.size()
    expect town.trader("ann") == @trader("ann")
    return town
  }

  expect @plain_refusal(clerk, begun) is none
  expect town.wall_sign(begun.good)?.sign == id and town.sign(id).source() == begun.sign
  expect town.trader("ann").coins == @trader("ann").coins - 5
  town.expect_no_harm(self, clerk, begun)
  town
}

// The jar and the door start out close, since a lesson seldom spoils a sign otherwise.
test "among reckless traders, each lesson is refused just as the model says, or does no harm" (
  seed: Int,
) {
  set_time_limit(120s)
  var town = town_to_teach(), rng = random.new(seed)
  wear(edit town, :door, worn_door, :batnoam)
  for _ in 0..20 {
    town.give_ann(4 + rng.below(4))
    begun = town.wall_signs()
    for _ in 0..rng.below(5) { order_recklessly(edit town, edit rng) }
    outcomes = Clerk.all.flat_map(clerk => begun.map(sign => town.after_lesson(clerk, sign)))
    town = rng.choice(outcomes) else panic("there are clerks and signs")
  }
}

// ## Following the advice

// What Ann is told if she asks for this lesson, or none if it's given. The town stays as it is.
fn State.refusal_of(self, clerk: Clerk, good: Good) -> Text? {
  var town = copy self
  _ = town.teach_as_ann(clerk, good) catch refusal { return refusal.message() }
  none
}

// Does as a refusal says, with coins enough, and expects that to work.
fn State.follow_advice(self, refusal: Str) {
  var town = copy self
  town.give_ann(5)
  if refusal.cut_text("Try first: ").1 is some(line) {
    :teach(clerk, good) = protocol.parse(line) else panic("that isn't a lesson: {line}")
    expect town.refusal_of(clerk, good) == none
  }

  for clerk in Clerk.all {
    for wall_sign in @wall_signs() {
      if refusal.ends_with(
        "{clerk.title} needs a faithful order for {wall_sign.good.phrase} first."
      ) {
        expect town.refusal_of(clerk, wall_sign.good) is not none
        receipt = town.deliver(
          :trader("ann"),
          Order { source: wall_sign.sign, drawing: wall_sign.drawing },
          clerk,
        )
        expect remembered(town, clerk)[0] == receipt.sign
      }
    }
  }
}

test "among reckless traders, what a refused lesson says to do first can be done" (seed: Int) {
  set_time_limit(120s)
  var town = town_to_teach(), rng = random.new(seed)
  wear(edit town, :door, worn_door, :batnoam)
  for _ in 0..20 {
    town.give_ann(rng.below(10))
    for _ in 0..rng.below(10) { order_recklessly(edit town, edit rng) }
    for clerk in Clerk.all {
      for wall_sign in town.wall_signs() {
        if town.refusal_of(clerk, wall_sign.good) is some(refusal) { town.follow_advice(refusal) }
      }
    }
  }
}
