import ./descent
import ./goods { Good }
import ./helpers { drawn, new_town, town_with_worn_jar, warnings_in, wear, worn_jar }
import ./news
import ./pictures { Picture }
import ./state { State }
import ./traders { Errand }
import ./wall

fn State.give_ann(edit self, coins: Size) {
  state.seat_trader(edit self, "ann", Errand { good: :ox, clerk: :abdi }, coins)
}

// The jar has worn down to #8 in front of Abdi alone.
fn town_to_teach(coins: Size = 10) -> State {
  var town = town_with_worn_jar()
  town.give_ann(coins)
  town
}

fn State.teach_as_ann(edit self, clerk: Clerk, good: Good) -> SignId {
  @give_lesson("ann", @plan_lesson("ann", clerk, good))
}

fn State.remembered(self, clerk: Clerk) -> List<Int> {
  @memory(clerk).examples.map(example => Int(example.sign))
}

test "a lesson is a faithful copy that one clerk learns, and it goes on the wall" {
  before = town_to_teach()
  var town = copy before
  expect town.teach_as_ann(:hanno, :jar) == 9
  expect town.sign(9).source() == 8 and town.sign(9).drawing == drawn(worn_jar)
  expect town.current_sign(:jar)?.sign == 9
  expect town.trader("ann").coins == 5 and town.trader("ann").errand == before.trader("ann").errand
  expect town.remembered(:hanno) == [9, 6, 5, 4, 3, 2, 1]
  for other in [Clerk.abdi, :batnoam] { expect town.memory(other) == before.memory(other) }
  expect town.teach_as_ann(each(Clerk.hanno, :abdi), :jar) fails :already_known(_)
}

test "the news and a lesson's page say who taught whom, and it counts as a copy in its line" {
  var town = town_to_teach()
  _ = town.teach_as_ann(:hanno, :jar)
  expect news.show(town).contains("\n  #9 ann taught Hanno the sign for a jar.\n")
  expect descent.show(town, 9).lines()[0]
    == "#9 was copied from #8 by ann, to teach Hanno the sign for a jar."

  wear(edit town, :jar, worn_jar, :hanno)
  page = descent.show(town, 10)
  expect page.starts_with("#10 was copied from #9 by ann, to order a jar. Hanno brought a jar.")
  expect page.contains("It's copy 4 in its line.")
  expect page.ends_with("  #4           #7           #8\n  Founders     ann          ann")
}

test "a clerk who reads a sign rightly but hasn't seen it can be taught, and may forget for it" {
  var town = town_to_teach()
  wear(edit town, :jar, "b1-d1-d2-e3-c5-a3-b2-b1 c1-c2", :hanno)
  wear(edit town, :jar, "b1-d1 b1-b2 d1-d2", :hanno)
  wear(edit town, :jar, "b1-d1 b1-b2 d1-d3", :hanno)
  expect warnings_in(wall.show(town, :script)).all(line => not line.starts_with("Abdi"))
  expect town.remembered(:abdi) == [8, 7, 6, 5, 3, 2, 1]
  expect town.teach_as_ann(:abdi, :jar) == 12
  expect town.remembered(:abdi) == [12, 8, 6, 5, 3, 2, 1]
}

const worn_door = "b1-d1 b1-b5 d1-d5"

test "a lesson that would spoil another good's sign is refused until that one has been taught" {
  var town = town_to_teach()
  wear(edit town, :door, worn_door, :batnoam)
  expect town.teach_as_ann(:hanno, :jar) fails :would_confuse(:hanno, :jar, :door)
  expect town.teach_as_ann(:hanno, :door) == 10 and town.teach_as_ann(:hanno, :jar) == 11
  expect warnings_in(wall.show(town, :script))
    == ["Abdi would bring a jar instead of a door.", "Batnoam would bring a door instead of a jar."]
}

test "a lesson is refused for the first reason that applies" {
  var town = town_to_teach(coins: 4)
  begun = Lesson { clerk: :hanno, source: 8 }
  expect town.teach_as_ann(:hanno, :wheel) fails :not_drawn(:wheel)
  expect town.give_lesson("ann", begun) fails :too_few_coins(5)
  wear(edit town, :door, worn_door, :batnoam)
  expect town.give_lesson("ann", begun) fails :would_confuse(:hanno, :jar, :door)
  expect town.teach_as_ann(:abdi, :jar) fails :already_known(:abdi)
  wear(edit town, :jar, "b1-d1 b1-b3", :abdi)
  expect town.give_lesson("ann", Lesson { clerk: each(Clerk.all), source: 8 }) fails :just_changed(
    :jar
  )
}

test "a lesson is refused if its good has been redrawn since it began, even as the same drawing" {
  var town = new_town()
  town.give_ann(25)
  hornless = "a2-e2 b2-b4-c5-d4-d2 b4-d4"
  wear(edit town, :ox, hornless, :abdi)
  begun = town.plan_lesson("ann", :hanno, :ox)
  _ = town.show_picture("ann", Picture { good: :ox, drawing: drawn(hornless), is_redraw: true }, 7)
  expect town.give_lesson("ann", begun) fails :just_changed(:ox)
}

test "a lesson keeps its source if the wall's sign changes and then changes back" {
  var town = town_to_teach()
  begun = town.plan_lesson("ann", :hanno, :jar)
  for paths in ["b1-d1 b1-b3", worn_jar] { wear(edit town, :jar, paths, :abdi) }
  expect town.give_lesson("ann", begun) == 11 and town.sign(11).source() == 8
}

test "when two goods have one drawing, a clerk can't be taught out of the one that they read" {
  var town = town_to_teach()
  wear(edit town, :door, worn_jar, :hanno)
  expect town.teach_as_ann(:hanno, :jar) fails :would_confuse(:hanno, :jar, :door)
  expect town.teach_as_ann(:hanno, :door) fails :already_known(:hanno)
}
