// Helpers for tests that work on a plain State.
import random { Rng }
import ./clerks { Clerk, SignId }
import ./drawings { Drawing, likeness }
import ./goods { Good }
import ./scribes { Scribe }
import ./state { Order, State }

pub fn drawn(text: Str) -> Drawing { Drawing.parse(text) else panic("a test's strokes are valid") }

// A town that has just been founded. Its ox is #1 and its door is #2.
pub fn new_town() -> State {
  var town = State.new()
  town.found()
  town
}

// Hands a clerk a new form of a good's sign, which they have to read rightly.
pub fn wear(edit town: State, good: Good, paths: Str, clerk: Clerk) {
  source = town.current_sign(good)?.sign else panic("that good has a sign")
  expect town.deliver(:trader("ann"), Order { source, drawing: drawn(paths) }, clerk).is_right()
}

pub const worn_jar = "b1-d1 b1-b3 d1-d3"

// Abdi alone sees the jar wear down, as #7 and #8. The others take #8 for a door.
pub fn wear_jar(edit town: State) {
  wear(edit town, :jar, "b1-d1 b1-b2 d1-d2", :abdi)
  wear(edit town, :jar, worn_jar, :abdi)
}

pub fn town_with_worn_jar() -> State {
  var town = new_town()
  wear_jar(edit town)
  town
}

// The lines of a page that say who would get a sign wrong.
pub fn warnings_in(page: Str) -> List<Text> {
  page.lines()
    .filter(line => Clerk.all.any(clerk => line.starts_with(clerk.title)))
    .map(line => "{line}")
}

// A town whose scribes have had time to wear its signs down.
pub fn worn_town(seed: Int) -> State {
  var town = new_town(), rng = random.new(seed)
  for round in 0..200 {
    scribe = Scribe.all[round % Scribe.all.size]
    order = town.scribe_order(scribe, edit rng)
    _ = town.deliver(:scribe(scribe), order, Clerk.at_random(edit rng))
  }

  town
}

// A trader leaves a stroke out of a sign that the clerk knows, and may borrow one from another.
pub fn order_recklessly(edit town: State, edit rng: Rng) {
  clerk = Clerk.at_random(edit rng)
  known = copy town.memory(clerk).examples
  model = rng.choice(known) else panic("a clerk knows every good")
  var kept = model.drawing.strokes()
  _ = kept.remove(rng.below(kept.size))
  if rng.below(2) == 0 {
    kept.push(rng.choice(known.flat_map(it => it.drawing.strokes())) else panic("signs have ink"))
  }

  order = Order { source: model.sign, drawing: Drawing.of(kept) }
  if likeness(order.drawing, model.drawing) > 0 { _ = town.deliver(:trader("ann"), order, clerk) }
}
