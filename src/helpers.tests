// The drawings, towns and ways of looking at them that several files of tests share.
import random { Rng }
import ./clerks { Clerk, SignId }
import ./drawings { Drawing, likeness }
import ./goods { Good }
import ./scribes { Scribe }
import ./state { Order, State }

// ## Drawings

pub const founders_ox = "a1-b2 e1-d2 a2-e2 b2-b4-c5-d4-d2 b4-d4"
pub const hornless_ox = "a2-e2 b2-b4-c5-d4-d2 b4-d4"
pub const new_ox = "a1-a5 c1-c5 e1-e5 a1-e1 a3-e3"
pub const founders_door = "b5-b1-d1-d5 c3-d3 a5-e5"
pub const hurried_door = "b2-d2-d4-b4-b2"  // A new clerk takes this for an ox.
pub const worn_door = "b1-d1 b1-b5 d1-d5"
pub const new_door = "a1-e5 e1-a5 a1-e1 a5-e5 c1-c5"
pub const half_worn_jar = "b1-d1 b1-b2 d1-d2"
pub const worn_jar = "b1-d1 b1-b3 d1-d3"
pub const wheel = "a3-c1-e3-c5-a3 a3-e3 c1-c5"
pub const diamond = "c1-e3-c5-a3-c1 a3-e3"

pub fn drawn(text: Str) -> Drawing { Drawing.parse(text) else panic("a test's strokes are valid") }

// ## Towns

// A town that has just been founded. Its ox is #1 and its door is #2.
pub fn new_town() -> State {
  var town = State.new()
  town.found()
  town
}

// Hands a clerk a new form of a good's sign, which they have to read rightly.
pub fn wear(edit town: State, good: Good, paths: Str, clerk: Clerk) {
  source = town.wall_sign(good)?.sign else panic("that good has a sign")
  expect town.deliver(:trader("ann"), Order { source, drawing: drawn(paths) }, clerk).is_right()
}

// Abdi alone has seen Ann wear the jar down, as #7 and #8. The others take #8 for a door.
pub fn town_with_worn_jar() -> State {
  var town = new_town()
  wear(edit town, :jar, half_worn_jar, :abdi)
  wear(edit town, :jar, worn_jar, :abdi)
  town
}

// A town whose scribes have had time to wear its signs down.
pub fn town_after_scribes(seed: Int) -> State {
  var town = new_town(), rng = random.new(seed)
  for round in 0..200 {
    scribe = Scribe.all[round % Scribe.all.size]
    order = town.scribe_order(scribe, edit rng)
    _ = town.deliver(:scribe(scribe), order, Clerk.at_random(edit rng))
  }

  town
}

// A trader leaves a stroke out of a sign that the clerk knows, and may borrow one from another.
pub fn order_recklessly(edit town: State, edit rng: Rng) {
  clerk = Clerk.at_random(edit rng)
  known = copy town.memory(clerk).examples
  original = rng.choice(known) else panic("a clerk knows every good")
  var kept = original.drawing.strokes()
  _ = kept.remove(rng.below(kept.size))
  if rng.below(2) == 0 {
    kept.push(rng.choice(known.flat_map(it => it.drawing.strokes())) else panic("signs have ink"))
  }

  order = Order { source: original.sign, drawing: Drawing.of(kept) }
  if likeness(order.drawing, original.drawing) > 0 {
    _ = town.deliver(:trader("ann"), order, clerk)
  }
}

// ## Looking at a town and its pages

// The signs that a clerk remembers, newest first.
pub fn remembered(town: State, clerk: Clerk) -> List<Int> {
  town.memory(clerk).examples.map(example => Int(example.sign))
}

// Follows a sign's sources, one at a time.
pub fn first_picture_of(town: State, id: SignId) -> SignId {
  var first = id
  while town.sign(first).source() is some(source) { first = source }
  first
}

// The signs that a page names, in order.
pub fn numbers_in(page: Str) -> List<Int> {
  page.words().filter_map(word => word.strip_prefix("#")?.to_int())
}

// The lines of a page that say who would get a sign wrong.
pub fn warnings_in(page: Str) -> List<Text> {
  page.lines()
    .filter(line => Clerk.all.any(clerk => line.starts_with(clerk.title)))
    .map(line => "{line}")
}
