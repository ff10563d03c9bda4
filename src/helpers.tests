// Helpers for tests that work on a plain State.
import random
import ./clerks { Clerk }
import ./drawings { Drawing }
import ./scribes { Scribe }
import ./state { State }

pub fn drawn(text: Str) -> Drawing { Drawing.parse(text) else panic("a test's strokes are valid") }

// A town that has just been founded. Its ox is #1 and its door is #2.
pub fn new_town() -> State {
  var town = State.new()
  town.found()
  town
}

// A town whose scribes have had time to wear its signs down.
pub fn worn_town(seed: Int) -> State {
  var town = new_town(), rng = random.new(seed)
  for round in 0..200 {
    scribe = Scribe.all[round % Scribe.all.size]
    order = town.scribe_order(scribe, edit rng)
    _ = town.deliver(:scribe(scribe), order, Clerk.at_random(edit rng))
  }

  town
}
