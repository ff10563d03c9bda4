// Helpers for tests that work on a plain State.
import ./drawings { Drawing }
import ./state { State }

pub fn drawn(text: Str) -> Drawing { Drawing.parse(text) else panic("a test's strokes are valid") }

// A town that has just been founded. Its ox is #1 and its door is #2.
pub fn new_town() -> State {
  var town = State.new()
  town.found()
  town
}
