// The public wall, and the other things that anyone may look at.
import ./art { Card }
import ./clerks { Clerk, Example }
import ./goods { Good }
import ./protocol { Look }
import ./state { State }

pub fn show(state: State, look: Look) -> Text {
  match look {
    :wall => overview(state)
    :clerk(clerk) => memory_of(state, clerk)
  }
}

fn example_card(example: Example) -> Card {
  Card { drawing: example.drawing, captions: [example.good.name, "#{example.sign}"] }
}

fn overview(state: State) -> Text {
  cards = state.current_signs().map(example => example_card(example))
  var text = "THE WALL: the signs in use\n\n{art.gallery(cards)}"
  undrawn = Good.all.filter(good => state.current_sign(good) is none).map(good => good.name)
  if not undrawn.is_empty() { text.add("\n\nNot yet drawn: {undrawn.join(" ")}") }
  text
}

fn memory_of(state: State, clerk: Clerk) -> Text {
  examples = state.memory(clerk).examples.sorted_by(example => Int(example.good))
  gallery = art.gallery(examples.map(example => example_card(example)))
  "{clerk.title} remembers the last {clerk.span} signs for each good:\n\n{gallery}"
}
