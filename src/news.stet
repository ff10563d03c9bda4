// What has happened in the market lately, and who has done best from it.
import ./clerks { SignId }
import ./signs { Sign }
import ./state { State }

const signs_shown = 12
const traders_shown = 5

pub fn show(state: State) -> Text {
  var lines: List<Text> = ["NEWS"]
  for (id, sign) in state.signs.all().reversed().limit(signs_shown).to_list().reversed() {
    lines.push("  {event(state, id, sign)}")
  }

  richest = state.traders.all_by(it => it.coins).reversed().limit(traders_shown).to_list()
  if not richest.is_empty() {
    purses = richest.map(((name, trader)) => "{name} {trader.coins}")
    lines.push("\nMost coins: {purses.join(", ")}")
  }

  lines.join("\n")
}

fn event(state: State, id: SignId, sign: Sign) -> Text {
  author = sign.author.title()
  (ancestry, delivery) = match sign.origin {
    :picture => return "#{id} {author} drew {sign.good.phrase}."
    :lesson(_, clerk) =>
      return "#{id} {author} taught {clerk.title} the sign for {sign.good.phrase}."
    :copied(line, outcome) => (line, outcome)
  }

  before = state.sign(ancestry.source).drawing
  count = sign.drawing.stroke_count()
  manner: Text = if count < before.stroke_count() {
    ", cut to {count.with_noun("stroke", "strokes")}"
  } else if sign.drawing != before {
    ", in a new shape"
  } else {
    ""
  }

  mishap: Text = if delivery.good == sign.good { "" } else { " {delivery.summary()}" }
  "#{id} {author} ordered {sign.good.phrase}{manner}.{mishap}"
}
