// The public wall, and the other things that anyone may look at.
import ./art { Card }
import ./clerks { Clerk, Example }
import ./confusions { Misreading }
import ./descent
import ./goods { Good }
import ./letters
import ./news
import ./protocol { Look }
import ./refusal { Refusal }
import ./state { State }

const pairs_shown = 3

pub fn show(state: State, look: Look) -> Text {
  match look {
    :wall => overview(state)
    :descent_of_good(good) => {
      wall_sign = state.wall_sign(good) else fail Refusal.not_drawn(good)
      descent.show(state, wall_sign.sign)
    }
    :descent_of_sign(id) => descent.show(state, id)
    :clerk(clerk) => memory_of(state, clerk)
    :news => news.show(state)
    :script => script(state)
  }
}

fn example_card(example: Example) -> Card {
  Card { drawing: example.drawing, captions: [example.good.name, "#{example.sign}"] }
}

fn then_and_now(state: State, wall_sign: Example) -> List<Card> {
  ancestry = state.sign(wall_sign.sign).ancestry()
  first = wall_sign.picture
  age: Text = if ancestry is some(known) { "copy {known.copies}" } else { "uncopied" }
  [
    Card {
      drawing: state.sign(first).drawing,
      captions: [wall_sign.good.name, "#{first}"],
      link: "=>",
    },
    Card { drawing: wall_sign.drawing, captions: [age, "#{wall_sign.sign}"] },
  ]
}

fn overview(state: State) -> Text {
  cards = state.wall_signs().flat_map(wall_sign => then_and_now(state, wall_sign))
  var text = "THE WALL: each first picture => the sign in use\n\n{art.gallery(cards)}"
  undrawn = Good.all.filter(good => state.wall_sign(good) is none).map(good => good.name)
  if not undrawn.is_empty() { text.add("\n\nNot yet drawn: {undrawn.join(" ")}") }
  "{text}\n\n{most_confused(state)}"
}

fn most_confused(state: State) -> Text {
  var cards = List<Card>(), warnings = ""
  for pair in confusions.ranked(state).first_items(pairs_shown) {
    var first = example_card(pair.first)
    first.link = "<>"
    first.captions.push("{pair.likeness}% alike")
    cards.append([first, example_card(pair.second)])
    for mistake in pair.misreadings { warnings.add("\n{mistake.warning()}") }
  }

  "MOST EASILY CONFUSED\n\n{art.gallery(cards)}\n{warnings}".trim_end()
}

fn script(state: State) -> Text {
  var cards = List<Card>(), warnings = "", count = 0
  for sign in state.wall_signs() {
    var card = example_card(sign)
    if letters.is_letter(state, sign) {
      card.captions.push("letter")
      count += 1
    }

    cards.push(card)
    for clerk in Clerk.all {
      if Misreading.of(state, clerk, sign) is some(mistake) {
        warnings.add("\n{mistake.warning()}")
      }
    }
  }

  page = "THE SCRIPT: the signs in use\n\n{art.gallery(cards)}\n{warnings}"
  "{page.trim_end()}\n\nLetters: {count} of {cards.size}"
}

fn memory_of(state: State, clerk: Clerk) -> Text {
  examples = state.memory(clerk).examples.sorted_by(example => Int(example.good))
  gallery = art.gallery(examples.map(example => example_card(example)))
  "{clerk.title} remembers the last {clerk.span} signs for each good:\n\n{gallery}"
}
