// Shows how a sign came down from its first picture.
import ./art { Card }
import ./clerks { SignId }
import ./state { State }

// With the first picture, these fill two rows.
const changes_per_page = 11

// The signs that changed the drawing on the way to `id`, newest first, and at most `limit` of them.
fn changes(state: State, id: SignId, limit: Int) -> List<SignId> {
  var found = List<SignId>(), at = id
  while found.size < limit {
    form = state.sign(at).ancestry()?.form else break
    at = state.sign(form).source() else break
    found.push(form)
  }

  found
}

pub fn show(state: State, id: SignId) -> Text {
  sign = state.sign(id)
  study = art.study(sign.drawing)
  (ancestry, purpose) = match sign.origin {
    :picture =>
      return "#{id} is a first picture of {sign.good.phrase}, by {sign.author.title()}.\n\n{study}"
    :copied(line, delivery) => (line, "to order {sign.good.phrase}. {delivery.summary()}")
    :lesson(line, clerk) => (line, "to teach {clerk.title} the sign for {sign.good.phrase}.")
  }

  found = changes(state, id, changes_per_page + 1)
  older = found.get(changes_per_page)
  var cards = [card(state, ancestry.picture)]
    + found.first_items(changes_per_page).reversed().map(form => card(state, form))
  for edit linked in cards[..cards.size - 1] { linked.link = "=>" }
  if older is not none { cards[0].link = "~~" }

  var text = """
    #{id} was copied from #{ancestry.source} by {sign.author.title()}, {purpose}

    {study}

    It's copy {ancestry.copies} in its line. Here is the first picture, and each change since:

    {art.gallery(cards)}
    """
  if older is some(next) {
    text.add("\n\nFor the earlier changes at ~~, type: wall #{next}")
  }

  text
}

fn card(state: State, id: SignId) -> Card {
  sign = state.sign(id)
  Card { drawing: sign.drawing, captions: ["#{id}", sign.author.title()] }
}
