import ./helpers { drawn }
import ./protocol
import ./signs { Sign }
import ./strokes { Stroke }
import ./traders { Errand }

// What a new trader is told when this is the sign on the wall.
fn errand_for(drawing: Drawing) -> Text {
  trader = Trader { seal: [0; 32], errand: Errand { good: :ox, clerk: :abdi } }
  errand(trader, Example { sign: 7, picture: 1, good: :ox, drawing }, none)
}

test "a trader isn't told to leave out a sign's only stroke" {
  expect errand_for(drawn("a2-e2")).ends_with("You have 0 coins. Type `copy` to earn 9.")
  expect errand_for(drawn("a2-e2-e4")).ends_with("earn 8, or leave strokes out, as in `copy -1`.")
}

test "every command that an errand suggests makes an acceptable copy" (
  first: Stroke,
  rest: List<Stroke>,
) {
  drawing = Drawing.of(rest.first_items(8) + [first])
  sign = Sign { good: :ox, drawing, author: :founders, origin: :picture }
  for index, quoted in errand_for(drawing).split('`').list() {
    if index % 2 == 0 { continue }
    :order(design) = protocol.parse(quoted) else panic("that isn't an order: {quoted}")
    expect sign.check_copy(design.drawing(drawing)) succeeds
  }
}
