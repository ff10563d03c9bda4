import ./helpers { drawn }
import ./traders { Errand }

// What a new trader is told when this is the sign on the wall.
fn errand_for(drawing: Drawing) -> Text {
  trader = Trader { seal: [0; 32], errand: Errand { good: :ox, clerk: :abdi } }
  errand(trader, Example { sign: 7, picture: 1, good: :ox, drawing })
}

test "a trader isn't told to leave out a sign's only stroke" {
  expect errand_for(drawn("a2-e2")).ends_with("You have 0 coins. Type `copy` to earn 9.")
  expect errand_for(drawn("a2-e2-e4")).ends_with("earn 8, or leave strokes out, as in `copy -1`.")
}
