// The signs that have become a shared script. Nothing is saved about a letter, so a sign stops
// being one as soon as a clerk would get it wrong.
import ./clerks { Clerk, Example }
import ./state { State }

pub const most_strokes = 3

// `sign` is one that's on the wall.
pub fn is_letter(state: State, sign: Example) -> Bool {
  claim result
    == (sign.drawing.stroke_count() <= 3
      and every clerk: Clerk { state.memory(clerk).reading(sign.drawing) == sign.good })

  sign.drawing.stroke_count() <= most_strokes
    and Clerk.all.all(clerk => state.memory(clerk).reads_rightly(sign))
}
