// How a player says what to draw, in terms of the sign that they're copying.
import ./clerks { SignId }
import ./drawings { Drawing }
import ./refusal { Refusal }
import ./strokes { Stroke }

// Which of the source's strokes are drawn. They're numbered from 1, as a study shows them.
pub type Kept = nothing | all_but(List<Int>)

// With no `source`, it's the sign that the trader was last shown for their errand.
pub data Design { source: SignId?, kept: Kept, added: List<Stroke> }

pub fn Design.drawing(self, original: Drawing) -> Drawing {
  :all_but(left_out) = @kept else return Drawing.of(@added)
  originals = original.strokes()
  if left_out.any(number => not (1 <= number <= originals.size)) {
    fail Refusal.no_such_stroke(originals.size)
  }

  var drawn = copy @added
  for index, stroke in originals {
    if not left_out.has(index + 1) { drawn.push(stroke) }
  }

  Drawing.of(drawn)
}
