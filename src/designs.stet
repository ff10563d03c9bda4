// How a player says what to draw, in terms of the sign that they're copying.
import ./clerks { SignId }
import ./drawings { Drawing }
import ./refusal { Refusal }
import ./strokes { Stroke }

// Which of the source's strokes are drawn. They're numbered from 1, as a study shows them.
pub type Kept = nothing | all_but(List<Int>)

// With no `source`, it's the sign that the trader was last shown for their errand.
pub data Design { source: SignId?, kept: Kept, added: List<Stroke> }

// Whether these are the strokes that a design calls for, given those of its source.
spec fn Design.calls_for(self, drawn: [Stroke], originals: [Stroke]) -> Bool {
  every stroke: Stroke {
    drawn.has(stroke)
      == (@added.has(stroke)
        or (@kept is :all_but(left_out) and any index, original in originals {
          original == stroke and not left_out.has(index + 1)
        }))
  }
}

pub fn Design.drawing(self, original: Drawing) -> Drawing {
  // It's the ink of the strokes that were kept or added, and of no others.
  claim if succeeds and original.strokes() returns shown {
    any meant: List<Stroke> { @calls_for(meant, shown) and result == Drawing.of(meant) }
  }

  :all_but(left_out) = @kept else return Drawing.of(@added)
  originals = original.strokes()
  if left_out.any(number => not (1 <= number <= originals.size)) {
    fail Refusal.no_such_stroke(originals.size)
  }

  var drawn = copy @added
  for index, stroke in originals {
    invariant @calls_for(drawn, originals[..index])

    if not left_out.has(index + 1) { drawn.push(stroke) }
  }

  Drawing.of(drawn)
}

pub spec fn Design.is_reordering_of(self, other: Design) -> Bool {
  (every stroke: Stroke { @added.has(stroke) == other.added.has(stroke) })
    and match (@kept, other.kept) {
      (:nothing, :nothing) => true
      (:all_but(ours), :all_but(theirs)) => every number: Int {
        ours.has(number) == theirs.has(number)
      }
      else => false
    }
}

pub proof fn order_leaves_no_trace(a: Design, b: Design, original: Drawing) {
  require a.is_reordering_of(b)
  claim if original.strokes() returns _
      and a.drawing(original) returns first
      and b.drawing(original) returns second {
    first == second
  }

  prove every x: List<Stroke> {
    every y: List<Stroke> {
      if drawings.are_same_strokes(x, y) { Drawing.of(x) == Drawing.of(y) }
    }
  } by {
    drawings.order_leaves_no_trace(x, y)
  }
}
