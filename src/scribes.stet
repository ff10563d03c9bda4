// The town's scribes, and what their hurry does to a sign.
import random { Rng }
import ./drawings { Drawing }
import ./strokes { Direction, Stroke }

// `haste` is the chance in 100 that a scribe leaves a stroke out, for each that they could spare.
// `tremor` is the chance in 100 that a stroke comes out wrong instead.
pub table Scribe | title: Str | haste: Int | tremor: Int {
  elissa         | "Elissa"   | 3          | 8
  mago           | "Mago"     | 15         | 15
  tabnit         | "Tabnit"   | 6          | 35
}

// No scribe takes a sign below this, and they add to one that a player has cut shorter.
const fewest_strokes = 3

// A copy has one stroke added, left out or misplaced, or else it's faithful.
pub fn Scribe.copy_of(self, original: Drawing, edit rng: Rng) -> Drawing {
  drawn = original.strokes()
  spare = drawn.size - fewest_strokes
  candidates = if spare < 0 {
    flourishes(drawn)
  } else if rng.below(100) < @haste * spare {
    omissions(drawn)
  } else if rng.below(100) < @tremor {
    slips(drawn)
  } else {
    return original
  }

  rng.choice(candidates.filter(candidate => looks_right(candidate, original))) else original
}

// Even in a hurry, a scribe keeps a sign's strokes joined up, so that it still looks like writing.
fn looks_right(candidate: Drawing, original: Drawing) -> Bool {
  candidate.stroke_count() >= min(fewest_strokes, original.stroke_count())
    and piece_count(candidate) <= piece_count(original)
}

fn without(drawn: [Stroke], index: Int) -> List<Stroke> { drawn[..index] + drawn[index + 1..] }

fn omissions(drawn: [Stroke]) -> List<Drawing> {
  List.filled_by(drawn.size, index => Drawing.of(without(drawn, index)))
}

// Each way that one stroke could start or end a peg away from where it should, or both.
fn slips(drawn: [Stroke]) -> List<Drawing> {
  var found = List<Drawing>()
  for index, stroke in drawn {
    for direction in Direction.all {
      for step in [-1, 1] {
        start = stroke.start.moved(direction, step)
        end = stroke.end().moved(direction, step)
        for (from, to) in [(start, some(stroke.end())), (some(stroke.start), end), (start, end)] {
          if from is some(a) and to is some(b) and Stroke.between(a, b) is some(slipped) {
            found.push(Drawing.of(without(drawn, index) + [slipped]))
          }
        }
      }
    }
  }

  found
}

// Each way to add a short tail at the end of a stroke. One that continues or overlaps any stroke
// wouldn't count as a new one.
fn flourishes(drawn: [Stroke]) -> List<Drawing> {
  var found = List<Drawing>()
  for stroke in drawn {
    for direction in Direction.all {
      for step in [-1, 1] {
        tip = stroke.end().moved(direction, step) else continue
        tail = Stroke.between(stroke.end(), tip) else panic("neighbors can be joined")
        grown = Drawing.of(drawn + [tail])
        if grown.stroke_count() > drawn.size { found.push(grown) }
      }
    }
  }

  found
}

// The number of separate groups of strokes that share pegs.
fn piece_count(drawing: Drawing) -> Int {
  var pieces = List<List<strokes.Peg>>()
  for stroke in drawing.strokes() {
    pegs = List.filled_by(stroke.length + 1, step => stroke.peg_at(step))
    touching = pieces.filter(piece => piece.any(peg => pegs.has(peg)))
    pieces.retain(piece => not touching.has(piece))
    pieces.push(touching.flat_map(piece => piece) + pegs)
  }

  pieces.size
}
