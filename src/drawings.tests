import random

fn labels(text: Str) -> Text? {
  (try Drawing.parse(text)).strokes().map(stroke => stroke.label()).join(" ")
}

test labels {
  "c5-c3 e1-c3-a1"    => "a1-c3 e1-c3 c3-c5"
  "a1-c1-e1"          => "a1-e1"
  "a1-d1 b1-e1 a1-b1" => "a1-e1"
  "a1-b1 c1-e1"       => "a1-b1 c1-e1"
  "d1-e1 a2-b2"       => "d1-e1 a2-b2"
  "a1-b3"             => none
}

test "the order of the strokes leaves no trace" (drawn: List<Stroke>, seed: u32) {
  var shuffled = copy drawn, rng = random.new(seed)
  rng.shuffle(edit shuffled)
  expect Drawing.of(shuffled) == Drawing.of(drawn)
}

test "a drawing's strokes draw it again, and are no more than were drawn" (drawn: List<Stroke>) {
  drawing = Drawing.of(drawn)
  expect Drawing.of(drawing.strokes()) == drawing
  expect drawing.stroke_count() <= drawn.size
}

fn likeness_of(a: Str, b: Str) -> Int? { likeness(try Drawing.parse(a), try Drawing.parse(b)) }

test likeness_of {
  "a1-e1", "e1-a1"       => 100
  "a1-e1", "a2-e2"       => 50
  "a1-e1", "a3-e3"       => 0
  "a1-e1", "a1-a5"       => 0
  "a1-e1", "a1-e1 a1-a5" => 66
  "e1-e2", "a2-a3"       => 0
}

// A plain version of likeness, with lists of marks in place of bits.
data Mark { column: Int, row: Int, direction: Direction }

fn plain_marks(drawn: [Stroke]) -> List<Mark> {
  var marks = List<Mark>()
  for stroke in drawn {
    for step in 0..stroke.length {
      marks.push_unique(Mark {
        column: stroke.start.column + step * stroke.direction.columns,
        row: stroke.start.row + step * stroke.direction.rows,
        direction: stroke.direction,
      })
    }
  }

  marks
}

fn plain_halves(mark: Mark, others: [Mark]) -> Int {
  if others.has(mark) { return 2 }
  is_near = others.any(other => {
    other.direction == mark.direction
      and (other.column - mark.column).abs() <= 1
      and (other.row - mark.row).abs() <= 1
  })

  if is_near { 1 } else { 0 }
}

test "likeness agrees with a plain version" (first: Stroke, rest: List<Stroke>, b: List<Stroke>) {
  a = rest + [first]
  ours = plain_marks(a)
  theirs = plain_marks(b)
  halves =
    ours.sum(mark => plain_halves(mark, theirs)) + theirs.sum(mark => plain_halves(mark, ours))
  expect likeness(Drawing.of(a), Drawing.of(b)) == 50 * halves / (ours.size + theirs.size)
}
