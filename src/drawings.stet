// A drawing is the ink that strokes leave on the grid. It keeps no trace of their order.
import server/store
import ./refusal { Refusal }
import ./strokes { Direction, grid_size, Peg, Stroke }

// The most that a sign may have. Each gets one digit when it's shown.
pub const max_strokes = 9

// Ink is counted in marks, and a mark joins a peg to its neighbor. Each direction has a layer, with
// a bit for the mark that starts at each peg.
pub type Drawing { layers: [u32; 4] }

pub Drawing is store.Row

// Each row of a layer has a spare bit, so that ink that's shifted sideways stays out of the next
// row.
const row_bits = grid_size + 1

fn bit(peg: Peg) -> u32 { u32(1) << (peg.row * row_bits + peg.column) }

fn marks_of(stroke: Stroke) -> u32 {
  var marks: u32 = 0
  for step in 0..stroke.length { marks |= bit(stroke.peg_at(step)) }
  marks
}

// Whether `marks` has all the ink that these strokes leave in one direction.
spec fn covers(marks: u32, drawn: [Stroke], direction: Direction) -> Bool {
  every stroke in drawn {
    if stroke.direction == direction { (marks_of(stroke) & ~marks) == 0 }
  }
}

fn layer(drawn: [Stroke], direction: Direction) -> u32 {
  // It has the strokes' ink, and nothing more.
  claim covers(result, drawn, direction)
  claim every other: u32 {
    if covers(other, drawn, direction) { (result & ~other) == 0 }
  }

  var marks: u32 = 0
  for stroke in drawn {
    if stroke.direction == direction { marks |= marks_of(stroke) }
  }

  marks
}

pub fn Drawing.of(drawn: [Stroke]) -> Drawing {
  Drawing {
    layers: [
      layer(drawn, :right),
      layer(drawn, :down),
      layer(drawn, :down_right),
      layer(drawn, :down_left),
    ],
  }
}

pub spec fn are_same_strokes(a: [Stroke], b: [Stroke]) -> Bool {
  (every stroke in a { b.has(stroke) }) and (every stroke in b { a.has(stroke) })
}

proof fn same_layer(a: [Stroke], b: [Stroke], direction: Direction) {
  require are_same_strokes(a, b)
  claim layer(a, direction) == layer(b, direction)

  prove covers(layer(a, direction), b, direction) and covers(layer(b, direction), a, direction)
}

// The same strokes make the same drawing, in any order and however often each is repeated.
pub proof fn order_leaves_no_trace(a: [Stroke], b: [Stroke]) {
  require are_same_strokes(a, b)
  claim Drawing.of(a) == Drawing.of(b)

  // A drawing is just its four layers.
  same_layer(a, b, :right)
  same_layer(a, b, :down)
  same_layer(a, b, :down_right)
  same_layer(a, b, :down_left)
}

// Reads paths with spaces between them, such as "a1-c3-e1 c3-c5".
pub fn Drawing.parse(text: Str) -> Drawing? {
  var drawn = List<Stroke>()
  for word in text.words() { drawn.append(try strokes.parse_path(word)) }
  Drawing.of(drawn)
}

fn Drawing.has_mark(self, start: Peg, direction: Direction) -> Bool {
  (@layers[Int(direction)] & bit(start)) != 0
}

// The fewest strokes that leave this ink, from top to bottom. Strokes that continue or overlap one
// another along a line come back as one.
pub fn Drawing.strokes(self) -> List<Stroke> {
  var found = List<Stroke>()
  for row in 0..grid_size {
    for column in 0..grid_size {
      for direction in Direction.all {
        if @stroke_from(Peg { column, row }, direction) is some(stroke) { found.push(stroke) }
      }
    }
  }

  found
}

fn Drawing.stroke_from(self, start: Peg, direction: Direction) -> Stroke? {
  if not @has_mark(start, direction) { return none }
  if start.moved(direction, -1) is some(before) and @has_mark(before, direction) { return none }
  var end = start
  while @has_mark(end, direction) {
    end = end.moved(direction, 1) else panic("a mark ends on the grid")
  }

  Stroke.between(start, end)
}

pub fn Drawing.stroke_count(self) -> Size { @strokes().size }

// Fails unless this could be a sign.
pub fn Drawing.check_size(self) {
  if not (1 <= @stroke_count() <= max_strokes) { fail Refusal.stroke_count(1, max_strokes) }
}

// ## Comparing drawings

pub type Percent = Int where 0 <= it <= 100

// How alike two drawings look. Each mark of either one counts in full if the other has it too, and
// counts half if the other has a parallel mark one peg away.
pub fn likeness(a: Drawing, b: Drawing) -> Percent {
  claim never panics

  full_score = 2 * (a.mark_count() + b.mark_count())
  if full_score == 0 { return 100 }
  100 * (a.score_against(b) + b.score_against(a)) / full_score
}

fn Drawing.mark_count(self) -> Int { @layers.sum(marks => marks.count_ones()) }

fn Drawing.score_against(self, other: Drawing) -> Int {
  claim 0 <= result <= 2 * @mark_count()
  claim if self == other { result == 2 * @mark_count() }

  var score = 0
  for i, marks in @layers {
    spec most = 2 * @layers[..i].sum(done => done.count_ones())

    invariant 0 <= score <= most
    invariant if self == other { score == most }

    score += (marks & other.layers[i]).count_ones() + (marks & blur(other.layers[i])).count_ones()
  }

  score
}

// Spreads each mark to the eight pegs around it.
fn blur(marks: u32) -> u32 {
  claim (marks & result) == marks

  wide = marks | (marks <<% 1) | (marks >> 1)
  wide | (wide <<% row_bits) | (wide >> row_bits)
}
