// The grid, and the straight strokes that can be drawn on it.

pub const grid_size = 5

pub type Coordinate = Int where 0 <= it < grid_size

// A point on the grid. Players write its column as a letter and its row as a digit, from a1 at the
// top left to e5.
pub data Peg { column: Coordinate, row: Coordinate }

pub fn Peg.at(column: Int, row: Int) -> Peg? {
  Peg { column: try Coordinate.of(column), row: try Coordinate.of(row) }
}

spec fn is_label(word: [u8], column: Int, row: Int) -> Bool {
  word.size == 2 and word[0] == 'a' + column and word[1] == '1' + row
}

pub fn Peg.parse(word: Str) -> Peg? {
  claim every peg: Peg { (result == peg) == is_label(word, peg.column, peg.row) }

  if word.size != 2 { return none }
  Peg.at(Int(word[0]) - 'a', Int(word[1]) - '1')
}

pub fn Peg.label(self) -> Text { "{Char(u8('a' + @column))}{@row + 1}" }

pub fn Peg.moved(self, direction: Direction, steps: Int) -> Peg? {
  Peg.at(@column + direction.columns * steps, @row + direction.rows * steps)
}

// No direction points up or straight left, so there's only one way to store each stroke.
pub table Direction | columns: Int | rows: Int | symbol: u8 {
  right             | 1            | 0         | '-'
  down              | 0            | 1         | '|'
  down_right        | 1            | 1         | '\\'
  down_left         | -1           | 1         | '/'
}

pub type Length = Int where 1 <= it < grid_size

pub type Stroke {
  pub readonly start: Peg,
  pub readonly direction: Direction,
  pub readonly length: Length,
} where start.moved(direction, length) is not none

spec fn Stroke.runs(self, from: Peg, to: Peg) -> Bool {
  from == @start
    and to.column == @start.column + @direction.columns * @length
    and to.row == @start.row + @direction.rows * @length
}

// Returns none unless the pegs are different, and share a row, a column or a diagonal.
pub fn Stroke.between(a: Peg, b: Peg) -> Stroke? {
  // It's the one stroke that has those ends, whichever is given first.
  claim every stroke: Stroke {
    (result == stroke) == (stroke.runs(a, b) or stroke.runs(b, a))
  }

  length = try Length.of(max((a.column - b.column).abs(), (a.row - b.row).abs()))
  for direction in Direction.all {
    if a.moved(direction, length) == b { return Stroke { start: a, direction, length } }
    if b.moved(direction, length) == a { return Stroke { start: b, direction, length } }
  }

  none
}

pub fn Stroke.peg_at(self, step: Int) -> Peg {
  require 0 <= step <= @length

  @start.moved(@direction, step) else panic("both ends of a stroke are on the grid")
}

pub fn Stroke.end(self) -> Peg { @peg_at(@length) }

pub fn Stroke.label(self) -> Text { "{@start.label()}-{@end().label()}" }

spec fn Stroke.is_typed(self, from: [u8], to: [u8]) -> Bool {
  is_label(from, @start.column, @start.row)
    and is_label(
      to,
      @start.column + @direction.columns * @length,
      @start.row + @direction.rows * @length,
    )
}

// Whether a word is a path that has the stroke's two ends side by side, either way round.
pub spec fn Stroke.is_in(self, word: [u8]) -> Bool {
  pegs = word.parts('-')
  word.size > 0 and word[0] >= 'a' and any i in 1..pegs.size {
    @is_typed(pegs[i - 1], pegs[i]) or @is_typed(pegs[i], pegs[i - 1])
  }
}

// Reads pegs joined by dashes, such as a1-c3-e1, which has a stroke from each peg to the next.
pub fn parse_path(word: Str) -> List<Stroke>? {
  claim if result is some(found) {
    every stroke: Stroke { found.has(stroke) == stroke.is_in(word) }
  }

  var pegs = List<Peg>(), path = List<Stroke>()
  for part in word.split('-') { pegs.push(try Peg.parse(part)) }
  if pegs.size < 2 { return none }

  spec labels = word.parts('-')
  prove every i in 0..pegs.size { is_label(labels[i], pegs[i].column, pegs[i].row) }
  prove word.size > 0 and word[0] >= 'a'
  for i in 1..pegs.size {
    invariant every stroke: Stroke {
      path.has(stroke) == any j in 1..i {
        stroke.is_typed(labels[j - 1], labels[j]) or stroke.is_typed(labels[j], labels[j - 1])
      }
    }

    path.push(try Stroke.between(pegs[i - 1], pegs[i]))
  }

  path
}

expect parse_path("c3-a1-a5")?.map(stroke => stroke.label()) == ["a1-c3", "a1-a5"]
expect parse_path(each("", "a1", "a1-", "a1-a1", "a1-b3", "a1-f1", "a0-a1", "a1-é")) is none

test "a stroke is the same from either end" (a: Peg, b: Peg) {
  expect Stroke.between(a, b) == Stroke.between(b, a)
}

test "a stroke reads back from its label" (stroke: Stroke) {
  expect parse_path(stroke.label()) == [stroke]
}
