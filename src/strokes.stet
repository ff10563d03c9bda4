// The grid, and the straight strokes that can be drawn on it.

pub const grid_size = 5

pub type Coordinate = Int where 0 <= it < grid_size

// A point on the grid. Players write its column as a letter and its row as a digit, from a1 at the
// top left to e5.
pub data Peg { column: Coordinate, row: Coordinate }

pub fn Peg.at(column: Int, row: Int) -> Peg? {
  Peg { column: try Coordinate.of(column), row: try Coordinate.of(row) }
}

pub fn Peg.parse(word: Str) -> Peg? {
  if word.size != 2 { return none }
  Peg.at(Int(word[0]) - 'a', Int(word[1]) - '1')
}

pub fn Peg.label(self) -> Text { "{Char(u8('a' + @column))}{@row + 1}" }

pub fn Peg.moved(self, direction: Direction, steps: Int) -> Peg? {
  Peg.at(@column + direction.columns * steps, @row + direction.rows * steps)
}

// No direction points up or straight left, so there's only one way to store each stroke.
pub table Direction | columns: Int | rows: Int | symbol: u8 {
  right             | 1            | 0         | '-'
  down              | 0            | 1         | '|'
  down_right        | 1            | 1         | '\\'
  down_left         | -1           | 1         | '/'
}

pub type Length = Int where 1 <= it < grid_size

pub type Stroke {
  pub readonly start: Peg,
  pub readonly direction: Direction,
  pub readonly length: Length,
} where start.moved(direction, length) is not none

// Returns none unless the pegs are different, and share a row, a column or a diagonal.
pub fn Stroke.between(a: Peg, b: Peg) -> Stroke? {
  length = try Length.of(max((a.column - b.column).abs(), (a.row - b.row).abs()))
  for direction in Direction.all {
    if a.moved(direction, length) == b { return Stroke { start: a, direction, length } }
    if b.moved(direction, length) == a { return Stroke { start: b, direction, length } }
  }

  none
}

pub fn Stroke.peg_at(self, step: Int) -> Peg {
  require 0 <= step <= @length

  @start.moved(@direction, step) else panic("both ends of a stroke are on the grid")
}

pub fn Stroke.end(self) -> Peg { @peg_at(@length) }

pub fn Stroke.label(self) -> Text { "{@start.label()}-{@end().label()}" }

// Reads pegs joined by dashes, such as a1-c3-e1, which has a stroke from each peg to the next.
pub fn parse_path(word: Str) -> List<Stroke>? {
  var pegs = List<Peg>(), path = List<Stroke>()
  for part in word.split('-') { pegs.push(try Peg.parse(part)) }
  if pegs.size < 2 { return none }
  for i in 1..pegs.size { path.push(try Stroke.between(pegs[i - 1], pegs[i])) }
  path
}

expect parse_path("c3-a1-a5")?.map(stroke => stroke.label()) == ["a1-c3", "a1-a5"]
expect parse_path(each("", "a1", "a1-", "a1-a1", "a1-b3", "a1-f1", "a0-a1", "a1-é")) is none

test "a stroke is the same from either end" (a: Peg, b: Peg) {
  expect Stroke.between(a, b) == Stroke.between(b, a)
}

test "a stroke reads back from its label" (stroke: Stroke) {
  expect parse_path(stroke.label()) == [stroke]
}
