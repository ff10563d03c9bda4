// Shows drawings as plain text.
import ./drawings { Drawing }
import ./strokes { grid_size, Stroke }

// There's a character for each peg, and one between each two.
const canvas_size = 2 * grid_size - 1
const bare_peg: u8 = '.'

// The rows of a drawing. `symbol` gives the character for a stroke, from its position and itself.
fn paint(drawing: Drawing, symbol: fn(Int, Stroke) -> u8) -> List<Text> {
  var canvas = List.filled_by(canvas_size, y => List.filled_by(canvas_size, x => background(x, y)))
  for index, stroke in drawing.strokes() {
    for step in 0..=2 * stroke.length {
      x = 2 * stroke.start.column + step * stroke.direction.columns
      y = 2 * stroke.start.row + step * stroke.direction.rows
      crossing: u8 = if step % 2 == 0 { '+' } else { 'X' }
      canvas[y][x] = if canvas[y][x] == background(x, y) { symbol(index, stroke) } else { crossing }
    }
  }

  canvas.map(row => row.utf8_lossy())
}

fn background(x: Int, y: Int) -> u8 {
  if x % 2 == 0 and y % 2 == 0 { bare_peg } else { ' ' }
}

fn rows(drawing: Drawing) -> List<Text> { paint(drawing, (_, stroke) => stroke.direction.symbol) }

// A drawing with lines of text under it. `link` goes in the gap after it, and has two characters.
pub data Card { drawing: Drawing, captions: List<Text>, link: Text = "" }

// A row of cards fits in 80 columns.
const cards_per_row = 6
const card_width = 13

pub fn gallery(cards: [Card]) -> Text {
  var shelves = List<Text>()
  for shelf in cards.chunks(cards_per_row) {
    var lines = List<Text>()
    for place, card in shelf {
      var card_lines = rows(card.drawing) + card.captions
      card_lines[canvas_size / 2].add(" {card.link}")
      for y, line in card_lines {
        lines.grow_to(y + 1, "")
        lines[y] = "{lines[y].pad_end(2 + place * card_width)}{line}".trim_end()
      }
    }

    shelves.push(lines.join("\n"))
  }

  shelves.join("\n\n")
}

// A drawing to work from. It's shown with the pegs' names, and again with each stroke's number.
pub fn study(drawing: Drawing) -> Text {
  require drawing.stroke_count() <= drawings.max_strokes

  numbered = paint(drawing, (index, _) => u8('1' + index))
  drawn = drawing.strokes()
  var lines: List<Text> = ["    a b c d e"]
  for y, row in rows(drawing) {
    heading: Text = if y % 2 == 0 { "{y / 2 + 1}" } else { " " }
    legend: Text = if drawn.get(y) is some(stroke) { "{y + 1}: {stroke.label()}" } else { "" }
    lines.push("  {heading} {row}     {numbered[y]}     {legend}".trim_end())
  }

  lines.join("\n")
}

test "a study shows each stroke, its number, and where strokes meet" {
  drawing = Drawing.parse("a1-b2 b1-a2 a4-e4 c3-c5") else panic("it's a drawing")
  expect study(drawing).lines() == [
    `    a b c d e`,
    `  1 \ / . . .     1 2 . . .     1: a1-b2`,
    `     X             X            2: b1-a2`,
    `  2 / \ . . .     2 1 . . .     3: c3-c5`,
    `                                4: a4-e4`,
    `  3 . . | . .     . . 3 . .`,
    `        |             3`,
    `  4 ----+----     4444+4444`,
    `        |             3`,
    `  5 . . | . .     . . 3 . .`,
  ]
}

test "a gallery keeps each caption under its drawing, and starts a new row after six" {
  drawing = Drawing.parse("a1-e1") else panic("it's a drawing")
  cards = List.filled_by(7, i => Card { drawing, captions: List.filled(i % 2 + 1, "card {i}") })
  lines = gallery(cards).lines()
  expect lines[0] == "  ---------  ".repeat(6).trim_end()
  expect lines[10] == "               card 1                    card 3                    card 5"
  expect lines[11..13] == ["", "  ---------"]
}
