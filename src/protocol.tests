import random { Rng }
import ./helpers { drawn, new_town }
import ./state
import ./strokes { Peg }

// One of the many ways to type some strokes. They come in any order and from either end. Some are
// repeated or made in two goes, and those that meet may be chained.
fn spell(meant: [Stroke], edit rng: Rng) -> List<Text> {
  var pieces = List<(Peg, Peg)>()
  for stroke in meant {
    for _ in 0..=rng.below(2) {
      stop = stroke.peg_at(1 + rng.below(stroke.length))
      pieces.push((stroke.start, stop))
      if stop != stroke.end() { pieces.push((stop, stroke.end())) }
    }
  }

  rng.shuffle(edit pieces)
  var words = List<Text>()
  for (a, b) in pieces {
    (from, to) = if rng.below(2) == 0 { (a, b) } else { (b, a) }
    if words.find_where(word => word.ends_with(from.label())) is some(at) and rng.below(3) > 0 {
      words[at].add("-{to.label()}")
    } else {
      words.push("{from.label()}-{to.label()}")
    }
  }

  words
}

fn typed(command: Str, take words: List<Text>, edit rng: Rng) -> Text {
  rng.shuffle(edit words)
  line = "{command} {words.join(if rng.below(2) == 0 { " " } else { " \t " })}"
  if rng.below(2) == 0 { line } else { line.upper_ascii() }
}

fn design_of(line: Str) -> Design {
  :order(design) = parse(line) else panic("that isn't an order: {line}")
  design
}

test "however strokes are typed, each command gets the drawing that was meant" (
  meant: List<Stroke>,
  seed: Int,
) {
  var rng = random.new(seed)
  drawing = Drawing.of(meant)
  expect design_of(typed("draw", spell(meant, edit rng), edit rng)).drawing(drawn("a1-e1"))
    == drawing
  expect parse(typed("sketch", spell(meant, edit rng), edit rng)) == :sketch(drawing)
  for command in ["picture", "redraw"] {
    expect parse(typed("{command} hook", spell(meant, edit rng), edit rng))
      == :picture(Picture { good: :hook, drawing, is_redraw: command == "redraw" })
  }
}

type Founding = Int where 1 <= it <= 6

test "however a copy is typed, it's read as the strokes that were kept and added" (
  source: Founding,
  added: List<Stroke>,
  clerk: Clerk,
  seed: Int,
) {
  var rng = random.new(seed), town = new_town()
  var meant = copy added.first_items(3), words = spell(meant, edit rng) + ["#{source}"]
  original = town.sign(source).drawing
  for index, stroke in original.strokes() {
    if index > 0 and (meant.size >= 8 or rng.below(2) == 0) {
      words.append(List.filled(1 + rng.below(2), "-{index + 1}"))
    } else {
      meant.push(stroke)
    }
  }

  reading = town.memory(clerk).reading(Drawing.of(meant))
  design = design_of(typed("copy", words, edit rng))
  expect design.source == source

  order = state.Order { source, drawing: design.drawing(original) }
  expect order.drawing == Drawing.of(meant)
  expect town.deliver(:trader("ann"), order, clerk).delivery.good == reading
}
