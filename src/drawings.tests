import random

fn labels(text: Str) -> Text? {
  (try Drawing.parse(text)).strokes().map(stroke => stroke.label()).join(" ")
}

test labels {
  "c5-c3 e1-c3-a1"    => "a1-c3 e1-c3 c3-c5"
  "a1-c1-e1"          => "a1-e1"
  "a1-d1 b1-e1 a1-b1" => "a1-e1"
  "a1-b1 c1-e1"       => "a1-b1 c1-e1"
  "d1-e1 a2-b2"       => "d1-e1 a2-b2"
  "a1-b3"             => none
}

test "the order of the strokes leaves no trace" (drawn: List<Stroke>, seed: u32) {
  var shuffled = copy drawn, rng = random.new(seed)
  rng.shuffle(edit shuffled)
  expect Drawing.of(shuffled) == Drawing.of(drawn)
}

test "a drawing's strokes draw it again, and are no more than were drawn" (drawn: List<Stroke>) {
  drawing = Drawing.of(drawn)
  expect Drawing.of(drawing.strokes()) == drawing
  expect drawing.stroke_count() <= drawn.size
}
