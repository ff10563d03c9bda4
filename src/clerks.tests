import ./helpers { drawn }

// A memory of two examples for each good, which has seen these in order.
fn after_seeing(seen: [(Good, Str)]) -> Memory {
  var memory = Memory()
  for i, (good, text) in seen {
    memory.remember(Example { sign: i + 1, picture: 1, good, drawing: drawn(text) }, 2)
  }

  memory
}

test "a sign is read as the example that it's most like" {
  memory = after_seeing([(:door, "b1-b5 d1-d5 b1-d1 b5-d5"), (:ox, "b2-b4 d2-d4 b2-d2")])
  expect memory.reading(drawn("b1-b5 d1-d5 b5-d5")) == :door

  // A door that's drawn too small and too quickly fetches an ox.
  expect memory.reading(drawn("b2-b5 d2-d4")) == :ox
}

test "a clerk doesn't guess at a sign that's less than half like anything" {
  expect Memory().reading(drawn("a1-e1")) is none
  memory = after_seeing([(:staff, "a1-e1")])
  expect memory.reading(drawn("a2-e2")) == :staff
  expect memory.reading(drawn("a2-e2 a4-a5")) is none
}

test "in a tie, the newer example wins" {
  expect after_seeing([(:ox, "a1-e1"), (:door, "a3-e3")]).reading(drawn("a2-e2")) == :door
  expect after_seeing([(:door, "a3-e3"), (:ox, "a1-e1")]).reading(drawn("a2-e2")) == :ox
}

test "an old form is forgotten, but only for newer forms of the same good" {
  memory = after_seeing([(:door, "a1-a5"), (:ox, "a1-e1"), (:ox, "a3-e3"), (:ox, "a5-e5")])
  expect memory.examples.map(example => example.sign) == [4, 3, 1]
  expect memory.reading(drawn("a1-e1")) is none
  expect memory.reading(drawn("a1-a5")) == :door
}
