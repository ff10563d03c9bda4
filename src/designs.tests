import ./helpers { drawn }

// Applies a design to three bars, which are numbered from the top.
fn from_bars(kept: Kept, added: Str) -> Drawing {
  Design { source: none, kept, added: drawn(added).strokes() }.drawing(drawn("a5-e5 a1-e1 a3-e3"))
}

expect from_bars(:all_but([]), "") == drawn("a1-e1 a3-e3 a5-e5")
expect from_bars(:all_but([3, 1, 3]), "c1-c5") == drawn("a3-e3 c1-c5")
expect from_bars(:all_but([1]), "a1-c1") == drawn("a1-c1 a3-e3 a5-e5")
expect from_bars(:nothing, "c1-c5") == drawn("c1-c5")
expect from_bars(:all_but([each(0, 4)]), "") fails :no_such_stroke(3)
