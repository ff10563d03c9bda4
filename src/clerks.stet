// The warehouse clerks, who read a sign by comparing it with the examples that they remember.
import random { Rng }
import server/store
import ./drawings { Drawing, likeness }
import ./goods { Good }
import ./strokes { Stroke }

// A clerk won't guess at a sign that's less like every example than this.
const least_likeness = 50

// `span` is how many examples of each good the clerk remembers.
pub table Clerk | title: Str | span: Int {
  abdi          | "Abdi"     | 2
  batnoam       | "Batnoam"  | 4
  hanno         | "Hanno"    | 6
}

pub fn Clerk.at_random(edit rng: Rng) -> Clerk {
  rng.choice(Clerk.all) else panic("there are clerks")
}

// Signs are numbered from 1, in the order that they were made.
pub type SignId = Int where it >= 1

// `picture` is the first picture that the sign descends from, or the sign itself.
pub data Example { sign: SignId, picture: SignId, good: Good, drawing: Drawing }

// One clerk's examples, with the newest first.
pub type Memory { pub readonly examples: List<Example> = [] }

pub Memory is store.Row

pub fn Memory.new() -> Memory { Memory {} }

// Whether the clerk reads a drawing by this example. It's at least 50% alike, none is closer, and
// no newer one is as close.
pub spec fn Memory.reads_by(self, drawing: Drawing, example: Example) -> Bool {
  score = likeness(drawing, example.drawing)
  score >= 50
    and (every known in @examples { likeness(drawing, known.drawing) <= score })
    and any at, chosen in @examples {
      chosen == example
        and every newer in @examples[..at] { likeness(drawing, newer.drawing) < score }
    }
}

// Returns the example that's most like the drawing, and the newest of those in a tie.
pub fn Memory.closest(self, drawing: Drawing) -> Example? {
  claim every example: Example { (result == example) == @reads_by(drawing, example) }

  closest = try @examples.min_by(example => -likeness(drawing, example.drawing))
  if likeness(drawing, closest.drawing) < least_likeness { return none }
  closest
}

// Returns the good that the clerk would bring for a drawing.
pub fn Memory.reading(self, drawing: Drawing) -> Good? {
  // A clerk gives up only if nothing that they remember is at least 50% alike.
  claim (result is none) == every known in @examples { likeness(drawing, known.drawing) < 50 }

  // Otherwise they name the good of the example that they read it by.
  claim if result is some(good) {
    any chosen in @examples { chosen.good == good and @reads_by(drawing, chosen) }
  }

  @closest(drawing)?.good
}

pub fn Memory.reads_rightly(self, sign: Example) -> Bool { @reading(sign.drawing) == sign.good }

// Drawing the same strokes in another order never changes the reading.
pub proof fn order_never_changes_a_reading(memory: Memory, a: [Stroke], b: [Stroke]) {
  require is_permutation(a, b)
  claim memory.reading(Drawing.of(a)) == memory.reading(Drawing.of(b))

  drawings.order_leaves_no_trace(a, b)
}

pub spec fn Memory.is_newest_first(self) -> Bool {
  every at, example in @examples {
    every newer in @examples[..at] { newer.sign > example.sign }
  }
}

// Whether this is `before` with one more example, which is now the newest. If `span` of its good
// were known already, the oldest of those has gone. Everything else is as it was.
pub spec fn Memory.has_learned(self, before: Memory, example: Example, span: Int) -> Bool {
  known = before.examples
  if known.count(it => it.good == example.good) < span {
    @examples == [example] + known
  } else {
    any oldest, forgotten in known {
      forgotten.good == example.good
        and (every older in known[oldest + 1..] { older.good != example.good })
        and @examples == [example] + known.without(oldest)
    }
  }
}

// Nothing is closer to a drawing than itself, and the newest example wins a tie.
pub proof fn newest_is_read_rightly(memory: Memory, before: Memory, example: Example, span: Int) {
  require memory.has_learned(before, example, span)
  claim memory.reads_rightly(example)
}

pub proof fn learning_leaves_other_goods(
  memory: Memory,
  before: Memory,
  example: Example,
  span: Int,
  good: Good,
) {
  require memory.has_learned(before, example, span), good != example.good
  claim memory.examples.filter(it => it.good == good)
    == before.examples.filter(it => it.good == good)
}

// Remembers an example. If that makes more than `span` of its good, the oldest is forgotten.
pub fn Memory.remember(edit self, example: Example, span: Int) {
  claim if span >= 1 { @has_learned(old self, example, span) }

  @examples.insert(0, example)
  if @examples.count(known => known.good == example.good) > span {
    oldest = @examples.find_last_where(known => known.good == example.good)
      else panic("one was just added")
    _ = @examples.remove(oldest)
  }
}

// Whether this is `before` without this one example. The rest keep their order.
pub spec fn Memory.has_forgotten(self, before: Memory, example: Example) -> Bool {
  any at, known in before.examples {
    known == example and @examples == before.examples.without(at)
  }
}

// Forgets an example, which has to be remembered.
pub fn Memory.forget(edit self, example: Example) {
  claim @has_forgotten(old self, example)

  _ = @examples.remove(@examples.find(example) else panic("it's remembered"))
}
