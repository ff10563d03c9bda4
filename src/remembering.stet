// How a clerk of the town learns a sign, and which of the remembered signs are on the wall.
part of state

// Whether a clerk has learned just this since `before`, and forgotten only what it crowds out.
spec fn State.has_learned(self, before: State, clerk: Clerk, example: Example) -> Bool {
  span = match clerk {
    :abdi => 2
    :batnoam => 4
    :hanno => 6
  }

  @memory(clerk).has_learned(before.memory(clerk), example, span)
}

// A clerk learns a first picture, an order or a lesson in just this way.
fn State.learn(edit self, clerk: Clerk, example: Example) {
  claim @has_learned(old self, clerk, example)
  claim every other: Clerk { other == clerk or @memory(other) == (old self).memory(other) }

  var memory = @memory(clerk)
  memory.remember(example, clerk.span)
  @memories.put(clerk.name, memory)
}

// Every example that some clerk remembers.
pub fn State.examples(self) -> List<Example> {
  claim every example: Example {
    result.has(example) == any clerk: Clerk { @memory(clerk).examples.has(example) }
  }

  Clerk.all.flat_map(clerk => @memory(clerk).examples)
}

// The wall's sign for a good is the newest that any clerk remembers, from the newest line.
pub fn State.wall_sign(self, good: Good) -> Example? {
  // It's one of that good's examples, and no clerk knows one from a later first picture.
  claim if result is some(wall_sign) {
    wall_sign.good == good and any clerk: Clerk { @memory(clerk).examples.has(wall_sign) }
  }

  claim every clerk: Clerk {
    every known in @memory(clerk).examples {
      if known.good == good {
        result is some(wall_sign) and known.picture <= wall_sign.picture
      }
    }
  }

  // Of those from its own first picture, it's the newest.
  claim every clerk: Clerk {
    every known in @memory(clerk).examples {
      if known.good == good and result is some(wall_sign) and known.picture == wall_sign.picture {
        known.sign <= wall_sign.sign
      }
    }
  }

  @examples()
    .filter(example => example.good == good)
    .max_by(example => (example.picture, example.sign))
}

pub fn State.wall_signs(self) -> List<Example> {
  claim every good: Good {
    if @wall_sign(good) is some(wall_sign) { result.has(wall_sign) }
  }

  claim every wall_sign in result { @wall_sign(wall_sign.good) == wall_sign }

  Good.all.filter_map(good => @wall_sign(good))
}
