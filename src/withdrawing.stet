// How a trader takes back an order or a lesson. The sign stays, and its clerk forgets it.
part of state

// `clerk` has forgotten the sign, and `wall_sign` is what the wall now has for its good.
pub data Withdrawal { clerk: Clerk, wall_sign: Example }

// Whether all that has changed since `before` is that this clerk has forgotten this sign.
spec fn State.has_withdrawn(self, before: State, clerk: Clerk, id: SignId) -> Bool {
  identical(self, State { ..before, memories: @memories })
    and (any example in before.memory(clerk).examples {
      example.sign == id and @memory(clerk).has_forgotten(before.memory(clerk), example)
    })
    and every other: Clerk { other == clerk or @memory(other) == before.memory(other) }
}

// Whether some clerk remembers another sign for its good, from its line or a later one.
spec fn State.has_stand_in(self, example: Example) -> Bool {
  any clerk: Clerk {
    any other in @memory(clerk).examples {
      other.sign != example.sign and other.good == example.good and other.picture >= example.picture
    }
  }
}

// Whether this sign is remembered, and isn't the last in its line or all that its clerk knows of
// its good.
spec fn State.can_spare(self, id: SignId) -> Bool {
  (any clerk: Clerk {
    any example in @memory(clerk).examples { example.sign == id }
  })
    and every clerk: Clerk {
      every example in @memory(clerk).examples {
        example.sign != id
          or (@has_stand_in(example) and any other in @memory(clerk).examples {
            other.sign != id and other.good == example.good
          })
      }
    }
}

pub fn State.withdraw(edit self, name: Name, id: SignId) -> Withdrawal {
  // Only its author can withdraw a sign, and never a first picture.
  claim if succeeds {
    (old self).signs.row(id) is some(sign)
      and sign.author == :trader(name)
      and sign.origin != :picture
  }

  // They can do so whenever it's remembered, unless its line or its clerk can't spare it.
  claim if (old self).signs.row(id) is some(sign)
      and id <= (old self).signs.size()
      and sign.author == :trader(name)
      and sign.origin != :picture
      and (old self).can_spare(id) {
    succeeds
  }

  // It takes that one example out of one memory, and changes nothing else.
  claim if succeeds { @has_withdrawn(old self, result.clerk, id) }
  claim if fails { identical(self, old self) }

  // Every good keeps a sign on the wall, from the same first picture. The result names the one
  // that's there now.
  claim every good: Good {
    @wall_sign(good)?.picture == (old self).wall_sign(good)?.picture
  }

  claim if succeeds { @wall_sign(result.wall_sign.good) == result.wall_sign }

  sign = @sign(id)
  if sign.author != :trader(name) { fail Refusal.not_yours }
  if sign.origin is :picture { fail Refusal.first_picture }
  (clerk, example) = @find_example(id) else fail Refusal.not_remembered
  if @is_last_in_line(example) { fail Refusal.last_in_line }
  if @is_only_example(clerk, example) { fail Refusal.only_example(clerk, example.good) }

  var memory = @memory(clerk)
  memory.forget(example)
  @memories.put(clerk.name, memory)
  wall_sign = @wall_sign(example.good) else panic("another example is remembered")

  prove every good: Good {
    @wall_sign(good)?.picture == (old self).wall_sign(good)?.picture
  } by {
    wall_keeps_its_line(self, old self, clerk, example, good)
  }

  Withdrawal { clerk, wall_sign }
}

// Only one clerk ever learns an order or a lesson.
fn State.find_example(self, id: SignId) -> (Clerk, Example)? {
  claim if result is some((clerk, example)) {
    example.sign == id and @memory(clerk).examples.has(example)
  }

  for clerk in Clerk.all {
    if @memory(clerk).examples.first_where(known => known.sign == id) is some(example) {
      return (clerk, example)
    }
  }

  none
}

// Without such an example, the wall would have no sign for its good, or go back to an older line.
// This should come up only in a town that an older build saved. In any other, every clerk learned
// the newest picture, and has kept an example from its line.
fn State.is_last_in_line(self, example: Example) -> Bool {
  claim result == not @has_stand_in(example)

  not @examples().any(other => {
    other.sign != example.sign and other.good == example.good and other.picture >= example.picture
  })
}

// Without such an example, the clerk could never bring its good.
fn State.is_only_example(self, clerk: Clerk, example: Example) -> Bool {
  not @memory(clerk).examples
    .any(other => other.sign != example.sign and other.good == example.good)
}

// The wall has the latest line that's remembered, and the stand-in keeps that remembered.
proof fn wall_keeps_its_line(after: State, before: State, clerk: Clerk, gone: Example, good: Good) {
  require after.memory(clerk).has_forgotten(before.memory(clerk), gone)
  require every other: Clerk {
    other == clerk or after.memory(other) == before.memory(other)
  }

  require before.has_stand_in(gone)
  claim after.wall_sign(good)?.picture == before.wall_sign(good)?.picture
}
