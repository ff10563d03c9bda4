// Finds the pairs of goods that the clerks would most easily confuse.
import ./clerks { Clerk, Example }
import ./drawings { likeness, Percent }
import ./goods { Good }
import ./state { State }

// A clerk who would bring the wrong good for a faithful copy of the sign in use.
pub data Misreading { clerk: Clerk, meant: Good, brought: Good }

// `likeness` is the closest that either sign comes to a remembered example of the other good.
pub data Confusion {
  first: Example,
  second: Example,
  likeness: Percent,
  misreadings: List<Misreading>,
}

// A clerk who takes each sign for the other is still just one clerk.
fn Confusion.clerk_count(self) -> Int {
  Clerk.all.count(clerk => @misreadings.any(mistake => mistake.clerk == clerk))
}

// Every pair of signs in use. Those that the most clerks misread come first, and then the most
// alike.
pub fn ranked(state: State) -> List<Confusion> {
  current = state.current_signs()
  examples = state.examples()
  mistakes = misreadings(state, current)
  var pairs = List<Confusion>()
  for index, first in current {
    for second in current[index + 1..] {
      goods = [first.good, second.good]
      pairs.push(Confusion {
        first,
        second,
        likeness: max(closest(first, second.good, examples), closest(second, first.good, examples)),
        misreadings: mistakes.filter(
          mistake => goods.has(mistake.meant) and goods.has(mistake.brought)
        ),
      })
    }
  }

  pairs.sorted_by(pair => (-pair.clerk_count(), -pair.likeness))
}

fn closest(sign: Example, other: Good, examples: [Example]) -> Percent {
  var best: Percent = 0
  for example in examples {
    if example.good == other { best = max(best, likeness(sign.drawing, example.drawing)) }
  }

  best
}

fn misreadings(state: State, current: [Example]) -> List<Misreading> {
  var found = List<Misreading>()
  for clerk in Clerk.all {
    memory = state.memory(clerk)
    for sign in current {
      if memory.reading(sign.drawing) is some(brought) and brought != sign.good {
        found.push(Misreading { clerk, meant: sign.good, brought })
      }
    }
  }

  found
}
