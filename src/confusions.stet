// Finds the pairs of goods that the clerks would most easily confuse.
import ./clerks { Clerk, Example }
import ./drawings { likeness, Percent }
import ./goods { Good }
import ./state { State }

// A clerk who would bring the wrong good, or none, for a faithful copy of the wall's sign.
pub data Misreading { clerk: Clerk, meant: Good, brought: Good? }

// Returns none if the clerk would read the sign rightly.
pub fn Misreading.of(state: State, clerk: Clerk, sign: Example) -> Misreading? {
  brought = state.memory(clerk).reading(sign.drawing)
  if brought == sign.good { none } else { Misreading { clerk, meant: sign.good, brought } }
}

pub fn Misreading.warning(self) -> Text {
  brought = @brought else return "{@clerk.title} can't read the sign for {@meant.phrase}."
  "{@clerk.title} would bring {brought.phrase} instead of {@meant.phrase}."
}

// `likeness` is that of the two signs.
pub data Confusion {
  first: Example,
  second: Example,
  likeness: Percent,
  misreadings: List<Misreading>,
}

// A clerk who takes each sign for the other is still just one clerk.
fn Confusion.clerk_count(self) -> Int {
  Clerk.all.count(clerk => @misreadings.any(mistake => mistake.clerk == clerk))
}

// Every pair of the wall's signs. Those that the most clerks misread come first, and then the most
// alike. Ties stay in the wall's order.
pub fn ranked(state: State) -> List<Confusion> {
  wall_signs = state.wall_signs()
  mistakes = misreadings(state, wall_signs)
  var pairs = List<Confusion>()
  for index, first in wall_signs {
    for second in wall_signs[index + 1..] {
      goods = [first.good, second.good]
      pairs.push(Confusion {
        first,
        second,
        likeness: likeness(first.drawing, second.drawing),
        misreadings: mistakes.filter(
          mistake => goods.has(mistake.meant) and mistake.brought is some(good) and goods.has(good)
        ),
      })
    }
  }

  pairs.sorted_by(pair => (-pair.clerk_count(), -pair.likeness))
}

fn misreadings(state: State, wall_signs: [Example]) -> List<Misreading> {
  Clerk.all.flat_map(clerk => wall_signs.filter_map(sign => Misreading.of(state, clerk, sign)))
}
