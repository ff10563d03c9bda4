// The rules for a lesson, in which a trader shows one clerk the wall's sign beside its good.
import ./clerks { Clerk, Example, Memory, SignId }
import ./refusal { Refusal }

pub const price = 5

// `source` is the sign that was on the wall when the writing began.
pub data Lesson { clerk: Clerk, source: SignId }

pub spec fn already_knows(memory: Memory, taught: Example) -> Bool {
  memory.reading(taught.drawing) == taught.good and any known in memory.examples {
    known.good == taught.good and known.drawing == taught.drawing
  }
}

// Whether the clerk, having learned this, would still read rightly each wall sign that they do now.
pub spec fn spoils_nothing(clerk: Clerk, memory: Memory, taught: Example, wall: [Example]) -> Bool {
  every later: Memory {
    if later.has_learned(memory, taught, clerk.span) {
      every sign in wall {
        if memory.reading(sign.drawing) == sign.good { later.reading(sign.drawing) == sign.good }
      }
    }
  }
}

// Fails unless a trader with `coins` may teach this example to a clerk who has this memory.
pub fn check(clerk: Clerk, memory: Memory, taught: Example, wall: [Example], coins: Int) {
  claim succeeds
    == (coins >= 5
      and not already_knows(memory, taught)
      and spoils_nothing(clerk, memory, taught, wall))

  is_remembered =
    memory.examples.any(known => known.good == taught.good and known.drawing == taught.drawing)
  if is_remembered and memory.reads_rightly(taught) { fail Refusal.already_known(clerk) }

  // A reading that was right can only be lost to the new example, so that's what would be brought.
  var later = copy memory
  later.remember(taught, clerk.span)
  for sign in wall {
    if memory.reads_rightly(sign) and not later.reads_rightly(sign) {
      if sign.drawing == taught.drawing {
        fail Refusal.same_sign(clerk, brought: taught.good, meant: sign.good)
      }

      fail Refusal.would_confuse(clerk, brought: taught.good, meant: sign.good)
    }
  }

  if coins < price { fail Refusal.too_few_coins(price) }
}
