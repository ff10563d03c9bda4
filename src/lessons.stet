// The rules for a lesson, in which a trader shows one clerk the wall's sign beside its good.
import ./clerks { Clerk, Example, Memory, SignId }
import ./refusal { Advice, Refusal }

pub const price = 5

// `source` is the sign that was on the wall when the writing began.
pub data Lesson { clerk: Clerk, source: SignId }

// Fails unless a trader with `coins` may teach this example to a clerk who has this memory.
pub fn check(clerk: Clerk, memory: Memory, taught: Example, wall: [Example], coins: Int) {
  claim succeeds == (coins >= 5 and is_teachable(clerk, memory, taught, wall))

  // A lesson that a trader is told to try first would pass, if they had the coins.
  claim if fails Refusal.would_confuse(pupil, _, meant, :teach_first) {
    pupil == clerk and any sign in wall {
      sign.good == meant
        and is_teachable(clerk, memory, Example { ..sign, sign: taught.sign }, wall)
    }
  }

  match objection_to(clerk, memory, taught, wall) {
    some(:already_known) => fail Refusal.already_known(clerk)
    some(:spoils(spoiled)) => {
      // A reading that was right can only be lost to the new example, so that's what's brought.
      advice = advise(clerk, memory, taught, spoiled, wall)
      fail Refusal.would_confuse(clerk, taught.good, spoiled.good, advice)
    }
    none => if coins < price { fail Refusal.too_few_coins(price) }
  }
}

// ## Whether a lesson may be given

// Why nobody may give a lesson, whatever their coins.
type Objection = already_known | spoils(Example)

fn objection_to(clerk: Clerk, memory: Memory, taught: Example, wall: [Example]) -> Objection? {
  if is_known(memory, taught) { return :already_known }
  :spoils(try first_spoiled(clerk, memory, taught, wall))
}

fn is_known(memory: Memory, taught: Example) -> Bool {
  memory.examples.any(known => known.good == taught.good and known.drawing == taught.drawing)
    and memory.reads_rightly(taught)
}

// The first sign on the wall that the clerk reads rightly now, and wouldn't after this lesson.
fn first_spoiled(clerk: Clerk, memory: Memory, taught: Example, wall: [Example]) -> Example? {
  claim (result is none) == spoils_nothing(clerk, memory, taught, wall)
  claim if result is some(sign) { wall.has(sign) }

  var later = copy memory
  later.remember(taught, clerk.span)
  wall.first_where(sign => memory.reads_rightly(sign) and not later.reads_rightly(sign))
}

// ## What to do instead

// How to get round a lesson's spoiling this sign on the wall.
fn advise(
  clerk: Clerk,
  memory: Memory,
  taught: Example,
  spoiled: Example,
  wall: [Example],
) -> Advice {
  if spoiled.drawing == taught.drawing { return :change_one }

  // A refused lesson makes no sign, so a lesson that's given in its place would get its number.
  instead = Example { ..spoiled, sign: taught.sign }
  if objection_to(clerk, memory, instead, wall) is none { :teach_first } else { :order_first }
}

// ## The rules as the claims state them, apart from the code above

pub spec fn already_knows(memory: Memory, taught: Example) -> Bool {
  memory.reading(taught.drawing) == taught.good and any known in memory.examples {
    known.good == taught.good and known.drawing == taught.drawing
  }
}

// Whether the clerk, having learned this, would still read rightly each wall sign that they do now.
pub spec fn spoils_nothing(clerk: Clerk, memory: Memory, taught: Example, wall: [Example]) -> Bool {
  every later: Memory {
    if later.has_learned(memory, taught, clerk.span) {
      every sign in wall {
        if memory.reading(sign.drawing) == sign.good { later.reading(sign.drawing) == sign.good }
      }
    }
  }
}

spec fn is_teachable(clerk: Clerk, memory: Memory, taught: Example, wall: [Example]) -> Bool {
  not already_knows(memory, taught) and spoils_nothing(clerk, memory, taught, wall)
}
