// How a lesson changes the town, and the proof that it does no harm.
part of state

// The lesson that a trader would begin to write now. Fails if it would be refused.
pub fn State.plan_lesson(self, name: Name, clerk: Clerk, good: Good) -> Lesson {
  claim if succeeds {
    result.clerk == clerk and @wall_sign(good)?.sign == result.source
  }

  wall_sign = @wall_sign(good) else fail Refusal.not_drawn(good)
  lesson = Lesson { clerk, source: wall_sign.sign }
  _ = @check_lesson(name, lesson)
  lesson
}

// Fails unless the trader may give this lesson now. Returns the copy that it would make.
fn State.check_lesson(self, name: Name, lesson: Lesson) -> Draft {
  // A lesson that the trader is told to try first meets all that `give_lesson` asks, given 5 coins.
  claim if fails Refusal.would_confuse(clerk, _, meant, :teach_first) {
    @wall_sign(meant) is some(wall_sign)
      and lessons.check(
        clerk,
        @memory(clerk),
        Example { ..wall_sign, sign: @next_id() },
        @wall_signs(),
        5,
      ) succeeds
  }

  Lesson { clerk, source } = lesson
  original = @sign(source)
  draft = Draft.of(@next_id(), original.drawing, source, original)
  taught = draft.example()

  wall_sign = @wall_sign(taught.good)
  if wall_sign?.drawing != taught.drawing or wall_sign?.picture != taught.picture {
    fail Refusal.just_changed(taught.good)
  }

  lessons.check(clerk, @memory(clerk), taught, @wall_signs(), @trader(name).coins)
  draft
}

// Records a faithful copy of the lesson's source, which its clerk alone learns.
pub fn State.give_lesson(edit self, name: Name, lesson: Lesson) -> SignId {
  // It's given just when the wall still has its source's drawing and first picture, and it passes
  // the rules for a lesson.
  claim if (old self).traders.row(name) is some(before)
      and (old self).signs.row(lesson.source) is some(original)
      and lesson.source <= (old self).signs.size() {
    succeeds
      == ((old self).wall_sign(original.good) is some(wall_sign)
        and wall_sign.drawing == original.drawing
        and wall_sign.picture == (original.ancestry()?.picture else lesson.source)
        and lessons.check(
          lesson.clerk,
          (old self).memory(lesson.clerk),
          Example { ..wall_sign, sign: (old self).next_id() },
          (old self).wall_signs(),
          before.coins,
        ) succeeds)
  }

  // It costs its trader 5 coins, and leaves their errand and everyone else alone.
  claim if succeeds and (old self).traders.row(name) is some(before) {
    @traders.row(name) is some(after)
      and after.coins == before.coins - 5
      and after.errand == before.errand
  }

  claim @traders.differs_only_at(old @traders, name)

  // One that's refused changes nothing.
  claim if fails { identical(self, old self) }

  // It's a new sign in that trader's name, and a faithful copy of its source. That clerk learns it,
  // and nobody else learns or forgets anything.
  claim if succeeds {
    (old self).signs.row(result) is none
      and (old self).signs.row(lesson.source) is some(original)
      and @signs.row(result) is some(sign)
      and sign.author == :trader(name)
      and sign.good == original.good
      and sign.drawing == original.drawing
      and sign.origin is :lesson(line, clerk)
      and line.source == lesson.source
      and clerk == lesson.clerk
      and @has_learned(old self, clerk, Example {
        sign: result,
        picture: line.picture,
        good: sign.good,
        drawing: sign.drawing,
      })
      and every other: Clerk { other == clerk or @memory(other) == (old self).memory(other) }
  }

  // It does no harm. The clerk reads the taught sign rightly, no clerk loses a wall sign that they
  // could read, and the wall has the same drawings.
  claim if succeeds {
    @signs.row(result) is some(sign) and @memory(lesson.clerk).reading(sign.drawing) == sign.good
  }

  claim if succeeds {
    every good: Good {
      every clerk: Clerk {
        if (old self).wall_sign(good) is some(wall_sign)
            and (old self).memory(clerk).reading(wall_sign.drawing) == good {
          @memory(clerk).reading(wall_sign.drawing) == good
        }
      }
    }
  }

  claim if succeeds and (old self).is_numbered_in_order() {
    every good: Good {
      @wall_sign(good)?.drawing == (old self).wall_sign(good)?.drawing
    }
  }

  draft = @check_lesson(name, lesson)
  clerk = lesson.clerk
  var trader = @trader(name)
  trader.coins -= lessons.price
  @traders.put(name, trader)
  @signs.insert(draft.id, draft.as_lesson(:trader(name), clerk))
  @learn(clerk, draft.example())

  spec taught = draft.example()
  spec earlier = (old self).memory(clerk)
  proof clerks.newest_is_read_rightly(@memory(clerk), earlier, taught, clerk.span)
  prove every wall_sign in (old self).wall_signs() {
    if earlier.reading(wall_sign.drawing) == wall_sign.good {
      @memory(clerk).reading(wall_sign.drawing) == wall_sign.good
    }
  }

  prove every other: Good {
    if (old self).wall_sign(other) is some(wall_sign)
        and earlier.reading(wall_sign.drawing) == other {
      @memory(clerk).reading(wall_sign.drawing) == other
    }
  }

  prove every other: Clerk {
    other == clerk or identical(@memory(other), (old self).memory(other))
  }

  prove if (old self).is_numbered_in_order() {
    every other: Good {
      @wall_sign(other)?.drawing == (old self).wall_sign(other)?.drawing
    }
  } by {
    wall_keeps_its_drawings(self, old self, clerk, taught)
  }

  draft.id
}

// ## Why the wall keeps its drawings

// The wall's sign for a good depends only on the examples of that good.
proof fn same_examples_give_same_sign(a: State, b: State, good: Good) {
  require every clerk: Clerk {
    a.memory(clerk).examples.filter(it => it.good == good)
      == b.memory(clerk).examples.filter(it => it.good == good)
  }

  claim a.wall_sign(good) == b.wall_sign(good)

  prove a.examples().filter(it => it.good == good) == b.examples().filter(it => it.good == good)
}

// The taught example takes its good's place on the wall, since it's the newest in the same line.
proof fn wall_keeps_its_drawings(after: State, before: State, pupil: Clerk, taught: Example) {
  require after.has_learned(before, pupil, taught)
  require every clerk: Clerk {
    clerk == pupil or after.memory(clerk) == before.memory(clerk)
  }

  require every clerk: Clerk {
    every known in before.memory(clerk).examples { known.sign < taught.sign }
  }

  require before.wall_sign(taught.good) is some(wall_sign)
    and wall_sign.picture == taught.picture
    and wall_sign.drawing == taught.drawing
  claim every good: Good {
    after.wall_sign(good)?.drawing == before.wall_sign(good)?.drawing
  }

  // Its own good's sign is now the lesson, and every other good's is the one that it was.
  prove after.wall_sign(taught.good) == taught
  prove every good: Good {
    if good != taught.good { after.wall_sign(good) == before.wall_sign(good) }
  } by {
    clerks.learning_leaves_other_goods(
      after.memory(pupil),
      before.memory(pupil),
      taught,
      pupil.span,
      good,
    )
    same_examples_give_same_sign(after, before, good)
  }
}
