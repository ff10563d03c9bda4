// Why a lesson leaves the same drawings on the wall. None of this runs.
part of state

// The wall's sign for a good depends only on the examples of that good.
proof fn same_examples_give_same_sign(a: State, b: State, good: Good) {
  require every clerk: Clerk {
    a.memory(clerk).examples.filter(it => it.good == good)
      == b.memory(clerk).examples.filter(it => it.good == good)
  }

  claim a.current_sign(good) == b.current_sign(good)

  prove a.examples().filter(it => it.good == good) == b.examples().filter(it => it.good == good)
}

// The taught example takes its good's place on the wall, since it's the newest in the same line.
proof fn wall_keeps_its_drawings(after: State, before: State, pupil: Clerk, taught: Example) {
  require after.has_taught(before, pupil, taught)
  require every clerk: Clerk {
    clerk == pupil or after.memory(clerk) == before.memory(clerk)
  }

  require every clerk: Clerk {
    every known in before.memory(clerk).examples { known.sign < taught.sign }
  }

  require before.current_sign(taught.good) is some(shown)
    and shown.picture == taught.picture
    and shown.drawing == taught.drawing
  claim every good: Good {
    after.current_sign(good)?.drawing == before.current_sign(good)?.drawing
  }

  prove after.memory(pupil).examples[0] == taught
  prove after.current_sign(taught.good) == taught
  prove every good: Good {
    if good != taught.good { after.current_sign(good) == before.current_sign(good) }
  } by {
    clerks.learning_leaves_other_goods(
      after.memory(pupil),
      before.memory(pupil),
      taught,
      pupil.span,
      good,
    )
    same_examples_give_same_sign(after, before, good)
  }
}
