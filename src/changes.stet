// What's proved of every change to the town, whichever command makes it. None of this runs.
part of state

// The sign with this number, if it has been made since `before`.
spec fn State.new_sign(self, before: State, id: SignId) -> Sign? {
  if before.signs.row(id) is none { @signs.row(id) } else { none }
}

// Every copy was read from its drawing, and from what its clerk remembered until then.
spec fn State.readings_are_blind(self, before: State) -> Bool {
  every id: SignId {
    if @new_sign(before, id) is some(sign) and sign.origin is :copied(_, delivery) {
      delivery.good == before.memory(delivery.clerk).reading(sign.drawing)
    }
  }
}

// A writer's meaning can't be slipped into a memory. All that a clerk ever gains is a new first
// picture, a new lesson for them, or a new sign that they read themselves, as the good that they
// took it for, if that delivery was kept.
spec fn State.clerks_learn_unaided(self, before: State) -> Bool {
  every clerk: Clerk {
    every example in @memory(clerk).examples {
      before.memory(clerk).examples.has(example)
        or (@new_sign(before, example.sign) is some(sign) and shows(sign, clerk, example))
    }
  }
}

spec fn shows(sign: Sign, clerk: Clerk, example: Example) -> Bool {
  sign.drawing == example.drawing and match sign.origin {
    :picture => example.good == sign.good and example.picture == example.sign
    :copied(line, delivery) => delivery.clerk == clerk
      and delivery.good == example.good
      and delivery.good == sign.good
      and example.picture == line.picture
    :lesson(line, pupil) =>
      pupil == clerk and example.good == sign.good and example.picture == line.picture
  }
}

// A clerk forgets an example only while they have their fill of that good.
spec fn State.clerks_forget_only_when_full(self, before: State) -> Bool {
  every clerk: Clerk {
    every example in before.memory(clerk).examples {
      @memory(clerk).examples.has(example)
        or @memory(clerk).examples.count(it => it.good == example.good) >= clerk.span
    }
  }
}

// A clerk who knew a good still has an example of it.
spec fn State.clerks_keep_every_good(self, before: State) -> Bool {
  every clerk: Clerk {
    every example in before.memory(clerk).examples {
      any kept in @memory(clerk).examples { kept.good == example.good }
    }
  }
}

// Whether the whole change is that one clerk has forgotten a trader's order or lesson.
spec fn State.is_one_withdrawal(self, before: State) -> Bool {
  any clerk: Clerk {
    any id: SignId {
      @has_withdrawn(before, clerk, id)
        and before.signs.row(id) is some(sign)
        and sign.author is :trader(_)
        and sign.origin != :picture
    }
  }
}

// A copy's line goes back to the same first picture as its source's, and is one copy longer.
spec fn State.lines_follow_sources(self, before: State) -> Bool {
  every id: SignId {
    if @new_sign(before, id)?.ancestry() is some(line) {
      @signs.row(line.source) is some(source) and match source.origin {
        :picture => line.picture == line.source and line.copies == 1
        :copied(inherited, _) | :lesson(inherited, _) =>
          line.picture == inherited.picture and line.copies == inherited.copies + 1
      }
    }
  }
}

// No copy or example names a sign that's still to be made. Each memory runs from its newest sign to
// its oldest, so what it holds fixes its order, and with that who wins a tie.
spec fn State.is_numbered_in_order(self) -> Bool {
  newest = @signs.count_in(:all)
  (every id: SignId {
    if @signs.row(id)?.ancestry() is some(line) { line.picture <= newest }
  })
    and every clerk: Clerk {
      @memory(clerk).is_newest_first() and every example in @memory(clerk).examples {
        example.picture <= newest and example.sign <= newest
      }
    }
}

pub proof fn new_town_is_numbered_in_order() { claim State.new().is_numbered_in_order() }

// Whether some clerk remembers a sign for this good from this first picture, or from a later one.
spec fn State.remembers_line(self, good: Good, picture: Int) -> Bool {
  any clerk: Clerk {
    any example in @memory(clerk).examples { example.good == good and example.picture >= picture }
  }
}

// The wall shows the newest line that's remembered. So a new first picture goes up, and from then
// on the wall never goes back to an earlier one.
spec fn State.pictures_stay_up(self, before: State) -> Bool {
  (every id: SignId {
    if @new_sign(before, id) is some(sign) and sign.origin is :picture {
      @remembers_line(sign.good, id)
    }
  })
    and every clerk: Clerk {
      every example in before.memory(clerk).examples {
        @remembers_line(example.good, example.picture)
      }
    }
}

// Whether this clerk reads a drawing by a sign that a later first picture has replaced.
spec fn State.reads_by_replaced_sign(self, clerk: Clerk, drawing: Drawing) -> Bool {
  any example in @memory(clerk).examples {
    @memory(clerk).reads_by(drawing, example) and @remembers_line(example.good, example.picture + 1)
  }
}

// Whether this is its good's newest remembered sign, from the newest line. A rule can't call
// `wall_sign`, which isn't proved to return.
spec fn State.has_on_wall(self, sign: Example) -> Bool {
  (any clerk: Clerk { @memory(clerk).examples.has(sign) }) and every clerk: Clerk {
    every known in @memory(clerk).examples {
      known.good != sign.good
        or known.picture < sign.picture
        or (known.picture == sign.picture and known.sign <= sign.sign)
    }
  }
}

// Whether each good on the wall has the drawing that it had there before.
spec fn State.keeps_drawings(self, before: State) -> Bool {
  every now: Example {
    if @has_on_wall(now) {
      any was: Example {
        before.has_on_wall(was) and was.good == now.good and was.drawing == now.drawing
      }
    }
  }
}

// An order that's read by a replaced sign changes no drawing on the wall.
spec fn State.old_signs_stay_down(self, before: State) -> Bool {
  every id: SignId {
    if @new_sign(before, id) is some(sign)
        and sign.origin is :copied(_, delivery)
        and before.reads_by_replaced_sign(delivery.clerk, sign.drawing) {
      @keeps_drawings(before)
    }
  }
}

// Traders start with no coins, and each change to a purse is for a new sign in its owner's name.
spec fn State.coins_follow_signs(self, before: State) -> Bool {
  every name: Name {
    if @traders.row(name) is some(now) {
      match before.traders.row(name) {
        none => now.coins == 0
        some(was) => now.coins == was.coins or any id: SignId {
          @new_sign(before, id) is some(sign)
            and sign.author == :trader(name)
            and accounts_for(sign, was, now)
        }
      }
    }
  }
}

spec fn accounts_for(sign: Sign, was: Trader, now: Trader) -> Bool {
  match sign.origin {
    :picture => now.coins == was.coins - 20
    :lesson(_, _) => now.coins == was.coins - 5
    :copied(_, delivery) =>
      delivery.good == was.errand.good and now.coins == was.coins + 10 - sign.drawing.stroke_count()
  }
}

// A lesson is a faithful copy of its source, and a trader has paid 5 coins for it.
spec fn State.lessons_are_paid_copies(self, before: State) -> Bool {
  every id: SignId {
    if @new_sign(before, id) is some(sign) and sign.origin is :lesson(line, _) {
      before.signs.row(line.source)?.drawing == sign.drawing
        and sign.author is :trader(name)
        and before.traders.row(name) is some(was)
        and @traders.row(name)?.coins == was.coins - 5
    }
  }
}
