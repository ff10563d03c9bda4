// What's proved of every change to the town, whichever command makes it. None of this runs.
part of state

// The sign with this number, if it has been made since `before`.
spec fn State.new_sign(self, before: State, id: SignId) -> Sign? {
  if before.signs.row(id) is none { @signs.row(id) } else { none }
}

// Every copy was read from its drawing, and from what its clerk remembered until then.
spec fn State.readings_are_blind(self, before: State) -> Bool {
  every id: SignId {
    if @new_sign(before, id) is some(sign) and sign.origin is :copied(_, delivery) {
      delivery.good == before.memory(delivery.clerk).reading(sign.drawing)
    }
  }
}

// A writer's meaning can't be slipped into a memory. All that a clerk ever gains is a new first
// picture, or a new sign that they read themselves, as the good that they took it for.
spec fn State.clerks_learn_unaided(self, before: State) -> Bool {
  every clerk: Clerk {
    every example in @memory(clerk).examples {
      before.memory(clerk).examples.has(example)
        or (@new_sign(before, example.sign) is some(sign) and shows(sign, clerk, example))
    }
  }
}

spec fn shows(sign: Sign, clerk: Clerk, example: Example) -> Bool {
  sign.drawing == example.drawing and match sign.origin {
    :picture => example.good == sign.good
    :copied(_, delivery) => delivery.clerk == clerk and delivery.good == example.good
  }
}
