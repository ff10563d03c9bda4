// How a first picture starts a line of signs, when the town is founded or a trader draws one.
part of state

// A first picture is shown to every clerk, beside the good itself.
fn State.add_picture(edit self, author: Author, good: Good, drawing: Drawing) -> SignId {
  claim every clerk: Clerk {
    @has_learned(old self, clerk, Example { sign: result, picture: result, good, drawing })
  }

  id = @next_id()
  @signs.insert(id, Sign { good, drawing, author, origin: :picture })
  for clerk in Clerk.all {
    @learn(clerk, Example { sign: id, picture: id, good, drawing })
  }

  id
}

// Gives a new town its founders' pictures.
pub fn State.found(edit self) {
  claim @clerks_learn_unaided(old self) and @clerks_forget_only_when_full(old self)
  claim if (old self).is_numbered_in_order() {
    @is_numbered_in_order() and @pictures_stay_up(old self)
  }

  if @signs.size() > 0 { return }
  for good in Good.all {
    invariant every id: SignId {
      @signs.row(id) == (old self).signs.row(id) or @signs.row(id)?.origin == :picture
    }

    invariant @clerks_learn_unaided(old self)
    invariant @clerks_forget_only_when_full(old self)
    invariant if (old self).is_numbered_in_order() {
      @is_numbered_in_order() and @pictures_stay_up(old self)
    }

    paths = good.founding_picture else continue
    _ = @add_picture(:founders, good, Drawing.parse(paths) else panic("a founder drew badly"))
  }
}

pub fn State.check_picture(self, name: Name, picture: Picture) {
  picture.check(@examples(), @trader(name).coins)
}

// `signs_seen` is how many signs there were when the trader began to write the picture.
pub fn State.put_up_picture(edit self, name: Name, picture: Picture, signs_seen: Size) -> SignId {
  // Only a trader who asked to replace a sign pays for a picture.
  claim if succeeds and (old self).traders.row(name) is some(before) {
    @traders.row(name)?.coins == before.coins - (if picture.is_redraw { 20 } else { 0 })
  }

  claim @traders.differs_only_at(old @traders, name)

  // It goes up just when it passes the rules for a picture, and wouldn't replace one that went up
  // while it was being written.
  claim if (old self).traders.row(name) is some(before) {
    is_overtaken = picture.is_redraw and (old self).remembers_line(picture.good, signs_seen + 1)
    succeeds == (not is_overtaken and picture.check((old self).examples(), before.coins) succeeds)
  }

  // One that's refused costs nothing, and saves no sign.
  claim if fails { identical(self, old self) }

  // It's saved as it was drawn, in that trader's name.
  claim if succeeds {
    @signs.row(result) == Sign {
      good: picture.good,
      drawing: picture.drawing,
      author: :trader(name),
      origin: :picture,
    }
  }

  if picture.is_redraw
      and @wall_sign(picture.good) is some(wall_sign)
      and wall_sign.picture > signs_seen {
    fail Refusal.just_redrawn(picture.good)
  }

  @check_picture(name, picture)
  var trader = @trader(name)
  trader.coins -= picture.price()
  @traders.put(name, trader)
  @add_picture(:trader(name), picture.good, picture.drawing)
}
