// How an order is read, recorded and learned, whether it's a trader's or a scribe's.
part of state

// A copy of the sign `source`, and so an order for that sign's good.
pub data Order { source: SignId, drawing: Drawing }

// What ties a copy to an older line than that of the wall's sign for its good: the sign that it was
// copied from, or else the example that its clerk read it by.
pub type Outdated = by_source | by_reading

pub data Receipt { sign: SignId, wanted: Good, delivery: Delivery, outdated: Outdated? }

pub fn Receipt.is_right(self) -> Bool { @delivery.good == @wanted }

// Hands an order to a clerk, and records it as a new sign. If the delivery is kept, the clerk
// remembers the sign as what they read. If it comes back or is outdated, they learn nothing.
pub fn State.deliver(edit self, author: Author, order: Order, clerk: Clerk) -> Receipt {
  // What's brought depends on the drawing and that clerk's memory, and on nothing else.
  claim if succeeds {
    result.delivery.good == (old self).memory(clerk).reading(order.drawing)
  }

  // The order is recorded as a new sign, as it was drawn, and with the source that it named.
  claim if succeeds {
    (old self).signs.row(result.sign) is none
      and @signs.row(result.sign) is some(sign)
      and sign.drawing == order.drawing
      and sign.source() == order.source
  }

  // It's outdated by its source just when some clerk knew that good's sign from a later first
  // picture.
  claim if succeeds
      and @signs.row(result.sign) is some(sign)
      and sign.ancestry() is some(ancestry) {
    (result.outdated == :by_source) == (old self).remembers_line(sign.good, ancestry.picture + 1)
  }

  // Any other is outdated just when it's read by a replaced sign for its own good, and isn't the
  // drawing on the wall.
  claim if succeeds and @signs.row(result.sign) is some(sign) and result.outdated != :by_source {
    (result.outdated == :by_reading)
      == (result.delivery.good == sign.good
        and (old self).reads_by_replaced_sign(clerk, order.drawing)
        and (old self).wall_sign(sign.good)?.drawing != order.drawing)
  }

  // An order that's read by a replaced sign changes no drawing on the wall.
  claim if succeeds
      and (old self).is_numbered_in_order()
      and (old self).reads_by_replaced_sign(clerk, order.drawing) {
    @keeps_drawings(old self)
  }

  // If the delivery is kept, its clerk learns the drawing as what they read. Nobody else learns or
  // forgets anything, and nor does a clerk whose delivery comes back, or whose copy is outdated.
  claim if succeeds
      and @signs.row(result.sign) is some(sign)
      and sign.ancestry() is some(ancestry) {
    every other: Clerk {
      if other == clerk
          and result.outdated is none
          and result.delivery.good is some(brought)
          and (old self).signs.row(order.source)?.good == brought {
        @has_learned(old self, clerk, Example {
          sign: result.sign,
          picture: ancestry.picture,
          good: brought,
          drawing: order.drawing,
        })
      } else {
        @memory(other) == (old self).memory(other)
      }
    }
  }

  Order { source, drawing } = order
  original = @sign(source)
  original.check_copy(drawing)

  draft = Draft.of(@next_id(), drawing, source, original)
  delivery = Delivery { clerk, good: @memory(clerk).reading(drawing) }
  @signs.insert(draft.id, draft.as_order(author, delivery))
  outdated = @why_outdated(draft.example(), clerk)
  if delivery.good == draft.good and outdated is none { @learn(clerk, draft.example()) }

  Receipt { sign: draft.id, wanted: draft.good, delivery, outdated }
}

// Why this copy would be outdated if the clerk read it now, or none if it wouldn't be.
fn State.why_outdated(self, copied: Example, clerk: Clerk) -> Outdated? {
  wall_sign = try @wall_sign(copied.good)
  if copied.picture < wall_sign.picture { return :by_source }
  if copied.drawing == wall_sign.drawing { return none }
  read_by = try @memory(clerk).closest(copied.drawing)
  if read_by.good == copied.good and read_by.picture < wall_sign.picture {
    :by_reading
  } else {
    none
  }
}

// A scribe copies the wall's sign for some good.
pub fn State.scribe_order(self, scribe: Scribe, edit rng: Rng) -> Order {
  wall_sign = rng.choice(@wall_signs()) else panic("the founders drew several goods")
  Order { source: wall_sign.sign, drawing: scribe.copy_of(wall_sign.drawing, edit rng) }
}
