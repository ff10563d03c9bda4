// What a trader's customer asks for, and what they pay for the order.
part of state

// Customers ask only for goods that have a sign, and never for the same one twice running.
fn State.new_errand(self, last: Good?, edit rng: Rng) -> Errand {
  choices = @wall_signs().map(example => example.good).filter(good => good != last)
  Errand {
    good: rng.choice(choices) else panic("the founders drew several goods"),
    clerk: Clerk.at_random(edit rng),
  }
}

// Fails unless the trader may hand this order to this clerk.
pub fn State.check_order(self, name: Name, order: Order, clerk: Clerk) {
  errand = @trader(name).errand
  original = @sign(order.source)
  if original.good != errand.good { fail Refusal.wrong_good(original.good) }
  original.check_copy(order.drawing)
  if clerk != errand.clerk { fail Refusal.other_clerk(errand.clerk) }
}

// `clerk` is who the trader expects at the counter. Whatever they bring, the customer leaves and
// the next one comes.
pub fn State.run_errand(
  edit self,
  name: Name,
  order: Order,
  clerk: Clerk,
  edit rng: Rng,
) -> Receipt {
  // The order goes to that clerk or to nobody.
  claim if succeeds { result.delivery.clerk == clerk }

  // The errand's clerk reads the order without regard to what the customer wants.
  claim if succeeds and (old self).traders.row(name) is some(before) {
    result.delivery.good == (old self).memory(before.errand.clerk).reading(order.drawing)
  }

  // A trader earns ten coins less one for each stroke if the customer's good comes, or else
  // nothing.
  claim if succeeds and (old self).traders.row(name) is some(before) {
    earned = if result.delivery.good == before.errand.good {
      10 - order.drawing.stroke_count()
    } else {
      0
    }

    @traders.row(name)?.coins == before.coins + earned
  }

  // An order never costs a trader coins, or touches anyone else's.
  claim if succeeds and (old self).traders.row(name) is some(before) {
    @traders.row(name) is some(after) and after.coins >= before.coins
  }

  claim @traders.differs_only_at(old @traders, name)

  // The sign is in that trader's name, with the drawing and the source that they handed in.
  claim if succeeds {
    @signs.row(result.sign) is some(sign)
      and sign.author == :trader(name)
      and sign.drawing == order.drawing
      and sign.source() == order.source
  }

  @check_order(name, order, clerk)
  var trader = @trader(name)
  receipt = @deliver(:trader(name), order, trader.errand.clerk)
  if receipt.is_right() { trader.coins += traders.pay_for(order.drawing) }
  trader.errand = @new_errand(trader.errand.good, edit rng)
  @traders.put(name, trader)
  receipt
}
