// What a trader is told at the warehouse counter.
import ./art
import ./clerks { Clerk, Example, SignId }
import ./confusions { Misreading }
import ./drawings { Drawing }
import ./goods { Good }
import ./lessons
import ./pictures { Picture }
import ./state { Receipt, Withdrawal }
import ./traders { Trader }

fn coins(count: Int) -> Text { count.with_noun("coin", "coins") }

// `mistake` is what the clerk at the counter would make of the wall's sign, if they'd get it wrong.
pub fn errand(trader: Trader, wall_sign: Example, mistake: Misreading?) -> Text {
  can_spare = wall_sign.drawing.stroke_count() > 1
  shortcut = if can_spare { ", or leave strokes out, as in `copy -1`" } else { "" }
  advice: Text = if mistake is some(known) { "\n{lesson_offer(known)}" } else { "" }
  """
    A customer wants {trader.errand.good.phrase}, and {trader.errand.clerk.title} is at the counter. The wall has #{wall_sign.sign}:

    {art.study(wall_sign.drawing)}

    You have {coins(trader.coins)}. Type `copy` to earn {traders.pay_for(wall_sign.drawing)}{shortcut}.{advice}
    """
}

fn lesson_offer(mistake: Misreading) -> Text {
  command = "teach {mistake.clerk} {mistake.meant}"
  "{mistake.warning()} A lesson costs {coins(lessons.price)}: {command}"
}

pub fn trial(drawing: Drawing) -> Text {
  pay = coins(traders.pay_for(drawing))
  "{art.study(drawing)}\n\nThat would earn {pay}, if the clerk reads it as you mean it."
}

pub fn outcome(receipt: Receipt, drawing: Drawing) -> Text {
  clerk = receipt.delivery.clerk.title
  good = receipt.delivery.good
    else return "{clerk} turns #{receipt.sign} this way and that, and can't read it. The customer leaves."

  verdict = if receipt.is_right() {
    "You earn {coins(traders.pay_for(drawing))}."
  } else {
    "The customer wanted {receipt.wanted.phrase}, and leaves."
  }

  reply = "{clerk} reads #{receipt.sign} and brings {good.phrase}. {verdict}"
  if not receipt.is_right() { return reply }
  match receipt.outdated {
    none => reply
    some(:by_source) => "{reply} That sign has been replaced, so {clerk} won't remember it."
    some(:by_reading) => "{reply} That's more like the old sign, so {clerk} won't remember it."
  }
}

pub fn picture_put_up(id: SignId, picture: Picture) -> Text {
  """
    {art.study(picture.drawing)}

    You show the clerks #{id} beside {picture.good.phrase}, and it goes up on the wall.
    """
}

pub fn lesson_given(id: SignId, clerk: Clerk, good: Good) -> Text {
  "You show {clerk.title} #{id} beside {good.phrase}, and pay {coins(lessons.price)}."
}

pub fn withdrawn(id: SignId, withdrawal: Withdrawal) -> Text {
  Withdrawal { clerk, wall_sign } = withdrawal
  "{clerk.title} forgets #{id}. The wall has #{wall_sign.sign} for {wall_sign.good.phrase}."
}
