// What the town saves, and the rules that every change to it has to follow.
part changes, ordering, remembering, teaching, withdrawing

import random { Rng }
import sha256
import server/saved_state
import server/store
import ./clerks { Clerk, Example, Memory, SignId }
import ./drawings { Drawing }
import ./goods { Good }
import ./lessons { Lesson }
import ./pictures { Picture }
import ./refusal { Refusal }
import ./scribes { Scribe }
import ./seals
import ./signs { Ancestry, Author, Delivery, Sign }
import ./traders { Errand, Name, SealHash, Trader, TraderIndexes }

const max_traders = 1_000_000

pub type State {
  pub readonly traders: store.Table<Name, Trader, store.InMemory, TraderIndexes> = store.Table(),
  pub readonly signs: store.Table<SignId, Sign, store.OnDisk> = store.Table(),
  memories: store.Table<Text, Memory> = store.Table(),  // by the clerk's name
}

pub State is store.Tables

pub const database = saved_state.Database<State>.new()

pub fn State.new() -> State { State {} }

pub State is saved_state.Stored {
  // This runs after every change, and nothing is saved if a rule is broken.
  fn rules(before: State, after: State, edit tx: saved_state.Tx) {
    seals_are_fixed = after.traders.all_changes(
      before.traders,
      (_, was, now) => was is none or was?.seal == now?.seal,
    )
    kept_seals_are_fixed = tx.keeps_rule("a name never passes to another seal", seals_are_fixed)
    proved require kept_seals_are_fixed

    signs_are_fixed = after.signs.all_old_rows(before.signs, _ => false)
    kept_signs_are_fixed = tx.keeps_rule("a sign is never changed or removed", signs_are_fixed)
    proved require kept_signs_are_fixed

    sources_are_earlier = after.signs.all_changes(
      before.signs,
      (id, _, now) => now is some(sign) and after.has_valid_source(id, sign),
    )
    kept_sources_are_earlier =
      tx.keeps_rule("a copy's source is an earlier sign for the same good", sources_are_earlier)
    proved require kept_sources_are_earlier

    // These are only proved, so they cost nothing at run time. Only a test can skip them.
    if not tx.skips_proof {
      proved require after.readings_are_blind(before)
      proved require after.clerks_learn_unaided(before)
      proved require after.clerks_forget_only_when_full(before) or after.is_one_withdrawal(before)
      proved require after.clerks_keep_every_good(before)
      proved require after.lines_follow_sources(before)
      proved require after.coins_follow_signs(before)
      proved require after.lessons_are_paid_copies(before)

      // A new town is numbered in order, and so is every town that comes of it.
      proved require if before.is_numbered_in_order() { after.is_numbered_in_order() }
      proved require if before.is_numbered_in_order() { after.pictures_stay_up(before) }
      proved require if before.is_numbered_in_order() { after.old_signs_stay_down(before) }
    }
  }
}

// ## Clerks

pub fn State.memory(self, clerk: Clerk) -> Memory { @memories.get(clerk.name) else Memory() }

// ## Signs

fn State.has_valid_source(self, id: SignId, sign: Sign) -> Bool {
  source = sign.source() else return true
  source < id and @signs.get(source)?.good == sign.good
}

pub fn State.sign(self, id: SignId) -> Sign {
  if id > @signs.size() { fail Refusal.no_such_sign }
  @signs.get(id) else panic("signs are numbered without gaps")
}

fn State.next_id(self) -> SignId { @signs.size() + 1 }

// A first picture is shown to every clerk, beside the good itself.
fn State.add_picture(edit self, author: Author, good: Good, drawing: Drawing) -> SignId {
  claim every clerk: Clerk {
    @has_taught(old self, clerk, Example { sign: result, picture: result, good, drawing })
  }

  id = @next_id()
  @signs.insert(id, Sign { good, drawing, author, origin: :picture })
  for clerk in Clerk.all {
    @teach(clerk, Example { sign: id, picture: id, good, drawing })
  }

  id
}

// Gives a new town its founders' pictures.
pub fn State.found(edit self) {
  claim @clerks_learn_unaided(old self) and @clerks_forget_only_when_full(old self)
  claim if (old self).is_numbered_in_order() {
    @is_numbered_in_order() and @pictures_stay_up(old self)
  }

  if @signs.size() > 0 { return }
  for good in Good.all {
    invariant every id: SignId {
      @signs.row(id) == (old self).signs.row(id) or @signs.row(id)?.origin == :picture
    }

    invariant @clerks_learn_unaided(old self)
    invariant @clerks_forget_only_when_full(old self)
    invariant if (old self).is_numbered_in_order() {
      @is_numbered_in_order() and @pictures_stay_up(old self)
    }

    paths = good.founding_picture else continue
    _ = @add_picture(:founders, good, Drawing.parse(paths) else panic("a founder drew badly"))
  }
}

// ## Traders

pub fn State.join(edit self, name: Name, seal: SealHash, edit rng: Rng) {
  // Anyone can have a free name, until there are a million traders. They start with no coins.
  claim succeeds == ((old self).traders.row(name) is none and (old self).traders.size() < 1_000_000)
  claim if succeeds {
    @traders.row(name) is some(joined) and joined.seal == seal and joined.coins == 0
  }

  claim @traders.differs_only_at(old @traders, name)

  if @traders.has(name) { fail Refusal.name_taken }
  if @traders.size() >= max_traders { fail Refusal.town_full }
  @traders.insert(name, Trader { seal, errand: @new_errand(none, edit rng) })
}

pub fn State.is_seal_of(self, name: Name, seal: Str) -> Bool {
  claim result == (@traders.row(name)?.seal == sha256.sha256(seal))

  @traders.get(name) is some(trader) and seals.matches(seal, trader.seal)
}

pub fn State.trader(self, name: Name) -> Trader {
  @traders.get(name) else panic("a trader who has joined is never removed")
}

// Customers ask only for goods that have a sign, and never for the same one twice running.
fn State.new_errand(self, last: Good?, edit rng: Rng) -> Errand {
  choices = @current_signs().map(example => example.good).filter(good => good != last)
  Errand {
    good: rng.choice(choices) else panic("the founders drew several goods"),
    clerk: Clerk.at_random(edit rng),
  }
}

// Fails unless the trader may hand this order to this clerk.
pub fn State.check_order(self, name: Name, order: Order, clerk: Clerk) {
  errand = @trader(name).errand
  original = @sign(order.source)
  if original.good != errand.good { fail Refusal.wrong_good(original.good) }
  original.check_copy(order.drawing)
  if clerk != errand.clerk { fail Refusal.other_clerk(errand.clerk) }
}

// `clerk` is who the trader expects at the counter. Whatever they bring, the customer leaves and
// the next one comes.
pub fn State.run_errand(
  edit self,
  name: Name,
  order: Order,
  clerk: Clerk,
  edit rng: Rng,
) -> Receipt {
  // The order goes to that clerk or to nobody.
  claim if succeeds { result.delivery.clerk == clerk }

  // The errand's clerk reads the order without regard to what the customer wants.
  claim if succeeds and (old self).traders.row(name) is some(before) {
    result.delivery.good == (old self).memory(before.errand.clerk).reading(order.drawing)
  }

  // A trader earns ten coins less one for each stroke if the customer's good comes, or else
  // nothing.
  claim if succeeds and (old self).traders.row(name) is some(before) {
    earned = if result.delivery.good == before.errand.good {
      10 - order.drawing.stroke_count()
    } else {
      0
    }

    @traders.row(name)?.coins == before.coins + earned
  }

  // An order never costs a trader coins, or touches anyone else's.
  claim if succeeds and (old self).traders.row(name) is some(before) {
    @traders.row(name) is some(after) and after.coins >= before.coins
  }

  claim @traders.differs_only_at(old @traders, name)

  // The sign is in that trader's name, with the drawing and the source that they handed in.
  claim if succeeds {
    @signs.row(result.sign) is some(sign)
      and sign.author == :trader(name)
      and sign.drawing == order.drawing
      and sign.source() == order.source
  }

  @check_order(name, order, clerk)
  var trader = @trader(name)
  receipt = @deliver(:trader(name), order, trader.errand.clerk)
  if receipt.is_right() { trader.coins += traders.pay_for(order.drawing) }
  trader.errand = @new_errand(trader.errand.good, edit rng)
  @traders.put(name, trader)
  receipt
}

pub fn State.check_picture(self, name: Name, picture: Picture) {
  picture.check(@examples(), @trader(name).coins)
}

// `signs_seen` is how many signs there were when the trader began to write the picture.
pub fn State.show_picture(edit self, name: Name, picture: Picture, signs_seen: Size) -> SignId {
  // Only a trader who asked to replace a sign pays for a picture.
  claim if succeeds and (old self).traders.row(name) is some(before) {
    @traders.row(name)?.coins == before.coins - (if picture.is_redraw { 20 } else { 0 })
  }

  claim @traders.differs_only_at(old @traders, name)

  // It goes up just when it passes the rules for a picture, and wouldn't replace one that went up
  // while it was being written.
  claim if (old self).traders.row(name) is some(before) {
    is_overtaken = picture.is_redraw and (old self).remembers_line(picture.good, signs_seen + 1)
    succeeds == (not is_overtaken and picture.check((old self).examples(), before.coins) succeeds)
  }

  // One that's refused costs nothing, and saves no sign.
  claim if fails { identical(self, old self) }

  // It's saved as it was drawn, in that trader's name.
  claim if succeeds {
    @signs.row(result) == Sign {
      good: picture.good,
      drawing: picture.drawing,
      author: :trader(name),
      origin: :picture,
    }
  }

  if picture.is_redraw
      and @current_sign(picture.good) is some(shown)
      and shown.picture > signs_seen {
    fail Refusal.just_redrawn(picture.good)
  }

  @check_picture(name, picture)
  var trader = @trader(name)
  trader.coins -= picture.price()
  @traders.put(name, trader)
  @add_picture(:trader(name), picture.good, picture.drawing)
}
