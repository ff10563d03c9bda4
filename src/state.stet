// What the town saves, and the rules that every change to it has to follow. Each kind of change
// has a part of its own.
part changes, errands, joining, ordering, picturing, remembering, teaching, withdrawing

import random { Rng }
import sha256
import server/saved_state
import server/store
import ./clerks { Clerk, Example, Memory, SignId }
import ./drawings { Drawing }
import ./goods { Good }
import ./lessons { Lesson }
import ./pictures { Picture }
import ./refusal { Refusal }
import ./scribes { Scribe }
import ./seals
import ./signs { Author, Delivery, Draft, Sign }
import ./traders { Errand, Name, SealHash, Trader, TraderIndexes }

pub type State {
  pub readonly traders: store.Table<Name, Trader, store.InMemory, TraderIndexes> = store.Table(),
  pub readonly signs: store.Table<SignId, Sign, store.OnDisk> = store.Table(),
  memories: store.Table<Text, Memory> = store.Table(),  // by the clerk's name
}

pub State is store.Tables

pub const database = saved_state.Database<State>.new()

pub fn State.new() -> State { State {} }

pub State is saved_state.Stored {
  // This runs after every change, and nothing is saved if a rule is broken.
  fn rules(before: State, after: State, edit tx: saved_state.Tx) {
    seals_are_fixed = after.traders.all_changes(
      before.traders,
      (_, was, now) => was is none or was?.seal == now?.seal,
    )
    kept_seals_are_fixed = tx.keeps_rule("a name never passes to another seal", seals_are_fixed)
    proved require kept_seals_are_fixed

    signs_are_fixed = after.signs.all_old_rows(before.signs, _ => false)
    kept_signs_are_fixed = tx.keeps_rule("a sign is never changed or removed", signs_are_fixed)
    proved require kept_signs_are_fixed

    sources_are_earlier = after.signs.all_changes(
      before.signs,
      (id, _, now) => now is some(sign) and after.has_valid_source(id, sign),
    )
    kept_sources_are_earlier =
      tx.keeps_rule("a copy's source is an earlier sign for the same good", sources_are_earlier)
    proved require kept_sources_are_earlier

    // These are only proved, so they cost nothing at run time. Only a test can skip them.
    if not tx.skips_proof {
      proved require after.readings_are_blind(before)
      proved require after.clerks_learn_unaided(before)
      proved require after.clerks_forget_only_when_full(before) or after.is_one_withdrawal(before)
      proved require after.clerks_keep_every_good(before)
      proved require after.lines_follow_sources(before)
      proved require after.coins_follow_signs(before)
      proved require after.lessons_are_paid_copies(before)

      // A new town is numbered in order, and so is every town that comes of it.
      proved require if before.is_numbered_in_order() { after.is_numbered_in_order() }
      proved require if before.is_numbered_in_order() { after.pictures_stay_up(before) }
      proved require if before.is_numbered_in_order() { after.old_signs_stay_down(before) }
    }
  }
}

fn State.has_valid_source(self, id: SignId, sign: Sign) -> Bool {
  source = sign.source() else return true
  source < id and @signs.get(source)?.good == sign.good
}

// ## Looking things up

pub fn State.trader(self, name: Name) -> Trader {
  @traders.get(name) else panic("a trader who has joined is never removed")
}

pub fn State.sign(self, id: SignId) -> Sign {
  if id > @signs.size() { fail Refusal.no_such_sign }
  @signs.get(id) else panic("signs are numbered without gaps")
}

fn State.next_id(self) -> SignId { @signs.size() + 1 }

pub fn State.memory(self, clerk: Clerk) -> Memory { @memories.get(clerk.name) else Memory() }
