// What the town saves, and the rules that every change to it has to follow.
import server/saved_state
import server/store
import ./refusal { Refusal }
import ./traders { Name, SealHash, Trader }

const max_traders = 1_000_000

pub type State { pub readonly traders: store.Table<Name, Trader> = store.Table() }

pub State is store.Tables

pub const database = saved_state.Database<State>.new()

pub State is saved_state.Stored {
  // This runs after every change, and nothing is saved if a rule is broken.
  fn rules(before: State, after: State, edit tx: saved_state.Tx) {
    seals_are_fixed = after.traders.all_changes(
      before.traders,
      (_, was, now) => was is none or was?.seal == now?.seal,
    )
    tx.guard_rule("a name never passes to another seal", seals_are_fixed)
  }
}

pub fn State.join(edit self, name: Name, seal: SealHash) {
  if @traders.has(name) { fail Refusal.name_taken }
  if @traders.size() >= max_traders { fail Refusal.town_full }
  @traders.insert(name, Trader { seal })
}
