// How a player becomes a trader, and is known again by their seal.
part of state

const max_traders = 1_000_000

pub fn State.join(edit self, name: Name, seal: SealHash, edit rng: Rng) {
  // Anyone can have a free name, until there are a million traders. They start with no coins.
  claim succeeds == ((old self).traders.row(name) is none and (old self).traders.size() < 1_000_000)
  claim if succeeds {
    @traders.row(name) is some(joined) and joined.seal == seal and joined.coins == 0
  }

  claim @traders.differs_only_at(old @traders, name)

  if @traders.has(name) { fail Refusal.name_taken }
  if @traders.size() >= max_traders { fail Refusal.town_full }
  @traders.insert(name, Trader { seal, errand: @new_errand(none, edit rng) })
}

pub fn State.is_seal_of(self, name: Name, seal: Str) -> Bool {
  claim result == (@traders.row(name)?.seal == sha256.sha256(seal))

  @traders.get(name) is some(trader) and seals.matches(seal, trader.seal)
}
