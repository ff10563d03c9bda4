// A seal is the secret with which a trader comes back. The town keeps only its hash.
import codec
import sha256
import ./traders { SealHash }

pub fn new_seal() -> Text {
  // Guesses aren't slowed down, so a seal has to spell out all of 128 fresh random bits.
  claim any Random.bytes(count) returned secret { count == 16 and result == codec.hex(secret) }

  codec.hex(Random.bytes(16))
}

pub fn hash(seal: Str) -> SealHash { sha256.sha256(seal) }

pub fn matches(seal: Str, stored: SealHash) -> Bool { sha256.constant_time_eq(hash(seal), stored) }

test "of 2,000 new seals, no two are the same" {
  expect Set.of(List.filled_by(2000, _ => new_seal())).size == 2000
}
