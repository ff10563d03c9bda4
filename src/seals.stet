// A seal is the secret with which a trader comes back. The town keeps only its hash.
import codec
import sha256
import ./traders { SealHash }

pub fn new_seal() -> Text { codec.hex(Random.bytes(16)) }

pub fn hash(seal: Str) -> SealHash { sha256.sha256(seal) }

pub fn matches(seal: Str, stored: SealHash) -> Bool { sha256.constant_time_eq(hash(seal), stored) }
