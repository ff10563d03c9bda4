// The rules take their luck as a parameter, so that a test can repeat it. This is the real luck.
import random { Rng }

pub fn new_rng() -> Rng { random.new(Random.bytes(8).load_le64(0)) }
