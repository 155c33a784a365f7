// Stands in for chance, since nodes have no source of random numbers.

// Returns 32 bits that look random, and are always the same for the same key.
pub fn scramble(key: u64) -> u64 {
  spread = key *% multiplier
  ((spread ^ (spread >> 32)) *% multiplier) >> 32
}

const multiplier: u64 = 0x9e37_79b9_7f4a_7c15  // 2^64 divided by the golden ratio.
