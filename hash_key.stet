// The secret key that values are hashed with, so that nobody can craft values that collide.

import siphash

// The bytes are private, so a key can't be printed or written out by mistake.
pub type HashKey { bytes: [u8; 16] }

internal spec fn HashKey.is_made_of(self, bytes: [u8]) -> Bool { @bytes[..] == bytes }

// The bytes have to be random, and kept secret.
pub fn HashKey.from_bytes(bytes: [u8; 16]) -> HashKey {
  claim result.is_made_of(bytes)

  HashKey { bytes }
}

internal fn HashKey.hash_number(self, number: i128) -> u64 {
  low = u64.wrap(number)

  // Nearly all numbers fit in one word, which is quicker to hash.
  if Int.of(number) is not none { return siphash.siphash13(@bytes, low, []) }
  siphash.siphash13(@bytes, low, u64.wrap(number >> 64).le_bytes())
}

internal fn HashKey.hash_text(self, text: Str) -> u64 { siphash.siphash13(@bytes, 0, text) }
