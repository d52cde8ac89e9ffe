// What the scripts in this folder share. It has no main, so it isn't run as one of them.

import profiles { HashKey }

pub const key = HashKey.from_bytes([1; 16])

pub data Wrong { what: Text }

pub fn check(is_right: Bool, what: Str) {
  if not is_right { fail Wrong { what } }
}
