// The ways to write the end of a range.

import profiles { Profile, Profiled }
import ./helpers { field_at, key }

fn bits<R: Profiled>(path: Str = "") -> Int? { field_at(Profile<R>.new(key), path).bitmap_size() }

type Cyrillic = Char where '\u{400}' <= it <= '\u{8ff}'
type Separator = Char where it is '\t' | ',' | ';'

test "a range of Chars between two escapes is counted exactly" {
  letters = List.filled_by(1280, at => Cyrillic(Char.of(u32(0x400 + at)) else panic("it's a Char")))
  var profile = profiles.of(letters, key)
  expect field_at(profile, "").bitmap_size() == 1280
  expect field_at(profile, "").distinct() == :exact(1280)
  expect profile.mark_missing("", :text("Ж")) == 1
}

expect bits<Separator>() == 51

const top = 4

type Wait = Duration where 0s <= it <= 2 * 5ms

data Held { boxed: Box<List<Int>>, frozen: Frozen<List<Int>>, slice: [u8] }
  where boxed.size <= top, frozen.size <= top, slice.size <= top

data Period { month: Int, closed: Bool, n: Int }
  where 1 <= month <= 12 and if closed { n > 0 } else { true }

expect bits<Wait>() == 10_001
expect ["boxed", "frozen", "slice"].map(path => bits<Held>(path)) == [5, 5, 5]
expect bits<Period>("month") == 12
