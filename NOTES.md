# Notes

## Open questions
- **Do nested records and lists get profiles of their own?** SPEC.md gives every field path a profile, but sketches only to numbers and text. Here a nested record gets one with just its counts, and a list gets one of its sizes.
- **What is a quantile of text?** Here it's by the texts' byte order, and not by their lengths.
- **Which declared ranges count?** README.md lists the forms that are seen. Rule 3 fails for a narrow range in any other, which gets a sketch. The alternative is to let a type state such a range again, in its line for `Profiled`. These aren't seen:
  - A named constant in a pattern, beside another test or for a nested field, as in `1 <= a <= top and 1 <= b <= top`, since the compiler gives only that constant's name. This is the likeliest. The same goes for a type's size parameter.
  - A range in a function or a closure, under `not`, on a name that a pattern binds, on something that's worked out from the field, such as `Int(it)` or `it.units`, or in a type's `claim`.
  - An end that's an escaped Char, such as `'\n'`, or a Decimal of more than 15 digits.
  - Any range in a condition that has a block, or a raw, multi-line or interpolated string.
- **Should a `Url` be profiled?** SPEC.md says any record type. Here a field has to be skipped if it's a Url or another type that std won't print or take apart, such as Html, a MonotonicTime or a `json.Value`. A Url may hold a token, which `table()` would show. It could be profiled whole, or by its host alone.
- **Should addresses sort as numbers?** Here they sort as their text, so 10.0.0.1 comes before 9.0.0.1.
- **Should a stand-in's parts have paths?** Here they do, so an `idmap.Id` has the paths `id.0` and `id.1`, which its user never declared. It could be one value with no quantiles.
- **May whoever sends the feed see its estimates?** Here it's taken that they can't. Someone who can have many batches profiled under one key, and read the estimates, can find values that collide without knowing that key, which breaks rule 6.
- **What about a type that contains itself?** It has endless field paths, so they can't each have a profile. It's refused when the program is built, unless it skips the field that leads back to it.
- **Do shards run in separate processes?** SPEC.md doesn't ask for a saved form, so profiles merge only within one program.

## Rules that must always hold
1. Every field path in my type has exactly one profile, and no profile names any other path.
2. Each value that I add is counted once, under its own path, as present or as missing.
3. A field whose declared range is narrower than the register count gets a bitmap with one bit for each value in that range, and its distinct count is exact.
4. Merging two batches' profiles gives the same counts as profiling the batches together.
5. A quantile is never further from the rank that I asked for than the rank error that its profile states.
6. Someone who doesn't know my key can't craft values that skew a distinct count.
7. Profiles that can't be combined are refused, and a refused merge changes nothing.

## Other rules
- When a record is missing, so is each of its fields. A missing list has no items to be missing, and what a case holds isn't missing when another case is chosen.
- An empty text or list is a value. -0.0 and 0.0 are one value.
- A variant's cases are ordered as they're declared. A case that holds one unnamed value has it at `payment.card`, and several at `payment.split.0` and so on.
- If the type that's profiled isn't a record, its own path is the empty text.
- Chars, Decimals, Durations and collections' sizes can have bitmaps. Floats, text, Moments and indexes never do.
- A range runs from the lowest value that's declared to the highest, so `it is 1 | 2 | 4` has 4 bits. A test such as `it != 3` doesn't narrow it, and a variant or a Bool has a bit for each of its cases, whatever its `where` says.
- A date, a UUID, an address or another type that's read from text is one value, and is profiled as its text. One that says `is_number` sorts as a number, as big numbers do, and its NaN is missing. A NanoDuration or a FileTime is its count of nanoseconds.
- A type that hides its fields behind a stand-in is profiled as that stand-in, but a BitSet is a set of its numbers.
- A Path, or another safe string that prints, is profiled as what it prints.
- An estimate is never more than the field's count.
