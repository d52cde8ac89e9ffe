# Notes

## Rules that must always hold
1. Every field path in my type has exactly one profile, and no profile names any other path.
2. A record that meets its type's conditions can always be added. Each of its values is counted once, under its own path, as present or as missing.
3. A field whose declared range is narrower than the register count gets a bitmap with one bit for each value in that range, and its distinct count is exact. That covers the forms of range that README.md lists, and a type needn't restate one. An end in any other form is taken as not declared.
4. Merging two batches' profiles gives the same counts, distinct counts and extremes as profiling the batches together. For a field that's counted in full, it also gives the same list and quantiles.
5. A quantile is never further from the rank that I asked for than the rank error that its profile states. The least and the greatest are values that I added, and none that I added lies beyond them.
6. A type that says it's a number gets its extremes and quantiles in numeric order, for each form that README.md lists.
7. A listed count is never above the true count, nor more than the count error below it, and a value that isn't listed occurred no more often than the count error. That's so for any values in any order, after any merges.
8. A sender who sees neither my key nor the estimates can't craft values that skew a distinct count.
9. Marking changes no other field, nor the count of records, and the field's present and missing counts add up to what they did before.
10. Profiles that can't be combined are refused, and a merge or a mark that's refused changes nothing.
11. A field that's counted in full takes no more memory when a value repeats, even after merges and marks.

In all of these rules, an occurrence that I've marked counts as one that was missing when I added it.

## Other rules
These are the ones that neither SPEC.md nor README.md gives.

**Paths**
- If the type that's profiled isn't a record, its own path is the empty text.
- A case that holds one unnamed value has it at `payment.card`, and several at `payment.split.0` and so on.
- An address and a big number are each one value, and are profiled as their text. So is a type that's read from text, if it has a private field or has a stand-in too, unless it's distinct or refined.
- A Path, or another safe string that prints, is profiled as what it prints.
- A NanoDuration or a FileTime is its count of nanoseconds.
- A type that hides its fields behind a stand-in is profiled as that stand-in, whose parts keep their paths, so an `idmap.Id` has `id.0` and `id.1`. But a BitSet is a set of its numbers.
- A type that contains itself is refused when the program is built, unless it skips the field that leads back to it.

**Values**
- When a record is missing, so is each of its fields. A missing list has no items to be missing, and what a case holds isn't missing when another case is chosen.
- An empty text or list is a value. A float's -0.0 and 0.0 are one value, but they're two in a type that's profiled as its text.
- Text sorts in byte order, and not by length. A variant's cases are ordered as they're declared.
- If a field outgrows the common capacity after a mark, its quantiles are within its rank error, but may not be the very ones that it would have given had the marked values been missing.

**Ranges**
- Chars, Decimals, Durations and collections' sizes can have bitmaps. Floats, text, Moments and indexes never do.
- A range runs from the lowest value that's declared to the highest, so `it is 1 | 2 | 4` has 4 bits. A test such as `it != 3` doesn't narrow it, and a variant or a Bool has a bit for each of its cases, whatever its `where` says.
- A type's own method says nothing about how many items it holds, whatever it's called. So a distinct list's sizes are limited by `packet.value.size`, and never by `packet.size()` or `packet.is_empty()`.

**Tables and merging**
- A share in the second table is of the field's present values, rounded down to a tenth of a percent.
- A Char is quoted as a text is, and so is whatever is profiled as its text, such as a date, unless it's a number. Quotes inside it aren't escaped, and values that differ only in invisible characters may look alike. A value that's cut has … after it, and after any closing quote.
- There's no saved form, so profiles merge only within one program.
