# Notes

## Rules that must always hold
1. Every field path in my type has exactly one profile, and no profile names any other path.
2. Each value that I add is counted once, under its own path, as present or as missing.
3. A field whose declared range is narrower than the register count gets a bitmap with one bit for each value in that range, and its distinct count is exact. That covers the forms of range that README.md lists, and a type needn't restate one. An end in any other form is taken as not declared.
4. Merging two batches' profiles gives the same counts as profiling the batches together.
5. A quantile is never further from the rank that I asked for than the rank error that its profile states.
6. A sender who sees neither my key nor the estimates can't craft values that skew a distinct count.
7. Profiles that can't be combined are refused, and a refused merge changes nothing.
8. A listed count is never above the true count, nor more than the count error below it, and a value that isn't listed occurred no more often than the count error. That's so for any values in any order, after any merges.
9. The least and the greatest are values that I added, and none that I added lies beyond them.
10. Merging gives the same extremes and distinct counts as profiling the batches together. For a field that's counted in full, it also gives the same list and quantiles.
11. Marking changes no other field, nor the count of records, and the field's present and missing counts add up to what they did before.
12. A refused mark changes nothing.
13. A type that says it's a number gets its extremes and quantiles in numeric order, for each form that README.md lists.
14. A record that meets its type's conditions can always be added.
15. A field that's counted in full takes no more memory when a value repeats, even after merges and marks.

In all of these rules, an occurrence that I've marked counts as one that was missing when I added it.

## Other rules
- A nested record has a profile with just its counts, and a list has one of its sizes.
- Every other field gives its least and greatest present values, in its quantiles' order, or none if it has no values. Quantiles 0 and 1 return them.
- It also lists its commonest present values, with the highest count first. Ties go to the lesser value.
- A field is counted in full if it has a bitmap, or has had no more different values than the common capacity. It then lists every value with its true count, its distinct count and quantiles are exact, and both of its errors are 0.
- Any other field lists at most the common capacity's number of values, all of which occurred, and its distinct count is an estimate. Its count error is at most its count divided by one more than that capacity.
- The common capacity is at least 1, and 1,000 by default. Profiles that differ in it don't merge.
- Marking a value under a path moves each of its occurrences there from present to missing, and says how many moved. The field then answers as if they had been missing when I added them. If it later outgrows the common capacity, its quantiles are within its rank error, but may not be the very ones that it would have given.
- The value has to match exactly, in the form in which the field lists it. If the field hasn't had it, none moves. That goes for NaN, a number outside the declared range, and a text of several Chars under a Char's path.
- A mark isn't remembered, so a value that's added or merged in later is present.
- A mark is refused, with its reason, for a path that `get` doesn't find, a nested record, a collection's size, a variant's case, a value of another kind, or one with other decimal places. It's also refused for a field that isn't counted in full, unless the value lies beyond its extremes, is a float's NaN, or is a text that isn't one Char under a Char's path, and then none moves. Any other value is refused there even if it never occurred, or never could.
- The second table has up to ten rows for each field, or as many as I ask for, from the top of its list. It leaves out a value whose count isn't above the count error. A share is of the field's present values, rounded down to a tenth of a percent.
- Both tables put a text or a Char in double quotes, and so too whatever is profiled as its text, such as a date, unless it's a number. Quotes inside it aren't escaped, and values that differ only in invisible characters may look alike. A value of more than 40 Chars is cut to 40, with … after it and after any closing quote.
- Text sorts in byte order, and not by length. So do addresses, which puts 10.0.0.1 before 9.0.0.1.
- When a record is missing, so is each of its fields. A missing list has no items to be missing, and what a case holds isn't missing when another case is chosen.
- An empty text or list is a value. A float's -0.0 and 0.0 are one value, but they're two in a type that's profiled as its text.
- A variant's cases are ordered as they're declared. A case that holds one unnamed value has it at `payment.card`, and several at `payment.split.0` and so on.
- If the type that's profiled isn't a record, its own path is the empty text.
- Chars, Decimals, Durations and collections' sizes can have bitmaps. Floats, text, Moments and indexes never do.
- A type's own method says nothing about how many items it holds, whatever it's called. So a distinct list's sizes are limited by `packet.value.size`, and never by `packet.size()` or `packet.is_empty()`.
- A range runs from the lowest value that's declared to the highest, so `it is 1 | 2 | 4` has 4 bits. A test such as `it != 3` doesn't narrow it, and a variant or a Bool has a bit for each of its cases, whatever its `where` says.
- A date, a UUID, an address, a big number and a file name are each one value, and are profiled as their text. So is a type that's read from text if it's a distinct list or array, has a private field, or has a stand-in too. A Timestamp's text always has nine decimal places, and a NanoDuration or a FileTime is its count of nanoseconds.
- Being read from text changes no other type. A year and month, an endpoint, a variant or a record with public fields keeps its paths and its order, even if it says `is_number`, and a distinct number keeps its order and range. But a distinct or refined text or list that says `is_number` is profiled as the number that it prints.
- A type that hides its fields behind a stand-in is profiled as that stand-in, whose parts keep their paths, so an `idmap.Id` has `id.0` and `id.1`. But a BitSet is a set of its numbers.
- A Path, or another safe string that prints, is profiled as what it prints.
- An estimate is never more than the field's count.
- A `Url` has to be skipped, since it may hold a token that a table would show. So does any other type that std won't print or take apart, such as Html, a MonotonicTime or a `json.Value`.
- A type that contains itself is refused when the program is built, unless it skips the field that leads back to it.
- There's no saved form, so profiles merge only within one program.
