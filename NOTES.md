# Notes

## Open questions
- **Do nested records and lists get profiles of their own?** SPEC.md gives every field path a profile, but sketches only to numbers and text. Here a nested record gets one with just its counts, and a list gets one of its sizes.
- **What is a quantile of text?** Here it's by the texts' byte order, and not by their lengths.
- **What about a type that contains itself?** It has endless field paths, so they can't each have a profile. It's refused when the program is built, unless it skips the field that leads back to it.
- **Do shards run in separate processes?** SPEC.md doesn't ask for a saved form, so profiles merge only within one program.

## Rules that must always hold
1. Every field path in my type has exactly one profile, and no profile names any other path.
2. Each value that I add is counted once, under its own path, as present or as missing.
3. A field whose declared range is narrower than the register count gets a bitmap with one bit for each value in that range, and its distinct count is exact.
4. Merging two batches' profiles gives the same counts as profiling the batches together.
5. A quantile is never further from the rank that I asked for than the rank error that its profile states.
6. Someone who doesn't know my key can't craft values that skew a distinct count.
7. Profiles that can't be combined are refused, and a refused merge changes nothing.
