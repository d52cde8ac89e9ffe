# Reviews

## 2027-01-07, at 9e562b6
All of this was tried through callers that aren't committed, with the default options unless others are given.

**Tried.** Forty runs of adds, merges and marks, each of about 750,000 values with many ties, against a sorted list. Merging 2,000 shards, and a profile with itself. Common capacities from 1 to 2,000,000. Marks on map keys and values, Bools, Chars, half floats, big numbers, the longest Duration, a type that isn't a record and one with a skipped field. Odd texts in both tables. About 70 ways to declare a range, std's types that are read from text, and README.md's examples from another project. None of it gave a panic, a wrong count, or a quantile outside its stated error.

### Bugs, worst first
**1. Percentiles take minutes when a large field is counted in full.**
- Input: 2,000,000 records whose text is `"user{i * 1_234_567 % 2_000_003}@example.com"`, with `Options { common_capacity: 2_000_000 }`, in a `stet build`. README.md advises a larger capacity to whoever wants to mark such a field. Then ask for the quantiles 0.01 to 0.99.
- Right: a few seconds at most. Profiling all the records takes 1.1 s, and the profile doesn't change between the questions.
- Seen: 194 s. `least()` alone takes 1.7 s, and `table()` 7 s for this one field. With the default capacity, the 99 quantiles take 0.06 s.

**2. A narrow range gets no bitmap if an end is written in certain ways.**
- Input: `const limit: Usd = 25` and `type Price = Usd where 0 <= it <= limit * 2`, where Usd is `Decimal(2)`. Add each price from 0.00 to 50.00, and mark `:decimal(0, 2)`.
- Right: 5,001 bits, exactly 5,001 distinct, and 1 moved, as with `0 <= it <= 50`. SPEC.md and rule 3 ask for it, and README.md says that a named constant or arithmetic is seen in a condition like this one.
- Seen: no bitmap, `~4959` distinct, and the mark is refused as `:not_counted_in_full`.
- These get no bitmap either, and README.md excepts none of them:
  - A Char with an escape: `Char where '\u{400}' <= it <= '\u{8ff}'` gives `~1276` for its 1,280 values. So too `it is '\t' | ',' | ';'`.
  - Arithmetic on a Duration: `0s <= it <= 2 * 5ms`.
  - A constant that's computed: `1 <= it <= top` after `const top = top_of()`, and `0 <= it < names.size` for a constant list.

**3. Some types that are read from text aren't profiled as one value.**
- Input: a field `x: system.FileName`, given `a.csv`, `b.csv` and `N-A`. Then mark `:text("N-A")` under `x`.
- Right: 3 distinct texts under `x`, and 1 moved. NOTES.md says that a type that's read from text "is one value, and is profiled as its text".
- Seen: `x` is a nested record, with no distinct count and no values. The tables show `x.bytes` and `x.bytes[]`, whose commonest value is 46. The mark is refused as `:nested_record`.
- `zone.LocalTime`, `time.YearMonth`, `addr.Net`, `addr.Endpoint`, `colors.Color` and `messages.Money` are split too. tests/opaque.tests expects that of a YearMonth and of a user's record with public fields, so for some of these it may be NOTES.md that's wrong.

### For the owner to decide
- **Should a placeholder be markable in a field with more than 1,000 different values?** This is NOTES.md's open question. Of 100,000 whole numbers with 2,000 different values, 5,000 were -999. The second table shows it, with 4,906, but marking it is refused. So is marking -1, which never occurred, though the ticket says that's no failure. Most amounts, times and names in a real feed will be refused in this way, and the remedy is another pass over the feed, which leads to bug 1.
- **Should a mark that's written in a natural form, but not the listed one, move 0 without warning?** The placeholder stays in the median, and the caller takes the field for clean. I saw it with `:float(-999.9)` for an F32, which README.md warns of, and with a Timestamp's own text, `1970-01-01T00:00:00Z`, which is listed with nine more zeros.
- **Should a value that can never be present always move 0?** NOTES.md and README.md say that it does. But in a field that isn't counted in full, `:float(-999.9)` for an F32, and `:text("")` for a number that's kept as text, are refused if they sort between the extremes.
- **Are the two zeros one value in a type that says `is_number`?** One that prints by `to_fixed(1)` gives `-0.0` for -0.01. That's listed apart from `0.0`, and marking `0.0` leaves it present.
- **Should the tables tell invisible characters apart?** `"N/A"` followed by U+200E is shown just as `"N/A"` is, and a tab just as a newline is. Whoever copies such a value from the table can't mark it.

## 2027-01-07, a second review, at c4a90a9
The code is the same as above, so those bugs still stand. All of this was tried from another project that isn't committed, with the default options unless others are given.

**Tried.** A user's own types: distinct types with methods, stand-ins, types that are read from text, skipped fields, types that contain themselves, and rows that borrow a line of input. Conditions that could be misread, such as a field named `it`, `.value` through each wrapper, and constants from another module. Moments, Durations and floats at their limits and a microsecond apart. Adding to a record of 1,000 fields and to a variant of 4,000 cases. Four million values in patterns that could upset a hash table or the list of commonest values, each option at its ends, 200,000 merges of one record, and texts of up to 1 MB. `stet prove` on a caller's claim about its own record type. Only what's below went wrong.

### Bugs, worst first
**4. A type that says `is_number` gets wrong quantiles and extremes if it prints with commas.**
- Input: this type, given 100, 200 and so on up to 90,000.
  ```stet
  type Visits { n: Int }

  Visits is Shown, FromText {
    is_number = true

    fn text(self) -> Text { @n.with_commas() }
    fn read(text: Str) -> Visits? { Visits { n: try text.replace(",", "").to_int() } }
  }
  ```
- Right: a median of 45,000 and a p99 of 89,100. NOTES.md says that such a type "sorts as a number", and the field is counted in full.
- Seen: a median of 5,000 and a p99 of 9,100, with a rank error of 0 and no warning. Given just 2,000, 9,000 and 10,000, its least is 10,000 and its greatest is 9,000.

**5. Adding a valid record panics if a distinct list has a `size` method of its own.**
- Input: `Message { packet: Packet(["hello", "world"]) }`, with these declarations.
  ```stet
  type Packet = distinct List<Text>
  fn Packet.size(self) -> Int { @value.sum(part => part.size) }
  data Message { packet: Packet } where 4 <= packet.size() <= 1500
  ```
- Right: `packet` has size 2 and no bitmap, since the condition is about its 10 bytes and says nothing of how many items it has. That's the answer if the method is named `bytes`.
- Seen: `profiles.of` panics with "The call doesn't meet the function's `require` clause", in `Field.add_code`. Whether it panics depends on the record, so it can come late in a feed. A distinct list's own `is_empty` can do the same.

**6. Long texts take gigabytes, even if they're all the same.**
- Input: 3,000 records of `data Doc { body: Text }`, each with the same text of 1 MB, made and added one at a time in a `stet build`. Then `table()`.
- Right: a few megabytes, since the field has one value. NOTES.md says that "memory stays small", and README.md that a quantile sketch's does.
- Seen: a peak of 2,938 MB, which is as much as the whole feed. With 3,000 different texts it's 4,729 MB. With 100,000 texts of 100 KB, such as web pages, it's about 800 MB, whether they differ or not.

### More inputs for the earlier bugs
- **Bug 1.** In a field of that size, marking 20 placeholders took 37 s, after adding took 0.9 s.
- **Bug 2.** On a record, `where items.size <= top` with `const top = 4` gives no bitmap if `items` is a `Box<List<Int>>`, a `Frozen<List<Int>>` or a `[u8]`. Each gets 5 bits with `<= 4`, and README.md doesn't except them. `type Upto<n> = Int where 0 <= it <= n` gets none either, and nor does the month in `1 <= month <= 12 and if closed { n > 0 } else { true }`.
- **Bug 3.** A user's `type Digest = distinct [u8; 4]` that's `Shown, FromText` as hex is profiled as an array. Two different ids show as 1 distinct, which is their size, and marking `:text("00000000")` is refused as `:collection_size`.

### For the owner to decide
- **Should a range be followed from one condition to the next?** `0 <= start < end <= 100` gives each field 100 bits. `0 <= start, start < end, end <= 100` means the same and gives neither a bitmap, with commas or with `and`. README.md reads as if both forms were seen.
- **Should the least quantile capacity be more than 2?** At four million values, a capacity of 2 states a rank error of 20,196,011, and one of 8 states 4,549,291. Both are more than the count, so rule 5 then allows any answer.
