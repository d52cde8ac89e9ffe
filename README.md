# profiles
This Stet package gives you a quick look at a new feed of records before you trust it. It profiles every field of any record type, nested records and lists included, without being told the fields. For each one it reports how many values are missing, how many are distinct, the least and the greatest, any quantile, and the commonest values.

Profiles of separate batches merge, so you can profile shards in parallel. If a profile shows a placeholder such as "N/A", you can mark it as missing afterward.

## Profiling some records
Make a project and add the package to it, where DIR is the folder that this file is in.

```
stet new orders tool empty
cd orders
stet add DIR you/profiles
```
The example makes a random key, so add an indented line that says `may use Random` to your package.stet, below the one that starts with `package you/profiles`. Then put this in src/main.stet.

```stet
import you/profiles { Profile }

type Month = Int where 1 <= it <= 12

data Customer { email: Text, birth_month: Month? }
data Order { customer: Customer, prices: List<Int> }

fn main() {
  ann = Customer { email: "ann@example.com", birth_month: 4 }
  bob = Customer { email: "bob@example.com", birth_month: none }

  key = profiles.new_key()
  var day = Profile<Order>.new(key)
  day.add(Order { customer: ann, prices: [250, 900] })
  day.merge(profiles.of([Order { customer: bob, prices: [400] }], key))
  Console.print(day.table())
  Console.print(day.common_table(rows_per_field: 1))

  prices = day.get("prices[]") else panic("an Order has prices")
  if prices.quantile(0.5) is some(median) { Console.print("The median price is {median}.") }
}
```
`stet run src/main.stet` prints two tables and a line.

```
path                  count  missing  distinct  least              median             p99                greatest           rank error
customer                  2        0
customer.email            2        0         2  "ann@example.com"  "ann@example.com"  "bob@example.com"  "bob@example.com"           0
customer.birth_month      1        1         1  4                  4                  4                  4                           0
prices                    2        0         2  size 1             size 1             size 2             size 2                      0
prices[]                  3        0         3  250                400                900                900                         0

path                  value              count   share  count error
customer.email        "ann@example.com"      1   50.0%            0
customer.birth_month  4                      1  100.0%            0
prices                size 1                 1   50.0%            0
prices[]              250                    1   33.3%            0

The median price is 400.
```
The first table has a row for each field path. A distinct count that's an estimate has a `~` before it. The second table has each field's commonest values. It has ten rows for each field unless you say otherwise, and leaves out a value whose count isn't above the count error. Both tables quote texts, and cut a value at 40 characters.

[demo/main.stet](demo/main.stet) is a larger example, which profiles a day's shards in parallel. Run it from this folder with `stet run demo/main.stet`.

## Reading a field's answers
A profile's `fields()` returns a `Field` for each path, and `get(path)` finds one.

| Field | What it is |
|-|-|
| `count`, `missing` | How many values were present, and how many were `none`, NaN or marked as missing. |
| `distinct()` | `:exact(n)` if the field is counted in full, or else `:estimate(n)` from a HyperLogLog sketch. |
| `least()`, `greatest()` | Its extremes, or none if it has no values. They're always exact, and quantiles 0 and 1 return them. |
| `quantile(fraction)` | The value whose rank is `fraction * count`, rounded up, give or take `rank_error()`. |
| `rank_error()` | The most places by which a quantile can miss. It's a guarantee, not a likelihood. |
| `commonest()` | A list of `CommonValue { value, count }`. The highest count is first, and ties go to the lesser value. |
| `count_error()` | The most by which a listed count can be short, and the most times that any other value occurred. It's a guarantee too. |
| `bitmap_size()` | How many bits its bitmap has, or none if it has no bitmap. |

A field whose type declares a narrow range, as `Month` does above, has a *bitmap* of the values that it has seen. A field is *counted in full* if it has a bitmap, or has had no more different values than the *common capacity*, which is 1,000 by default. It then lists every value with its true count, and both of its errors are 0.

## Marking a placeholder as missing
If the second table shows a placeholder, `mark_missing(path, value)` corrects the profile without another pass over the feed. It moves each occurrence under that path from present to missing, and returns how many moved. The field then answers as if they had been missing when they were added.

```stet
import you/profiles

data Person { age: Int? }

fn main() {
  ages: List<Int?> = [30, -999, 41, -999, none, 30, -999, 25]
  var people = profiles.of(ages.map(age => Person { age }), profiles.new_key())
  moved = people.mark_missing("age", :integer(-999))
  Console.print("{moved} ages were placeholders.")
  Console.print(people.table())
}
```
```
3 ages were placeholders.
path  count  missing  distinct  least  median  p99  greatest  rank error
age       4        4         3  25     30      41   41                 0
```
Give the value as `commonest()` lists it, such as `:text("N/A")`, or `:decimal(-100, 2)` for -1.00. A Char, a date or a big number is a `:text`, and an F32 is widened, as in `:float(F32(-999.9))`. A Timestamp has all nine decimal places. It has to match exactly, though a float's 0.0 and -0.0 are one value. If the field hasn't had it, none moves. You can go on adding and merging, but the mark isn't remembered, so a placeholder that arrives later is present until you mark it again.

A request that can't be carried out fails with a `Refusal`, and changes nothing.

| Refusal | When |
|-|-|
| `:no_such_path` | `get` doesn't find the path. |
| `:nested_record`, `:collection_size`, `:variant_case` | The path is a nested record's, a collection's or a variant's own. The values inside them can be marked. |
| `:different_kind`, `:different_places` | The value is of another kind than the field's, or has other decimal places. |
| `:not_counted_in_full` | The field isn't counted in full, so it no longer knows how often a value occurred. Mark each batch before it's merged, if the batches are counted in full, or profile with a larger common capacity. A value beyond its extremes isn't refused, and none moves. Nor is a float's NaN, or a text that isn't one Char under a Char's path. |

## Which paths a type has
Each field has a path, and so does each thing that's inside one.

| In the type | Its paths |
|-|-|
| A nested record or a tuple | `customer` has only counts, and `customer.email` or `point.0` a part. |
| A list, an array, a set or a heap | `prices` has the sizes, and `prices[]` the items. |
| A map | `tags` has the sizes, and there are `tags[key]` and `tags[value]`. |
| A date, a UUID, a file name, or a distinct list or array that's `FromText` | `id` is one value, which is its text. |
| A variant | `payment` has the cases, and `payment.voucher.code` what a case holds. |

A type with private fields has to allow profiling, with `Order is Profiled { may read }`, and `{ may read; skip card }` leaves a field out. A `Url` has to be left out, since it may hold a token that a table would show. So does any other type that std won't print or take apart, such as Html or a `json.Value`. If a list or a text of your own is `FromText`, and is profiled from another module, that line has to be `pub`.

## Options and keys
`Profile.new` and `profiles.of` also take `Options { precision, quantile_capacity, common_capacity }`.

- The precision is from 4 to 18. The default of 14 gives 16,384 registers, and an estimate then has a standard error of 0.8%.
- The quantile capacity is at least 2. The default of 2,048 gives a rank error under 0.3% at four million values, and doubling it about halves that. With a tiny one, such as 8, the rank error can be more than the count.
- The common capacity is at least 1. The default of 1,000 lists up to that many values, with a count error under 0.1% of the field's count.

Values are hashed with SipHash, under a key from `new_key`. You can instead pass 16 secret random bytes of your own to `HashKey.from_bytes`, which needs no `may use Random`. Keep the key from whoever sends the feed. Keep the estimates from them too, or change the key, since enough estimates show which values collide. A profile keeps some of the values themselves, so guard it as you do the records.

`merge` fails with a `Mismatch` unless both profiles have the same key and options.

## Time and memory
A field that's counted in full sorts its values for each quantile or mark. If you raise the common capacity so far that it has millions, each of those takes seconds, and a hundred quantiles take minutes.

Values are kept whole, so a field of long texts takes about their size times the number that it holds. A field that's counted in full holds each different value once, however often it repeats.

Any other field holds up to the common capacity's number of values for its list, and more for its quantiles, among which a value may repeat. Those grow by up to one quantile capacity each time that the count doubles. With the default options, expect about these:

| Values added | Held at once | If each is 100 KB |
|-|-|-|
| 3,000 | 3,000 | 300 MB |
| 100,000 | 9,000 | 900 MB |
| 4,000,000 | 15,000 | 1.5 GB |

Asking for a quantile or a table copies them, which can briefly double that. To hold fewer, lower both capacities, or skip the field.

## Which ranges get a bitmap
A field gets a bitmap if its declared range has fewer values than a sketch has registers. That covers a Bool, a u8 or a variant too. A range may be declared in a `where` on the field, on its type or on a record around it:

| Written as | For example |
|-|-|
| Comparisons | `1 <= it <= 12`, `0 <= start < end <= 100`, `'A' <= it <= 'F'`, `'\u{400}' <= it <= '\u{8ff}'`, `1 <= it.size <= 4`, `18 <= it.age <= 120` |
| A pattern | `it is 0..=100`, `it is 1 \| 2 \| 4`, `it is '\t' \| ','`, `weekday is none \| 1..=7`, `tutor?.age is none \| 18..=70` |
| Those, joined by `and` or `or` | `1 <= a <= 5 and 1 <= b <= 5`, `1 <= it <= 12 and it != 3`, `1 <= month <= 12 and if closed { … }` |

An end that's written out is seen in each of those, and so is arithmetic on durations that are written out, such as `2 * 5ms`. An end that's a named constant, or arithmetic on whole numbers, is only seen in a condition that does nothing but compare one field with its ends. So write `where 1 <= a <= top, 1 <= b <= top`, with a comma in place of `and`. Even then, these ends can't be known:

| An end that's | For example |
|-|-|
| Arithmetic on a constant that's a Decimal or a Duration | `it <= limit * 2` |
| A call other than `min` or `max`, or a constant that's computed by one | `it <= Usd(3)`, or `it <= top` after `const top = top_of()` |
| The size of a constant List | `it < names.size` |
| A type's size parameter | `type Upto<n> = Int where 0 <= it <= n` |
| Named or computed, for a Char, a nested field, a `.value` or a SortedSet's size | `it <= last_letter`, `it.age <= oldest`, `packet.value.size <= top` |
| Named or computed, below the size of a slice, a SortedMap or a collection in a Box or a Frozen | `fewest <= items.size` |

A range isn't followed from one condition or `and` to the next, so `0 <= start, start < end, end <= 100` gives neither field both ends. Write it as one chain. Nor is a range seen inside an `if` or a `match`, or in a condition that has both one of those and an `or`. A field is profiled as if an end that isn't seen hadn't been declared, so `bitmap_size()` is then usually none.

## Numbers that are kept as text
A type that's profiled as its text, and says `is_number = true` in its `FromText` line, sorts as a number. So does a distinct or refined text or list that says so. Such a value is still listed and marked as it prints, as in `:text("45,000")`. Any other type keeps its own order, whatever it says.

| It prints as | For example | And sorts |
|-|-|-|
| Digits, with or without a sign, commas, a point, and an exponent that fits in an Int | `7`, `+007`, `-45,000`, `1,234.50`, `.5`, `1e-7`, `2.5E+3` | By its value. A comma is always a thousands mark, so `1,5` is fifteen. |
| `NaN` | | Not at all, since it's missing. |
| Anything else that starts with `-` | `-Infinity`, `-9%` | Before every number, in byte order. |
| Anything else | `Infinity`, `9%`, `$5`, `1 000` | After every number, in byte order, so `10%` comes before `9%`. |

Two ways to print one number, such as `1000` and `1,000`, are different values that sort side by side.

## What's proved
These rules hold after any adds, merges and marks. A marked occurrence no longer counts as a value that its field was given.

**Paths and records**
- A profile has one field for each path that was found in its type, and no others.
- A field gets a bitmap just when the range that was found for it is narrower than the register count. The bitmap has one bit for each value in that range.
- `add` raises `count()` by one, even for a record that's `none`, and no field loses a value. `profiles.of` counts as many records as it was given.

**A field's answers.** A nested record has only its counts, so these are about the other fields.
- A distinct count is exact just when the field is counted in full, and is then the number of different values that it was given. An estimate is never more than the field's count.
- A quantile is one of the values that the field was given, and is within the stated rank error. That error is 0 if the field is counted in full.
- A field that has values has a least and a greatest. It was given both, and nothing beyond them. The same goes for quantiles 0 and 1.
- Each listed value occurred, and higher counts come first. A listed count is never too high, and is short by at most the count error. A value that isn't listed occurred no more often than that error.
- The count error is 0 just when the field is counted in full. A field with no bitmap lists no more values than the common capacity, and its count error is at most its count divided by one more than that capacity.
- Between calls, a field that's counted in full holds just one copy of each different value.

**Merges, marks and keys**
- After `merge`, each field has just the values of both batches, and its present and missing counts are their sums. A merge is refused just when the keys or options differ, and then it changes nothing.
- `mark_missing` moves every occurrence of one value under that path from present to missing, and returns how many moved. No other value or field changes, nor does `count()`.
- A refused mark changes nothing. A value that suits its field is never refused if the field is counted in full. In any other field it's refused unless it lies beyond the extremes, is NaN, or is a text that isn't one Char under a Char's path.
- `new_key` makes its key of 16 random bytes, and `HashKey.from_bytes` keeps all 16.

**One sample record.** [proved.stet](proved.stet) follows a record with a month, a text and an optional number from end to end.
- Each value goes to its own path, and two merged batches have the values of both together.
- The month has 12 bits, and its distinct count and its median are exact.
- If the optional number is counted in full, marking a placeholder in it always works. Each field then has the values and the missing count that it would have had if the placeholder had been `none`.

The rules about a whole `Profile<R>` are proved for sample types. If your program's own claims rely on one, Stet proves it again for your R.

One more rule is checked on every call. A value that's outside its field's bitmap panics, so a range that was misread can't give a wrong exact count.

## What's only tested
Apart from what's proved of the sample record, everything in this list is only tested.

- **Finding a type's paths, and sending each value to the right field.** Each path has exactly one profile, there are no others, and each value goes to its own path's. Merged profiles of generated records are compared with a plain model, and each kind of collection with its own size and items. A file name, and a distinct list or array that's read from text, is compared with its text.
- **Finding the ranges.** Declared ranges are found, for each integer type and each form in the first table of ranges. Each escape has its character's code, and generated arithmetic on durations has its result. For generated conditions, no value that meets one is outside the range that's found. A range goes to the field that it names, through each kind of wrapper. A type's own `size` or `is_empty` method gives no range. A record with a thousand ranges builds quickly.
- **Converting values.** A field keeps each value as a whole number or a text, and the proved rules are about those. Turning your value into that form and back isn't proved, whether you add it or mark it. The whole number or the text that's kept for a number, a time or a Char sorts as the value does, and turns back into it. That's tried on generated numbers in each form that's listed above. Any other value that's kept as text sorts as that text, so the address 10.0.0.1 comes before 9.0.0.1.
- **How close an estimate is.** Estimates are within three standard errors, and merging gives the same estimate as profiling the batches together.
- **The lists, and what merging keeps the same.** A field's list has no value twice, and its ties go to the lesser value. Merging gives the same extremes as profiling the batches together, and for a field that's counted in full, the same list and quantiles.
- **Which values suit which fields for marking, and the reason that a refusal gives.** A value of each kind can be marked in the form in which it's listed. After generated adds, merges and marks, a profile is compared with one whose marked values were `none`. It has the same estimates too, so a marked value leaves no trace in them.
- **How small the rank error and the memory are.** The stated rank error is small, and a quantile sketch holds few of its values. A few long texts take under 50 MB, however they're repeated, merged and marked.
- **The hashes.** A hash depends on every bit of the key and on the whole value. Values that are crafted against one key don't skew a count under another.
- **What's shown.** `fields()`, `get`, `table()` and `common_table()` show the right fields, values and numbers.
- **That a call doesn't panic.** The proved rules are about calls that return.
