# profiles
A Stet package that profiles every field of any record type, without being told its fields. For each field path it reports how many values are missing, how many are distinct, and any quantile. Profiles of separate batches merge.

Add it with `stet add DIR you/profiles`, where DIR is this folder. To call `new_key`, put `may use Random` below its entry in your package.stet. Or pass 16 secret random bytes of your own to `HashKey.from_bytes`.

```stet
import you/profiles { Profile }

type Month = Int where 1 <= it <= 12

data Customer { email: Text, birth_month: Month? }
data Order { customer: Customer, prices: List<Int> }

fn main() {
  ann = Customer { email: "ann@example.com", birth_month: 4 }
  bob = Customer { email: "bob@example.com", birth_month: none }

  key = profiles.new_key()
  var day = Profile<Order>.new(key)
  day.add(Order { customer: ann, prices: [250, 900] })
  day.merge(profiles.of([Order { customer: bob, prices: [400] }], key))
  Console.print(day.table())

  prices = day.get("prices[]") else panic("an Order has prices")
  if prices.quantile(0.5) is some(median) { Console.print("The median price is {median}.") }
}
```
```
path                  count  missing  distinct  median           p99              rank error
customer                  2        0
customer.email            2        0        ~2  ann@example.com  bob@example.com           0
customer.birth_month      1        1         1  4                4                         0
prices                    2        0        ~2  size 1           size 2                    0
prices[]                  3        0        ~3  400              900                       0

The median price is 400.
```
A `~` marks an estimate. [demo/main.stet](demo/main.stet) profiles a day's shards in parallel. Build it with `stet build demo/main.stet`.

## What a profile has
`fields()` returns a `Field` for each path, and `get(path)` finds one.

| Field | What it is |
|-|-|
| `count`, `missing` | How many values were present, and how many were `none` or NaN. |
| `distinct()` | `:exact(n)` from a bitmap, or `:estimate(n)` from a HyperLogLog sketch. |
| `quantile(fraction)` | The value whose rank is `fraction * count`, rounded up, give or take `rank_error()`. |
| `rank_error()` | The most places by which a quantile can miss. It's a guarantee, not a likelihood. |
| `bitmap_size()` | How many bits its bitmap has, or none if it has no bitmap. |

| In the type | Its paths |
|-|-|
| A nested record or a tuple | `customer` has only counts, and `customer.email` or `point.0` a part. |
| A list, an array or a set | `prices` has the sizes, and `prices[]` the items. |
| A map | `tags` has the sizes, and there are `tags[key]` and `tags[value]`. |
| A variant | `payment` has the cases, and `payment.voucher.code` what a case holds. |

A field gets a bitmap if its declared range has fewer values than a sketch has registers. That covers a Bool, a u8 or a variant too. Write a range as a condition that only compares one field with constants, as `Month` does. One such as `it is 1..=12` or `1 <= it <= 12 and it != 3` isn't seen, and that field gets an estimate.

A type with private fields has to allow it, with `Order is Profiled { may read }`, and `{ may read; skip card }` leaves a field out. A profile keeps some of the values themselves, so guard it as you do the records.

## Options and keys
`Profile.new` and `profiles.of` also take `Options { precision, quantile_capacity }`. The default precision of 14 gives 16,384 registers and a standard error of 0.8%. The default capacity of 2,048 gives a rank error under 0.3% at four million values, and doubling it about halves that.

Values are hashed with SipHash, so keep the key from whoever sends the feed. `merge` fails with a `Mismatch` unless both profiles have the same key and options.

## What's proved
These hold for each call that returns. That a call doesn't panic is only tested.
- A field gets a bitmap just when the range that was found for it is narrower than the register count, and the bitmap has one bit for each value in that range. Finding the range is only tested.
- A bitmap's distinct count is exact for the values that its field was given, after any adds and merges.
- A field's quantile is one of the values that it was given, and is within its stated rank error, after any adds and merges.
- Merging adds up each field's present and missing counts. It's refused just when the keys or options differ, and then it changes nothing.

## What's only tested
- Each path has exactly one profile, there are no others, and each value goes to its own path's. Merged profiles of generated records are compared with a plain model.
- The whole number or the text that's kept for a value sorts as the value does, and turns back into it.
- Estimates are within three standard errors, and merging gives the same estimate as profiling the batches together.
- The stated rank error is small, and so is a quantile sketch's memory.
- Values that are crafted against one key don't skew a count under another.
