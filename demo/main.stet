// Profiles a made-up day of orders, one shard on each core, and prints the combined profile.

import parallel
import profiles { Profile }
import random

type Month = Int where 1 <= it <= 12
type Usd = Decimal(2)
type Payment = cash | card | voucher(code: Text)

data Customer { email: Text, birth_month: Month? }
data Line { sku: Text, price: Usd, discount: Int where 0 <= it <= 100 }
data Order { id: Int, customer: Customer?, payment: Payment, lines: List<Line> }

const shard_count = 4
const shard_size = 5000

fn main() {
  shards = List.filled_by(shard_count, shard => made_up_shard(shard))

  // Profiles can only be merged if they share a key.
  key = profiles.new_key()
  var day = Profile<Order>.new(key)
  for profile in parallel.map(shards, orders => profiles.of(orders, key)) { day.merge(profile) }

  Console.print(day.table())
  Console.print(day.common_table(rows_per_field: 3))

  customer = day.get("customer") else panic("an Order has a customer")
  Console.print("{customer.missing} of {day.count()} orders have no customer.")
}

fn made_up_shard(shard: Int) -> List<Order> {
  var rng = random.new(shard)
  List.filled_by(shard_size, at => made_up_order(shard * shard_size + at, edit rng))
}

fn made_up_order(id: Int, edit rng: random.Rng) -> Order {
  person = rng.below(3000)
  customer = Customer {
    email: "person{person}@example.com",
    birth_month: if person % 4 == 0 { none } else { Month(person % 12 + 1) },
  }

  payment: Payment = match rng.below(10) {
    0 => :voucher("SAVE{rng.below(20)}")
    1..=3 => :cash
    else => :card
  }

  lines = List.filled_by(1 + rng.below(4), _ => {
    product = rng.below(500)
    Line { sku: "SKU-{product}", price: Usd.units(99 + 25 * product), discount: 5 * rng.below(7) }
  })

  Order { id, customer: if rng.below(20) == 0 { none } else { customer }, payment, lines }
}
