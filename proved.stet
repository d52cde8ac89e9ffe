// Proves whole profiles right for one sample record, by saying by hand where each value belongs.
// What's claimed of any type is in profiles.stet.

import ./counter { distinct_count }
import ./profiles { HashKey, Options, Profile, Value }
import ./quantiles { is_near_rank }

pub type Month = Int where it is 1..=12
pub data Sale { month: Month, shop: Text, units: Int? }

pub spec fn months_of(sales: [Sale]) -> [i128] { sales.map(sale => i128(sale.month)) }

// Says whether each of the sales' values is counted once, under its own path.
pub spec fn is_profile_of(profile: Profile<Sale>, sales: [Sale]) -> Bool {
  [month, shop, units] = profile.fields() else return false
  month.path == "month"
    and shop.path == "shop"
    and units.path == "units"
    and month.codes() == months_of(sales)
    and month.missing == 0
    and shop.texts() == sales.map(sale => sale.shop)
    and shop.missing == 0
    and units.codes() == sales.filter_map(sale => sale.units.map(n => i128(n)))
    and units.missing == sales.count(sale => sale.units is none)
}

pub fn profile_of(sales: [Sale], key: HashKey, options: Options) -> Profile<Sale> {
  claim is_profile_of(result, sales) and result.has_settings(key, options)

  var profile = Profile<Sale>.new(key, options)
  for done, sale in sales {
    invariant is_profile_of(profile, sales[..done]) and profile.has_settings(key, options)

    profile.add(sale)
  }

  profile
}

// Merging two batches' profiles always works, and gives the profile of both together.
pub fn merged(first: [Sale], second: [Sale], key: HashKey, options: Options) -> Profile<Sale> {
  claim succeeds and is_profile_of(result, first + second)

  var profile = profile_of(first, key, options)
  profile.merge(profile_of(second, key, options))
  profile
}

// The sales as a reader would give them if it knew that this number of units means none.
pub spec fn without_units(sales: [Sale], placeholder: Int) -> [Sale] {
  sales.map(sale => if sale.units == placeholder { Sale { ..sale, units: none } } else { sale })
}

// Marking a field that's counted in full always works, and gives the profile of the sales as if the
// placeholder had been missing.
pub fn mark_units(edit profile: Profile<Sale>, sales: [Sale], placeholder: Int) -> Size {
  proved require is_profile_of(profile, sales), profile.fields()[2].is_counted_in_full()
  claim succeeds and result == sales.count(sale => sale.units == placeholder)
  claim is_profile_of(profile, without_units(sales, placeholder))

  proof units_are_left_out(sales, placeholder)
  profile.mark_missing("units", :integer(placeholder))
}

proof fn units_are_left_out(sales: [Sale], placeholder: Int) {
  spec cleaned = without_units(sales, placeholder)
  spec moved = sales.count(sale => sale.units == placeholder)
  spec codes = sales.filter_map(sale => sale.units.map(n => i128(n)))
  spec left = cleaned.filter_map(sale => sale.units.map(n => i128(n)))
  claim left == codes.filter(code => code != placeholder) and left.size == codes.size - moved
  claim cleaned.count(sale => sale.units is none) == sales.count(sale => sale.units is none) + moved

  if sales.size > 0 { units_are_left_out(sales[..sales.size - 1], placeholder) }
}

pub proof fn months_are_exact(profile: Profile<Sale>, sales: [Sale]) {
  require is_profile_of(profile, sales)
  claim profile.fields()[0].bitmap_size() == 12
  claim profile.fields()[0].distinct() is some(:exact(count))
    and count == distinct_count(months_of(sales))
}

pub fn median_month(profile: Profile<Sale>, sales: [Sale]) -> Value? {
  proved require is_profile_of(profile, sales), sales.size > 0
  claim result is some(:integer(median))
    and is_near_rank(months_of(sales), median, (sales.size + 1) / 2, 0)

  profile.fields()[0].quantile(0.5)
}
