import profiles { Options }
import ./helpers { counts, field_at, key }

data Reading { value: F64 }

test "NaN is missing, the two zeros are one value, and infinity is a value" {
  values = [F64.nan(), -0.0, 0.0, -F64.infinity(), -2.5]
  common_capacity = each(1, 3)
  profile = profiles.of(values.map(value => Reading { value }), key, Options { common_capacity })
  expect counts(profile, "value") == (4, 1)
  expect field_at(profile, "value").distinct()
    == if common_capacity == 1 { :estimate(3) } else { :exact(3) }
  expect field_at(profile, "value").quantile(0) == :float(-F64.infinity())
  expect field_at(profile, "value").quantile(0.5) == :float(-2.5)
}

test "a NaN of either width is missing, and any other float is present" (
  wide: List<F64>,
  narrow: List<F32>,
) {
  wide_nans = wide.count(number => number.is_nan())
  expect counts(profiles.of(wide + [F64.nan()], key), "") == (wide.size - wide_nans, wide_nans + 1)

  narrow_nans = narrow.count(number => number.is_nan())
  expect counts(profiles.of(narrow + [F32.nan()], key), "")
    == (narrow.size - narrow_nans, narrow_nans + 1)
}
