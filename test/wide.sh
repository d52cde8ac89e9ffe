#!/bin/sh
# Checks that a record with as many columns as a census has can be profiled, however its ranges are
# declared, and that reading them doesn't slow the build.
set -e
mkdir -p tmp
count=1000

# Prints a line for each field, with the field's name in place of each &.
for_each_field() { seq "$count" | sed "s/^/f/; s/.*/$1/"; }

# Reads the declarations of a type Row, each of whose fields has to get a bitmap of 12 bits.
expect_bitmaps() {
  { echo 'import profiles { HashKey, Profile }'; cat; } > tmp/wide.stet
  cat >> tmp/wide.stet <<'END'
fn main() {
  profile = Profile<Row>.new(HashKey.from_bytes([1; 16]))
  Console.print("{profile.fields().count(field => field.bitmap_size() == 12)}")
}
END

  stet build tmp/wide.stet --dev -o tmp/wide > tmp/wide.log 2>&1 || { cat tmp/wide.log; exit 1; }
  if grep -F 'slow to work out' tmp/wide.log; then echo "$1: it's slow"; exit 1; fi
  [ "$(tmp/wide)" = "$count" ] || { echo "$1: only $(tmp/wide) fields have bitmaps"; exit 1; }
}

expect_bitmaps 'on each field' <<END
data Row {
$(for_each_field '  &: Int where it is 1..=12,')
}
END

for joint in ',' ' and'; do
  expect_bitmaps "on the record, joined by$joint" <<END
data Row {
$(for_each_field '  &: Int,')
}
  where true$joint
$(for_each_field "    1 <= & <= 12$joint")
    true
END

  expect_bitmaps "on an outer record, joined by$joint" <<END
data Inner {
$(for_each_field '  &: Int,')
}

data Row { inner: Inner }
  where true$joint
$(for_each_field "    inner.& is 1..=12$joint")
    true
END
done
