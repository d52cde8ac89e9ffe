#!/bin/sh
# Checks that a record with as many columns as a census has can be profiled.
set -e
mkdir -p tmp
count=1000

# Prints a line for each field, with the field's name in place of each &.
for_each_field() { seq "$count" | sed "s/^/f/; s/.*/$1/"; }

# Reads the declarations of a type Row, each of whose fields has to get a bitmap of 12 bits.
expect_bitmaps() {
  { echo 'import profiles { HashKey, Profile }'; cat; } > tmp/wide.stet
  cat >> tmp/wide.stet <<'END'
fn main() {
  profile = Profile<Row>.new(HashKey.from_bytes([1; 16]))
  Console.print("{profile.fields().count(field => field.bitmap_size() == 12)}")
}
END

  stet build tmp/wide.stet --dev -o tmp/wide > tmp/wide.log 2>&1 || { cat tmp/wide.log; exit 1; }
  [ "$(tmp/wide)" = "$count" ] || { echo "$1: only $(tmp/wide) fields have bitmaps"; exit 1; }
}

expect_bitmaps 'one condition for all of the fields' <<END
data Row {
$(for_each_field '  &: Int,')
}
  where true
$(for_each_field '    and 1 <= & <= 12')
END
