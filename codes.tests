import ./tokens { tokens_of }

fn code(source: Str, scale: Scale) -> i128? { code_of_literal(try tokens_of(source), scale) }

test code {
  "1_000", :whole_numbers                    => 1000
  "-7", :whole_numbers                       => -7
  "0xffff_ffff_ffff_fffF", :whole_numbers    => 18_446_744_073_709_551_615
  "-0o17", :whole_numbers                    => -15
  "0b101", :items                            => 5
  "'é'", :whole_numbers                      => 233
  "-1.5", :decimal_places(2)                 => -150
  "0x10", :decimal_places(1)                 => 160
  "9_999_999_999_999.99", :decimal_places(2) => 999_999_999_999_999
  "10_000_000_000_000", :decimal_places(2)   => none
  "-1.5ms", :microseconds                    => -1500
  "2m", :microseconds                        => 120_000_000
  `'\n'`, :whole_numbers                     => none
  "top", :whole_numbers                      => none
  "5 - 1", :whole_numbers                    => none
  "5.abs()", :whole_numbers                  => none
  "", :whole_numbers                         => none
}
