import ./tokens { tokens_of }

fn code(source: Str, scale: Scale) -> i128? { code_of_end(try tokens_of(source), scale) }

test code {
  "1_000", :whole_numbers                    => 1000
  "-7", :whole_numbers                       => -7
  "0xffff_ffff_ffff_fffF", :whole_numbers    => 18_446_744_073_709_551_615
  "-0o17", :whole_numbers                    => -15
  "0b101", :items                            => 5
  "'é'", :whole_numbers                      => 233
  "-1.5", :decimal_places(2)                 => -150
  "0x10", :decimal_places(1)                 => 160
  "9_999_999_999_999.99", :decimal_places(2) => 999_999_999_999_999
  "10_000_000_000_000", :decimal_places(2)   => none
  "-1.5ms", :microseconds                    => -1500
  "2m", :microseconds                        => 120_000_000
  `'\n'`, :whole_numbers                     => 10
  "top", :whole_numbers                      => none
  "5 - 1", :whole_numbers                    => none
  "5.abs()", :whole_numbers                  => none
  "", :whole_numbers                         => none
}

// The compiler says what each of these stands for.
const escapes = [
  (`'\n'`, '\n'),
  (`'\r'`, '\r'),
  (`'\t'`, '\t'),
  (`'\0'`, '\0'),
  (`'\\'`, '\\'),
  (`'\"'`, '\"'),
  (`'\''`, '\''),
  (`'\{'`, '\{'),
  (`'\}'`, '\}'),
  (`'\x7F'`, '\x7F'),
  (`'\u{10FFFF}'`, '\u{10FFFF}'),
]

test "a character has its code, however it's written" (c: Char) {
  for (source, meant) in escapes { expect code(source, :whole_numbers) == i128(Int(meant)) }

  number = Int(c)
  var sources: List<Text> = ["'\\u\{{number.hex(1)}\}'", "'\\u\{{number.hex(6).upper_ascii()}\}'"]
  if number < 0x80 { sources.push("'\\x{number.hex(2)}'") }
  if c is not ('\\' | '\'' | '\n' | '\r') { sources.push("'{c}'") }
  for source in sources { expect code(source, :whole_numbers) == i128(number) }
}

type Arithmetic =
  | micros(i16)
  | negated(Arithmetic)
  | plus(Arithmetic, Arithmetic)
  | minus(Arithmetic, Arithmetic)
  | times(i8, Arithmetic)
  | over(Arithmetic, Divisor)
  | left_over(Arithmetic, Divisor)

type Divisor = i8 where it != 0

fn Arithmetic.value(self) -> Duration {
  match self {
    :micros(count) => Int(count) * 1us
    :negated(inner) => -inner.value()
    :plus(left, right) => left.value() + right.value()
    :minus(left, right) => left.value() - right.value()
    :times(factor, inner) => Int(factor) * inner.value()
    :over(inner, divisor) => inner.value() / Int(divisor)
    :left_over(inner, divisor) => inner.value() % (Int(divisor) * 1us)
  }
}

// Has no parentheses where the operators' own order gives the same meaning.
fn Arithmetic.source(self) -> Text {
  match self {
    :micros(count) => "{count}us"
    :negated(inner) => "-({inner.source()})"
    :plus(left, right) => "{left.source()} + {right.term()}"
    :minus(left, right) => "{left.source()} - {right.term()}"
    :times(factor, :micros(count)) => "{factor} * {count}us"
    :times(factor, inner) => "{inner.term()} * {factor}"
    :over(inner, divisor) => "{inner.term()} / {divisor}"
    :left_over(inner, divisor) => "{inner.term()} % {divisor}us"
  }
}

fn Arithmetic.term(self) -> Text {
  if self is :plus(..) | :minus(..) { "({@source()})" } else { @source() }
}

test "arithmetic on durations has the code of its result" (arithmetic: Arithmetic) {
  expect code(arithmetic.source(), :microseconds) == i128(arithmetic.value().micros())
}

// A duration that's too long would be clamped, and one that's divided by 0 would panic.
expect code("1h * 999_999_999_999 / 999_999_999_999", :microseconds) is none
expect code("1h / 0", :microseconds) is none
