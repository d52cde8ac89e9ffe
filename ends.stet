// Reads the end of a range, as it's written in a condition, as one of a field's codes.

import time
import ./tokens { inside_parentheses }

// What a field's codes count.
pub type Scale = items | whole_numbers | decimal_places(Int) | microseconds

// Returns the code of an end that's a literal, or arithmetic on literals that gives a duration.
// Returns none if the tokens are anything else.
pub fn code_of_end(tokens: [Str], scale: Scale) -> i128? {
  if scale is :microseconds { result_of_arithmetic(tokens) } else { code_of_literal(tokens, scale) }
}

// The literal may have a sign.
fn code_of_literal(tokens: [Str], scale: Scale) -> i128? {
  match tokens {
    ["-", literal] => code_of_words("-{try words_of(literal)}", scale)
    [literal] => code_of_words(try words_of(literal), scale)
    else => none
  }
}

// Works out arithmetic on whole numbers and durations, which count microseconds. The compiler only
// does that for whole numbers. Returns none if a part of it is longer than a Duration can be.
fn result_of_arithmetic(tokens: [Str]) -> i128? {
  // allow(may-not-terminate): it only comes back here with less of the source.
  at = last_operator(tokens, ["+", "-"])
    else last_operator(tokens, ["*", "/", "%"])
    else return result_of_operand(tokens)

  (left, right) =
    (try result_of_arithmetic(tokens[..at]), try result_of_arithmetic(tokens[at + 1..]))
  number = try match tokens[at] {
    "+" => left.checked_add(right)
    "-" => left.checked_sub(right)
    "*" => left.checked_mul(right)
    "/" => if right == 0 { none } else { left / right }
    else => if right == 0 { none } else { left % right }
  }

  if Duration.checked_from_micros(try Int.of(number)) is none { none } else { number }
}

// A minus that comes first, or after another operator, is a sign.
fn last_operator(tokens: [Str], operators: [Str]) -> Size? {
  for at in reverse 1..tokens.size {
    if operators.has(tokens[at]) and tokens[at - 1] is not ("+" | "-" | "*" | "/" | "%") {
      return at
    }
  }

  none
}

fn result_of_operand(tokens: [Str]) -> i128? {
  if tokens is ["-", ..] { return -(try result_of_operand(tokens[1..])) }
  if inside_parentheses(tokens) is some(inner) { return result_of_arithmetic(inner) }

  [literal] = tokens else return none
  words = try words_of(literal)
  code_of_words(words, :whole_numbers) else code_of_words(words, :microseconds)
}

// Returns the code of a number in base 10, or of a duration.
pub fn code_of_words(written: Str, scale: Scale) -> i128? {
  words = written.replace("_", "")
  match scale {
    :items | :whole_numbers => i128.parse(words) catch _ { return none }
    :microseconds => i128((try time.parse_duration(words)).micros())
    :decimal_places(places) => {
      // A named constant's words have been through a float, so only 15 digits can be trusted.
      units = (try words.to_float()) * F64(10).powi(places)
      i128(try units.round().to_int(-999_999_999_999_999, 999_999_999_999_999))
    }
  }
}

// Writes a character, or a number in another base, in base 10.
fn words_of(literal: Str) -> Text? {
  if literal.strip_prefix("'") is some(rest) {
    return "{try code_of_char(try rest.strip_suffix("'"))}"
  }

  if not (try literal.get(0)).is_digit() { return none }

  radix = match literal.first_bytes(2) {
    "0x" => 16
    "0o" => 8
    "0b" => 2
    else => return literal
  }

  var number: i128 = 0
  for c in literal[2..].replace("_", "").chars {
    number = try (try number.checked_mul(radix)).checked_add(try c.to_digit(radix))
  }

  "{number}"
}

// Takes what's between a character's quotes.
fn code_of_char(written: Str) -> Int? {
  match written.char_list() {
    [c] => Int(c)
    ['\\', 'n'] => Int('\n')
    ['\\', 'r'] => Int('\r')
    ['\\', 't'] => Int('\t')
    ['\\', '0'] => 0
    ['\\', c] => Int(c)
    ['\\', 'x', ..] => Int(try written[2..].parse_digits(16))
    ['\\', 'u', '{', .., '}'] => Int(try written[3..written.size - 1].parse_digits(16))
    else => none
  }
}
