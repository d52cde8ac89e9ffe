// Generates conditions, and compares their bounds with the values that really meet them.

type Number = Int where -4 <= it <= 4
type Link = subject | other | literal(Number)
type Sign = less | at_most | equal

type Test =
  | chain(Link, Sign, Link, last: (Sign, Link)?, is_falling: Bool)
  | pattern(Link, low: Number?, high: Number, is_open: Bool, also: Number?)
  | negated(Test)
  | both(Test, Test)
  | either(Test, Test)
  | branch(Test, Test, Test)

fn Link.value(self, subject: Int, other: Int) -> Int {
  match self {
    :subject => subject
    :other => other
    :literal(number) => number
  }
}

fn Link.source(self) -> Text {
  match self {
    :subject => "a"
    :other => "b"
    :literal(number) => "{number}"
  }
}

fn Sign.holds(self, left: Int, right: Int, is_falling: Bool) -> Bool {
  match self {
    :less => if is_falling { left > right } else { left < right }
    :at_most => if is_falling { left >= right } else { left <= right }
    :equal => left == right
  }
}

table sign_source(sign: Sign, is_falling: Bool) -> Str {
  :less    | false => "<"
  :less    | true  => ">"
  :at_most | false => "<="
  :at_most | true  => ">="
  :equal   | _     => "=="
}

fn Test.holds(self, a: Int, b: Int) -> Bool {
  match self {
    :chain(first, sign, second, last, is_falling) => {
      if not sign.holds(first.value(a, b), second.value(a, b), is_falling) { return false }
      (last_sign, third) = last else return true
      last_sign.holds(second.value(a, b), third.value(a, b), is_falling)
    }
    :pattern(link, low, high, is_open, also) => {
      value = link.value(a, b)
      value == also or (low else value) <= value <= high - Int(is_open)
    }
    :negated(inner) => not inner.holds(a, b)
    :both(left, right) => left.holds(a, b) and right.holds(a, b)
    :either(left, right) => left.holds(a, b) or right.holds(a, b)
    :branch(head, first, second) => if head.holds(a, b) {
      first.holds(a, b)
    } else {
      second.holds(a, b)
    }
  }
}

// Has parentheses only where they're needed.
fn Test.source(self) -> Text {
  match self {
    :chain(first, sign, second, last, is_falling) => {
      start = "{first.source()} {sign_source(sign, is_falling)} {second.source()}"
      (last_sign, third) = last else return start
      "{start} {sign_source(last_sign, is_falling)} {third.source()}"
    }
    :pattern(link, low, high, is_open, also) => {
      var source = "{link.source()} is "
      if also is some(number) { source.add("{number} | ") }
      if low is some(number) { source.add("{number}") }
      source + if is_open { "..{high}" } else { "..={high}" }
    }
    :negated(inner) => "not {inner.source_in_parentheses_if(inner is :both(..) | :either(..))}"
    :both(left, right) =>
      [left, right].map(side => side.source_in_parentheses_if(side is :either(..))).join(" and ")
    :either(left, right) => "{left.source()} or {right.source()}"
    :branch(head, first, second) =>
      "if {head.source()} \{ {first.source()} } else \{ {second.source()} }"
  }
}

fn Test.source_in_parentheses_if(self, is_needed: Bool) -> Text {
  if is_needed { "({@source()})" } else { @source() }
}

fn bounds_of(source: Str) -> Bounds {
  rule = Rule { message: none, source, range: none }
  allowed_by(by_next_step(conditions_in([rule], [])).get("a") else [], :whole_numbers)
}

const numbers = List.filled_by(15, at => at - 7)

test "no value that meets a condition is outside its bounds" (conditions: List<Test>) {
  for condition in conditions {
    bounds = bounds_of(condition.source())
    for a in numbers {
      if numbers.any(b => condition.holds(a, b)) { expect bounds.has(a) }
    }
  }
}

test "a chain between two literals allows just the values between them" {
  low = Number(each(-1..=1))
  high = Number(each(-1..=1))
  last = (each(Sign.all), Link.literal(high))
  chain = Test.chain(:literal(low), each(Sign.all), :subject, last, each(false, true))

  bounds = bounds_of("{chain.source()} and b != 0")
  for a in numbers { expect bounds.has(a) == chain.holds(a, 0) }
}

test "a range is seen before an `if`" (head: Test, first: Test, second: Test) {
  branch = "if ({head.source()}) and a == 2 \{ {first.source()} } else \{ {second.source()} }"
  expect bounds_of("1 <= a <= 3 and {branch}") == Bounds { low: 1, high: 3 }
}
