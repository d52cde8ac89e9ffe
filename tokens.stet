// Cuts a condition's source into tokens. A bracket and all that's inside it make one token, so each
// operator in the list is at the top level.

import scan { Scanner }

const word_bytes = ascii_set_where(c => c.is_letter() or c.is_digit() or c == '_' or c == '@')
const long_symbols = ["..=", "..", "<<", ">>", "<=", ">=", "==", "!=", "=>"]

// Returns none if the source has a string whose end is hard to find: a raw one, a multi-line one,
// or one with an interpolation.
pub fn tokens_of(source: Str) -> List<Str>? {
  var scanner = scan.new(source, scan.Comments { line: "//" }), tokens = List<Str>()
  var depth = 0, start = 0
  while scanner.skip_to_token() is some(first) {
    if depth == 0 { start = scanner.offset() }
    if not skip_token(edit scanner) { return none }

    if first is '(' | '[' | '{' { depth += 1 }
    if first is ')' | ']' | '}' { depth -= 1 }
    if depth == 0 { tokens.push(source[start..scanner.offset()]) }
  }

  if depth == 0 { tokens } else { none }
}

// Returns the tokens inside the parentheses, if those are all that there is.
pub fn inside_parentheses(tokens: [Str]) -> List<Str>? {
  [group] = tokens else return none
  tokens_of(try (try group.strip_prefix("(")).strip_suffix(")"))
}

// Returns each word that may name a part, once, and without its `@`. Parentheses are the only
// brackets that a range is read from, so it leaves out what's inside any others.
pub fn names_in(tokens: [Str]) -> List<Str> {
  var names = Set<Str>()
  for token in tokens {
    // allow(may-not-terminate): it only comes back here with what's inside a pair of parentheses.
    if inside_parentheses([token]) is some(inner) { names.extend(names_in(inner)) }
    if token.get(0) is some(first) and word_bytes.has(first) and not first.is_digit() {
      names.add(token.trim_prefix("@"))
    }
  }

  names.keys()
}

// Returns false if it can't tell where the token ends.
fn skip_token(edit scanner: Scanner) -> Bool {
  if scanner.eat(`"""`) or scanner.eat("`") { return false }
  if scanner.eat(`"`) { return skip_quoted(edit scanner, '"') }
  if scanner.eat("'") { return skip_quoted(edit scanner, '\'') }

  // A dot is part of a word, as in `it.size`, `it?.age` and `1.5`, but two dots make a range.
  if not scanner.eat_while(word_bytes).is_empty() {
    while not scanner.rest.starts_with("..") and (scanner.eat(".") or scanner.eat("?.")) {
      scanner.skip_while(word_bytes)
    }

    return true
  }

  for symbol in long_symbols {
    if scanner.eat(symbol) { return true }
  }

  scanner.next() is not none
}

fn skip_quoted(edit scanner: Scanner, quote: Char) -> Bool {
  while scanner.next() is some(c) {
    if c == quote { return true }
    if c == '{' and quote == '"' { return false }
    if c == '\\' { _ = scanner.next() }
  }

  false
}
