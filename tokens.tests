fn spaced(source: Str) -> Text? { tokens_of(source).map(tokens => tokens.join(" · ")) }

test spaced {
  ""                          => ""
  "it is -5..=1_000"          => "it · is · - · 5 · ..= · 1_000"
  "it.size is 1..4|7.."       => "it.size · is · 1 · .. · 4 · | · 7 · .."
  "0.5<=@a.0 < 1 << 4"        => "0.5 · <= · @a.0 · < · 1 · << · 4"
  "f(a and [b]) or \{ c }"    => "f · (a and [b]) · or · \{ c }"
  "a // or b\n  and c"        => "a · and · c"
  `a == "(\" or \{" and b`    => `a · == · "(\" or \{" · and · b`
  `a is '"' | '{' | '\'' `    => `a · is · '"' · | · '{' · | · '\''`
  `f(")") and b`              => `f · (")") · and · b`
  `a == "{f(" and b and ")}"` => none
  "a == ` and b and `"        => none
  "a == \"\"\"\n \"\n \"\"\"" => none
  `a == "b`                   => none
  "(a"                        => none
}

expect inside_parentheses(["(a and (b))"]) == ["a", "and", "(b)"]
expect inside_parentheses(["(a)", "and", "(b)"]) is none
expect inside_parentheses(["[a]"]) is none

expect names_in(["1", "<=", "@a", "or", "(b.size < (c) and a)", "[d]", `"e"`])
  == ["a", "or", "b.size", "c", "and"]
