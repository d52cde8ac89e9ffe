#!/bin/sh
# Checks that a program which misuses the package doesn't build, and is told why.
set -e
mkdir -p tmp

# Takes the words that the error has to have, and reads the program from standard input.
expect_refusal() {
  { echo 'import profiles { Profile }'; cat; } > tmp/misuse.stet
  if stet build tmp/misuse.stet --dev -o tmp/misuse > tmp/misuse.log 2>&1; then
    echo "expected a refusal that says: $1"
    exit 1
  fi

  grep -qF "$1" tmp/misuse.log || { cat tmp/misuse.log; exit 1; }
}

expect_refusal 'Comment contains itself' <<'END'
data Comment { text: Text, replies: List<Comment> }
data Post { title: Text, comments: List<Comment> }
fn main() { Console.print("{Profile<Post>.new(profiles.new_key()).count()}") }
END

expect_refusal 'Filter contains itself' <<'END'
type Filter = word(Text) | either(Filter, Filter)
data Search { filter: Filter }
fn main() { Console.print("{Profile<Search>.new(profiles.new_key()).count()}") }
END

expect_refusal 'type-mismatch' <<'END'
data Order { id: Int }
data Refund { id: Int }

fn main() {
  key = profiles.new_key()
  var orders = Profile<Order>.new(key)
  orders.merge(Profile<Refund>.new(key))
}
END

expect_refusal 'not-printable' <<'END'
fn main() { Console.print("{profiles.new_key()}") }
END

# A Url can't be printed, since it may hold a token, and a profile's table would print it.
expect_refusal 'skip that field' <<'END'
data Visit { link: Url }
fn main() { Console.print(Profile<Visit>.new(profiles.new_key()).table()) }
END

# A list that's read from text is profiled by that line, so another module has to be able to see it.
cat > tmp/private_id.stet <<'END'
pub type Id = distinct List<Int>

Id is Shown, FromText {
  fn text(self) -> Text { "{@value}" }
  fn read(_: Str) -> Id? { none }
}
END

expect_refusal 'Mark the line `pub`' <<'END'
import ./private_id { Id }
fn main() { Console.print(Profile<Id>.new(profiles.new_key()).table()) }
END
