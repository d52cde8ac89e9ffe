// The range of a collection's sizes, and the methods that only look as if they gave one.

import bitset { BitSet }
import profiles { Profile, Profiled }
import sorted { SortedMap, SortedSet }
import type_parts { Optional }
import ../helpers { bits, counts, field_at, field_of, is_exact, key }

data Digits { digits: List<Int> where 1 <= it.size <= 3 }
data Tagged { corner: [Int; 2], tags: Set<Text> where it.size <= 5 }

test "a range of sizes is for the collection, and not for its items" {
  profile = profiles.of([Digits { digits: [100, -100] }], key)
  expect field_at(profile, "digits").bitmap_size() == 3
  expect field_at(profile, "digits[]").bitmap_size() is none
  expect bits<Tagged>("tags") == 6 and bits<Tagged>("corner") == 1
}

data Bounded {
  list: List<u8> where 1 <= it.size <= 9,
  slice: [u8],
  queue: Deque<u8> where 1 <= it.size <= 7,
  set: Set<u8> where 1 <= it.size <= 6,
  map: Map<u8, u8> where 1 <= it.size <= 5,
} where 1 <= slice.size <= 8

test "each kind of collection has its declared range of sizes" {
  profile = Profile<Bounded>.new(key)
  expect ["list", "slice", "queue", "set", "map"].map(path => field_at(profile, path).bitmap_size())
    == [9, 8, 7, 6, 5]
}

type Few = List<u8> where it.size <= 3
type SmallMap = SortedMap<u8, u8> where it.size <= 3
type SmallSet = SortedSet<u8> where it.size() <= 3
type SmallHeap = Heap<u8> where it.size <= 3

fn sorted_map_of(items: Few) -> SmallMap {
  var map = SortedMap<u8, u8>.new()
  for item in items { _ = map.put(item, item) }
  map
}

test "each collection that has a stand-in has its sizes counted exactly" (lists: List<Few>) {
  sizes = lists.map(list => Set.of(list).size)
  expect is_exact(lists.map(sorted_map_of), 4, sizes)
  expect is_exact(lists.map(list => SmallSet(SortedSet.of(list))), 4, sizes)

  heaps = lists.map(list => SmallHeap(Heap<u8>.of(list, (a, b) => a < b)))
  expect is_exact(heaps, 4, lists.map(list => list.size))
}

// A type's own method says nothing about how many items it holds, whatever it's called.
type Packet = distinct List<Text>

fn Packet.size(self) -> Int { @value.sum(part => part.size) }

data Message { packet: Packet } where 4 <= packet.size() <= 1500

test "a packet whose size is in bytes can be added" {
  profile = profiles.of([Message { packet: Packet(["hello", "world"]) }], key)
  packet = field_at(profile, "packet")
  expect packet.count == 1 and packet.least() == :integer(2) and packet.bitmap_size() is none
  expect counts(profile, "packet[]") == (2, 0)
}

type Tray = distinct List<Int>

fn Tray.is_empty(self) -> Bool { @value.size > 5 }

data Shelf { tray: Tray } where not tray.is_empty(), tray.value.size <= 4

test "a list with an emptiness test of its own can have no items" {
  tray = field_at(profiles.of([Shelf { tray: Tray([]) }], key), "tray")
  expect tray.bitmap_size() == 5 and tray.least() == :integer(0)
}

// A distinct type can declare such methods. So can one that refines a type which lacks them, and a
// trait can give them to an optional. Each says that it has one item, whatever it holds.
type Own<T> = distinct T
type Mask = BitSet where it.count() <= 256

fn Own.size(self) -> Int { 1 }
fn Own.is_empty(self) -> Bool { false }
fn Mask.size(self) -> Int { 1 }

trait Sized {
  size(self) -> Int { 1 }
  is_empty(self) -> Bool { false }
}

Optional<T> is Sized

type Checked<T> = Own<T> where it.size() == 1 and not it.is_empty()

// Each field reaches the methods in another way.
data Ways<T> {
  compared: Own<T>,
  matched: Own<T>,
  tested: Own<T>,
  refined: Checked<T>,
  boxed: Box<Own<T>>,
  optional: Own<T>?,
  nested: (Own<T>, Int),
  twice: Own<Own<T>>,
}
  where 1 <= compared.size() <= 1,
    matched.size() is 1,
    not tested.is_empty(),
    boxed.size() == 1 and not boxed.is_empty(),
    optional?.size() is none | 1,
    nested.0.size() == 1,
    twice.size() == 1 and twice.value.size() == 1

// Says whether each of the collections has the profile that it would have with no conditions.
fn is_unlimited<T: Profiled + Copy + Owned>(items: T) -> Bool {
  own = Own(items)
  ways = Ways {
    compared: own,
    matched: own,
    tested: own,
    refined: own,
    boxed: Box.of(own),
    optional: own,
    nested: (own, 0),
    twice: Own(own),
  }

  profile = profiles.of([ways], key)
  plain = field_of([items])
  ["compared", "matched", "tested", "refined", "boxed", "optional", "nested.0", "twice"].all(
    path => {
      field = field_at(profile, path)
      field.bitmap_size() == plain.bitmap_size() and field.least() == plain.least()
    }
  )
}

test "any collection can be added, whatever a distinct type around it says" (
  items: List<u8>,
  few: Few,
) {
  expect is_unlimited(items) and is_unlimited<Few>(few) and is_unlimited(Box.of(items))
  expect is_unlimited(Set.of(items)) and is_unlimited(SortedSet.of(items))
  expect is_unlimited(Map.of(items, item => (item, item)))
  expect is_unlimited(Heap<u8>.of(items, (a, b) => a < b))
}

data Masked { mask: Mask } where mask.size() == 1

test "a BitSet can be added, whatever a type that refines it says" (items: List<u8>) {
  mask = field_at(profiles.of([Masked { mask: BitSet.of(items.map(n => Size(n))) }], key), "mask")
  expect mask.bitmap_size() is none and mask.least() == :integer(Set.of(items).size)
}

data Unsure { sized: List<u8>?, tested: List<u8>? }
  where sized.size() == 1, not tested.is_empty(), tested?.size is none | ..=3

test "an optional list can be added, whatever a trait says of the optional" (few: Few) {
  profile = profiles.of([Unsure { sized: few, tested: few }], key)
  expect profile.fields().map(field => field.bitmap_size()) == [none, 256, 4, 256]
  expect field_at(profile, "sized").least() == :integer(few.size)
}
