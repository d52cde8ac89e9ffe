// A type's own method says nothing about how many items it holds, whatever it's called.

import profiles
import ./helpers { counts, field_at, key }

type Packet = distinct List<Text>

fn Packet.size(self) -> Int { @value.sum(part => part.size) }

data Message { packet: Packet } where 4 <= packet.size() <= 1500

test "a packet whose size is in bytes can be added" {
  profile = profiles.of([Message { packet: Packet(["hello", "world"]) }], key)
  packet = field_at(profile, "packet")
  expect packet.count == 1 and packet.least() == :integer(2) and packet.bitmap_size() is none
  expect counts(profile, "packet[]") == (2, 0)
}

type Tray = distinct List<Int>

fn Tray.is_empty(self) -> Bool { @value.size > 5 }

data Shelf { tray: Tray } where not tray.is_empty(), tray.value.size <= 4

test "a list with an emptiness test of its own can have no items" {
  tray = field_at(profiles.of([Shelf { tray: Tray([]) }], key), "tray")
  expect tray.bitmap_size() == 5 and tray.least() == :integer(0)
}
