// An exact set of the positions from 0 up to a fixed size, with one bit for each.

// Position p is bit p % 64 of word p / 64.
pub type Bitmap { pub readonly size: Size, words: List<u64> } where words.size == (size + 63) / 64

pub fn Bitmap.new(size: Size) -> Bitmap {
  claim result.size == size
  claim every position in 0..size { not result.has(position) }

  Bitmap { size, words: List.filled((size + 63) / 64, u64(0)) }
}

pub fn Bitmap.has(self, position: Int) -> Bool {
  require 0 <= position < @size

  (@words[position / 64] >> (position % 64)) & 1 == 1
}

pub fn Bitmap.add(edit self, position: Int) {
  require 0 <= position < @size
  claim @size == old @size
  claim every other in 0..@size { @has(other) == (other == position or (old self).has(other)) }

  @words[position / 64] |= u64(1) << (position % 64)
}

pub fn Bitmap.remove(edit self, position: Int) {
  require 0 <= position < @size
  claim @size == old @size
  claim every other in 0..@size { @has(other) == (other != position and (old self).has(other)) }

  @words[position / 64] &= ~(u64(1) << (position % 64))
}

pub fn Bitmap.merge(edit self, other: Bitmap) {
  require other.size == @size
  claim @size == old @size
  claim every position in 0..@size {
    @has(position) == ((old self).has(position) or other.has(position))
  }

  for at, word in other.words { @words[at] |= word }
}

// Returns how many different positions have been added.
pub fn Bitmap.count(self) -> Int {
  claim result == range_list(0, @size).count(position => @has(position))

  var count = 0
  for position in 0..@size { count += Int(@has(position)) }
  count
}
