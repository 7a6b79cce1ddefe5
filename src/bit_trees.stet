// A set of numbers that can search a range in a few steps, however long the range is.

// Each level has 64 times fewer bits than the one before, so ten are enough for any Size.
const level_count = 10

// The first level has a bit for each number. Each of the others has a bit for each word of the one
// before, which is set if that word isn't 0.
pub type BitTree { levels: List<List<u64>> }

pub fn BitTree.new() -> BitTree { BitTree { levels: List.filled(level_count, List<u64>()) } }

pub fn BitTree.add(edit self, number: Size) {
  var at = number
  for edit words in @levels {
    if at / 64 >= words.size { words.grow_to(at / 64 + 1, 0) }
    before = words[at / 64]
    words[at / 64] |= 1 << (at % 64)
    if before != 0 { return }
    at /= 64
  }
}

pub fn BitTree.remove(edit self, number: Size) {
  var at = number
  for edit words in @levels {
    if at / 64 >= words.size { return }
    words[at / 64] &= ~(1 << (at % 64))
    if words[at / 64] != 0 { return }
    at /= 64
  }
}

// Returns the set's least number in from..end.
pub fn BitTree.first_in(self, from: Size, end: Size) -> Size? { first_bit(@levels, from, end) }

fn first_bit(levels: [List<u64>], from: Size, end: Size) -> Size? {
  decreases levels.size

  if from >= end { return none }

  words = levels[0]
  rest = (try words.get(from / 64)) >> (from % 64)
  found = if rest != 0 {
    from + rest.trailing_zeros()
  } else {
    // allow(deep-input): there are only ten levels.
    at = try first_bit(levels[1..], from / 64 + 1, end.ceil_div(64))
    at * 64 + words[at].trailing_zeros()
  }

  if found < end { found } else { none }
}

// Returns the set's greatest number in from..end.
pub fn BitTree.last_in(self, from: Size, end: Size) -> Size? { last_bit(@levels, from, end) }

fn last_bit(levels: [List<u64>], from: Size, end: Size) -> Size? {
  decreases levels.size

  words = levels[0]
  last = min(end, words.size * 64) - 1
  if from > last { return none }

  rest = words[last / 64] <<% (63 - last % 64)
  found = if rest != 0 {
    last - rest.leading_zeros()
  } else {
    // allow(deep-input): there are only ten levels.
    at = try last_bit(levels[1..], from / 64, last / 64)
    at * 64 + 63 - words[at].leading_zeros()
  }

  if found >= from { found } else { none }
}
