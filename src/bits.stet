// A row of bits in a list of words. It stands in for a BitSet, since a proof can't tell which
// numbers a BitSet's key stands for.

pub spec fn is_set(words: [u64], at: Int) -> Bool {
  opaque
  0 <= at < words.size * 64 and has_bit(words[at / 64], at % 64)
}

spec fn has_bit(word: u64, at: Int) -> Bool { 0 <= at < 64 and (word >> at) & 1 == 1 }

pub fn all_clear(count: Size) -> List<u64> {
  claim result.size * 64 >= count and every at: Int { not is_set(result, at) }

  List.filled(count.ceil_div(64), u64(0))
}

pub inline fn get(words: [u64], at: Size) -> Bool {
  claim result == is_set(words, at)

  (words[at / 64] >> (at % 64)) & 1 == 1
}

pub fn set(edit words: List<u64>, at: Size, is_on: Bool) {
  claim words.size == old words.size and is_set(words, at) == is_on
  claim every other: Int {
    other == at or is_set(words, other) == is_set(old words, other)
  }

  words[at / 64] = with_bit(words[at / 64], at % 64, is_on)
}

inline fn with_bit(word: u64, at: Int, is_on: Bool) -> u64 {
  require 0 <= at < 64
  claim every bit in 0..64 {
    has_bit(result, bit) == if bit == at { is_on } else { has_bit(word, bit) }
  }

  if is_on { word | (u64(1) << at) } else { word & ~(u64(1) << at) }
}

// Returns the first bit in from..end that's set.
pub fn first_set(words: [u64], from: Size, end: Size) -> Size? {
  claim if result is some(found) { from <= found < end and is_set(words, found) }
  claim every at in from..(result else end) { not is_set(words, at) }

  var at: Int = from
  while at < end {
    if words[at / 64] == 0 {
      at += 64 - at % 64
    } else if get(words, at) {
      return at
    } else {
      at += 1
    }
  }

  none
}
