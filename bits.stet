// How a frame's bits are numbered. Bit 0 is the least significant bit of the first byte, bit 7 is
// its most significant, and bit 8 is the least significant bit of the second byte.

// A frame's size in bytes. The upper limit is only there because a list holds 2^48 items at most.
pub type FrameSize = Int where 1 <= it <= 1 << 45

// Which of a number's bytes comes first in the frame: its least significant, or its most.
pub type ByteOrder = little_endian | big_endian

pub data WrongSize { expected: Int, found: Int }

WrongSize is Shown {
  fn text(self) -> Text {
    "expected a frame of {@expected.with_noun("byte")}, but got {@found}"
  }
}

pub fn is_set(frame: [u8], bit: Int) -> Bool {
  require 0 <= bit < 8 * frame.size

  ((frame[bit >> 3] >> (bit & 7)) & 1) == 1
}

// What the laws mean by a bit of a frame. It's kept apart from `is_set`, which they judge.
pub spec fn bit_of(frame: [u8], bit: Int) -> Int {
  if 0 <= bit < 8 * frame.size { Int((frame[bit / 8] >> (bit % 8)) & 1) } else { 0 }
}

// A bit's place when the whole frame is read as one number in the given order, so that the next
// more significant bit has the next rank. Big-endian ranks count down from the first byte, and go
// below zero. Applying this to a rank gives the bit back.
pub fn rank(bit: Int, order: ByteOrder) -> Int {
  match order {
    :little_endian => bit
    :big_endian => bit.floor_mod(8) - 8 * bit.floor_div(8)
  }
}

// The bit that's so many places more significant. It may lie outside the frame.
pub fn bit_above(bit: Int, places: Int, order: ByteOrder) -> Int {
  rank(rank(bit, order) + places, order)
}

expect bit_above(6, 1, :little_endian) == 7 and bit_above(6, 1, :big_endian) == 7
expect bit_above(15, 1, :little_endian) == 16 and bit_above(15, 1, :big_endian) == 0
