// How a frame's bits are numbered. Bit 0 is the least significant bit of the first byte, bit 7 is
// its most significant, and bit 8 is the least significant bit of the second byte.

// A frame's size in bytes. The upper limit is only there because a list holds 2^48 items at most.
pub type FrameSize = Int where 1 <= it <= 1 << 45

pub data WrongSize { expected: Int, found: Int }

WrongSize is Shown {
  fn text(self) -> Text {
    "expected a frame of {@expected.with_noun("byte")}, but got {@found}"
  }
}

pub fn is_set(frame: [u8], bit: Int) -> Bool {
  require 0 <= bit < 8 * frame.size

  ((frame[bit / 8] >> (bit % 8)) & 1) == 1
}
