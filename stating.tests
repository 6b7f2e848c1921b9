// Short ways for the tests to state fields, and to see what comes of them.
import ./bits { ByteOrder }
import ./field { Checksum, Method, StatedCounter }
import ./layout { Layout }
import ./profile { Profile }
import ./stated { StatedField }
import ./streams { Run }

pub fn value(low_bit: Int, width: Int, byte_order: ByteOrder? = none) -> StatedField {
  StatedField { low_bit, width, byte_order, kind: :value(:unsigned) }
}

pub fn counter(
  low_bit: Int,
  width: Int,
  step: i128,
  modulus: i128? = none,
  byte_order: ByteOrder? = none,
) -> StatedField {
  StatedField { low_bit, width, byte_order, kind: :counter(StatedCounter { step, modulus }) }
}

// `range` is the first byte and the last.
pub fn checksum(
  low_bit: Int,
  width: Int,
  method: Method,
  range: (Int, Int),
  byte_order: ByteOrder? = none,
) -> StatedField {
  (first_byte, last_byte) = range
  StatedField {
    low_bit,
    width,
    byte_order,
    kind: :checksum(Checksum { method, first_byte, last_byte }),
  }
}

// Frames of one byte.
pub fn bytes(count: Int, value_at: fn(Int) -> Int) -> List<List<u8>> {
  List.filled_by(count, n => [u8(value_at(n))])
}

pub fn stated_profile(size: Int, stated: [StatedField], runs: [Run]) -> Profile {
  var profile = Profile.with_fields(size, stated)
  for run in runs {
    for frame in run { profile.add(frame) }
    profile.mark_break()
  }

  profile
}

pub fn stated_layout(stated: [StatedField], frames: [List<u8>]) -> Layout {
  Layout.propose(stated_profile(frames[0].size, stated, [copy frames]))
}

pub fn kinds(layout: Layout) -> List<Text> {
  layout.fields.map(field => "{field.bits_text()}: {field.kind}")
}
