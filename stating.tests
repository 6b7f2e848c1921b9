// Short ways for the tests to state fields, and to see what comes of them.
import ./bits { ByteOrder }
import ./layout { Layout }
import ./profile { Profile }
import ./stated { StatedField }

pub fn value(low_bit: Int, width: Int, byte_order: ByteOrder? = none) -> StatedField {
  StatedField { low_bit, width, byte_order, kind: :value(:unsigned) }
}

// Frames of one byte.
pub fn bytes(count: Int, value_at: fn(Int) -> Int) -> List<List<u8>> {
  List.filled_by(count, n => [u8(value_at(n))])
}

pub fn stated_layout(stated: [StatedField], frames: [List<u8>]) -> Layout {
  var profile = Profile.with_fields(frames[0].size, stated)
  for frame in frames { profile.add(frame) }
  Layout.propose(profile)
}

pub fn kinds(layout: Layout) -> List<Text> {
  layout.fields.map(field => "{field.bits_text()}: {field.kind}")
}
