// Divides a frame into fields.
import ./bits { ByteOrder, FrameSize, rank }
import ./field { Field, Kind, Width }
import ./mirrors { Mirror }
import ./profile { Profile }

pub type Layout {
  pub readonly frame_size: FrameSize,

  // In the order of their lowest-numbered bits.
  pub readonly fields: List<Field>,
  pub readonly mirrors: List<Mirror>,
}
  // Every bit of the frame is in exactly one field, and no field reaches past the frame.
  claim every bit: Size {
    @fields.count(field => field.covers(bit)) == Int(bit < 8 * @frame_size)
  }

pub data NoFrames {}

NoFrames is Shown {
  fn text(self) -> Text { "a layout needs at least one frame" }
}

// Proposes a layout for the frames so far. The profile can go on taking frames.
pub fn Layout.propose(profile: Profile) -> Layout fails NoFrames {
  claim fails == (profile.frame_count == 0)
  claim if succeeds { result.frame_size == profile.frame_size }
  claim if succeeds {
    every field in result.fields { is_honest(field, profile) }
  }

  if profile.frame_count == 0 { fail NoFrames {} }
  var fields = List<Field>(), at = 0
  while at < profile.bits.size {
    invariant 0 <= at <= profile.bits.size
    invariant every bit: Size { fields.count(field => field.covers(bit)) == Int(bit < at) }
    invariant every field in fields { is_honest(field, profile) }

    field = field_from(profile, at)
    fields.push(field)
    at += field.width
  }

  Layout { frame_size: profile.frame_size, fields, mirrors: profile.mirrors() }
}

fn field_from(profile: Profile, low_bit: Size) -> Field {
  require low_bit < profile.bits.size

  if profile.is_constant(low_bit) { return constant_from(profile, low_bit) }
  Field { low_bit, width: 1, byte_order: none, kind: :flag }
}

fn constant_from(profile: Profile, low_bit: Size) -> Field {
  require low_bit < profile.bits.size, profile.is_constant(low_bit)

  claim result.low_bit == low_bit and result.byte_order is none and low_bit % 8 + result.width <= 8
  claim is_honest(result, profile)

  var width = 0, value: u8 = 0
  while low_bit % 8 + width < 8 and profile.is_constant(low_bit + width) {
    invariant every bit in low_bit..low_bit + width { profile.is_constant(bit) }

    if profile.bits[low_bit + width].sets > 0 { value |= 1 << width }
    width += 1
  }

  Field { low_bit, width, byte_order: none, kind: :constant(value) }
}

// Whether a constant field has only constant bits, and any other field has none.
pub spec fn is_honest(field: Field, profile: Profile) -> Bool {
  every bit in 0..profile.bits.size {
    if field.covers(bit) { profile.is_constant(bit) == (field.kind is :constant(_)) }
  }
}
