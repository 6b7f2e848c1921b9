// Divides a frame into fields.
import ./bits { FrameSize }
import ./classify { field_from, is_honest }
import ./field { Field }
import ./mirrors { Mirror }
import ./profile { Profile }

pub type Layout {
  pub readonly frame_size: FrameSize,

  // In the order of their lowest-numbered bits.
  pub readonly fields: List<Field>,
  pub readonly mirrors: List<Mirror>,
}
  // Every bit of the frame is in exactly one field, and no field reaches past the frame.
  claim every bit: Size {
    @fields.count(field => field.covers(bit)) == Int(bit < 8 * @frame_size)
  }

pub data NoFrames {}

NoFrames is Shown {
  fn text(self) -> Text { "a layout needs at least one frame" }
}

// Proposes a layout for the frames so far. The profile can go on taking frames.
pub fn Layout.propose(profile: Profile) -> Layout fails NoFrames {
  claim fails == (profile.frame_count == 0)
  claim if succeeds { result.frame_size == profile.frame_size }
  claim if succeeds {
    every field in result.fields { is_honest(field, profile) }
  }

  if profile.frame_count == 0 { fail NoFrames {} }
  var fields = List<Field>(), at = 0
  while at < profile.bits.size {
    invariant 0 <= at <= profile.bits.size
    invariant every bit: Size { fields.count(field => field.covers(bit)) == Int(bit < at) }
    invariant every field in fields { is_honest(field, profile) }

    field = field_from(profile, at, :little_endian, profile.bits.size - at)
    fields.push(field)
    at += field.width
  }

  Layout { frame_size: profile.frame_size, fields, mirrors: profile.mirrors() }
}
