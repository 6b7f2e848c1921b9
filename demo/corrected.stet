// Goes from a proposed table to stated fields, as README.md does.
import bitprofile { Checksum, Layout, Monitor, Profile, StatedCounter, StatedField }

fn frame_at(n: Int) -> List<u8> {
  (low, high) = (u8.wrap(n), u8.wrap(n / 256))
  [0x7e, low, high, 0x7e ^ low ^ high]
}

fn layout_with(stated: [StatedField]) -> Layout {
  var profile = Profile.with_fields(4, stated)
  for n in 0..3000 { profile.add(frame_at(n)) }
  Layout.propose(profile)
}

fn main() {
  Console.print("{layout_with([])}\n")

  layout = layout_with([
    StatedField {
      low_bit: 8,
      width: 16,
      byte_order: :little_endian,
      kind: :counter(StatedCounter { step: 1 }),
    },
    StatedField {
      low_bit: 24,
      width: 8,
      kind: :checksum(Checksum { method: :xor, first_byte: 0, last_byte: 2 }),
    },
  ])

  Console.print("{layout}")

  var monitor = Monitor.new(layout)
  for n in 3000..13_000 {
    var frame = frame_at(n)
    if n == 9000 { frame[3] ^= 0x10 }
    for pattern in monitor.check(frame) { Console.print("frame {n} breaks: {pattern}") }
  }
}
