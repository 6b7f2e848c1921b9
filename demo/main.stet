// Works out the status frames of a made-up drying oven, and then watches it develop two faults.
import bitprofile { Layout, Monitor, Profile }
import random

// This stands in for your capture. The package is told nothing of what's in it.
fn oven_frame(second: Int, edit rng: random.Rng) -> List<u8> {
  wave = (F64(second) / 90.0).sin()
  temperature = (1800.0 + 700.0 * wave + 2.0 * rng.normal()).to_int_clamped(0, 4095)
  draft = (40.0 * (F64(second) / 25.0).sin() + rng.normal()).to_int_clamped(-128, 127)
  is_heating = (F64(second) / 90.0).cos() > 0.0
  is_door_open = second % 700 >= 660

  var frame: List<u8> = [0xa5, u8.wrap(second)]
  frame.put_be16(u16(temperature))
  frame.push(u8.wrap(draft))
  frame.push(u8(Int(is_heating) + 2 * Int(is_door_open) + 128 * Int(not is_heating)))
  frame.push(u8.wrap(frame.sum(byte => 167 * Int(byte))))
  frame
}

fn main() {
  var rng = random.new(1), profile = Profile.new(7)
  for second in 0..2000 { profile.add(oven_frame(second, edit rng)) }

  // The cable was out for a while. Without this, the counter would seem to have jumped.
  profile.mark_break()
  for second in 2345..4000 { profile.add(oven_frame(second, edit rng)) }

  layout = Layout.propose(profile)
  Console.print("{layout}")

  var monitor = Monitor.new(layout)
  for second in 4000..4100 {
    var frame = oven_frame(second, edit rng)
    if second == 4020 { continue }
    if second == 4050 { frame[5] ^= 0x80 }
    for pattern in monitor.check(frame) { Console.print("frame {second} breaks: {pattern}") }
  }
}
