// Made-up instruments, whose true layouts are known.
import math { tau }
import random
import ../../bits { ByteOrder }

const frame_count = 2000

// What one field of an instrument holds in each frame.
pub data Signal { width: Int, values: List<Int> }

pub fn signal(width: Int, value_at: fn(Int) -> Int) -> Signal {
  Signal { width, values: List.filled_by(frame_count, at => value_at(at)) }
}

pub fn fixed(width: Int, value: Int) -> Signal { signal(width, _ => value) }

// A slow wave, with normal noise on top.
pub fn wave(width: Int, middle: F64, swing: F64, noise: F64, seed: Int) -> Signal {
  var rng = random.new(seed)
  period = 40.0 + 40.0 * rng.float()
  signal(width, at => {
    level = middle + swing * (F64(at) / period).sin() + noise * rng.normal()
    level.round().to_int() else panic("a wave is finite")
  })
}

// A wave around zero with so many frames to a cycle, and a little noise.
pub fn vibration(width: Int, swing: F64, cycle: F64, seed: Int) -> Signal {
  var rng = random.new(seed)
  signal(width, at => {
    level = swing * (tau * F64(at) / cycle).sin() + rng.normal()
    level.round().to_int() else panic("a vibration is finite")
  })
}

// Normal noise around zero. `memory` is its correlation from one frame to the next, so near 1 it
// drifts, and near -1 it changes sign in most frames, as a vibration does.
pub fn tremor(width: Int, noise: F64, memory: F64, seed: Int) -> Signal {
  var rng = random.new(seed), level = 0.0
  signal(width, _ => {
    level = memory * level + (1.0 - memory * memory).sqrt() * noise * rng.normal()
    level.round().to_int() else panic("a tremor is finite")
  })
}

pub fn switch(flip_chance: F64, seed: Int) -> Signal {
  var rng = random.new(seed), is_on = false
  signal(1, _ => {
    if rng.chance(flip_chance) { is_on = not is_on }
    Int(is_on)
  })
}

pub fn dice(width: Int, seed: Int) -> Signal {
  var rng = random.new(seed)
  signal(width, _ => rng.below(1 << width))
}

// The same 3,000 random bytes every time, by a recipe that's easy to follow in any language.
pub fn draws() -> List<u8> {
  var x = 1
  List.filled_by(3000, _ => {
    x = (1_103_515_245 * x + 12_345) % (1 << 31)
    u8.wrap(x / 65_536)
  })
}

expect draws()[..4] == [198, 126, 129, 107]

// A number's two bytes, little-endian and in two's complement.
pub fn le(number: Int) -> List<u8> { [u8.wrap(number), u8.wrap(number >> 8)] }

// It climbs by 1 from `low` for half the period and comes back, with a little noise.
pub fn triangle(low: Int, period: Int) -> List<Int> {
  noise = draws()
  List.filled_by(3000, n => low + min(n % period, period - n % period) + Int(noise[n] % 4))
}

// It swings between about -100 and 100.
pub fn current() -> List<Int> { triangle(-100, 400) }

// It swings between about 500 and 1000.
pub fn level() -> List<Int> { triangle(500, 1000) }

// Packs signals one after another. Little-endian fills each byte from its least significant bit,
// and big-endian from its most.
pub fn pack(order: ByteOrder, signals: [Signal]) -> List<List<u8>> {
  List.filled_by(frame_count, at => {
    var frame = List.filled(signals.sum(each => each.width) / 8, u8(0)), position = 0
    for one in signals {
      for place in 0..one.width {
        (from, to) = match order {
          :little_endian => (place, position % 8)
          :big_endian => (one.width - 1 - place, 7 - position % 8)
        }

        frame[position / 8] |= u8((one.values[at] >> from) & 1) << to
        position += 1
      }
    }

    frame
  })
}

// What a reader gets if it asks more often than the instrument updates, so that this percentage of
// its frames repeat the one before.
pub fn with_repeats(frames: [List<u8>], percent: Int) -> List<List<u8>> {
  List.filled_by(frames.size, at => frames[at * (100 - percent) / 100])
}
