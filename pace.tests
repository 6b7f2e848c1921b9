import random
import ./bits { ByteOrder }
import ./field { Field, Kind }
import ./links { link_above }
import ./layout { Layout }
import ./tests/helpers/fields { little, within_byte }
import ./tests/helpers/layouts { fields_beside_clock, fields_of, layout_of, profile_runs }
import ./tests/helpers/signals { dice, fixed, pack, signal, wave }

test "every odd step of a byte is found" {
  for step in -127..128 by 2 {
    frames = List.filled_by(300, at => List.filled(1, u8.wrap(step * at)))
    expect layout_of(frames).fields == [within_byte(0, 8, :counter(:every_frame(step)))]
  }
}

test "a wide counter is found in either order, between other fields" {
  order = each(ByteOrder.all)
  step = each(1, -1, 25, 1001)
  counter = signal(16, at => step * (at - 1000))
  fields = layout_of(pack(order, [wave(8, 128.0, 50.0, 1.0, 1), counter, dice(8, 1)])).fields
  expect fields.map(field => field.kind)
    == [:measured(:unsigned), :counter(:every_frame(step)), :noise]
  expect fields[1].width == 16 and fields[1].byte_order == order
}

// The step is about 0.38 of the counter's range, so that every bit moves.
test "a large step is found at every width" {
  order = each(ByteOrder.all)
  width = each(9..=64)
  step = each(1, -1) * ((0x61c8_8646_80b5_83eb >> (64 - width)) | 1)
  frames = pack(order, [signal(width, at => step *% at), fixed(64 - width, 0)])
  field = layout_of(frames).fields[0]
  expect field.kind == :counter(:every_frame(step))
  expect field.width == width and field.byte_order == order
}

test "an even step leaves constant bits below the counter" {
  expect fields_of([signal(8, at => 12 * at)])
    == [within_byte(0, 2, :constant(0)), within_byte(2, 6, :counter(:every_frame(3)))]
}

test "five frames are enough to show a counter" {
  expect layout_of([[0], [1], [2], [3], [4]]).fields[0]
    == within_byte(0, 3, :counter(:every_frame(1)))
}

test "a short stream shows a step other than 1" {
  step = each(3, 5, -3)
  expect layout_of(List.filled_by(9, at => List.filled(1, u8.wrap(step * at) & 15))).fields[0]
    == within_byte(0, 4, :counter(:every_frame(step)))
}

test "a counter may hold, which shows in its kind unless the whole frame repeats" {
  step = each(1, -1)
  frames = pack(:little_endian, [signal(8, at => step * (at / 7))])
  expect fields_beside_clock(frames) == [within_byte(0, 8, :counter(:some_frames(step)))]
  expect layout_of(frames).fields == [within_byte(0, 8, :counter(:every_frame(step)))]
}

test "a counter stays apart from a checksum in its byte" {
  width = each(2, 4)
  counter = signal(width, at => at)
  kind = Kind.counter(:every_frame(1))
  expect fields_of([counter, dice(8 - width, 1)])
    == [within_byte(0, width, kind), within_byte(width, 8 - width, :noise)]
  expect fields_of([dice(8 - width, 1), counter])
    == [within_byte(0, 8 - width, :noise), within_byte(8 - width, width, kind)]
}

test "a counter that often skips stays apart from a checksum under it" {
  expect fields_of([dice(4, 1), signal(4, at => at + at / 10)])
    == [within_byte(0, 4, :noise), within_byte(4, 4, :counter(:uneven))]
}

test "a counter that starts over early is uneven" {
  (modulus, width) = each((3, 2), (10, 4), (15, 4), (24, 5), (60, 6), (100, 7), (200, 8))
  expect fields_of([signal(8, at => at % modulus)])[0] == within_byte(0, width, :counter(:uneven))
}

test "a countdown that starts over is uneven" {
  expect fields_of([signal(8, at => 199 - at % 200)]) == [within_byte(0, 8, :counter(:uneven))]
}

test "a countdown from 9 keeps its top bit" {
  expect layout_of(List.filled_by(1000, n => [u8(9 - n % 10)])).fields
    == [within_byte(0, 4, :counter(:uneven)), within_byte(4, 4, :constant(0))]
}

test "a counter that starts over early is one field, whichever way it counts" {
  width = each(2..=8)
  for modulus in (1 << (width - 1)) + 1..1 << width {
    counter = within_byte(0, width, :counter(:uneven))
    expect fields_of([signal(8, at => at % modulus)])[0] == counter
    expect fields_of([signal(8, at => modulus - 1 - at % modulus)])[0] == counter
  }
}

test "a clock with jitter is an uneven counter" {
  var rng = random.new(1)
  tick = each(100, 128, 1000)
  expect fields_of([signal(16, at => tick * at + rng.below(3) - 1)])
    == [little(0, 16, :counter(:uneven))]
}

test "lost frames make a counter uneven, unless a break is declared" {
  frames = pack(:little_endian, [signal(8, at => at)])
  (before, after) = (copy frames[..500], copy frames[507..])
  expect layout_of(before + after).fields == [within_byte(0, 8, :counter(:uneven))]
  expect Layout.propose(profile_runs(1, [before, after])).fields
    == [within_byte(0, 8, :counter(:every_frame(1)))]
}

type SixBits = Int where 0 <= it < 64

// In a hold, a flag flips in bit 7, so that the frame isn't a repeat.
type Move = step | hold | repeat | jump(SixBits) | break_at(SixBits)

// This tries every width, and not only the one that a layout would propose.
test "a pace is given only if it held in every step but the repeats" (
  start: SixBits,
  step: SixBits,
  moves: List<Move>,
) {
  var runs: List<List<List<u8>>> = [[[u8(start)]]], value = Int(start), seen = List<Int>()
  var flag: u8 = 0
  for move in moves {
    next = match move {
      :step => (value + step) % 64
      :hold | :repeat => value
      :jump(to) | :break_at(to) => to
    }

    is_repeat = next == value and move is not :hold
    if move is :hold { flag ^= 0x80 }
    if move is :break_at(_) { runs.push([]) } else if not is_repeat { seen.push(next - value) }
    runs[runs.size - 1].push([u8(next) | flag])
    value = next
  }

  profile = profile_runs(1, runs)
  var links = List<Link>()
  while link_above(profile, links.size, :little_endian) is some(link) {
    links.push(link)
    modulus = 2 << links.size
    match pace_of(links) {
      :every_frame(size) => expect seen.all(moved => (moved - size) % modulus == 0)
      :some_frames(size) =>
        expect seen.all(moved => moved % modulus == 0 or (moved - size) % modulus == 0)
      :uneven => expect seen.any(moved => (moved - seen[0]) % modulus != 0) or seen[0] % 2 == 0
    }
  }
}
