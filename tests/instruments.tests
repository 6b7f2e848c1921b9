// Proposes layouts for many random instruments, and compares each with the true one.
import random
import /bits { ByteOrder }
import /field { Field, Kind }
import /layout { Layout }
import ./helpers/fields { little, within_byte }
import ./helpers/layouts { fields_beside_clock, layout_of, profile_runs }
import ./helpers/signals {
  Signal, dice, pack, signal, switch, tremor, vibration, wave, with_repeats,
}
import ./helpers/streams { with_random_repeats, without_repeats }

// A signal, and the kind that its changing bits should be given.
data Part { signal: Signal, kind: Kind }

// Whole bytes of one kind.
fn random_parts(edit rng: random.Rng) -> List<Part> {
  seed = rng.below(1_000_000)
  swing = 2.0.pow(3.0 + 8.0 * rng.float())
  noise = 2.0.pow(5.0 * rng.float() - 2.0)
  match rng.below(6) {
    0 => {
      middle = 5000.0 + 20_000.0 * rng.float()
      [Part { signal: wave(16, middle, swing, noise, seed), kind: :measured(:unsigned) }]
    }
    1 => [Part { signal: wave(16, 0.0, swing, noise, seed), kind: :measured(:signed) }]
    2 => {
      step = if rng.chance(0.5) { 1 } else { 2 * rng.below(50) + 1 }
      [Part { signal: signal(16, at => seed + step * at), kind: :counter(:every_frame(step)) }]
    }
    3 => [Part { signal: signal(8, at => seed + at + at / 37), kind: :counter(:uneven) }]
    4 => [Part { signal: dice(8, seed), kind: :noise }]
    else => List.filled_by(8, bit => {
      Part { signal: switch(0.2 * rng.float().powi(3), seed + bit), kind: :flag }
    })
  }
}

// The changing fields that have any of a part's bits. None may have a bit of another part.
fn fields_of_each(parts: [Part], order: ByteOrder, proposed: [Field]) -> List<List<Field>> {
  changing = proposed.filter(field => field.kind is not :constant(_))
  var start = 0
  parts.map(part => {
    bits = List.filled_by(part.signal.width, place => {
      at = start + place
      if order is :little_endian { at } else { at / 8 * 8 + 7 - at % 8 }
    })

    start += part.signal.width
    fields = changing.filter(field => field.bits().any(bit => bits.has(bit)))
    for field in fields { expect field.bits().all(bit => bits.has(bit)) }
    fields
  })
}

test "the changing bits of each signal are one field, of the right kind and order" {
  set_time_limit(120s)
  var rng = random.new(each(0..20)), parts = List<Part>()
  order = each(ByteOrder.all)
  for _ in 0..6 { parts.append(random_parts(edit rng)) }
  frames = pack(order, parts.map(part => part.signal))
  found = fields_of_each(parts, order, layout_of(frames).fields)
  for at, part in parts {
    expect found[at].size == Int(Set.of(part.signal.values).size > 1)
    for field in found[at] {
      expect field.kind == part.kind and (field.byte_order else order) == order
    }
  }
}

// A checksum and a counter that share a byte, or have one each.
fn checksum_and_counter(edit rng: random.Rng) -> List<Part> {
  seed = rng.below(1_000_000)
  width = if rng.chance(0.5) { 4 } else { 8 }
  checksum = Part { signal: dice(width, seed), kind: :noise }
  counter = Part { signal: signal(width, at => seed + at), kind: :counter(:every_frame(1)) }
  if rng.chance(0.5) { [checksum, counter] } else { [counter, checksum] }
}

test "pauses join no two signals, and a counter that stepped by 1 may hold unless they're repeats" {
  set_time_limit(120s)
  var rng = random.new(each(0..30)), parts = List<Part>()
  order = each(ByteOrder.all)
  for _ in 0..3 {
    parts.append(random_parts(edit rng) + checksum_and_counter(edit rng))
  }

  frames = with_repeats(pack(order, parts.map(part => part.signal)), 5 + rng.below(60))
  repeated = fields_of_each(parts, order, layout_of(frames).fields)
  paused = fields_of_each(parts, order, fields_beside_clock(frames))
  for at, part in parts {
    if part.kind == :counter(:every_frame(1)) {
      expect repeated[at].map(field => field.kind) == [part.kind]
      expect paused[at].map(field => field.kind) == [:counter(:some_frames(1))]
    }
  }
}

test "an instrument has the same fields and mirrors however it's polled" {
  set_time_limit(120s)
  var rng = random.new(each(0..20)), parts = List<Part>()
  for _ in 0..1 + rng.below(4) { parts.append(random_parts(edit rng)) }
  frames = pack(each(ByteOrder.all), parts.map(part => part.signal))
  runs = with_random_repeats([copy frames[..700], copy frames[700..]], edit rng)
  polled = Layout.propose(profile_runs(frames[0].size, runs))
  shorter = Layout.propose(profile_runs(frames[0].size, without_repeats(runs)))
  expect polled.fields == shorter.fields and polled.mirrors == shorter.mirrors
}

// With much more noise, the low byte would look like a checksum.
test "a value around zero reads back as it was sent, however often it changes sign" {
  var rng = random.new(each(0..100))
  value = tremor(16, 2.0 + 46.0 * rng.float(), 1.8 * rng.float() - 0.9, rng.below(1_000_000))
  frames = pack(each(ByteOrder.all), [value])
  fields = layout_of(frames).fields
  expect fields.size == 1
  for at, frame in frames { expect fields[0].read(frame) == value.values[at] }
}

// A value that's swinging or at rest, around zero or around the middle of its range.
fn random_value(width: Int, edit rng: random.Rng) -> Part {
  seed = rng.below(1_000_000)
  half = F64(1 << (width - 1))
  swing = if rng.chance(0.5) { 0.0 } else { half * rng.float() / 2.0 }
  noise = 1.0 + half * rng.float() / 32.0
  if rng.chance(0.5) {
    Part { signal: wave(width, 0.0, swing, noise, seed), kind: :measured(:signed) }
  } else {
    Part { signal: wave(width, half, swing, noise, seed), kind: :measured(:unsigned) }
  }
}

// A value's noisy bottom may still be split off at the end of a byte.
test "packed values share no field, and each one's top bits have its kind" {
  set_time_limit(120s)
  var rng = random.new(each(0..30))
  order = each(ByteOrder.all)
  width = 10 + 2 * rng.below(3)
  parts = List.filled_by(4, _ => random_value(width, edit rng))
  frames = with_repeats(pack(order, parts.map(part => part.signal)), each(0, 20))
  for proposed in [layout_of(frames).fields, fields_beside_clock(frames)] {
    found = fields_of_each(parts, order, proposed)
    for at, part in parts { expect found[at].any(field => field.kind == part.kind) }
  }
}

test "neither order is favored, so frames with their bytes reversed have the mirror image" {
  set_time_limit(120s)
  var rng = random.new(each(0..40))
  width = 10 + 2 * rng.below(3)
  var signals = List.filled_by(4, _ => random_value(width, edit rng).signal)
  signals.insert(4 * rng.below(2), dice(8, rng.below(1_000_000)))
  frames = pack(:little_endian, signals)
  last = frames[0].size - 1
  forward = layout_of(frames).fields.map(field => (field.bits(), field.kind))
  backward = layout_of(frames.map(frame => frame.reversed())).fields.map(field => {
    (field.bits().map(bit => 8 * (last - bit / 8) + bit % 8), field.kind)
  })

  expect backward.sorted_by(((bits, _)) => bits[0]) == forward
}

test "a smooth value reads back as it was sent, whatever its \"no reading\" code is" {
  set_time_limit(120s)
  var rng = random.new(each(0..12))
  code = each(0xffff, 0x8000, 0x7fff, 0)

  // It's either signed, or fills most of the range of 9 to 12 bits.
  half = F64(256 << rng.below(4))
  value = wave(16, each(0.0, half), 0.9 * half, 2.0 * rng.float(), rng.below(1_000_000))
  chance = 0.002 + 0.008 * rng.float()
  sent = signal(16, at => if rng.chance(chance) { code } else { value.values[at] })
  order = each(ByteOrder.all)
  low_bit = if order is :little_endian { 0 } else { 8 }
  field = layout_of(pack(order, [sent])).fields.first_where(field => field.low_bit == low_bit)
  for at, frame in pack(order, [value]) { expect field?.read(frame) == value.values[at] }
}

// Near the middle of its range, the alarm often flips along with the value's top bit.
test "an alarm isn't taken for a top bit that a code has spoiled" {
  value = wave(8, 128.0, 100.0, 2.0, each(0..5))
  limit = each(122, 124, 132, 134)
  alarm = signal(8, at => Int(value.values[at] > limit))
  expect layout_of(pack(:little_endian, [value, alarm])).fields[..2]
    == [within_byte(0, 8, :measured(:unsigned)), within_byte(8, 1, :flag)]
}

test "nor is a flag that shows when a noisy value is a little above zero" {
  value = wave(16, 0.0, 30.0, 4.0, each(0..5))
  limit = each(2..=4)
  charging = signal(8, at => Int(value.values[at] > limit))
  expect layout_of(pack(:little_endian, [value, charging])).fields[..2]
    == [little(0, 16, :measured(:signed)), within_byte(16, 1, :flag)]
}

// A quick value's low bits may be split off, so this allows for that.
test "a quick wave's top field is signed, and reads as the top of what was sent" {
  set_time_limit(120s)
  var rng = random.new(each(0..100))
  swing = 2.0.pow(4.0 + 9.5 * rng.float())
  value = vibration(16, swing, 4.0 + 8.0 * rng.float(), rng.below(1_000_000))
  order = each(ByteOrder.all)
  frames = pack(order, [value])
  sign_bit = if order is :little_endian { 15 } else { 7 }
  top = layout_of(frames).fields.first_where(field => field.bits().has(sign_bit))
    else panic("every bit is in a field")

  expect top.kind == :measured(:signed)
  for at, frame in frames {
    expect top.read(frame) == value.values[at] >> (16 - top.width)
  }
}

test "mirrored flags that flip often aren't the sign of a value, a checksum or a counter" {
  flag = switch(0.15, each(0..5))
  below = each(wave(8, 128.0, 100.0, 2.0, 11), dice(8, 12), signal(8, at => at))
  frames = pack(:little_endian, [below, flag, flag, signal(6, _ => 0)])
  expect layout_of(frames).fields[1..3] == [within_byte(8, 1, :flag), within_byte(9, 1, :flag)]
}

test "nor are they the sign of a heartbeat that they keep time with" {
  flag = signal(1, at => at / 5)
  frames = pack(:little_endian, [signal(1, at => at), flag, flag, signal(5, _ => 0)])
  expect layout_of(frames).fields[..3] == List.filled_by(3, bit => within_byte(bit, 1, :flag))
}

test "a signed value of whole bytes reads back as it was sent, under a flag that inverts its sign" {
  set_time_limit(120s)
  var rng = random.new(each(0..4))
  width = each(16, 24, 32, 56, 64)
  order = each(ByteOrder.all)
  value = wave(width, 0.0, 2.0.pow(4.0 + 7.0 * rng.float()), 1.0, rng.below(1_000_000))
  charging = signal(1, at => Int(value.values[at] >= 0))

  // The rest of the flag's byte is idle, or is noise that might have taken the flag in.
  rest = each(signal(7, _ => 0), dice(7, rng.below(1_000_000)))
  signals = [value, charging, rest]
  frames = pack(order, if order is :big_endian { signals.reversed() } else { copy signals[..] })
  fields = layout_of(frames).fields
  expect fields.has(within_byte(if order is :big_endian { 0 } else { width }, 1, :flag))
  found = fields.first_where(field => field.width == width)
  for at, frame in frames { expect found?.read(frame) == value.values[at] }
}

test "a flag that inverts a sign starts no number, though the sign changes as often as noise does" {
  value = tremor(16, 10.0, 0.0, each(0..5))
  charging = signal(1, at => Int(value.values[at] >= 0))
  expect layout_of(pack(:little_endian, [value, charging, dice(7, 9)])).fields
    == [little(0, 16, :measured(:signed)), within_byte(16, 1, :flag), within_byte(17, 7, :noise)]
}

test "an unsigned value keeps a top bit that inverts the one below, unless it's over whole bytes" {
  (below, width) = each((0, 9), (0, 16), (0, 18), (4, 17), (4, 13))
  value = wave(width, F64(1 << (width - 1)), 100.0, 1.0, 1)
  frames = pack(:little_endian, [signal(below, _ => 0), value, signal(24 - below - width, _ => 0)])
  expect layout_of(frames).fields.has(little(below, width, :measured(:unsigned)))
}

// The two always flip together, so only the frames themselves show that they aren't inverses.
test "a value keeps its 17th bit if that once equaled the one below, across a break" {
  frames = pack(:little_endian, [wave(24, 65_536.0, 100.0, 1.0, 1)])
  expect layout_of(frames).fields[0] == little(0, 16, :measured(:signed))
  expect Layout.propose(profile_runs(3, [frames, [[0, 0x80, 1]]])).fields[0]
    == little(0, 17, :measured(:unsigned))
}
