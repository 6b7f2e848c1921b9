// Proposes layouts for many random instruments, and compares each with the true one.
import random
import ../bits { ByteOrder }
import ../field { Field, Kind }
import ../layout { Layout }
import ./helpers/layouts { fields_beside_clock, layout_of, profile_runs }
import ./helpers/signals { Signal, dice, pack, signal, switch, tremor, wave, with_repeats }
import ./helpers/streams { with_random_repeats, without_repeats }

// A signal, and the kind that its changing bits should be given.
data Part { signal: Signal, kind: Kind }

// Whole bytes of one kind.
fn random_parts(edit rng: random.Rng) -> List<Part> {
  seed = rng.below(1_000_000)
  swing = 2.0.pow(3.0 + 8.0 * rng.float())
  noise = 2.0.pow(5.0 * rng.float() - 2.0)
  match rng.below(6) {
    0 => {
      middle = 5000.0 + 20_000.0 * rng.float()
      [Part { signal: wave(16, middle, swing, noise, seed), kind: :measured(:unsigned) }]
    }
    1 => [Part { signal: wave(16, 0.0, swing, noise, seed), kind: :measured(:signed) }]
    2 => {
      step = if rng.chance(0.5) { 1 } else { 2 * rng.below(50) + 1 }
      [Part { signal: signal(16, at => seed + step * at), kind: :counter(:every_frame(step)) }]
    }
    3 => [Part { signal: signal(8, at => seed + at + at / 37), kind: :counter(:uneven) }]
    4 => [Part { signal: dice(8, seed), kind: :noise }]
    else => List.filled_by(8, bit => {
      Part { signal: switch(0.2 * rng.float().powi(3), seed + bit), kind: :flag }
    })
  }
}

// The changing fields that have any of a part's bits. None may have a bit of another part.
fn fields_of_each(parts: [Part], order: ByteOrder, proposed: [Field]) -> List<List<Field>> {
  changing = proposed.filter(field => field.kind is not :constant(_))
  var start = 0
  parts.map(part => {
    bits = List.filled_by(part.signal.width, place => {
      at = start + place
      if order is :little_endian { at } else { at / 8 * 8 + 7 - at % 8 }
    })

    start += part.signal.width
    fields = changing.filter(field => field.bits().any(bit => bits.has(bit)))
    for field in fields { expect field.bits().all(bit => bits.has(bit)) }
    fields
  })
}

test "the changing bits of each signal are one field, of the right kind and order" {
  set_time_limit(120s)
  var rng = random.new(each(0..20)), parts = List<Part>()
  order = each(ByteOrder.all)
  for _ in 0..6 { parts.append(random_parts(edit rng)) }
  frames = pack(order, parts.map(part => part.signal))
  found = fields_of_each(parts, order, layout_of(frames).fields)
  for at, part in parts {
    expect found[at].size == Int(Set.of(part.signal.values).size > 1)
    for field in found[at] {
      expect field.kind == part.kind and (field.byte_order else order) == order
    }
  }
}

// A checksum and a counter that share a byte, or have one each.
fn checksum_and_counter(edit rng: random.Rng) -> List<Part> {
  seed = rng.below(1_000_000)
  width = if rng.chance(0.5) { 4 } else { 8 }
  checksum = Part { signal: dice(width, seed), kind: :noise }
  counter = Part { signal: signal(width, at => seed + at), kind: :counter(:every_frame(1)) }
  if rng.chance(0.5) { [checksum, counter] } else { [counter, checksum] }
}

test "pauses join no two signals, and a counter that stepped by 1 may hold unless they're repeats" {
  set_time_limit(120s)
  var rng = random.new(each(0..30)), parts = List<Part>()
  order = each(ByteOrder.all)
  for _ in 0..3 {
    parts.append(random_parts(edit rng) + checksum_and_counter(edit rng))
  }

  frames = with_repeats(pack(order, parts.map(part => part.signal)), 5 + rng.below(60))
  repeated = fields_of_each(parts, order, layout_of(frames).fields)
  paused = fields_of_each(parts, order, fields_beside_clock(frames))
  for at, part in parts {
    if part.kind == :counter(:every_frame(1)) {
      expect repeated[at].map(field => field.kind) == [part.kind]
      expect paused[at].map(field => field.kind) == [:counter(:some_frames(1))]
    }
  }
}

test "an instrument has the same fields and mirrors however it's polled" {
  set_time_limit(120s)
  var rng = random.new(each(0..20)), parts = List<Part>()
  for _ in 0..1 + rng.below(4) { parts.append(random_parts(edit rng)) }
  frames = pack(each(ByteOrder.all), parts.map(part => part.signal))
  runs = with_random_repeats([copy frames[..700], copy frames[700..]], edit rng)
  polled = Layout.propose(profile_runs(frames[0].size, runs))
  shorter = Layout.propose(profile_runs(frames[0].size, without_repeats(runs)))
  expect polled.fields == shorter.fields and polled.mirrors == shorter.mirrors
}

// With much more noise, the low byte would look like a checksum.
test "a value around zero reads back as it was sent, however often it changes sign" {
  var rng = random.new(each(0..100))
  value = tremor(16, 2.0 + 46.0 * rng.float(), 1.8 * rng.float() - 0.9, rng.below(1_000_000))
  frames = pack(each(ByteOrder.all), [value])
  fields = layout_of(frames).fields
  expect fields.size == 1
  for at, frame in frames { expect fields[0].read(frame) == value.values[at] }
}

// A value that's swinging or at rest, around zero or around the middle of its range.
fn random_value(width: Int, edit rng: random.Rng) -> Part {
  seed = rng.below(1_000_000)
  half = F64(1 << (width - 1))
  swing = if rng.chance(0.5) { 0.0 } else { half * rng.float() / 2.0 }
  noise = 1.0 + half * rng.float() / 32.0
  if rng.chance(0.5) {
    Part { signal: wave(width, 0.0, swing, noise, seed), kind: :measured(:signed) }
  } else {
    Part { signal: wave(width, half, swing, noise, seed), kind: :measured(:unsigned) }
  }
}

// A value's noisy bottom may still be split off at the end of a byte.
test "packed values share no field, and each one's top bits have its kind" {
  set_time_limit(120s)
  var rng = random.new(each(0..30))
  order = each(ByteOrder.all)
  width = 10 + 2 * rng.below(3)
  parts = List.filled_by(4, _ => random_value(width, edit rng))
  frames = with_repeats(pack(order, parts.map(part => part.signal)), each(0, 20))
  for proposed in [layout_of(frames).fields, fields_beside_clock(frames)] {
    found = fields_of_each(parts, order, proposed)
    for at, part in parts { expect found[at].any(field => field.kind == part.kind) }
  }
}

test "neither order is favored, so frames with their bytes reversed have the mirror image" {
  set_time_limit(120s)
  var rng = random.new(each(0..40))
  width = 10 + 2 * rng.below(3)
  var signals = List.filled_by(4, _ => random_value(width, edit rng).signal)
  signals.insert(4 * rng.below(2), dice(8, rng.below(1_000_000)))
  frames = pack(:little_endian, signals)
  last = frames[0].size - 1
  forward = layout_of(frames).fields.map(field => (field.bits(), field.kind))
  backward = layout_of(frames.map(frame => frame.reversed())).fields.map(field => {
    (field.bits().map(bit => 8 * (last - bit / 8) + bit % 8), field.kind)
  })

  expect backward.sorted_by(((bits, _)) => bits[0]) == forward
}
