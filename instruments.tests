// Proposes layouts for many random instruments, and compares each with the true one.
import random
import ./bits { ByteOrder }
import ./field { Kind }
import ./signals { Signal, dice, layout_of, pack, signal, switch, tremor, wave }

// A signal, and the kind that its changing bits should be given.
data Part { signal: Signal, kind: Kind }

// Whole bytes of one kind.
fn random_parts(edit rng: random.Rng) -> List<Part> {
  seed = rng.below(1_000_000)
  swing = 2.0.pow(3.0 + 8.0 * rng.float())
  noise = 2.0.pow(5.0 * rng.float() - 2.0)
  match rng.below(6) {
    0 => {
      middle = 5000.0 + 20_000.0 * rng.float()
      [Part { signal: wave(16, middle, swing, noise, seed), kind: :measured(:unsigned) }]
    }
    1 => [Part { signal: wave(16, 0.0, swing, noise, seed), kind: :measured(:signed) }]
    2 => {
      step = if rng.chance(0.5) { 1 } else { 2 * rng.below(50) + 1 }
      [Part { signal: signal(16, at => seed + step * at), kind: :counter(:every_frame(step)) }]
    }
    3 => [Part { signal: signal(8, at => seed + at + at / 37), kind: :counter(:uneven) }]
    4 => [Part { signal: dice(8, seed), kind: :noise }]
    else => List.filled_by(8, bit => {
      Part { signal: switch(0.2 * rng.float().powi(3), seed + bit), kind: :flag }
    })
  }
}

test "the changing bits of each signal are one field, of the right kind and order" {
  set_time_limit(120s)
  var rng = random.new(each(0..20)), parts = List<Part>()
  order = each(ByteOrder.all)
  for _ in 0..6 { parts.append(random_parts(edit rng)) }
  layout = layout_of(pack(order, parts.map(part => part.signal)))
  changing = layout.fields.filter(field => field.kind is not :constant(_))
  var start = 0
  for part in parts {
    bits = List.filled_by(part.signal.width, place => {
      at = start + place
      if order is :little_endian { at } else { at / 8 * 8 + 7 - at % 8 }
    })

    start += part.signal.width
    fields = changing.filter(field => field.bits().any(bit => bits.has(bit)))
    expect fields.size == Int(Set.of(part.signal.values).size > 1)
    for field in fields {
      expect field.kind == part.kind and (field.byte_order else order) == order
      expect field.bits().all(bit => bits.has(bit))
    }
  }
}

// With much more noise, the low byte would look like a checksum.
test "a value around zero reads back as it was sent, however often it changes sign" {
  var rng = random.new(each(0..100))
  value = tremor(16, 2.0 + 46.0 * rng.float(), 1.8 * rng.float() - 0.9, rng.below(1_000_000))
  frames = pack(each(ByteOrder.all), [value])
  fields = layout_of(frames).fields
  expect fields.size == 1
  for at, frame in frames { expect fields[0].read(frame) == value.values[at] }
}
