// Compares random stated fields and streams with a plain model, which is written from the rules in
// README.md and calls none of the package's code.
import random
import ../bits { ByteOrder }
import ../field { Field, Method, Sign, Stated }
import ../layout { Layout }
import ../monitor { Monitor }
import ../pattern { Pattern }
import ../stated { BadField, StatedField }
import ./helpers/fields { checksum, counter, value }
import ./helpers/layouts { expect_quiet_replay, profile_runs, stated_profile }
import ./helpers/streams {
  Run, bit_of, history, toggling_bits, with_random_repeats, without_repeats,
}

// A field's bits, least significant first. They may run off the frame.
fn bits_of(field: StatedField) -> List<Int> {
  var bit = field.low_bit
  List.filled_by(field.width, _ => {
    this = bit
    bit += if bit.floor_mod(8) == 7 and field.byte_order is :big_endian { -15 } else { 1 }
    this
  })
}

fn number_in(field: StatedField, frame: [u8]) -> i128 {
  var number: i128 = 0
  for place, bit in bits_of(field) { number += i128(bit_of(frame, bit)) << place }
  number
}

fn meets_terms(field: StatedField, size: Int) -> Bool {
  if field.width < 1 or field.width > 64 { return false }
  bits = bits_of(field)
  bytes = Set.of(bits.map(bit => bit.floor_div(8))).keys()
  if bytes.any(byte => byte < 0 or byte >= size) { return false }
  if bytes.size > 1 and field.byte_order is none { return false }
  match field.kind {
    :value(_) => true
    :counter(rule) => {
      modulus = rule.modulus else (i128(1) << field.width)
      2 <= modulus <= i128(1) << field.width and 0 < max(rule.step, -rule.step) < modulus
    }
    :checksum(rule) => 0 <= rule.first_byte <= rule.last_byte < size
      and 8 * bytes.size == field.width
      and bytes.all(byte => byte < rule.first_byte or byte > rule.last_byte)
      and [(Method.sum, 8), (:sum, 16), (:xor, 8), (:crc16, 16)].has((rule.method, field.width))
  }
}

fn is_acceptable(list: [StatedField], size: Int) -> Bool {
  if not list.all(field => meets_terms(field, size)) { return false }
  bits = list.flat_map(field => bits_of(field))
  Set.of(bits).size == bits.size
}

// Long division by x^16 + x^15 + x^2 + 1, from each byte's lowest bit, with the result reversed.
fn modbus_crc(bytes: [u8]) -> Int {
  var remainder = 0xffff
  for bit in 0..8 * bytes.size {
    remainder = (2 * remainder) ^ (0x10000 * bit_of(bytes, bit))
    if remainder >= 0x10000 { remainder ^= 0x18005 }
  }

  List.filled_by(16, place => ((remainder >> place) & 1) << (15 - place)).sum()
}

expect modbus_crc("123456789") == 0x4b37

// What a field's rule wants it to hold, if only one number will do.
fn wanted(field: StatedField, previous: List<u8>?, frame: [u8]) -> i128? {
  match field.kind {
    :value(_) => none
    :counter(rule) => {
      modulus = rule.modulus else (i128(1) << field.width)
      (number_in(field, try previous) + rule.step + modulus) % modulus
    }
    :checksum(rule) => {
      bytes = frame[rule.first_byte..rule.last_byte + 1]
      match rule.method {
        :sum => i128(bytes.sum(byte => Int(byte)) % 2.pow(field.width))
        :xor =>
          i128(List.filled_by(8, bit => (bytes.sum(byte => bit_of([byte], bit)) % 2) << bit).sum())
        :crc16 => i128(modbus_crc(bytes))
      }
    }
  }
}

fn is_miss(field: StatedField, previous: List<u8>?, frame: [u8]) -> Bool {
  found = number_in(field, frame)
  if field.kind is :counter(rule) and rule.modulus is some(modulus) and found >= modulus {
    return true
  }

  wanted(field, previous, frame) is some(number) and found != number
}

fn misses_of(field: StatedField, runs: [Run]) -> Int {
  var misses = 0
  for run in runs {
    for at, frame in run { misses += Int(is_miss(field, run.get(at - 1), frame)) }
  }

  misses
}

// It's often just outside the terms.
fn random_field(size: Int, edit rng: random.Rng) -> StatedField {
  order: ByteOrder? = if rng.chance(0.1) { none } else { ByteOrder.all[rng.below(2)] }
  low_bit = rng.below(8 * size + 2) - 1
  width = if rng.chance(0.8) { rng.below(14) } else { rng.below(66) }
  match rng.below(3) {
    0 => StatedField { ..value(low_bit, width, order), kind: :value(Sign.all[rng.below(2)]) }
    1 => {
      modulus: i128? = if rng.chance(0.3) {
        none
      } else {
        i128(rng.below((1 << min(width, 9)) + 2))
      }

      counter(low_bit, width, rng.below(13) - 6, modulus, order)
    }
    else => checksum(
      if rng.chance(0.9) { low_bit / 8 * 8 } else { low_bit },
      if rng.chance(0.9) { 8 + 8 * rng.below(2) } else { width },
      Method.all[rng.below(3)],
      (rng.below(size + 1) - 1, rng.below(size + 1)),
      order,
    )
  }
}

fn acceptable_list(size: Int, edit rng: random.Rng) -> List<StatedField> {
  var list = List<StatedField>()
  for _ in 0..rng.below(30) {
    field = random_field(size, edit rng)
    if is_acceptable(list + [field], size) { list.push(field) }
  }

  list
}

// The frames mostly keep the rules. Their other bytes stay, count, toggle or are noise.
fn random_runs(size: Int, list: [StatedField], edit rng: random.Rng) -> List<Run> {
  gains = List.filled_by(size, _ => [0, 1, 128, -1][rng.below(4)])
  fault_chance = [0.0, 0.02, 0.3][rng.below(3)]
  List.filled_by(1 + rng.below(3), _ => {
    var run = Run()
    for n in 0..1 + rng.below(12) {
      var frame = gains.map(gain => u8.wrap(if gain < 0 { rng.below(256) } else { gain * n }))
      for field in list {
        if rng.chance(fault_chance) { continue }
        number = wanted(field, run.last(), frame) else continue
        for place, bit in bits_of(field) {
          if (number >> place) % 2 != bit_of(frame, bit) { frame[bit / 8] ^= 1 << (bit % 8) }
        }
      }

      run.push(frame)
    }

    run
  })
}

test "a list is refused exactly if the model refuses it, and for its first fault" (seed: Int) {
  var rng = random.new(seed)
  size = 1 + rng.below(10)
  list = acceptable_list(size, edit rng)
  for _ in 0..30 {
    longer = list[..rng.below(list.size + 1)] + [random_field(size, edit rng)]
    if is_acceptable(longer, size) {
      expect stated_profile(size, longer, []).stated_fields().size == longer.size
    } else {
      expect stated_profile(size, longer + [value(0, 0)], []) fails BadField { index, .. }
        and index == longer.size - 1
    }
  }
}

test "a layout has the stated fields with the model's misses, and every other bit once" (
  seed: Int,
) {
  var rng = random.new(seed)
  size = 1 + rng.below(10)
  list = acceptable_list(size, edit rng)
  runs = random_runs(size, list, edit rng)
  profile = stated_profile(size, list, runs)
  layout = Layout.propose(profile)
  for at, field in profile.stated_fields() {
    expect field.bits() == bits_of(list[at]) and layout.fields.has(field)
    expect field.misses() == misses_of(list[at], runs)
    number = number_in(list[at], runs[0][0])
    is_negative = list[at].kind is :value(:signed) and number >> (field.width - 1) == 1
    expect field.read(runs[0][0]) == number - (i128(Int(is_negative)) << field.width)
  }

  expect layout.fields.count(field => field.misses() is not none) == list.size
  expect layout.fields.flat_map(field => field.bits()).sorted() == List.filled_by(8 * size, i => i)
  expect layout.fields.map(field => field.bits().sorted()[0]).is_sorted()
  unstated = profile_runs(size, runs)
  expect profile.bits == unstated.bits and layout.mirrors == unstated.mirrors()
}

// A layout's fields, with no misses.
fn shapes(layout: Layout) -> List<Field> {
  layout.fields.map(field => {
    :stated(stated) = field.kind else return field
    Field { ..field, kind: :stated(Frozen.of(Stated { kind: stated.kind })) }
  })
}

test "repeats change no field but in its misses, and a monitor reports none of them" (seed: Int) {
  var rng = random.new(seed)
  size = 1 + rng.below(10)
  list = acceptable_list(size, edit rng)
  runs = with_random_repeats(random_runs(size, list, edit rng), edit rng)
  profile = stated_profile(size, list, runs)
  layout = Layout.propose(profile)
  expect shapes(layout) == shapes(Layout.propose(stated_profile(size, list, without_repeats(runs))))
  for at, field in profile.stated_fields() { expect field.misses() == misses_of(list[at], runs) }
  expect_quiet_replay(layout, runs)
}

// A pattern's kind, and the bits that it names.
fn outline(pattern: Pattern) -> (Text, List<Int>) {
  match pattern {
    :constant(constant) => ("constant", [constant.bit])
    :mirror(mirror) => ("mirror", [mirror.bit, mirror.source])
    :counter(steady) => ("counter", steady.field.bits())
    :toggle(toggle) => ("toggle", [toggle.bit])
    :stated(field) => ("stated", field.bits())
  }
}

test "the patterns are the model's, in order, and the stated ones are reported as it says" (
  seed: Int,
) {
  var rng = random.new(seed)
  size = 1 + rng.below(10)
  list = acceptable_list(size, edit rng)
  runs = random_runs(size, list, edit rng)
  layout = Layout.propose(stated_profile(size, list, runs))
  stated_bits = list.flat_map(field => bits_of(field))
  kept = list
    .filter(field => field.kind is not :value(_) and misses_of(field, runs) == 0)
    .sorted_by(field => bits_of(field).sorted()[0])

  var expected = List<(Text, List<Int>)>()
  for bit in 0..8 * size {
    if Set.of(history(runs, bit)).size == 1 { expected.push(("constant", [bit])) }
  }

  for mirror in layout.mirrors { expected.push(("mirror", [mirror.bit, mirror.source])) }
  expected.retain(((_, bits)) => not bits.any(bit => stated_bits.has(bit)))

  var stepping = kept.filter(field => field.kind is :counter(_)).flat_map(field => bits_of(field))
  for field in layout.fields {
    if field.kind is :counter(:every_frame(_) | :some_frames(_)) {
      expected.push(("counter", field.bits()))
      stepping.append(field.bits())
    }
  }

  for bit in toggling_bits(size, runs) {
    if not stepping.has(bit) { expected.push(("toggle", [bit])) }
  }

  for field in kept { expected.push(("stated", bits_of(field))) }
  expect layout.patterns.map(pattern => outline(pattern)) == expected
  expect_quiet_replay(layout, runs)

  var monitor = Monitor.new(layout)
  for run in random_runs(size, list, edit rng) {
    for at, frame in run {
      broken = monitor.check(frame).filter(pattern => pattern is :stated(_))
      missed = kept.filter(field => is_miss(field, run.get(at - 1), frame))
      expect broken.map(pattern => outline(pattern).1) == missed.map(field => bits_of(field))
    }

    monitor.mark_break()
  }
}
