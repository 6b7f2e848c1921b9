// Bits that differ in just one frame, as when that frame is blank or garbled.
import random
import ../bits { ByteOrder }
import ../layout { Layout }
import ../tests/helpers/fields { value }
import ../tests/helpers/layouts { kinds, layout_of, profile_runs, reports, stated_layout }
import ../tests/helpers/signals { current, fixed, le, pack, signal, wave }
import ../tests/helpers/streams {
  Run, history, runs_of, wide_runs, with_random_repeats, without_repeats,
}

fn expect_no_outlier_in_a_number(runs: [Run]) {
  [first, ..] = runs.flat_map(run => run) else return
  shorter = without_repeats(runs)
  for field in Layout.propose(profile_runs(first.size, runs)).fields {
    if field.kind is not (:measured(_) | :noise | :counter(:uneven)) { continue }
    for bit in field.bits() {
      values = history(shorter, bit)
      expect 1 < values.sum() < values.size - 1
    }
  }
}

test "only a counter with a step has a bit that differs in one frame" (
  arrays: List<List<[u8; 3]>>,
  seed: Int,
) {
  var rng = random.new(seed)
  expect_no_outlier_in_a_number(with_random_repeats(runs_of(arrays), edit rng))
  expect_no_outlier_in_a_number(with_random_repeats(wide_runs(seed), edit rng))
}

test "a blank or garbled frame adds no constant bit to a number, wherever it comes" {
  set_time_limit(120s)
  var rng = random.new(each(0..40))
  numbers = [
    signal(8, at => at),
    wave(16, 0.0, 900.0, 2.0, rng.below(1000)),
    wave(8, 128.0, 100.0, 1.0, rng.below(1000)),
  ]

  signals = numbers.flat_map(number => [fixed(8, rng.below(256)), number]) + [fixed(8, 0xff)]
  var frames = pack(each(ByteOrder.all), signals)
  is_blank = rng.chance(0.5)
  bad = frames[0].map(_ => if is_blank { u8(0) } else { u8(rng.below(256)) })
  frames.insert([0, rng.below(frames.size), frames.size][rng.below(3)], bad)
  cut = rng.below(frames.size)
  expect_no_outlier_in_a_number(
    with_random_repeats([copy frames[..cut], copy frames[cut..]], edit rng)
  )
}

// The blank frame flips bit 7 once, and bit 8 flips in every other step, as in a large step's
// carry.
test "a blank frame doesn't reverse a number's bytes" {
  frames: Run = List.filled_by(300, n => [u8(0x80 + n / 256), u8.wrap(n)])
  expect kinds(layout_of([[0, 0]] + frames)).has("8-15 0: counter, step 1 or 0")
}

test "a counter's last carry shows its byte order, though it came in the last frame" {
  frames: Run = List.filled_by(257, n => [u8(n / 256), u8.wrap(n)])
  expect kinds(layout_of(frames))[0] == "8-15 0: counter, step 1"
}

test "a stated field keeps a bit that differs in one frame" {
  frames: Run = List.filled_by(300, n => [0xa5, u8.wrap(n)])
  expect kinds(stated_layout([value(0, 16, :little_endian)], [[0, 0]] + frames))
    == ["0-15: stated value, unsigned"]
}

test "a counter keeps a top bit that's set in just one frame" {
  expect kinds(layout_of(List.filled_by(257, n => le(n))))[0] == "0-8: counter, step 1"
}

test "a blank first frame adds no bit to a value" {
  blanks: Run = List.filled(each(1, 5), [0, 0, 0])
  layout = layout_of(blanks + current().map(c => le(c) + [0x0d]))
  expect kinds(layout) == [
    "0-15: measured, signed",
    "16: flag",
    "17: constant 0x0",
    "18: flag",
    "19: flag",
    "20-23: constant 0x0",
  ]

  expect layout.byte_order() == :little_endian and layout.fields[0].read([53, 0, 0x0d]) == 53
}

test "a blank first frame adds no bit to a counter" {
  frames: Run = List.filled_by(3000, n => [0xa5, u8.wrap(n)])
  fields = layout_of([[0, 0]] + frames).fields
  expect fields.filter(field => field.kind is :flag).map(field => field.low_bit) == [0, 2, 5, 7]
  counter = fields[fields.size - 1]
  expect counter.kind is :counter(_) and counter.low_bit == 8 and counter.width == 8
  expect counter.read([0xa5, 100]) == 100
}

test "the bits that only a blank frame cleared are watched as mirrors, and not as constants" {
  frames: Run = List.filled_by(3000, n => [0xa5, u8.wrap(n)])
  expect reports(layout_of([[0, 0]] + frames), [[0, 7], [0xa5, 8], [0xa1, 9], [0xa7, 10]])
    == [[], [], ["bit 2 copies bit 0"], ["bit 1 is 0"]]
}
