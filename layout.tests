import ./tests/helpers/fields { within_byte }
import ./tests/helpers/layouts { layout_of, profile_runs }
import ./tests/helpers/signals { fixed, pack, signal, switch, wave }
import ./tests/helpers/streams { history, runs_of, wide_runs }

expect Layout.propose(Profile.new(1)) fails NoFrames {}

test "a single frame is all constants, a byte at a time" {
  expect Layout.propose(profile_runs(2, [[[0xaa, 0x55]]])).fields
    == [within_byte(0, 8, :constant(0xaa)), within_byte(8, 8, :constant(0x55))]
}

test "a bit that only changes across a break is a flag, and not a constant" {
  expect Layout.propose(profile_runs(1, [[[0x21], [0x21]], [[0x25], [0x25]]])).fields
    == [within_byte(0, 2, :constant(1)), within_byte(2, 1, :flag), within_byte(3, 5, :constant(4))]
}

fn expect_sound_layout(runs: [List<List<u8>>]) {
  frames = runs.flat_map(run => run)
  [first, ..] = frames else return
  fields = Layout.propose(profile_runs(first.size, runs)).fields
  expect fields.flat_map(field => field.bits()).sorted() == List.filled_by(8 * first.size, i => i)
  expect fields.map(field => field.bits().sorted()[0]).is_sorted()
  for field in fields {
    for bit in field.bits() {
      expect (Set.of(history(runs, bit)).size == 1) == (field.kind is :constant(_))
    }

    if field.kind is :constant(value) { expect frames.all(frame => field.read(frame) == value) }
  }
}

test "fields cover the frame once, and constants never changed" (arrays: List<List<[u8; 3]>>) {
  expect_sound_layout(runs_of(arrays))
}

test "fields cover a wide frame once, and its constants never changed" (seed: Int) {
  expect_sound_layout(wide_runs(seed))
}

test "a layout prints as a table, with the mirrors between its fields" {
  flag = switch(0.1, 1)
  frames = pack(:big_endian, [
    wave(12, 0.0, 50.0, 1.0, 1),
    fixed(2, 2),
    signal(1, at => 1 - flag.values[at]),
    flag,
    signal(8, at => -(at / 2)),
  ])

  expect "{layout_of(frames)}" == """
    bits       width  order  kind
    12-15 0-7  12     big    measured, signed
    8          1      -      flag
    9          1      -      flag
    10-11      2      -      constant 0x2
    16-23      8      -      counter, step -1 or 0
    bit 9 inverts bit 8
    """
}

test "a printed layout shows little-endian fields, uneven counters, copies and toggles" {
  flag = switch(0.1, 1)
  frames = pack(:little_endian, [signal(10, at => at % 1000), flag, fixed(4, 0), flag])
  expect "{layout_of(frames)}" == """
    bits   width  order   kind
    0-9    10     little  counter, uneven
    10     1      -       flag
    11-14  4      -       constant 0x0
    15     1      -       flag
    bit 15 copies bit 10
    bit 0 toggles
    """
}

expect "{NoFrames {}}" == "a layout needs at least one frame"
