import ./tests/helpers/layouts { profile_runs }
import ./tests/helpers/streams { Run, history, runs_of, wide_runs, wide_size }

test "copies and inverses are found in any byte, and constants aren't listed" {
  profile = profile_runs(2, [[[0x01, 0x10], [0x00, 0x80], [0x03, 0x10]]])
  expect profile.mirrors() == [
    Mirror { bit: 12, source: 0, is_inverse: false },
    Mirror { bit: 15, source: 0, is_inverse: true },
  ]
}

test "bits that always flip together aren't mirrors if a break parts them" {
  expect profile_runs(1, [[[0b00], [0b11]], [[0b01], [0b10]]]).mirrors() == []
}

test "bits that leave a group together still mirror each other" {
  expect profile_runs(1, [[[0b000], [0b111], [0b110]]]).mirrors()
    == [Mirror { bit: 2, source: 1, is_inverse: false }]
}

fn expect_every_mirror(size: Int, runs: [Run]) {
  histories = List.filled_by(8 * size, bit => history(runs, bit))
  var expected = List<Mirror>()
  for bit, values in histories {
    if not (values.has(0) and values.has(1)) { continue }
    inverse = values.map(value => 1 - value)
    source = histories[..bit].find_where(other => other == values or other == inverse) else continue
    expected.push(Mirror { bit, source, is_inverse: histories[source] == inverse })
  }

  expect profile_runs(size, runs).mirrors() == expected
}

test "the mirrors are those that comparing every pair finds" (arrays: List<List<[u8; 3]>>) {
  expect_every_mirror(3, runs_of(arrays))
}

test "no mirror is missed in wide frames" (seed: Int) {
  expect_every_mirror(wide_size, wide_runs(seed))
}

expect "{Mirror { bit: 9, source: 2, is_inverse: false }}" == "bit 9 copies bit 2"
