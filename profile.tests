import ./tests/helpers/layouts { profile_runs }
import ./tests/helpers/streams { history, moves, runs_of }

test "bits are numbered from the first byte's least significant" {
  profile = profile_runs(2, [[[0x01, 0x80], [0x01, 0x00], [0x03, 0x80]]])
  expect profile.bits[0] == BitCounts { sets: 3 }
  expect profile.bits[1] == BitCounts { sets: 1, rises: 1 }
  expect profile.bits[8] == BitCounts {}
  expect profile.bits[15] == BitCounts { sets: 2, rises: 1, falls: 1 }
}

test "no flip is counted across a break" {
  profile = profile_runs(1, [[], [[0x00], [0x00]], [], [[0xff], [0xff]]])
  expect profile.frame_count == 4 and profile.step_count == 2
  expect profile.bits.all(counts => counts == BitCounts { sets: 2 })
}

test "a frame of the wrong size is refused, and isn't a break" {
  var profile = Profile.new(2)
  profile.add([0, 0])
  size = each(0, 1, 3)
  expect profile.add(List.filled(size, u8(0xff))) fails WrongSize { expected: 2, found: size }
  profile.add([1, 0])
  expect profile.frame_count == 2 and profile.bits[0] == BitCounts { sets: 1, rises: 1 }
}

expect "{WrongSize { expected: 2, found: 3 }}" == "expected a frame of 2 bytes, but got 3"

test "the counts match a model that keeps every frame" (arrays: List<List<[u8; 3]>>) {
  runs = runs_of(arrays)
  profile = profile_runs(3, runs)
  expect profile.frame_count == history(runs, 0).size
  expect profile.step_count == moves(runs, 0).size
  for bit, counts in profile.bits {
    expect counts.sets == history(runs, bit).sum()
    expect counts.rises == moves(runs, bit).count(move => move == 1)
    expect counts.falls == moves(runs, bit).count(move => move == -1)
  }
}

test "a carry between bytes shows in the pair for its byte order" {
  profile = profile_runs(2, [[[0x00, 0xff], [0x01, 0x00]]])
  expect profile.pair_above(15, :big_endian) == PairCounts { with_fall: 1 }
  expect profile.pair_above(7, :little_endian) == PairCounts {}
  expect profile.pair_above(8, each(ByteOrder.all)) == PairCounts { with_fall: 1, same_way: 1 }
  expect profile.pair_above(7, :big_endian) is none
  expect profile.pair_above(15, :little_endian) is none
}

test "the pair counts match the model" (arrays: List<List<[u8; 3]>>, order: ByteOrder) {
  runs = runs_of(arrays)
  profile = profile_runs(3, runs)
  bytes = if order is :little_endian { [0, 1, 2] } else { [2, 1, 0] }
  rising_bits = bytes.flat_map(byte => List.filled_by(8, bit => 8 * byte + bit))
  for at in 1..24 {
    lower = moves(runs, rising_bits[at - 1])
    upper = moves(runs, rising_bits[at])
    both = List.filled_by(lower.size, step => (lower[step], upper[step]))
    expect profile.pair_above(rising_bits[at - 1], order) == PairCounts {
      with_rise: both.count(((low, up)) => low == 1 and up != 0),
      with_fall: both.count(((low, up)) => low == -1 and up != 0),
      same_way: both.count(((low, up)) => low != 0 and up == low),
    }
  }
}
