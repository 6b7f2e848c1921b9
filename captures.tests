// Captures that are easy to misread, with the numbers that were really sent.
import ./signals { draws, layout_of }
import ./stating { kinds }
import ./streams { Run }

fn le(value: Int) -> List<u8> { [u8.wrap(value), u8.wrap(value >> 8)] }

// It climbs by 1 from `low` for half the period and comes back, with a little noise.
fn triangle(low: Int, period: Int) -> List<Int> {
  noise = draws()
  List.filled_by(3000, n => low + min(n % period, period - n % period) + Int(noise[n] % 4))
}

fn current() -> List<Int> { triangle(-100, 400) }

fn level() -> List<Int> { triangle(500, 1000) }

test "a counter keeps a top bit that's set in just one frame" {
  expect kinds(layout_of(List.filled_by(257, n => le(n))))[0] == "0-8: counter, step 1"
}

test "a counter that passes 65536 keeps its 17th bit" {
  frames: Run = List.filled_by(3000, n => le(64_000 + n) + le((64_000 + n) >> 16))
  expect kinds(layout_of(frames))[0] == "0-16: counter, step 1"
}

test "a value that wanders across 256 is unsigned" {
  expect kinds(layout_of(current().map(c => le(c + 256))))[0] == "0-8: measured, unsigned"
}

test "two mirrored flags above a value aren't its sign" {
  values = level()
  frames: Run = List.filled_by(3000, n => le(values[n] + 7400 + 0xc000 * (n / 70 % 2)))
  expect kinds(layout_of(frames)) == ["0-13: measured, unsigned", "14: flag", "15: flag"]
}
