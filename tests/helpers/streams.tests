// Streams for the tests, and a plain model of them that keeps every frame.
import random

// The frames between one break and the next.
pub type Run = List<List<u8>>

// Frames of one byte.
pub fn bytes(count: Int, value_at: fn(Int) -> Int) -> List<List<u8>> {
  List.filled_by(count, n => [u8(value_at(n))])
}

// How many streams of five three-bit frames there are. That's few enough to try them all.
pub const short_stream_count = 8.pow(5)

// One of those streams, by its number.
pub fn short_stream(number: Int) -> Run { bytes(5, at => number / 8.pow(at) % 8) }

// Turns generated arrays into runs of three-byte frames.
pub fn runs_of(arrays: [List<[u8; 3]>]) -> List<Run> {
  arrays.map(run => run.map(frame => copy frame[..]))
}

pub const wide_size = 20

// Runs of wider frames. Each bit is wired to one of a few sources, or to its inverse, so that there
// are constants and mirrors in every part of the frame. Source 0 never changes.
pub fn wide_runs(seed: Int) -> List<Run> {
  var rng = random.new(seed)
  sources = 2 + rng.below(40)
  wires = List.filled_by(8 * wide_size, _ => (rng.below(sources), rng.below(2)))
  List.filled_by(3, _ => List.filled_by(1 + rng.below(5), _ => {
    values = List.filled_by(sources, source => if source == 0 { 0 } else { rng.below(2) })
    var frame = List.filled(wide_size, u8(0))
    for bit, (source, inverse) in wires {
      frame[bit / 8] |= u8(values[source] ^ inverse) << (bit % 8)
    }

    frame
  }))
}

// Leaves out each frame that equals the one before it in its run.
pub fn without_repeats(runs: [Run]) -> List<Run> {
  runs.map(run => {
    var news = Run()
    for frame in run {
      if news.last() != frame { news.push(frame) }
    }

    news
  })
}

// Gives some frames again, from a few of them to nearly all, and now and then for a long spell.
pub fn with_random_repeats(runs: [Run], edit rng: random.Rng) -> List<Run> {
  chance = [0.02, 0.5, 0.95][rng.below(3)]
  runs.map(run => run.flat_map(frame => {
    most = if rng.chance(0.01) { 100 } else { 3 }
    List.filled(if rng.chance(chance) { 2 + rng.below(most) } else { 1 }, frame)
  }))
}

pub fn bit_of(frame: [u8], bit: Int) -> Int { Int(frame[bit / 8]) / 2.pow(bit % 8) % 2 }

// A bit's value in each frame.
pub fn history(runs: [Run], bit: Int) -> List<Int> {
  runs.flat_map(run => run.map(frame => bit_of(frame, bit)))
}

// How a bit moved in each step: by 1, by -1 or not at all.
pub fn moves(runs: [Run], bit: Int) -> List<Int> {
  var found = List<Int>()
  for run in runs {
    for at in 1..run.size { found.push(bit_of(run[at], bit) - bit_of(run[at - 1], bit)) }
  }

  found
}

// The bits that flipped between every two neighboring frames of a run, if there were any.
pub fn toggling_bits(size: Int, runs: [Run]) -> List<Int> {
  List.filled_by(8 * size, bit => bit).filter(bit => {
    seen = moves(runs, bit)
    not seen.is_empty() and not seen.has(0)
  })
}
