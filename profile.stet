// The tallies of a stream of frames. They take the same memory however long the stream is.
import ./bits { ByteOrder, FrameSize, WrongSize, is_set }
import ./field { Field }
import ./mirrors { Groups, Mirror }
import ./stated {
  BadField, StatedField, StatedFields, are_as_stated, is_acceptable, is_miss_counted,
}

// A rise is a flip from 0 to 1, and a fall is a flip from 1 to 0.
pub data BitCounts { sets: Size = 0, rises: Size = 0, falls: Size = 0 }

pub fn BitCounts.flips(self) -> Int { @rises + @falls }

// How often the upper of two neighboring bits flipped in the same step as the lower.
pub data PairCounts {
  with_rise: Size = 0,  // The lower bit rose.
  with_fall: Size = 0,  // The lower bit fell.
  same_way: Size = 0,   // Both rose, or both fell.
}

pub fn PairCounts.together(self) -> Int { @with_rise + @with_fall }

pub type Profile {
  pub readonly frame_size: FrameSize,
  pub readonly frame_count: Size,

  // A step is two frames in a row with no break between them, so it's a chance for a bit to flip.
  pub readonly step_count: Size,

  // A repeat is a frame that equals the one before it, with no break between them. It still counts
  // as a frame and a step. The guesses go by the other frames and steps, which are called fresh.
  pub readonly repeat_count: Size,
  pub readonly bits: List<BitCounts>,

  // For each bit, how many of its sets came in repeats. `is_outlier` takes these away, so that a
  // bad frame counts once however often it came. Flips can't stand in, since a break hides them.
  internal readonly repeat_sets: List<Size>,

  // Item i pairs bit i with bit i + 1.
  pairs: List<PairCounts>,

  // Item i pairs the top bit of byte i + 1 with the bottom bit of byte i. Those are the only bits
  // that are neighbors in a big-endian number and not in a little-endian one.
  big_endian_pairs: List<PairCounts>,

  // It's none until the first frame.
  groups: Groups?,
  internal readonly stated: StatedFields,

  // The frame that the next one will be compared with. It's none at the start and after a break.
  pub readonly previous: List<u8>?,
}
  claim @bits.size == 8 * @frame_size and @stated.frame_size == @frame_size
  claim @pairs.size == @bits.size - 1 and @big_endian_pairs.size == @frame_size - 1
  claim if @groups is some(groups) { groups.first_frame.size == @frame_size }
  claim (@groups is none) == (@frame_count == 0)
  claim if @previous is some(frame) { frame.size == @frame_size }
  claim if @previous is some(frame) { @groups is some(groups) and groups.agree_in(frame) }
  claim @repeat_count <= @step_count and @repeat_sets.size == @bits.size

  // A bit that has flipped has been seen both set and clear.
  claim every counts in @bits {
    counts.sets <= @frame_count and if counts.flips() > 0 { 0 < counts.sets < @frame_count }
  }

  claim if @previous is some(frame) {
    every bit, counts in @bits {
      if is_set(frame, bit) { counts.sets > 0 } else { counts.sets < @frame_count }
    }
  }

pub fn Profile.new(frame_size: FrameSize) -> Profile {
  Profile {
    frame_size,
    frame_count: 0,
    step_count: 0,
    repeat_count: 0,
    bits: List.filled(8 * frame_size, BitCounts {}),
    repeat_sets: List.filled(8 * frame_size, Size(0)),
    pairs: List.filled(8 * frame_size - 1, PairCounts {}),
    big_endian_pairs: List.filled(frame_size - 1, PairCounts {}),
    groups: none,
    stated: StatedFields.new(frame_size),
    previous: none,
  }
}

// Starts a profile with the fields that the caller knows, in any order.
pub fn Profile.with_fields(frame_size: FrameSize, fields: [StatedField]) -> Profile fails BadField {
  claim never panics
  claim fails == not is_acceptable(fields, frame_size)
  claim if succeeds { are_as_stated(result.stated_fields(), fields) }
  claim if succeeds {
    every field in result.stated_fields() { field.misses() == 0 }
  }

  // So whatever is proved of a profile with an empty list is true of a new one.
  claim if fields.is_empty() { succeeds and identical(result, Profile.new(frame_size)) }

  stated = StatedFields.of(frame_size, fields)
  Profile { ..Profile.new(frame_size), stated }
}

// Counts the next frame of the stream.
pub fn Profile.add(edit self, frame: [u8]) fails WrongSize {
  claim fails == (frame.size != @frame_size)
  claim if fails { identical(self, old self) }
  claim @frame_size == old @frame_size
  claim if succeeds {
    @frame_count == old @frame_count + 1 and @previous == some(frame)
  }

  claim if succeeds {
    @step_count == old @step_count + Int(old @previous is not none)
  }

  claim if succeeds {
    @repeat_count == old @repeat_count + Int(old @previous == some(frame))
  }

  claim if succeeds {
    every bit in 0..@bits.size {
      @repeat_sets[bit]
        == old @repeat_sets[bit] + Int(old @previous == some(frame) and is_set(frame, bit))
    }
  }

  // With nothing to follow, no bit has flipped.
  spec followed = old @previous else frame

  claim if succeeds {
    every bit in 0..@bits.size {
      is_counted(old @bits[bit], @bits[bit], is_set(followed, bit), is_set(frame, bit))
    }
  }

  claim if succeeds {
    every bit in 0..@pairs.size {
      is_pair_counted(old @pairs[bit], @pairs[bit], followed, frame, bit, bit + 1)
    }
  }

  claim if succeeds {
    every byte in 0..@big_endian_pairs.size {
      is_pair_counted(
        old @big_endian_pairs[byte],
        @big_endian_pairs[byte],
        followed,
        frame,
        8 * byte + 15,
        8 * byte,
      )
    }
  }

  claim @stated.fields.size == old @stated.fields.size
  claim if succeeds {
    every at, field in @stated.fields {
      is_miss_counted(old @stated.fields[at], field, old @previous, frame)
    }
  }

  claim if succeeds { @mirrors_hold_in(frame) }
  claim every earlier: List<u8> {
    if (old self).mirrors_hold_in(earlier) { @mirrors_hold_in(earlier) }
  }

  claim every mirror: Mirror {
    if succeeds and (old self).allows(mirror) and mirror.holds_in(frame) { @allows(mirror) }
  }

  if frame.size != @frame_size { fail WrongSize { expected: @frame_size, found: frame.size } }

  match @previous {
    // With nothing to follow, the frame is compared with itself, so no bit flips.
    none => {
      count_bits(edit @bits, frame, frame)
      add_to_groups(edit @groups, frame)
    }

    // A repeat can't part any mirrors.
    some(before) if are_same(before, frame) => {
      @step_count += 1
      @repeat_count += 1
      count_repeat(edit @bits, edit @repeat_sets, frame)
    }

    // A change, which makes a fresh step.
    some(before) => {
      @step_count += 1
      count_bits(edit @bits, before, frame)
      count_pairs(edit @pairs, edit @big_endian_pairs, before, frame)
      add_to_groups(edit @groups, frame)
    }
  }

  @stated.add(@previous, frame)
  @frame_count += 1
  @previous = frame
}

// Declares that the next frame doesn't follow the last one, as after a restart or lost frames.
pub fn Profile.mark_break(edit self) {
  claim identical(self, Profile { ..old self, previous: none })

  @previous = none
}

// The stated fields, in the order in which they were stated, with their misses so far.
pub fn Profile.stated_fields(self) -> [Field] { @stated.fields }

// How often a bit flipped along with the next more significant one, if there is one in the frame.
// The byte order only matters for the top bit of a byte.
pub fn Profile.pair_above(self, bit: Int, order: ByteOrder) -> PairCounts? {
  require 0 <= bit < @bits.size

  if order is :big_endian and bit % 8 == 7 {
    @big_endian_pairs.get(bit / 8 - 1)
  } else {
    @pairs.get(bit)
  }
}

// A bit that only changed across a break has no flips, so this goes by its set count.
pub fn Profile.is_constant(self, bit: Int) -> Bool {
  require 0 <= bit < @bits.size

  @bits[bit].sets == 0 or @bits[bit].sets == @frame_count
}

// Every flip came in a fresh step. So with this for its count of steps, a tally of flips is that of
// the stream without its repeats.
internal fn Profile.fresh_step_count(self) -> Size { @step_count - @repeat_count }

// Whether a bit is an outlier: it differs in just one fresh frame.
internal fn Profile.is_outlier(self, bit: Int) -> Bool {
  require 0 <= bit < @bits.size

  fresh_frames = @frame_count - @repeat_count
  fresh_sets = @bits[bit].sets - @repeat_sets[bit]
  fresh_frames > 1 and (fresh_sets == 1 or fresh_sets == fresh_frames - 1)
}

// Whether a bit has flipped in every step, and there has been one.
internal fn Profile.toggles(self, bit: Int) -> Bool {
  require 0 <= bit < @bits.size

  @step_count > 0 and @bits[bit].flips() == @step_count
}

// Whether two bits have been opposite in every frame, and there has been one.
internal fn Profile.are_inverses(self, bit: Int, other: Int) -> Bool {
  require 0 <= bit < @bits.size, 0 <= other < @bits.size

  @groups is some(groups) and groups.are_inverses(bit, other)
}

// Each changing bit that has always copied or inverted an earlier one, with the earliest of those.
pub fn Profile.mirrors(self) -> List<Mirror> {
  claim every mirror in result {
    @groups is some(groups) and groups.has(mirror) and not @is_constant(mirror.bit)
  }

  claim every mirror: Mirror {
    if mirror.bit < @bits.size and not @is_constant(mirror.bit) and @allows(mirror) {
      any listed in result { listed.bit == mirror.bit and listed.source <= mirror.source }
    }
  }

  groups = @groups else return []
  var found = List<Mirror>()
  for bit in 0..@bits.size {
    if not @is_constant(bit) and groups.mirror_at(bit) is some(mirror) { found.push(mirror) }
  }

  found
}

// With a plain `==`, `add` lost the AVX2 copy of its loop over mirrors, and took 8% more
// instructions.
simd fn are_same(before: [u8], after: [u8]) -> Bool { before == after }

fn add_to_groups(edit groups: Groups?, frame: [u8]) {
  if edit groups is some(started) { started.add(frame) } else { groups = Groups.new(frame) }
}

fn count_bits(edit bits: [BitCounts], before: [u8], after: [u8]) {
  require before.size == after.size, bits.size == 8 * after.size

  claim every bit in 0..bits.size {
    is_counted(old bits[bit], bits[bit], is_set(before, bit), is_set(after, bit))
  }

  for byte in 0..after.size {
    count_byte(edit bits[8 * byte..8 * byte + 8], before[byte], after[byte])
  }
}

fn count_byte(edit bits: [BitCounts], before: u8, after: u8) {
  require bits.size == 8

  claim every bit in 0..8 {
    is_counted(old bits[bit], bits[bit], ((before >> bit) & 1) == 1, ((after >> bit) & 1) == 1)
  }

  for bit in 0..8 { bits[bit].sets += (after >> bit) & 1 }

  // Most bytes of a status frame don't change.
  if before == after { return }
  for bit in 0..8 {
    bits[bit].rises += ((after & ~before) >> bit) & 1
    bits[bit].falls += ((before & ~after) >> bit) & 1
  }
}

// No bit flips in a repeat, so it only has sets to count.
fn count_repeat(edit bits: [BitCounts], edit repeat_sets: [Size], frame: [u8]) {
  require bits.size == 8 * frame.size, repeat_sets.size == bits.size

  claim every bit in 0..bits.size {
    is_counted(old bits[bit], bits[bit], is_set(frame, bit), is_set(frame, bit))
      and repeat_sets[bit] == old repeat_sets[bit] + Int(is_set(frame, bit))
  }

  for byte, value in frame {
    for place in 0..8 {
      gain = (value >> place) & 1
      bits[8 * byte + place].sets += gain
      repeat_sets[8 * byte + place] += gain
    }
  }
}

fn count_pairs(
  edit pairs: [PairCounts],
  edit big_endian_pairs: [PairCounts],
  before: [u8],
  after: [u8],
) {
  require before.size == after.size
  require pairs.size == 8 * after.size - 1, big_endian_pairs.size == after.size - 1

  claim every bit in 0..pairs.size {
    is_pair_counted(old pairs[bit], pairs[bit], before, after, bit, bit + 1)
  }

  claim every byte in 0..big_endian_pairs.size {
    is_pair_counted(
      old big_endian_pairs[byte],
      big_endian_pairs[byte],
      before,
      after,
      8 * byte + 15,
      8 * byte,
    )
  }

  for byte, value in after {
    invariant every bit in 0..pairs.size {
      if bit < 8 * byte {
        is_pair_counted(old pairs[bit], pairs[bit], before, after, bit, bit + 1)
      } else {
        pairs[bit] == old pairs[bit]
      }
    }

    invariant every at in 0..big_endian_pairs.size {
      if at + 1 < byte {
        is_pair_counted(
          old big_endian_pairs[at],
          big_endian_pairs[at],
          before,
          after,
          8 * at + 15,
          8 * at,
        )
      } else {
        big_endian_pairs[at] == old big_endian_pairs[at]
      }
    }

    flips = value ^ before[byte]
    if flips == 0 { continue }
    for bit in 0..7 {
      invariant every at in 0..pairs.size {
        if at < 8 * byte + bit {
          is_pair_counted(old pairs[at], pairs[at], before, after, at, at + 1)
        } else {
          pairs[at] == old pairs[at]
        }
      }

      pairs[8 * byte + bit].count(
        flips >> bit,
        value >> bit,
        flips >> (bit + 1),
        value >> (bit + 1),
      )
    }

    if byte + 1 < after.size {
      next = after[byte + 1]
      pairs[8 * byte + 7].count(flips >> 7, value >> 7, next ^ before[byte + 1], next)
    }

    if byte > 0 {
      prior = after[byte - 1]
      big_endian_pairs[byte - 1].count(flips >> 7, value >> 7, prior ^ before[byte - 1], prior)
    }
  }
}

// Only the lowest bit of each argument is read. `lower` and `upper` are the bits' new values.
inline fn PairCounts.count(edit self, lower_flipped: u8, lower: u8, upper_flipped: u8, upper: u8) {
  together = lower_flipped & upper_flipped & 1
  @with_rise += together & lower
  @with_fall += together & ~lower
  @same_way += together & ~(lower ^ upper)
}

internal spec fn Profile.mirrors_hold_in(self, frame: [u8]) -> Bool {
  @groups is some(groups) and groups.agree_in(frame)
}

// Whether no frame so far has ruled the mirror out.
internal spec fn Profile.allows(self, mirror: Mirror) -> Bool {
  if @groups is some(groups) { groups.allow(mirror) } else { true }
}

spec fn is_counted(before: BitCounts, after: BitCounts, was_set: Bool, is_now_set: Bool) -> Bool {
  after.sets == before.sets + Int(is_now_set)
    and after.rises == before.rises + Int(is_now_set and not was_set)
    and after.falls == before.falls + Int(was_set and not is_now_set)
}

// Whether a pair's counts went from `was` to `now` as they should, for a step between two frames.
spec fn is_pair_counted(
  was: PairCounts,
  now: PairCounts,
  before: [u8],
  after: [u8],
  lower: Int,
  upper: Int,
) -> Bool {
  together =
    is_set(before, lower) != is_set(after, lower) and is_set(before, upper) != is_set(after, upper)
  now.with_rise == was.with_rise + Int(together and is_set(after, lower))
    and now.with_fall == was.with_fall + Int(together and not is_set(after, lower))
    and now.same_way
      == was.same_way + Int(together and is_set(after, lower) == is_set(after, upper))
}
