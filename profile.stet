// The tallies of a stream of frames. They take the same memory however long the stream is.
import ./bits { FrameSize, WrongSize, is_set }

// A rise is a flip from 0 to 1, and a fall is a flip from 1 to 0.
pub data BitCounts { sets: Size = 0, rises: Size = 0, falls: Size = 0 }

pub fn BitCounts.flips(self) -> Int { @rises + @falls }

pub type Profile {
  pub readonly frame_size: FrameSize,
  pub readonly frame_count: Size,

  // A step is two frames in a row with no break between them, so it's a chance for a bit to flip.
  pub readonly step_count: Size,
  pub readonly bits: List<BitCounts>,

  // The frame that the next one will be compared with. It's none at the start and after a break.
  pub readonly previous: List<u8>?,
}
  claim @bits.size == 8 * @frame_size
  claim if @previous is some(frame) { frame.size == @frame_size }

pub fn Profile.new(frame_size: FrameSize) -> Profile {
  Profile {
    frame_size,
    frame_count: 0,
    step_count: 0,
    bits: List.filled(8 * frame_size, BitCounts {}),
    previous: none,
  }
}

// Counts the next frame of the stream.
pub fn Profile.add(edit self, frame: [u8]) fails WrongSize {
  claim fails == (frame.size != @frame_size)
  claim if fails { identical(self, old self) }
  claim @frame_size == old @frame_size
  claim if succeeds {
    @frame_count == old @frame_count + 1 and @previous == some(frame)
  }

  claim if succeeds {
    @step_count == old @step_count + Int(old @previous is not none)
  }

  claim if succeeds {
    every bit in 0..@bits.size {
      @bits[bit].sets == old @bits[bit].sets + Int(is_set(frame, bit))
    }
  }

  claim if succeeds {
    every bit in 0..@bits.size {
      @bits[bit].flips()
        == old @bits[bit].flips()
          + Int(old @previous is some(before) and is_set(before, bit) != is_set(frame, bit))
    }
  }

  if frame.size != @frame_size { fail WrongSize { expected: @frame_size, found: frame.size } }

  // With nothing to follow, the frame is compared with itself, so no bit flips.
  count_bits(edit @bits, if @previous is some(before) { before[..] } else { frame }, frame)
  if @previous is not none { @step_count += 1 }
  @frame_count += 1
  @previous = frame
}

// Declares that the next frame doesn't follow the last one, as after a restart or lost frames.
pub fn Profile.mark_break(edit self) {
  claim identical(self, Profile { ..old self, previous: none })

  @previous = none
}

fn count_bits(edit bits: [BitCounts], before: [u8], after: [u8]) {
  require before.size == after.size, bits.size == 8 * after.size

  claim every bit in 0..bits.size {
    is_counted(old bits[bit], bits[bit], is_set(before, bit), is_set(after, bit))
  }

  for bit, edit counts in bits {
    was_set = is_set(before, bit)
    is_now_set = is_set(after, bit)
    counts.sets += Int(is_now_set)
    counts.rises += Int(is_now_set & (not was_set))
    counts.falls += Int(was_set & (not is_now_set))
  }
}

spec fn is_counted(before: BitCounts, after: BitCounts, was_set: Bool, is_now_set: Bool) -> Bool {
  after.sets == before.sets + Int(is_now_set)
    and after.rises == before.rises + Int(is_now_set and not was_set)
    and after.falls == before.falls + Int(was_set and not is_now_set)
}
