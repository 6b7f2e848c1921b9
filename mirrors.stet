// Finds the bits that copy or invert one another, anywhere in the frame, without comparing every
// pair.
//
// Two bits mirror each other exactly when they differ from the first frame at the same times. So
// all the bits start in one group, and a group splits whenever only some of its bits differ.
import ./bits { is_set }

// A bit that has equaled an earlier bit of the frame every time, or has been its opposite.
pub data Mirror { bit: Size, source: Size, is_inverse: Bool }

Mirror is Shown {
  fn text(self) -> Text {
    "bit {@bit} {if @is_inverse { "inverts" } else { "copies" }} bit {@source}"
  }
}

pub type Groups {
  pub readonly first_frame: List<u8>,

  // For each bit, the lowest bit of its group.
  pub readonly leaders: List<Size>,
}
  claim @leaders.size == 8 * @first_frame.size
  claim every bit, leader in @leaders { leader <= bit and @leaders[leader] == leader }

pub fn Groups.new(first_frame: [u8]) -> Groups {
  require first_frame.size <= 1 << 45

  claim result.agree_in(first_frame)
  claim result.first_frame == first_frame and every leader in result.leaders { leader == 0 }

  Groups { first_frame, leaders: List.filled(8 * first_frame.size, Size(0)) }
}

// Splits each group whose bits disagree in this frame.
pub fn Groups.add(edit self, frame: [u8]) {
  require frame.size == @first_frame.size

  claim @first_frame == old @first_frame
  claim @agree_in(frame)

  // Groups never merge, so they still agree in every earlier frame.
  claim every earlier: List<u8> {
    if (old self).agree_in(earlier) { @agree_in(earlier) }
  }

  // Two bits of a group only part if they disagree.
  claim every bit in 0..@leaders.size {
    every other in 0..bit {
      if old @leaders[bit] == old @leaders[other]
          and differs(@first_frame, frame, bit) == differs(@first_frame, frame, other) {
        @leaders[bit] == @leaders[other]
      }
    }
  }

  // The bits that leave a group in this frame stay together, behind the first of them.
  var new_leaders = Map<Size, Size>()
  for bit in 0..@leaders.size {
    // Each bit so far has a leader from its old group, and agrees with it in this frame.
    invariant every done in 0..bit {
      @leaders[done] <= done
        and @leaders[@leaders[done]] == @leaders[done]
        and old @leaders[@leaders[done]] == old @leaders[done]
        and differs(@first_frame, frame, done) == differs(@first_frame, frame, @leaders[done])
    }

    // It has kept its leader, or else it has the one that was chosen for all that leave.
    invariant every done in 0..bit {
      if differs(@first_frame, frame, done) == differs(@first_frame, frame, old @leaders[done]) {
        @leaders[done] == old @leaders[done]
      } else {
        new_leaders.get(old @leaders[done]) == @leaders[done]
      }
    }

    invariant every left, leader in new_leaders {
      left < leader < bit
        and @leaders[leader] == leader
        and old @leaders[leader] == left
        and differs(@first_frame, frame, leader) != differs(@first_frame, frame, left)
    }

    leader = @leaders[bit]
    if leader != bit and differs(@first_frame, frame, bit) != differs(@first_frame, frame, leader) {
      @leaders[bit] = new_leaders.get_or_insert(leader, bit)
    }
  }
}

// Returns none if no earlier bit mirrors this one.
pub fn Groups.mirror_at(self, bit: Size) -> Mirror? {
  require bit < @leaders.size

  source = @leaders[bit]
  if source == bit { return none }
  Mirror { bit, source, is_inverse: is_set(@first_frame, bit) != is_set(@first_frame, source) }
}

pub fn Groups.are_inverses(self, bit: Size, other: Size) -> Bool {
  require bit < @leaders.size, other < @leaders.size

  @leaders[bit] == @leaders[other] and is_set(@first_frame, bit) != is_set(@first_frame, other)
}

pub spec fn Groups.agree_in(self, frame: [u8]) -> Bool {
  frame.size == @first_frame.size and every bit, leader in @leaders {
    differs(@first_frame, frame, bit) == differs(@first_frame, frame, leader)
  }
}

// Whether the mirror's bits are still in one group, and are alike or opposite as it says. Unlike
// `has`, this takes any earlier bit as the source.
pub spec fn Groups.allow(self, mirror: Mirror) -> Bool {
  mirror.source < mirror.bit < @leaders.size
    and @leaders[mirror.bit] == @leaders[mirror.source]
    and mirror.holds_in(@first_frame)
}

pub spec fn Mirror.holds_in(self, frame: [u8]) -> Bool {
  @source < @bit < 8 * frame.size and (is_set(frame, @bit) != is_set(frame, @source)) == @is_inverse
}

pub spec fn Groups.has(self, mirror: Mirror) -> Bool {
  mirror.bit < @leaders.size and @mirror_at(mirror.bit) == mirror
}

fn differs(first_frame: [u8], frame: [u8], bit: Int) -> Bool {
  require first_frame.size == frame.size, 0 <= bit < 8 * frame.size

  is_set(first_frame, bit) != is_set(frame, bit)
}
