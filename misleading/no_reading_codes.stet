// The rule for an occasional "no reading" code: a smooth value takes in the next bit up if that
// flips with its top bit too often for chance, and only occasionally without it.
//
// High in a value, the jumps to a code and back can flip a bit more often than its carries do. So
// the link below that bit is spoiled, and no longer looks like a carry by itself.
import ../links { Joint, Link, min_evidence, share }
import ./sign_flags { min_width_under_flag }

// A code may flip a bit alone once for every so many flips of the value's lowest bit. That allows
// for a code in about one frame of 100.
const min_flips_per_stray = 20

// The code also has to show in one of this many carries just below. One is too few, since a code
// can miss any one carry. With four, the search gets down to the strays that a value's own noise
// makes, and an alarm is taken for its top bit.
const nearest_carry_count = 3

// Whether the link above a value's joints would be a carry, but for a code.
pub fn is_spoiled_carry(joints: [Joint], link: Link, ends_byte: Bool) -> Bool {
  if not joints.any(joint => joint.bond is :carry | :faint) { return false }

  // Above the sign bits of two or more bytes, it's more likely a flag that goes by the sign.
  width = joints.size + 1
  if ends_byte and width >= min_width_under_flag and joints.last()?.bond == :twin { return false }

  // This goes by the value's own moves, and not by the steps. Otherwise neighbors that are seldom
  // updated, but at the same times, would pass.
  if link.upper_alone() > joints[0].link.lower.flips() / min_flips_per_stray { return false }

  // A code spoils the carries just below too, and an alarm that goes by the value doesn't.
  carries = joints.filter(joint => joint.bond is not :twin)
  carries.last_items(nearest_carry_count).any(joint => joint.link.upper_alone() > 0)
    and may_be_spoiled_carry(link)
}

// The part of the rule that needs only the link: the upper bit follows the lower too often for
// chance, or for one bad frame, however often it also flips alone.
pub fn may_be_spoiled_carry(link: Link) -> Bool {
  together = link.pair.together()
  together > 2
    and share(together, link.lower.flips()) > share(link.upper_alone(), link.lower_stays())
    and link.flip_evidence() >= min_evidence
}
