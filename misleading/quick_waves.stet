// The rule for a quick signed wave: two or more bits that copy each other are the sign of the bits
// below, if they flip often and depend on the bit just below in when they flip or which way.
//
// Such a wave crosses zero in strides that are too long to show a carry. Mirrored flags copy each
// other too, but they don't depend on the bit below, unless they keep time with a heartbeat.
import ../bits { ByteOrder, bit_above }
import ../links { Link, evidence_of_bias, max_noisy_share, min_evidence, share }
import ../profile { Profile }

// The sign of a wave with 20 frames to a cycle has this share of flips. A slower one shows a carry.
const min_sign_share = 0.1

// Whether the link above a bit leads to the lowest sign bit of a quick wave.
pub fn is_under_sign(profile: Profile, link: Link, bit: Int, order: ByteOrder) -> Bool {
  is_copied(profile, bit_above(bit, 1, order), order)
    and min_sign_share <= share(link.upper.flips(), link.fresh_steps) <= max_noisy_share
    and link.lower_stays() > 0
    and link.flip_evidence() + evidence_of_bias(link.pair.same_way, link.pair.together())
      >= 2.0 * min_evidence
}

// Whether the next bit up flips exactly when this one does, and the same way.
fn is_copied(profile: Profile, bit: Int, order: ByteOrder) -> Bool {
  require 0 <= bit < profile.bits.size

  flips = profile.bits[bit].flips()
  profile.pair_above(bit, order)?.same_way == flips
    and profile.bits.get(bit_above(bit, 1, order))?.flips() == flips
}
