// Chooses the order in which to read each byte.
//
// A number can only span bytes that have the same order. So the choice for one byte affects the
// links on both its sides, and the best choice for the whole frame is found by dynamic programming.
import ./bits { ByteOrder, bit_above }
import ./joints { crosses_byte }
import ./links { link_above }
import ./misleading/xor_checksums
import ./profile { Profile }

// A stated field's order counts for less than any link that the tallies show. So it only settles
// the order of neighbors that show none.
const stated_evidence = 1.0

// The most evidence that the bytes so far can keep, if the last has each order.
data Scores { little_endian: F64 = 0.0, big_endian: F64 = 0.0 }

pub fn byte_orders(profile: Profile) -> List<ByteOrder> {
  claim result.size == profile.frame_size

  var scores = List.filled(profile.frame_size, Scores {})
  for byte in 1..scores.size {
    before = scores[byte - 1]
    best = max(before.little_endian, before.big_endian)
    little_link = evidence_above(profile, 8 * byte - 1, :little_endian)
    big_link = evidence_above(profile, 8 * byte + 7, :big_endian)
    scores[byte] = Scores {
      little_endian: max(best, before.little_endian + little_link),
      big_endian: max(best, before.big_endian + big_link),
    }
  }

  // The last bytes may show no order, and then they keep that of the bytes before them.
  deciding = scores.last_where(score => score.little_endian != score.big_endian) else Scores {}

  // Walk back, and change order only where the score can't have come from keeping it.
  var orders = List.filled(scores.size, deciding.better_order())
  for byte in reverse 1..scores.size {
    order = orders[byte]
    before = scores[byte - 1]
    better = before.better_order()
    is_kept = scores[byte].of(order) > before.of(better) or before.of(order) == before.of(better)
    orders[byte - 1] = if is_kept { order } else { better }
  }

  orders
}

fn Scores.of(self, order: ByteOrder) -> F64 {
  match order {
    :little_endian => @little_endian
    :big_endian => @big_endian
  }
}

fn Scores.better_order(self) -> ByteOrder {
  if @big_endian > @little_endian { :big_endian } else { :little_endian }
}

// The evidence that a number runs on from the top bit of a byte.
fn evidence_above(profile: Profile, bit: Int, order: ByteOrder) -> F64 {
  require 0 <= bit < profile.bits.size, bit % 8 == 7

  // No guessed number runs into or out of a stated field, whatever the tallies say.
  lower = profile.stated.field_at(bit)
  upper = profile.stated.field_at(bit_above(bit, 1, order))
  if lower is not none or upper is not none {
    return if lower == upper and lower?.byte_order == order { stated_evidence } else { 0.0 }
  }

  link = link_above(profile, bit, order) else return 0.0
  if not crosses_byte(profile, link, bit, order) { return 0.0 }
  xor_checksums.evidence_if_suspect(profile, link, bit, order) else link.evidence()
}
