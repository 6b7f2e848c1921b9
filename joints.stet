// Decides how far up from a bit its number reaches.
import ./bits { ByteOrder, bit_above }
import ./field { max_width }
import ./links { Bond, Joint, Link, link_above }
import ./misleading/bad_frames
import ./misleading/no_reading_codes
import ./misleading/quick_waves
import ./profile { Profile }

// Climbs from a bit for as long as the next one seems to belong to the same number.
pub fn joints_from(
  profile: Profile,
  low_bit: Size,
  order: ByteOrder,
  room: Int,
  is_packed: Bool,
) -> List<Joint> {
  require low_bit < profile.bits.size, 1 <= room <= max_width

  claim result.size < room and not bad_frames.rests_on_one_frame(result)
  claim every place in 1..=result.size { is_changing(profile, bit_above(low_bit, place, order)) }
  claim every place, joint in result {
    joint.link.is_between(
      profile,
      bit_above(low_bit, place, order),
      bit_above(low_bit, place + 1, order),
      order,
    )
  }

  var joints = List<Joint>()
  while joints.size + 1 < room {
    bit = bit_above(low_bit, joints.size, order)
    link = link_above(profile, bit, order) else break
    seen = bond_above(profile, link, bit, order)
    bond = joining_bond(joints, link, seen, bit % 8 == 7, is_packed) else break
    joints.push(Joint { link, bond })
  }

  while bad_frames.rests_on_one_frame(joints) { _ = joints.pop() }
  joints
}

// The bond in the link above a bit, whatever number lies below it.
fn bond_above(profile: Profile, link: Link, bit: Int, order: ByteOrder) -> Bond? {
  bond = link.bond()
  if bond is some(:twin | :count | :carry | :faint) { return bond }
  if quick_waves.is_under_sign(profile, link, bit, order) { :sign } else { bond }
}

// Why a number goes on through the link above its joints, or none if it ends there. `seen` is that
// link's own bond.
fn joining_bond(
  joints: [Joint],
  link: Link,
  seen: Bond?,
  ends_byte: Bool,
  is_packed: Bool,
) -> Bond? {
  if seen is some(bond) and can_extend(joints, bond, ends_byte, is_packed) { return bond }
  if no_reading_codes.is_spoiled_carry(joints, link, ends_byte) { :carry } else { none }
}

fn can_extend(joints: [Joint], bond: Bond, ends_byte: Bool, is_packed: Bool) -> Bool {
  match bond {
    :count | :carry => true

    // A number's lowest bit has no twin, so these would be two flags that mirror each other.
    :twin => not joints.is_empty()
    :hint => joints.any(joint => joint.bond is :carry | :faint)

    // A number's noise is never above its twins, which are at its top, or the bits that count.
    :faint => not joints.any(joint => joint.bond is :twin)
    :sign => not joints.any(joint => joint.bond is :twin | :count)

    // A checksum looks just like noise, so noise stops at the end of its byte. But if a value ends
    // partway through a byte, noise in the rest of that byte is likely the next value's bottom.
    :loose => not joints.any(joint => joint.bond is :twin | :count)
      and (not ends_byte or (is_packed and joints.size < 8))
  }
}

// Whether a number runs on through the link above the top bit of a byte.
pub fn crosses_byte(profile: Profile, link: Link, top: Int, order: ByteOrder) -> Bool {
  require 0 <= top < profile.bits.size, top % 8 == 7

  // A bond settles it, unless one bad frame could have made that bond.
  if bond_above(profile, link, top, order) is some(bond) and bond is not :loose {
    return not link.has_outlier or can_run_past(profile, top, order)
  }

  // The first test changes no answer. It only saves a climb that would stop at this link.
  no_reading_codes.may_be_spoiled_carry(link) and can_run_past(profile, top, order)
}

// Whether a number that starts in a byte would run on from its top bit.
fn can_run_past(profile: Profile, top: Int, order: ByteOrder) -> Bool {
  require 0 <= top < profile.bits.size, top % 8 == 7

  for low_bit in reverse top - 7..=top {
    if profile.is_constant(low_bit) or profile.stated.has(low_bit) { break }
    width = top - low_bit + 2
    if joints_from(profile, low_bit, order, width, false).size + 1 == width { return true }
  }

  false
}

spec fn is_changing(profile: Profile, bit: Int) -> Bool {
  0 <= bit < profile.bits.size and not profile.is_constant(bit)
}
