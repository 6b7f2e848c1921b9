// The rule for an xor checksum beside a value's high byte: of two bytes that both carry into one,
// the low byte is that whose own carries are clean further down.
//
// An xor of a value carries into the high byte just as the low byte does, but whatever else it
// covers spoils the carries within it.
import ../bits { ByteOrder }
import ../joints { crosses_byte }
import ../links { Link, link_above }
import ../profile { Profile }

// How much the link above a byte's top bit counts toward a byte order, if that byte seems to be an
// xor. It's less than the true low byte's link, but enough for the rest of the frame to overrule
// that one. Returns none for any other byte.
pub fn evidence_if_suspect(profile: Profile, link: Link, bit: Int, order: ByteOrder) -> F64? {
  require 0 <= bit < profile.bits.size, bit % 8 == 7

  rival = try cleaner_rival(profile, link, bit, order)
  min(link.evidence(), rival.evidence()) / 2.0
}

// The link into the same byte from its other side, if that side is the likelier low byte. Twins are
// left out, since a byte of sign bits is perfectly clean.
fn cleaner_rival(profile: Profile, link: Link, bit: Int, order: ByteOrder) -> Link? {
  require 0 <= bit < profile.bits.size, bit % 8 == 7

  (top, other): (Int, ByteOrder) = match order {
    :little_endian => (bit + 16, :big_endian)
    :big_endian => (bit - 16, :little_endian)
  }

  if not (0 <= top < profile.bits.size) or profile.stated.has(top) { return none }
  rival = try link_above(profile, top, other)
  if rival.bond() is not some(:carry | :count) or link.bond() == :twin { return none }
  is_cleaner = clean_carries(profile, top, other) > clean_carries(profile, bit, order)
  if is_cleaner and crosses_byte(profile, rival, top, other) { rival } else { none }
}

// How many of a byte's bits in a row, from its top down, flipped whenever the bit above them did.
fn clean_carries(profile: Profile, top: Int, order: ByteOrder) -> Int {
  require 0 <= top < profile.bits.size, top % 8 == 7

  var count = 0
  while count < 8 and link_above(profile, top - count, order)?.upper_alone() == 0 { count += 1 }
  count
}
