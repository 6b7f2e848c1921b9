// Decides how far the field that starts at a bit reaches, and what kind it is.
import ./bits { ByteOrder, bit_above }
import ./field { Field, Kind, Stated, max_width }
import ./links { Bond, Link, link_above }
import ./pace { is_pace_of, pace_of }
import ./profile { Profile }

// A "no reading" code may flip a bit alone once for every so many flips of the value's lowest bit.
// That allows for a code in about one frame of 100.
const min_flips_per_stray = 20

// A link inside a field, and why its bits were joined.
data Joint { link: Link, bond: Bond }

// The field's bits follow one another in the given order, and there are at most `room` of them.
// `below` is the field that ends just under it.
pub fn field_from(
  profile: Profile,
  low_bit: Size,
  order: ByteOrder,
  room: Int,
  below: Field?,
) -> Field {
  require low_bit < profile.bits.size, room >= 1

  claim result.low_bit == low_bit and result.width <= room and is_honest(result, profile)
  claim has_right_number(result, profile) and result.kind is not :stated(_)
  claim keeps_outliers_apart(result, profile)
  claim if result.byte_order is some(own) { own == order } else { low_bit % 8 + result.width <= 8 }

  if profile.is_constant(low_bit) { return constant_from(profile, low_bit, room) }
  flag = Field { low_bit, width: 1, byte_order: none, kind: :flag }

  // The value below left this bit out, and it mustn't start another number.
  if below is some(value)
      and value.kind is :measured(:signed)
      and is_sign_flag(profile, low_bit, value.width, order) {
    return flag
  }

  is_packed =
    low_bit % 8 != 0 and below?.kind is some(:measured(_) | :stated(Stated { kind: :value(_), .. }))
  joints = joints_from(profile, low_bit, order, min(room, max_width), is_packed)
  kind = number_kind(joints) else return flag
  top_bit = bit_above(low_bit, joints.size, order)
  ends_in_flag = kind is :measured(_) and is_sign_flag(profile, top_bit, joints.size, order)
  width = if ends_in_flag { joints.size } else { joints.size + 1 }
  field = Field {
    low_bit,
    width,
    byte_order: if low_bit % 8 + width > 8 { order } else { none },
    kind: if ends_in_flag { :measured(:signed) } else { kind },
  }

  prove every place in 0..width { field.bit_at(place) == bit_above(low_bit, place, order) }

  prove if field.kind is :measured(_) | :noise | :counter(:uneven) {
    every place in 0..width { not profile.is_outlier(bit_above(low_bit, place, order)) }
  }

  prove every bit: Int {
    if field.covers(bit) { field.bits().has(bit) }
  }

  // These are the links that `has_right_number` asks a counter for.
  prove ends_in_flag or are_links_of(joints.map(joint => joint.link), field, profile)
  field
}

// Whether a bit that's just above a value of this width only shows the value's sign, as "charging"
// does of a current. The top bit of an unsigned value that wanders across 65536 looks the same, but
// whole bytes and a flag are the likelier layout.
fn is_sign_flag(profile: Profile, bit: Int, width: Int, order: ByteOrder) -> Bool {
  require 0 <= bit < profile.bits.size

  sign = bit_above(bit, -1, order)
  is_above_whole_bytes = bit % 8 == 0 and width % 8 == 0 and width >= 16
  is_above_whole_bytes and 0 <= sign < profile.bits.size and profile.are_inverses(bit, sign)
}

// Whether a number that starts in a byte would run on from its top bit.
pub fn can_run_past(profile: Profile, top: Int, order: ByteOrder) -> Bool {
  require 0 <= top < profile.bits.size, top % 8 == 7

  for low_bit in reverse top - 7..=top {
    if profile.is_constant(low_bit) or profile.stated.has(low_bit) { break }
    width = top - low_bit + 2
    if joints_from(profile, low_bit, order, width, false).size + 1 == width { return true }
  }

  false
}

fn constant_from(profile: Profile, low_bit: Size, room: Int) -> Field {
  require low_bit < profile.bits.size, profile.is_constant(low_bit), room >= 1

  claim result.low_bit == low_bit and result.byte_order is none and low_bit % 8 + result.width <= 8
  claim result.width <= room and result.kind is :constant(_)
  claim is_honest(result, profile) and has_right_number(result, profile)

  var width = 0, value: u8 = 0
  while width < room and low_bit % 8 + width < 8 and profile.is_constant(low_bit + width) {
    invariant value == ever_set(profile, low_bit, width)

    if profile.bits[low_bit + width].sets > 0 { value |= 1 << width }
    width += 1
  }

  Field { low_bit, width, byte_order: none, kind: :constant(value) }
}

// Climbs from a bit for as long as the next one seems to belong to the same number.
fn joints_from(
  profile: Profile,
  low_bit: Size,
  order: ByteOrder,
  room: Int,
  is_packed: Bool,
) -> List<Joint> {
  require low_bit < profile.bits.size, 1 <= room <= max_width

  claim result.size < room and not rests_on_one_frame(result)
  claim every place in 1..=result.size { is_changing(profile, bit_above(low_bit, place, order)) }
  claim every place, joint in result {
    joint.link.is_between(
      profile,
      bit_above(low_bit, place, order),
      bit_above(low_bit, place + 1, order),
      order,
    )
  }

  var joints = List<Joint>()
  while joints.size + 1 < room {
    bit = bit_above(low_bit, joints.size, order)
    link = link_above(profile, bit, order) else break
    bond = joining_bond(joints, link, bit % 8 == 7, is_packed) else break
    joints.push(Joint { link, bond })
  }

  while rests_on_one_frame(joints) { _ = joints.pop() }
  joints
}

// One blank or garbled frame flips unrelated bits together, just as a carry would. So an outlier is
// only trusted in a counter whose step held in that frame too.
fn rests_on_one_frame(joints: [Joint]) -> Bool {
  require joints.size < max_width

  joints.any(joint => joint.link.has_outlier)
    and pace_of(joints.map(joint => joint.link)) is :uneven
}

// Why a number goes on through the link above its joints, or none if it ends there.
fn joining_bond(joints: [Joint], link: Link, ends_byte: Bool, is_packed: Bool) -> Bond? {
  if link.bond() is some(bond) and can_extend(joints, bond, ends_byte, is_packed) { return bond }
  if is_spoiled_carry(joints, link, ends_byte) { :carry } else { none }
}

fn can_extend(joints: [Joint], bond: Bond, ends_byte: Bool, is_packed: Bool) -> Bool {
  match bond {
    :count | :carry => true

    // A number's lowest bit has no twin, so these would be two flags that mirror each other.
    :twin => not joints.is_empty()
    :hint => joints.any(joint => joint.bond is :carry | :faint)

    // A number's noise is never above its twins, which are at its top, or the bits that count.
    :faint => not joints.any(joint => joint.bond is :twin)
    :sign => not joints.any(joint => joint.bond is :twin | :count)

    // A checksum looks just like noise, so noise stops at the end of its byte. But if a value ends
    // partway through a byte, noise in the rest of that byte is likely the next value's bottom.
    :loose => not joints.any(joint => joint.bond is :twin | :count)
      and (not ends_byte or (is_packed and joints.size < 8))
  }
}

// Whether a link would be a carry, but for a value's jumps to a "no reading" code and back. High in
// a value, those can flip a bit more often than its carries do.
fn is_spoiled_carry(joints: [Joint], link: Link, ends_byte: Bool) -> Bool {
  if not joints.any(joint => joint.bond is :carry | :faint) { return false }

  // Above the sign bits of two or more bytes, it's more likely a flag that goes by the sign.
  if ends_byte and joints.size >= 15 and joints.last()?.bond == :twin { return false }

  // This goes by the value's own moves, and not by the steps. Otherwise neighbors that are seldom
  // updated, but at the same times, would pass.
  if link.upper_alone() > joints[0].link.lower.flips() / min_flips_per_stray { return false }

  // A code spoils the carries just below too, and an alarm that goes by the value doesn't.
  nearest = joints.filter(joint => joint.bond is not :twin)
  nearest.last_items(3).any(joint => joint.link.upper_alone() > 0) and link.may_be_carry()
}

// Returns none if the joined bits are better taken as separate flags.
fn number_kind(joints: [Joint]) -> Kind? {
  require joints.size < max_width

  claim result is not some(:constant(_) | :stated(_))
  claim if result is some(:measured(_) | :noise | :counter(:uneven))
      and not rests_on_one_frame(joints) {
    every joint in joints { not joint.link.has_outlier }
  }

  claim if result is some(:counter(pace)) { is_pace_of(pace, joints.map(joint => joint.link)) }

  bottom = try joints.first()
  pace = pace_of(joints.map(joint => joint.link))
  counts = joints.count(joint => joint.bond is :count)
  carries = joints.count(joint => joint.bond is :carry | :faint)
  if pace is not :uneven or counts > carries { return :counter(pace) }

  top = joints[joints.size - 1]
  is_signed = top.bond is :sign or top.link.is_sign_change()
  measured = Kind.measured(if is_signed { :signed } else { :unsigned })
  if carries > 0 { return measured }

  // Status flags often change together, and without a carry nothing says that they're a number.
  if not bottom.link.is_busy() { return none }
  if joints.any(joint => joint.bond is :twin) { measured } else { :noise }
}

// Whether a field was guessed, and what it says is what the tallies give.
pub spec fn is_sound_guess(field: Field, profile: Profile) -> Bool {
  field.kind is not :stated(_)
    and is_honest(field, profile)
    and has_right_number(field, profile)
    and keeps_outliers_apart(field, profile)
}

// Whether a number that has no step also has no bit that differs in just one frame.
pub spec fn keeps_outliers_apart(field: Field, profile: Profile) -> Bool {
  field.kind is not (:measured(_) | :noise | :counter(:uneven))
    or every bit in 0..profile.bits.size {
      if field.covers(bit) { not profile.is_outlier(bit) }
    }
}

// Whether a constant field has only constant bits, and any other field has none.
pub spec fn is_honest(field: Field, profile: Profile) -> Bool {
  every bit in 0..profile.bits.size {
    if field.covers(bit) { profile.is_constant(bit) == (field.kind is :constant(_)) }
  }
}

// Whether the number in a field's kind is the one that the tallies give.
pub spec fn has_right_number(field: Field, profile: Profile) -> Bool {
  match field.kind {
    :constant(value) =>
      field.byte_order is none and value == ever_set(profile, field.low_bit, field.width)
    :counter(pace) => any links: List<Link> {
      are_links_of(links, field, profile) and is_pace_of(pace, links)
    }
    :flag | :measured(_) | :noise | :stated(_) => true
  }
}

// Whether the links are those between a field's bits, from its lowest up.
pub spec fn are_links_of(links: [Link], field: Field, profile: Profile) -> Bool {
  links.size == field.width - 1 and every place, link in links {
    link.is_between(
      profile,
      field.bit_at(place),
      field.bit_at(place + 1),
      field.byte_order else :little_endian,
    )
  }
}

// The number whose digits say which of `count` bits have ever been set.
pub spec fn ever_set(profile: Profile, low_bit: Int, count: Int) -> Int {
  claim if count >= 0 { 0 <= result < 1 << count }

  if count <= 0 { return 0 }
  was_set = profile.bits.get(low_bit + count - 1) is some(counts) and counts.sets > 0
  ever_set(profile, low_bit, count - 1) + if was_set { 1 << (count - 1) } else { 0 }
}

spec fn is_changing(profile: Profile, bit: Int) -> Bool {
  0 <= bit < profile.bits.size and not profile.is_constant(bit)
}
