// Guesses the field that starts at a bit, and what kind it is.
import ./bits { ByteOrder, bit_above }
import ./field { Field, Kind, Stated, max_width }
import ./joints { joints_from }
import ./links { Joint, Link }
import ./misleading/bad_frames { keeps_outliers_apart, rests_on_one_frame }
import ./pace { is_pace_of, pace_of }
import ./profile { Profile }

// The field's bits follow one another in the given order, and there are at most `room` of them.
// `below` is the kind of the field that ends just under it.
pub fn field_from(
  profile: Profile,
  low_bit: Size,
  order: ByteOrder,
  room: Int,
  below: Kind?,
) -> Field {
  require low_bit < profile.bits.size, room >= 1

  claim result.low_bit == low_bit and result.width <= room and is_honest(result, profile)
  claim has_right_number(result, profile) and result.kind is not :stated(_)
  claim keeps_outliers_apart(result, profile)
  claim if result.byte_order is some(own) { own == order } else { low_bit % 8 + result.width <= 8 }

  if profile.is_constant(low_bit) { return constant_from(profile, low_bit, room) }
  joints = joints_from(profile, low_bit, order, min(room, max_width), is_packed(low_bit, below))
  kind = number_kind(joints) else return Field { low_bit, width: 1, byte_order: none, kind: :flag }
  width = joints.size + 1
  byte_order: ByteOrder? = if low_bit % 8 + width > 8 { order } else { none }
  field = Field { low_bit, width, byte_order, kind }

  prove every place in 0..width { field.bit_at(place) == bit_above(low_bit, place, order) }

  prove if field.kind is :measured(_) | :noise | :counter(:uneven) {
    every place in 0..width { not profile.is_outlier(bit_above(low_bit, place, order)) }
  }

  prove every bit: Int {
    if field.covers(bit) { field.bits().has(bit) }
  }

  // These are the links that `has_right_number` asks a counter for.
  prove are_links_of(joints.map(joint => joint.link), field, profile)
  field
}

// Whether a bit shares its byte with the value below it.
fn is_packed(bit: Size, below: Kind?) -> Bool {
  bit % 8 != 0 and below is some(:measured(_) | :stated(Stated { kind: :value(_), .. }))
}

fn constant_from(profile: Profile, low_bit: Size, room: Int) -> Field {
  require low_bit < profile.bits.size, profile.is_constant(low_bit), room >= 1

  claim result.low_bit == low_bit and result.byte_order is none and low_bit % 8 + result.width <= 8
  claim result.width <= room and result.kind is :constant(_)
  claim is_honest(result, profile) and has_right_number(result, profile)

  var width = 0, value: u8 = 0
  while width < room and low_bit % 8 + width < 8 and profile.is_constant(low_bit + width) {
    invariant value == ever_set(profile, low_bit, width)

    if profile.bits[low_bit + width].sets > 0 { value |= 1 << width }
    width += 1
  }

  Field { low_bit, width, byte_order: none, kind: :constant(value) }
}

// Returns none if the joined bits are better taken as separate flags.
fn number_kind(joints: [Joint]) -> Kind? {
  require joints.size < max_width

  claim result is not some(:constant(_) | :stated(_))
  claim if result is some(:measured(_) | :noise | :counter(:uneven))
      and not rests_on_one_frame(joints) {
    every joint in joints { not joint.link.has_outlier }
  }

  claim if result is some(:counter(pace)) { is_pace_of(pace, joints.map(joint => joint.link)) }

  bottom = try joints.first()
  pace = pace_of(joints.map(joint => joint.link))
  counts = joints.count(joint => joint.bond is :count)
  carries = joints.count(joint => joint.bond is :carry | :faint)
  if pace is not :uneven or counts > carries { return :counter(pace) }

  top = joints[joints.size - 1]
  is_signed = top.bond is :sign or top.link.is_sign_change()
  measured = Kind.measured(if is_signed { :signed } else { :unsigned })
  if carries > 0 { return measured }

  // Status flags often change together, and without a carry nothing says that they're a number.
  if not bottom.link.is_busy() { return none }
  if joints.any(joint => joint.bond is :twin) { measured } else { :noise }
}

// Whether a field was guessed, and what it says is what the tallies give.
pub spec fn is_sound_guess(field: Field, profile: Profile) -> Bool {
  field.kind is not :stated(_)
    and is_honest(field, profile)
    and has_right_number(field, profile)
    and keeps_outliers_apart(field, profile)
}

// Whether a constant field has only constant bits, and any other field has none.
pub spec fn is_honest(field: Field, profile: Profile) -> Bool {
  every bit in 0..profile.bits.size {
    if field.covers(bit) { profile.is_constant(bit) == (field.kind is :constant(_)) }
  }
}

// Whether the number in a field's kind is the one that the tallies give.
pub spec fn has_right_number(field: Field, profile: Profile) -> Bool {
  match field.kind {
    :constant(value) =>
      field.byte_order is none and value == ever_set(profile, field.low_bit, field.width)
    :counter(pace) => any links: List<Link> {
      are_links_of(links, field, profile) and is_pace_of(pace, links)
    }
    :flag | :measured(_) | :noise | :stated(_) => true
  }
}

// Whether the links are those between a field's bits, from its lowest up.
pub spec fn are_links_of(links: [Link], field: Field, profile: Profile) -> Bool {
  links.size == field.width - 1 and every place, link in links {
    link.is_between(
      profile,
      field.bit_at(place),
      field.bit_at(place + 1),
      field.byte_order else :little_endian,
    )
  }
}

// The number whose digits say which of `count` bits have ever been set.
pub spec fn ever_set(profile: Profile, low_bit: Int, count: Int) -> Int {
  claim if count >= 0 { 0 <= result < 1 << count }

  if count <= 0 { return 0 }
  was_set = profile.bits.get(low_bit + count - 1) is some(counts) and counts.sets > 0
  ever_set(profile, low_bit, count - 1) + if was_set { 1 << (count - 1) } else { 0 }
}
