// The rule for a flag that shows a value's sign, as "charging" does of a current: a bit that's just
// above two or more whole bytes of a measured value, and always inverts the bit below, is a flag,
// and the value is signed.
//
// The top bit of an unsigned value that wanders across 65536 looks the same, but whole bytes and a
// flag are the likelier layout.
import ../bits { ByteOrder, bit_above, rank }
import ../classify { is_sound_guess }
import ../field { Field }
import ../profile { Profile }

// Two bytes. Over just one, such a bit is more likely the top of a value that crosses 256.
pub const min_width_under_flag = 16

// The signed value and its flag that take the place of a guessed field, if the rule applies.
// They have at most `room` bits between them.
pub fn value_and_flag(
  profile: Profile,
  field: Field,
  order: ByteOrder,
  room: Int,
) -> (Field, Field)? {
  proved require field.width <= room
  proved require if field.byte_order is some(own) { own == order } else { field.width <= 8 }
  proved require every bit: Int {
    if 0 <= rank(bit, order) - rank(field.low_bit, order) < room { 0 <= bit < profile.bits.size }
  }

  // Between them, they have the bits from the field's lowest up to the flag.
  claim if result is some((value, flag)) {
    value.width < room and every bit: Int {
      Int(value.covers(bit)) + Int(flag.covers(bit))
        == Int(0 <= rank(bit, order) - rank(field.low_bit, order) <= value.width)
    }
  }

  claim if result is some((value, flag)) {
    value.fits(profile.frame_size) and flag.fits(profile.frame_size)
  }

  claim if result is some((value, flag)) and is_sound_guess(field, profile) {
    is_sound_guess(value, profile) and is_sound_guess(flag, profile)
  }

  // The flag has usually been joined to the value as its top bit. If it hasn't, as when the value
  // already has 64 bits, it still mustn't start another number.
  width = match field.kind {
    :measured(_) if field.width % 8 == 1 => field.width - 1
    :measured(:signed) if field.width % 8 == 0 and field.width < room => field.width
    else => return none
  }

  if field.low_bit % 8 != 0 or width < min_width_under_flag { return none }
  flag_bit = bit_above(field.low_bit, width, order)
  sign_bit = bit_above(field.low_bit, width - 1, order)
  if profile.is_constant(flag_bit) or not profile.are_inverses(flag_bit, sign_bit) { return none }
  value = Field { ..field, width, kind: :measured(:signed) }
  (value, Field { low_bit: flag_bit, width: 1, byte_order: none, kind: :flag })
}
