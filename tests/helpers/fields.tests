// Short ways to write fields.
import ../../bits { ByteOrder }
import ../../field { Checksum, Field, Kind, Method, StatedCounter }
import ../../stated { StatedField }

// Fields as a caller states them.

pub fn value(low_bit: Int, width: Int, byte_order: ByteOrder? = none) -> StatedField {
  StatedField { low_bit, width, byte_order, kind: :value(:unsigned) }
}

pub fn counter(
  low_bit: Int,
  width: Int,
  step: i128,
  modulus: i128? = none,
  byte_order: ByteOrder? = none,
) -> StatedField {
  StatedField { low_bit, width, byte_order, kind: :counter(StatedCounter { step, modulus }) }
}

// `range` is the first byte and the last.
pub fn checksum(
  low_bit: Int,
  width: Int,
  method: Method,
  range: (Int, Int),
  byte_order: ByteOrder? = none,
) -> StatedField {
  (first_byte, last_byte) = range
  StatedField {
    low_bit,
    width,
    byte_order,
    kind: :checksum(Checksum { method, first_byte, last_byte }),
  }
}

// Fields as a layout should give them.

pub fn within_byte(low_bit: Int, width: Int, kind: Kind) -> Field {
  Field { low_bit, width, byte_order: none, kind }
}

pub fn little(low_bit: Int, width: Int, kind: Kind) -> Field {
  Field { low_bit, width, byte_order: :little_endian, kind }
}

pub fn big(low_bit: Int, width: Int, kind: Kind) -> Field {
  Field { low_bit, width, byte_order: :big_endian, kind }
}
