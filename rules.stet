// What it takes to break a stated field's rule. A profile and a monitor both go by this.
import crc
import ./field { Checksum, Field, StatedCounter, Width }

// The polynomial is 0x8005, with its bits reversed.
const modbus = crc.Crc.of(0xa001)

// `previous` is none if the frame comes first or follows a break.
pub fn breaks_rule(field: Field, previous: List<u8>?, frame: [u8]) -> Bool {
  :stated(stated) = field.kind else return false
  match stated.kind {
    :value(_) => false
    :counter(counter) => not is_next_count(field, counter, previous, frame)
    :checksum(checksum) => field.read_inside(frame) != checksum_of(checksum, field.width, frame)
  }
}

fn is_next_count(field: Field, counter: StatedCounter, previous: List<u8>?, frame: [u8]) -> Bool {
  modulus = counter.modulus_at(field.width)
  count = field.read_inside(frame)
  before = previous else return count < modulus
  count == (field.read_inside(before) + counter.step).floor_mod(modulus)
}

fn checksum_of(checksum: Checksum, width: Width, frame: [u8]) -> i128 {
  bytes = frame[checksum.first_byte..checksum.last_byte + 1]
  match checksum.method {
    :sum => bytes.sum(byte => Int(byte)) % (i128(1) << width)
    :xor => xor_of(bytes)
    :crc16 => modbus.update_raw(0xffff, bytes)
  }
}

fn xor_of(bytes: [u8]) -> u8 {
  var total: u8 = 0
  for byte in bytes { total ^= byte }
  total
}
