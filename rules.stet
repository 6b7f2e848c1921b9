// What it takes to break a stated field's rule. A profile and a monitor both go by this.
import crc
import ./field { Checksum, Field, StatedCounter, Width }

// The polynomial is 0x8005, with its bits reversed.
const modbus = crc.Crc.of(0xa001)

// `previous` is none if the frame comes first or follows a break.
pub fn breaks_rule(field: Field, previous: List<u8>?, frame: [u8]) -> Bool {
  proved require is_checkable(field, frame.size), previous is none or previous?.size == frame.size

  claim never panics
  claim result == is_miss(field, previous, frame)

  :stated(stated) = field.kind else return false
  match stated.kind {
    :value(_) => false
    :counter(counter) => not is_next_count(field, counter, previous, frame)
    :checksum(checksum) => field.read_inside(frame) != checksum_of(checksum, field.width, frame)
  }
}

fn is_next_count(field: Field, counter: StatedCounter, previous: List<u8>?, frame: [u8]) -> Bool {
  modulus = counter.modulus_at(field.width)
  count = field.read_inside(frame)
  before = previous else return count < modulus
  count == (field.read_inside(before) + counter.step).floor_mod(modulus)
}

fn checksum_of(checksum: Checksum, width: Width, frame: [u8]) -> i128 {
  bytes = frame[checksum.first_byte..checksum.last_byte + 1]
  match checksum.method {
    :sum => bytes.sum(byte => Int(byte)) % (i128(1) << width)
    :xor => xor_of(bytes)
    :crc16 => modbus.update_raw(0xffff, bytes)
  }
}

fn xor_of(bytes: [u8]) -> u8 {
  claim result == xor_over(bytes)

  var total: u8 = 0
  for byte in bytes { total ^= byte }
  total
}

// What the laws mean by breaking a rule. It's kept apart from `breaks_rule`, which they judge.
pub spec fn is_miss(field: Field, previous: List<u8>?, frame: [u8]) -> Bool {
  :stated(stated) = field.kind else return false
  found = field.value_in(frame)
  match stated.kind {
    :value(_) => false
    :counter(counter) => {
      modulus = counter.modulus else (1 << field.width)
      found >= modulus
        or (previous is some(before)
          and not follows(found, field.value_in(before), counter.step, modulus))
    }
    :checksum(checksum) => not is_checksum(found, checksum, field.width, frame)
  }
}

spec fn follows(found: Int, last: Int, step: Int, modulus: Int) -> Bool {
  modulus > 0 and found == (last + step).floor_mod(modulus)
}

spec fn is_checksum(found: Int, checksum: Checksum, width: Width, frame: [u8]) -> Bool {
  if not (0 <= checksum.first_byte <= checksum.last_byte < frame.size) { return false }
  bytes = frame[checksum.first_byte..checksum.last_byte + 1]
  match checksum.method {
    :sum => found == bytes.sum().floor_mod(1 << width)
    :xor => found == xor_over(bytes)
    :crc16 => found == crc.Crc.register_after(0xffff, 0xa001, bytes, bytes.size)
  }
}

spec fn xor_over(bytes: [u8]) -> u8 {
  last = bytes.last() else return 0
  xor_over(bytes[..bytes.size - 1]) ^ last
}

// Whether a field is a stated one whose rule can be checked on frames of this many bytes.
pub spec fn is_checkable(field: Field, size: Int) -> Bool {
  :stated(stated) = field.kind else return false
  field.fits(size) and match stated.kind {
    :value(_) => true
    :counter(counter) => counter.modulus is some(modulus)
      and modulus <= 1 << field.width
      and counter.step != 0
      and -modulus < counter.step < modulus
    :checksum(checksum) => 0 <= checksum.first_byte <= checksum.last_byte < size
  }
}
