// One field of a proposed layout.
import ./bits { ByteOrder, bit_above, bit_of, is_set, rank }

// A field's value has to fit in a 64-bit number.
pub const max_width = 64

pub type Width = Int where 1 <= it <= max_width

pub type Kind =
  // Bits that never changed, with their value. They stay within one byte, since nothing shows which
  // constant bytes belong together.
  | constant(u8)

  // A bit that changes, and doesn't seem to be part of a number.
  | flag

  // A number that keeps moving the same way, and may wrap around.
  | counter(Pace)

  // A number that tends to stay near its last value.
  | measured(Sign)

  // Bits that flip like tossed coins, as those of a checksum do.
  | noise

  // A field that the caller stated. The kinds above are all guessed. It's behind a pointer because
  // its 128-bit numbers would double the size of every field and pattern, and slow the monitor.
  | stated(Frozen<Stated>)

// A miss is a profiled frame that broke the field's rule.
pub data Stated { kind: StatedKind, misses: Size = 0 }

pub type StatedKind =
  | value(Sign)  // It has no rule.
  | counter(StatedCounter)
  | checksum(Checksum)

// A number that stays below the modulus, and gains the step in each frame. The modulus is 2 to the
// power of the field's width unless it's given, and a profile fills that in.
pub data StatedCounter { step: i128, modulus: i128? = none }

internal fn StatedCounter.modulus_at(self, width: Width) -> i128 {
  @modulus else (i128(1) << width)
}

// A checksum of the bytes from the first to the last, both included.
pub data Checksum { method: Method, first_byte: Int, last_byte: Int }

pub type Method =
  | sum    // It has 8 or 16 bits, and wraps.
  | xor    // It has 8 bits.
  | crc16  // CRC-16/MODBUS, which has 16.

// How a counter has moved, wrapping at its width. The first two always held, repeats aside.
pub type Pace =
  | every_frame(Int)  // It always moved by this step.
  | some_frames(Int)  // It always moved by this step, or stayed as it was.
  | uneven            // Its step varies, or it has skipped or started over.

// A signed number is in two's complement.
pub type Sign = unsigned | signed

pub data Field {
  low_bit: Size,  // The field's least significant bit.
  width: Width,
  byte_order: ByteOrder?,  // It's none for a field that lies within one byte.
  kind: Kind,
}

Kind is Shown {
  fn text(self) -> Text {
    match self {
      :constant(value) => "constant 0x{value.hex(1)}"
      :flag => "flag"
      :counter(:every_frame(step)) => "counter, step {step}"
      :counter(:some_frames(step)) => "counter, step {step} or 0"
      :counter(:uneven) => "counter, uneven"
      :measured(sign) => "measured, {sign.name}"
      :noise => "noise"
      :stated(stated) =>
        "stated {stated.kind}{if stated.misses > 0 { ", missed {stated.misses}" } else { "" }}"
    }
  }
}

StatedKind is Shown {
  fn text(self) -> Text {
    match self {
      :value(sign) => "value, {sign.name}"
      :counter(counter) => "counter, step {counter}"
      :checksum(checksum) => "{checksum}"
    }
  }
}

StatedCounter is Shown {
  fn text(self) -> Text {
    if @modulus is some(modulus) { "{@step} mod {modulus}" } else { "{@step}" }
  }
}

Checksum is Shown {
  fn text(self) -> Text { "{@method.name} of bytes {@first_byte}-{@last_byte}" }
}

// How many profiled frames broke a stated field's rule. It's none for a field that was guessed.
pub fn Field.misses(self) -> Size? {
  if @kind is :stated(stated) { stated.misses } else { none }
}

// The field's bits as runs, least significant first, such as "24-31 16-19".
internal fn Field.bits_text(self) -> Text {
  bits = @bits()
  var runs = List<Text>(), start = bits[0]
  for place, bit in bits {
    next = bits.get(place + 1)
    if next == bit + 1 { continue }
    runs.push(if start == bit { "{bit}" } else { "{start}-{bit}" })
    start = next else break
  }

  runs.join(" ")
}

// The field's bits, least significant first.
pub fn Field.bits(self) -> List<Int> {
  claim result.size == @width and every place, bit in result { bit == @bit_at(place) }
  claim every bit: Int { result.has(bit) == @covers(bit) }

  bits = List.filled_by(@width, place => @bit(place))
  spec order = @byte_order else :little_endian
  prove every bit: Int {
    if @covers(bit) { bits[rank(bit, order) - rank(@low_bit, order)] == bit }
  }

  bits
}

// The field's value in a frame. Returns none if the frame is too short to hold the field.
pub fn Field.read(self, frame: [u8]) -> i128? {
  claim never panics
  claim (result is not none) == @fits(frame.size)
  claim if result is some(number) {
    is_negative = @kind is :measured(:signed) | :stated(Stated { kind: :value(:signed), .. })
      and bit_of(frame, @bit_at(@width - 1)) == 1
    number == @value_in(frame) - if is_negative { 1 << @width } else { 0 }
  }

  var value: i128 = 0
  for place in reverse 0..@width {
    invariant 0 <= value < 1 << (@width - place)
    invariant (value << place) + @low_value(frame, place) == @value_in(frame)
    invariant every done in place..@width { 0 <= @bit_at(done) < 8 * frame.size }

    bit = @bit(place)
    if not (0 <= bit < 8 * frame.size) { return none }
    value = 2 * value + Int(is_set(frame, bit))
  }

  if @kind.is_signed() { signed(value, @width) } else { value }
}

// The same, for a field of a profile or a layout and a frame of their size.
internal fn Field.read_inside(self, frame: [u8]) -> i128 {
  @read(frame) else panic("a field was checked to lie inside its frames")
}

fn Kind.is_signed(self) -> Bool {
  match self {
    :measured(sign) => sign is :signed
    :stated(stated) => stated.kind is :value(:signed)
    :constant(_) | :flag | :counter(_) | :noise => false
  }
}

// Reads a number of the given width as two's complement.
pub fn signed(value: i128, width: Width) -> i128 {
  if value >= i128(1) << (width - 1) { value - (i128(1) << width) } else { value }
}

// The lowest-numbered of the field's bits.
internal fn Field.first_bit(self) -> Int {
  if @byte_order is :big_endian { @bit(@width - 1).round_down(8) } else { @low_bit }
}

internal fn Field.bit(self, place: Int) -> Int {
  bit_above(@low_bit, place, @byte_order else :little_endian)
}

// Whether a bit is one of the field's. A big-endian field that ran off the front of the frame would
// cover negative bits.
pub spec fn Field.covers(self, bit: Int) -> Bool {
  match @byte_order {
    :big_endian =>
      0 <= bit.floor_mod(8) - @low_bit % 8 + 8 * (@low_bit / 8 - bit.floor_div(8)) < @width
    else => 0 <= bit - @low_bit < @width
  }
}

// The field's bit that's worth 2 to the power of `place`.
pub spec fn Field.bit_at(self, place: Int) -> Int {
  offset = @low_bit % 8 + place
  match @byte_order {
    :big_endian => 8 * (@low_bit / 8 - offset.floor_div(8)) + offset.floor_mod(8)
    else => @low_bit + place
  }
}

// Whether the field lies inside frames of this many bytes.
pub spec fn Field.fits(self, size: Int) -> Bool {
  every place in 0..@width { 0 <= @bit_at(place) < 8 * size }
}

// The field's bits in a frame, as an unsigned number.
pub spec fn Field.value_in(self, frame: [u8]) -> Int { @low_value(frame, @width) }

// The same, for just the lowest `count` of its bits.
pub spec fn Field.low_value(self, frame: [u8], count: Int) -> Int {
  claim if count >= 0 { 0 <= result < 1 << count }

  if count <= 0 { return 0 }
  @low_value(frame, count - 1)
    + if bit_of(frame, @bit_at(count - 1)) == 1 { 1 << (count - 1) } else { 0 }
}
