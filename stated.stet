// The fields that a caller knows, and the terms that they have to meet.
import ./bits { ByteOrder, FrameSize }
import ./field { Checksum, Field, Method, Stated, StatedCounter, StatedKind, Width, max_width }
import ./rules { breaks_rule }

// A field as the caller writes it. Its numbers are checked when a profile is started with it.
pub data StatedField {
  low_bit: Int,  // The field's least significant bit.
  width: Int,
  byte_order: ByteOrder? = none,  // It's only needed if the field spans bytes.
  kind: StatedKind,
}

// `index` is the field's place in the caller's list, counting from 0.
pub data BadField { index: Size, problem: Problem }

pub type Problem =
  | bad_width
  | no_byte_order
  | off_frame
  | overlaps(Size)  // It shares a bit with the earlier field that has this index.
  | bad_modulus
  | bad_step
  | bad_checksum_width
  | not_whole_bytes
  | empty_range
  | range_off_frame
  | inside_range

BadField is Shown {
  fn text(self) -> Text {
    why: Text = match @problem {
      :bad_width => "needs a width from 1 to {max_width}"
      :no_byte_order => "spans bytes, so it needs a byte order"
      :off_frame => "runs off the frame"
      :overlaps(other) => "overlaps stated field {other}"
      :bad_modulus => "needs a modulus from 2 up to 2 to the power of its width"
      :bad_step => "needs a step that isn't 0, and is smaller in size than its modulus"
      :bad_checksum_width => "has the wrong width: a sum has 8 or 16 bits, an xor 8 and a crc16 16"
      :not_whole_bytes => "is a checksum, so it has to fill whole bytes"
      :empty_range => "has a range with no bytes"
      :range_off_frame => "has a range that runs off the frame"
      :inside_range => "has a byte inside its own range"
    }

    "stated field {@index} {why}"
  }
}

// A list that has been accepted.
pub type StatedFields {
  pub readonly frame_size: FrameSize,

  // In the order in which they were stated. Each one's kind has its misses so far.
  pub readonly fields: List<Field> = [],

  // For each stated bit, the index of its field.
  owners: Map<Int, Size> = Map(),
}

pub fn StatedFields.new(frame_size: FrameSize) -> StatedFields { StatedFields { frame_size } }

pub fn StatedFields.of(frame_size: FrameSize, list: [StatedField]) -> StatedFields fails BadField {
  var fields = List<Field>(), owners = Map<Int, Size>()
  for index, stated in list {
    field = stated.to_field(frame_size) catch problem { fail BadField { index, problem } }
    for bit in field.bits() {
      if owners.get(bit) is some(other) { fail BadField { index, problem: :overlaps(other) } }
      owners[bit] = index
    }

    fields.push(field)
  }

  StatedFields { frame_size, fields, owners }
}

// Counts a miss for each field whose rule the frame breaks.
pub fn StatedFields.add(edit self, previous: List<u8>?, frame: [u8]) {
  for edit field in @fields {
    if breaks_rule(field, previous, frame) and edit field.kind is :stated(stated) {
      stated.edit_value(value => value.misses += 1)
    }
  }
}

pub fn StatedFields.has(self, bit: Int) -> Bool { @owners.has(bit) }

pub fn StatedFields.field_at(self, bit: Int) -> Field? { @fields[try @owners.get(bit)] }

fn StatedField.to_field(self, frame_size: FrameSize) -> Field fails Problem {
  width = Width.of(@width) else fail :bad_width
  if not (0 <= @low_bit < 8 * frame_size) { fail :off_frame }
  spans_bytes = @low_bit % 8 + width > 8
  if spans_bytes and @byte_order is none { fail :no_byte_order }
  kind: StatedKind = match @kind {
    :value(_) | :checksum(_) => @kind
    :counter(counter) => :counter(checked_counter(counter, width))
  }

  field = Field {
    low_bit: @low_bit,
    width,
    byte_order: if spans_bytes { @byte_order } else { none },
    kind: :stated(Frozen.of(Stated { kind })),
  }

  if not (0 <= field.bit(width - 1) < 8 * frame_size) { fail :off_frame }
  if kind is :checksum(checksum) { check_checksum(checksum, field, frame_size) }
  field
}

// Fills in the modulus, if it was left out.
fn checked_counter(counter: StatedCounter, width: Width) -> StatedCounter fails Problem {
  modulus = counter.modulus_at(width)
  if not (2 <= modulus <= i128(1) << width) { fail :bad_modulus }
  if counter.step == 0 or not (-modulus < counter.step < modulus) { fail :bad_step }
  StatedCounter { ..counter, modulus }
}

fn check_checksum(checksum: Checksum, field: Field, frame_size: FrameSize) fails Problem {
  if not can_have_width(checksum.method, field.width) { fail :bad_checksum_width }
  if field.low_bit % 8 != 0 { fail :not_whole_bytes }
  if checksum.first_byte > checksum.last_byte { fail :empty_range }
  if checksum.first_byte < 0 or checksum.last_byte >= frame_size { fail :range_off_frame }

  // It has two bytes at most, so these are all of them.
  for byte in [field.low_bit / 8, field.bit(field.width - 1) / 8] {
    if checksum.first_byte <= byte <= checksum.last_byte { fail :inside_range }
  }
}

table can_have_width(method: Method, width: Int) -> Bool {
  :sum or :xor   | 8  => true
  :sum or :crc16 | 16 => true
  _              | _  => false
}
