// The fields that a caller knows, and the terms that they have to meet.
import ./bits { ByteOrder, FrameSize }
import ./field { Checksum, Field, Method, Stated, StatedCounter, StatedKind, Width, max_width }
import ./rules { breaks_rule, is_checkable, is_miss }

// A field as the caller writes it. Its numbers are checked when a profile is started with it.
pub data StatedField {
  low_bit: Int,  // The field's least significant bit.
  width: Int,
  byte_order: ByteOrder? = none,  // It's only needed if the field spans bytes.
  kind: StatedKind,
}

// `index` is the field's place in the caller's list, counting from 0.
pub data BadField { index: Size, problem: Problem }

pub type Problem =
  | bad_width
  | no_byte_order
  | off_frame
  | overlaps(Size)  // It shares a bit with the earlier field that has this index.
  | bad_modulus
  | bad_step
  | bad_checksum_width
  | not_whole_bytes
  | empty_range
  | range_off_frame
  | inside_range

BadField is Shown {
  fn text(self) -> Text {
    why: Text = match @problem {
      :bad_width => "needs a width from 1 to {max_width}"
      :no_byte_order => "spans bytes, so it needs a byte order"
      :off_frame => "runs off the frame"
      :overlaps(other) => "overlaps stated field {other}"
      :bad_modulus => "needs a modulus from 2 up to 2 to the power of its width"
      :bad_step => "needs a step that isn't 0, and is smaller in size than its modulus"
      :bad_checksum_width => "has the wrong width: a sum has 8 or 16 bits, an xor 8 and a crc16 16"
      :not_whole_bytes => "is a checksum, so it has to fill whole bytes"
      :empty_range => "has a range with no bytes"
      :range_off_frame => "has a range that runs off the frame"
      :inside_range => "has a byte inside its own range"
    }

    "stated field {@index} {why}"
  }
}

// A list that has been accepted.
pub type StatedFields {
  pub readonly frame_size: FrameSize,

  // In the order in which they were stated. Each one's kind has its misses so far.
  pub readonly fields: List<Field> = [],

  // For each stated bit, the index of its field.
  owners: Map<Int, Size> = Map(),
}
  claim every field in @fields { is_checkable(field, @frame_size) }
  claim every bit: Int {
    @fields.count(field => field.covers(bit)) == Int(@owners.has(bit))
  }
  claim every bit, index in @owners { 0 <= bit < 8 * @frame_size and index < @fields.size }

pub fn StatedFields.new(frame_size: FrameSize) -> StatedFields { StatedFields { frame_size } }

pub fn StatedFields.of(frame_size: FrameSize, list: [StatedField]) -> StatedFields fails BadField {
  claim never panics
  claim fails == not is_acceptable(list, frame_size)
  claim if succeeds {
    result.frame_size == frame_size and are_as_stated(result.fields, list)
  }

  claim if succeeds {
    every field in result.fields { field.misses() == 0 }
  }

  claim if list.is_empty() { succeeds and identical(result, StatedFields.new(frame_size)) }

  var fields = List<Field>(), owners = Map<Int, Size>()
  for index, stated in list {
    // The owners are just the bits of the fields so far, so they show any overlap.
    invariant every bit, owner in owners {
      0 <= bit < 8 * frame_size and owner < index and list[owner].covers(bit)
    }

    invariant every earlier in 0..index {
      every bit: Int {
        if list[earlier].covers(bit) { owners.has(bit) }
      }
    }

    field = stated.to_field(frame_size) catch problem { fail BadField { index, problem } }
    if owner_of_any(owners, field) is some(other) {
      fail BadField { index, problem: :overlaps(other) }
    }

    mark_owner(edit owners, field, index)
    fields.push(field)
  }

  StatedFields { frame_size, fields, owners }
}

// Counts a miss for each field whose rule the frame breaks.
pub fn StatedFields.add(edit self, previous: List<u8>?, frame: [u8]) {
  require frame.size == @frame_size, previous is none or previous?.size == frame.size

  claim @frame_size == old @frame_size and @fields.size == old @fields.size
  claim every at, field in @fields { is_miss_counted(old @fields[at], field, previous, frame) }

  for edit field in @fields {
    if breaks_rule(field, previous, frame) and edit field.kind is :stated(stated) {
      stated.edit_value(value => value.misses += 1)
    }
  }
}

pub fn StatedFields.has(self, bit: Int) -> Bool { @owners.has(bit) }

pub fn StatedFields.field_at(self, bit: Int) -> Field? { @fields[try @owners.get(bit)] }

fn owner_of_any(owners: Map<Int, Size>, field: Field) -> Size? {
  claim if result is some(owner) {
    any bit: Int { field.covers(bit) and owners.get(bit) == owner }
  }

  claim if result is none {
    every bit: Int { not (field.covers(bit) and owners.has(bit)) }
  }

  field.bits().filter_map(bit => owners.get(bit)).first()
}

fn mark_owner(edit owners: Map<Int, Size>, field: Field, index: Size) {
  claim every bit: Int {
    owners.get(bit) == if field.covers(bit) { some(index) } else { (old owners).get(bit) }
  }

  bits = field.bits()
  for at, bit in bits {
    invariant every other: Int {
      owners.get(other) == if bits[..at].has(other) { some(index) } else { (old owners).get(other) }
    }

    owners[bit] = index
  }
}

fn StatedField.to_field(self, frame_size: FrameSize) -> Field fails Problem {
  claim never panics
  claim fails == not @meets_terms(frame_size)
  claim if succeeds {
    is_as_stated(result, self) and result.misses() == 0 and is_checkable(result, frame_size)
  }

  claim if succeeds {
    every bit: Int { result.covers(bit) == @covers(bit) }
  }

  width = Width.of(@width) else fail :bad_width
  if not (0 <= @low_bit < 8 * frame_size) { fail :off_frame }
  spans_bytes = @low_bit % 8 + width > 8
  if spans_bytes and @byte_order is none { fail :no_byte_order }
  kind: StatedKind = match @kind {
    :value(_) | :checksum(_) => @kind
    :counter(counter) => :counter(checked_counter(counter, width))
  }

  field = Field {
    low_bit: @low_bit,
    width,
    byte_order: if spans_bytes { @byte_order } else { none },
    kind: :stated(Frozen.of(Stated { kind })),
  }

  if not (0 <= field.bit(width - 1) < 8 * frame_size) { fail :off_frame }
  if kind is :checksum(checksum) { check_checksum(checksum, field, frame_size) }
  field
}

// Fills in the modulus, if it was left out.
fn checked_counter(counter: StatedCounter, width: Width) -> StatedCounter fails Problem {
  modulus = counter.modulus_at(width)
  if not (2 <= modulus <= i128(1) << width) { fail :bad_modulus }
  if counter.step == 0 or not (-modulus < counter.step < modulus) { fail :bad_step }
  StatedCounter { ..counter, modulus }
}

fn check_checksum(checksum: Checksum, field: Field, frame_size: FrameSize) fails Problem {
  if not can_have_width(checksum.method, field.width) { fail :bad_checksum_width }
  if field.low_bit % 8 != 0 { fail :not_whole_bytes }
  if checksum.first_byte > checksum.last_byte { fail :empty_range }
  if checksum.first_byte < 0 or checksum.last_byte >= frame_size { fail :range_off_frame }

  // It has two bytes at most, so these are all of them.
  for byte in [field.low_bit / 8, field.bit(field.width - 1) / 8] {
    if checksum.first_byte <= byte <= checksum.last_byte { fail :inside_range }
  }
}

table can_have_width(method: Method, width: Int) -> Bool {
  :sum or :xor   | 8  => true
  :sum or :crc16 | 16 => true
  _              | _  => false
}

// Whether each field meets the terms for frames of this many bytes, and no two share a bit.
pub spec fn is_acceptable(list: [StatedField], size: Int) -> Bool {
  every at, stated in list {
    stated.meets_terms(size) and every earlier in 0..at {
      every bit: Int { not (stated.covers(bit) and list[earlier].covers(bit)) }
    }
  }
}

spec fn StatedField.meets_terms(self, size: Int) -> Bool {
  if not (1 <= @width <= 64) or (@spans_bytes() and @byte_order is none) { return false }
  (first, last) = @byte_range()
  0 <= first and last < size and match @kind {
    :value(_) => true
    :counter(counter) => {
      modulus = counter.modulus else (1 << @width)
      2 <= modulus <= 1 << @width and 0 < max(counter.step, -counter.step) < modulus
    }
    :checksum(checksum) => 0 <= checksum.first_byte <= checksum.last_byte < size
      and (last < checksum.first_byte or checksum.last_byte < first)
      and @width == 8 * (last - first + 1)
      and match checksum.method {
        :sum => @width == 8 or @width == 16
        :xor => @width == 8
        :crc16 => @width == 16
      }
  }
}

spec fn StatedField.spans_bytes(self) -> Bool { @low_bit.floor_mod(8) + @width > 8 }

// The first and the last of the bytes that the field has bits in.
spec fn StatedField.byte_range(self) -> (Int, Int) {
  low = @low_bit.floor_div(8)
  others = (@low_bit.floor_mod(8) + @width - 1).floor_div(8)
  if @byte_order is :big_endian { (low - others, low) } else { (low, low + others) }
}

pub spec fn StatedField.covers(self, bit: Int) -> Bool {
  bytes_up = if @byte_order is :big_endian {
    @low_bit.floor_div(8) - bit.floor_div(8)
  } else {
    bit.floor_div(8) - @low_bit.floor_div(8)
  }

  0 <= 8 * bytes_up + bit.floor_mod(8) - @low_bit.floor_mod(8) < @width
}

pub spec fn are_as_stated(fields: [Field], list: [StatedField]) -> Bool {
  fields.size == list.size and every at, field in fields { is_as_stated(field, list[at]) }
}

// A field within one byte has no order, and a counter's modulus is filled in.
pub spec fn is_as_stated(field: Field, stated: StatedField) -> Bool {
  :stated(found) = field.kind else return false
  field.low_bit == stated.low_bit
    and field.width == stated.width
    and field.byte_order == (if stated.spans_bytes() { stated.byte_order } else { none })
    and if stated.kind is :counter(StatedCounter { step, modulus: none }) {
      found.kind is :counter(counter)
        and counter.step == step
        and counter.modulus is some(modulus)
        and modulus == 1 << field.width
    } else {
      found.kind == stated.kind
    }
}

// Whether two stated fields differ in nothing but their misses.
pub spec fn are_alike(field: Field, other: Field) -> Bool {
  field.low_bit == other.low_bit
    and field.width == other.width
    and field.byte_order == other.byte_order
    and field.kind is :stated(one)
    and other.kind is :stated(another)
    and one.kind == another.kind
}

pub spec fn is_miss_counted(was: Field, now: Field, previous: List<u8>?, frame: [u8]) -> Bool {
  are_alike(was, now)
    and was.kind is :stated(before)
    and now.kind is :stated(after)
    and after.misses == before.misses + Int(is_miss(was, previous, frame))
}
