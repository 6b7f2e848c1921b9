// Divides a frame into fields.
import unicode
import ./bits { ByteOrder, FrameSize, rank }
import ./byte_orders { byte_orders }
import ./classify { field_from, is_sound_guess }
import ./field { Field, Kind }
import ./mirrors { Mirror }
import ./misleading/sign_flags
import ./pattern {
  Pattern, has_constants, has_kept_rules, has_mirrors, has_steps, has_toggles, patterns_of,
}
import ./profile { Profile }

pub type Layout {
  pub readonly frame_size: FrameSize,

  // In the order of their lowest-numbered bits.
  pub readonly fields: List<Field>,
  pub readonly mirrors: List<Mirror>,

  // What held in every frame, for a Monitor to check.
  pub readonly patterns: List<Pattern>,
}
  // Every bit of the frame is in exactly one field, and no field runs off either end.
  claim every bit: Int {
    @fields.count(field => field.covers(bit)) == Int(0 <= bit < 8 * @frame_size)
  }

  // So each can be read from any frame of the right size.
  claim every field in @fields { field.fits(@frame_size) }
  claim every pattern in @patterns { pattern.fits(@frame_size) }

// A table of the fields, then the mirrors, and then the toggling bits. The mirrors within one
// field, such as its sign bits, are left out.
Layout is Shown {
  fn text(self) -> Text {
    var rows: List<List<Text>> = [["bits", "width", "order", "kind"]]
    var field_at = List.filled(8 * @frame_size, 0)
    for index, field in @fields {
      order = match field.byte_order {
        none => "-"
        :little_endian => "little"
        :big_endian => "big"
      }

      rows.push([field.bits_text(), "{field.width}", order, "{field.kind}"])
      for bit in field.bits() { field_at[bit] = index }
    }

    var text: Text = unicode.format_table(rows, []).trim_end()
    for mirror in @mirrors {
      if field_at[mirror.bit] != field_at[mirror.source] { text.add("\n{mirror}") }
    }

    for pattern in @patterns {
      if pattern is :toggle(_) { text.add("\n{pattern}") }
    }

    text
  }
}

pub data NoFrames {}

NoFrames is Shown {
  fn text(self) -> Text { "a layout needs at least one frame" }
}

// Proposes a layout for the frames so far. The profile can go on taking frames.
pub fn Layout.propose(profile: Profile) -> Layout fails NoFrames {
  claim never panics
  claim fails == (profile.frame_count == 0)
  claim if succeeds { result.frame_size == profile.frame_size }
  claim if succeeds { result.mirrors == profile.mirrors() }
  claim if succeeds { result.patterns == patterns_of(profile, result.fields) }
  claim if succeeds {
    every field in result.fields {
      is_sound_guess(field, profile) or profile.stated.fields.has(field)
    }
  }

  claim if succeeds {
    every field in profile.stated.fields { result.fields.has(field) }
  }

  // These follow from the claims on `patterns_of`, but the laws are quicker to prove from here.
  claim if succeeds { has_constants(result.patterns, profile) }
  claim if succeeds { has_mirrors(result.patterns, profile) }
  claim if succeeds { has_steps(result.patterns, profile, result.fields) }
  claim if succeeds { has_toggles(result.patterns, profile, result.fields) }
  claim if succeeds { has_kept_rules(result.patterns, result.fields) }

  if profile.frame_count == 0 { fail NoFrames {} }
  orders = byte_orders(profile)
  var fields = profile.stated.fields, start = 0
  for byte, order in orders {
    invariant byte < orders.size or start == byte
    invariant every bit: Int {
      fields.count(field => field.covers(bit))
        == Int(0 <= bit < 8 * start or profile.stated.has(bit))
    }

    invariant every field in fields {
      field.fits(profile.frame_size)
        and (is_sound_guess(field, profile) or profile.stated.fields.has(field))
    }

    invariant every field in profile.stated.fields { fields.has(field) }

    if orders.get(byte + 1) == order { continue }
    fields.append(divide(profile, start, byte + 1, order))
    start = byte + 1
  }

  fields.sort_by(field => field.first_bit())
  patterns = patterns_of(profile, fields)
  Layout { frame_size: profile.frame_size, fields, mirrors: profile.mirrors(), patterns }
}

// The order of the fields that span bytes. It's none if there are no such fields, or they disagree.
pub fn Layout.byte_order(self) -> ByteOrder? {
  orders = @fields.filter_map(field => field.byte_order)
  first = try orders.first()
  if orders.all(order => order == first) { first } else { none }
}

// Divides the bytes start..end, which have the same order, from their least significant bit up. It
// leaves out the stated bits.
fn divide(profile: Profile, start: Size, end: Size, order: ByteOrder) -> List<Field> {
  require start < end <= profile.frame_size

  claim every field in result {
    field.fits(profile.frame_size) and is_sound_guess(field, profile)
  }

  claim every bit: Int {
    result.count(field => field.covers(bit))
      == Int(8 * start <= bit < 8 * end and not profile.stated.has(bit))
  }

  lowest = rank(8 * if order is :little_endian { start } else { end - 1 }, order)
  limit = lowest + 8 * (end - start)
  var fields = List<Field>(), gap_start = lowest, below: Kind? = none
  for at in lowest..limit {
    invariant lowest <= gap_start <= at
    invariant every field in fields {
      field.fits(profile.frame_size) and is_sound_guess(field, profile)
    }

    invariant every bit: Int {
      if gap_start <= rank(bit, order) < at { not profile.stated.has(bit) }
    }

    invariant every bit: Int {
      fields.count(field => field.covers(bit))
        == Int(lowest <= rank(bit, order) < gap_start and not profile.stated.has(bit))
    }

    stated = profile.stated.field_at(rank(at, order)) else continue
    fields.append(divide_gap(profile, gap_start, at, order, below))
    below = stated.kind
    gap_start = at + 1
  }

  fields.append(divide_gap(profile, gap_start, limit, order, below))
  fields
}

// Divides the bits that have the ranks lowest..limit, none of which is stated. `below` is the kind
// of the stated field just under them.
fn divide_gap(
  profile: Profile,
  lowest: Int,
  limit: Int,
  order: ByteOrder,
  below: Kind?,
) -> List<Field> {
  proved require lowest <= limit
  proved require every bit: Int {
    if lowest <= rank(bit, order) < limit { 0 <= bit < profile.bits.size }
  }

  claim every field in result {
    field.fits(profile.frame_size) and is_sound_guess(field, profile)
  }

  claim every bit: Int {
    result.count(field => field.covers(bit)) == Int(lowest <= rank(bit, order) < limit)
  }

  var fields = List<Field>(), at = lowest
  while at < limit {
    invariant every bit: Int {
      fields.count(field => field.covers(bit)) == Int(lowest <= rank(bit, order) < at)
    }

    field = field_from(profile, rank(at, order), order, limit - at, fields.last()?.kind else below)
    if sign_flags.value_and_flag(profile, field, order, limit - at) is some((value, flag)) {
      fields.push(value)
      fields.push(flag)
      at += value.width + 1
    } else {
      fields.push(field)
      at += field.width
    }
  }

  fields
}
