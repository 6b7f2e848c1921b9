// The patterns that held in every frame of a profile, and what it takes to break one.
import ./bits { is_set }
import ./field { Field, Kind, Stated }
import ./mirrors { Mirror }
import ./profile { Profile }
import ./rules { breaks_rule, is_checkable }

pub type Pattern =
  | constant(ConstantBit)
  | mirror(Mirror)
  | counter(SteadyCounter)
  | toggle(TogglingBit)
  | stated(Field)  // The rule of a stated counter or checksum, which is in the field's kind.

pub data ConstantBit { bit: Size, is_set: Bool }

// A field that moves by `step` from one frame to the next, wrapping at its width. It may hold if it
// ever did, even if that was only in repeats, which its field's kind leaves out.
pub data SteadyCounter { field: Field, step: Int, may_hold: Bool }

// A bit that flips from each frame to the next, as a heartbeat does.
pub data TogglingBit { bit: Size }

Pattern is Shown {
  fn text(self) -> Text {
    match self {
      :constant(constant) => "bit {constant.bit} is {Int(constant.is_set)}"
      :mirror(mirror) => "{mirror}"
      :counter(counter) => {
        or_hold = if counter.may_hold { " or 0" } else { "" }
        "bits {counter.field.bits_text()} step by {counter.step}{or_hold}"
      }
      :toggle(toggle) => "bit {toggle.bit} toggles"
      :stated(field) => "bits {field.bits_text()} {rule_text(field.kind)}"
    }
  }
}

fn rule_text(kind: Kind) -> Text {
  match kind {
    :stated(Stated { kind: :counter(counter), .. }) => "step by {counter}"
    :stated(Stated { kind: :checksum(checksum), .. }) => "are the {checksum}"
    else => "have no rule"  // No layout has such a pattern, but a caller can build one.
  }
}

// The constants, the mirrors, the guessed counters, the toggling bits that no step covers, and then
// the stated rules that never missed. No constant or mirror names a stated bit.
pub fn patterns_of(profile: Profile, fields: [Field]) -> List<Pattern> {
  claim every pattern in result {
    match pattern {
      :constant(constant) => constant.bit < profile.bits.size
        and profile.is_constant(constant.bit)
        and not profile.stated.has(constant.bit)
        and constant.is_set == (profile.bits[constant.bit].sets > 0)
      :mirror(mirror) => profile.mirrors().has(mirror) and not names_stated_bit(mirror, profile)
      :counter(counter) => fields.has(counter.field) and counter.is_from(profile)
      :toggle(toggle) => needs_toggle(profile, fields, toggle.bit)
      :stated(field) => fields.has(field) and has_kept_rule(field)
    }
  }

  // None is left out.
  claim has_constants(result, profile)
  claim has_mirrors(result, profile)
  claim has_steps(result, profile, fields)
  claim has_toggles(result, profile, fields)
  claim has_kept_rules(result, fields)

  var patterns = List<Pattern>()
  for bit, counts in profile.bits {
    if profile.is_constant(bit) and not profile.stated.has(bit) {
      patterns.push(:constant(ConstantBit { bit, is_set: counts.sets > 0 }))
    }
  }

  for mirror in profile.mirrors() {
    if profile.stated.has(mirror.bit) or profile.stated.has(mirror.source) { continue }
    patterns.push(:mirror(mirror))
  }

  counters = fields.filter_map(field => steady_counter(profile, field))
  rules = fields.filter(field => has_rule_to_watch(field))
  stepping = counters.map(counter => counter.field)
    + rules.filter(field => field.kind is :stated(Stated { kind: :counter(_), .. }))
  prove every bit: Int {
    stepping.any(field => field.covers(bit)) == is_in_watched_counter(fields, bit)
  }

  for counter in counters { patterns.push(:counter(counter)) }
  for toggle in toggles_of(profile, stepping) { patterns.push(:toggle(toggle)) }
  for field in rules { patterns.push(:stated(field)) }
  patterns
}

fn steady_counter(profile: Profile, field: Field) -> SteadyCounter? {
  match field.kind {
    :counter(:every_frame(step)) => SteadyCounter {
      field,
      step,
      may_hold: profile.repeat_count > 0,
    }
    :counter(:some_frames(step)) => SteadyCounter { field, step, may_hold: true }
    :counter(:uneven) | :constant(_) | :flag | :measured(_) | :noise | :stated(_) => none
  }
}

fn has_rule_to_watch(field: Field) -> Bool {
  field.kind is :stated(stated) and stated.kind is not :value(_) and stated.misses == 0
}

// The bits that toggle, lowest first, apart from those of the fields whose steps are watched.
fn toggles_of(profile: Profile, stepping: [Field]) -> List<TogglingBit> {
  claim every bit: Size {
    result.has(TogglingBit { bit })
      == (bit < profile.bits.size
        and profile.toggles(bit)
        and not stepping.any(field => field.covers(bit)))
  }

  var covered = Set<Int>()
  for at, field in stepping {
    invariant every bit: Int {
      covered.has(bit) == stepping[..at].any(done => done.covers(bit))
    }

    covered.extend(field.bits())
  }

  var toggles = List<TogglingBit>()
  for bit in 0..profile.bits.size {
    if profile.toggles(bit) and not covered.has(bit) { toggles.push(TogglingBit { bit }) }
  }

  toggles
}

// `previous` is none if the frame comes first or follows a break, and a counter or a toggling bit
// may then be anywhere.
internal fn Pattern.is_broken_by(self, previous: List<u8>?, frame: [u8]) -> Bool {
  proved require @fits(frame.size), previous is none or previous?.size == frame.size

  claim never panics

  // The commonest kinds come first. With one `match`, a check took a fifth longer.
  if self is :constant(constant) { return is_set(frame, constant.bit) != constant.is_set }
  if self is :mirror(mirror) {
    return (is_set(frame, mirror.bit) != is_set(frame, mirror.source)) != mirror.is_inverse
  }

  if self is :stated(field) { return breaks_rule(field, previous, frame) }
  before = previous else return false
  if self is :counter(counter) { return not counter.allows(before, frame) }
  self is :toggle(toggle) and is_set(before, toggle.bit) == is_set(frame, toggle.bit)
}

fn SteadyCounter.allows(self, before: [u8], after: [u8]) -> Bool {
  from = @field.read_inside(before)
  to = @field.read_inside(after)
  (@may_hold and to == from) or (to - from - @step) % (i128(1) << @field.width) == 0
}

// Whether a counter's step is the one that its field's kind gives.
pub spec fn SteadyCounter.has_pace_of_field(self) -> Bool {
  @field.kind == :counter(:every_frame(@step)) or @field.kind == :counter(:some_frames(@step))
}

// Whether it also may hold exactly if its field's kind says so, or the profile has had a repeat.
pub spec fn SteadyCounter.is_from(self, profile: Profile) -> Bool {
  @has_pace_of_field()
    and @may_hold == (@field.kind is :counter(:some_frames(_)) or profile.repeat_count > 0)
}

// Whether no guessed constant bit is left out.
pub spec fn has_constants(patterns: [Pattern], profile: Profile) -> Bool {
  every bit, counts in profile.bits {
    if profile.is_constant(bit) and not profile.stated.has(bit) {
      patterns.has(:constant(ConstantBit { bit, is_set: counts.sets > 0 }))
    }
  }
}

// Whether no guessed step is left out.
pub spec fn has_steps(patterns: [Pattern], profile: Profile, fields: [Field]) -> Bool {
  every field in fields { has_counter_for(patterns, field, profile.repeat_count > 0) }
}

// Whether the patterns include this field's step, if it has one.
pub spec fn has_counter_for(patterns: [Pattern], field: Field, has_repeats: Bool) -> Bool {
  match field.kind {
    :counter(:every_frame(step)) =>
      patterns.has(:counter(SteadyCounter { field, step, may_hold: has_repeats }))
    :counter(:some_frames(step)) =>
      patterns.has(:counter(SteadyCounter { field, step, may_hold: true }))
    else => true
  }
}

// Whether no mirror between guessed bits is left out.
pub spec fn has_mirrors(patterns: [Pattern], profile: Profile) -> Bool {
  every mirror in profile.mirrors() {
    names_stated_bit(mirror, profile) or patterns.has(:mirror(mirror))
  }
}

pub spec fn names_stated_bit(mirror: Mirror, profile: Profile) -> Bool {
  profile.stated.has(mirror.bit) or profile.stated.has(mirror.source)
}

// Whether no stated rule that never missed is left out.
pub spec fn has_kept_rules(patterns: [Pattern], fields: [Field]) -> Bool {
  every field in fields {
    if has_kept_rule(field) { patterns.has(:stated(field)) }
  }
}

// Whether a field is a stated counter or checksum with no misses.
pub spec fn has_kept_rule(field: Field) -> Bool {
  field.kind is :stated(Stated { kind: :counter(_) | :checksum(_), misses: 0 })
}

// Whether no toggling bit is left out.
pub spec fn has_toggles(patterns: [Pattern], profile: Profile, fields: [Field]) -> Bool {
  every bit in 0..profile.bits.size {
    if needs_toggle(profile, fields, bit) { patterns.has(:toggle(TogglingBit { bit })) }
  }
}

pub spec fn needs_toggle(profile: Profile, fields: [Field], bit: Int) -> Bool {
  0 <= bit < profile.bits.size and profile.toggles(bit) and not is_in_watched_counter(fields, bit)
}

// Whether a bit lies in a guessed counter that has a step, or a stated one with no misses.
pub spec fn is_in_watched_counter(fields: [Field], bit: Int) -> Bool {
  any field in fields {
    field.covers(bit)
      and (field.kind is :counter(:every_frame(_) | :some_frames(_))
        or field.kind is :stated(Stated { kind: :counter(_), misses: 0 }))
  }
}

// Whether the pattern can be checked on frames of this many bytes.
pub spec fn Pattern.fits(self, size: Int) -> Bool {
  match self {
    :constant(constant) => constant.bit < 8 * size
    :mirror(mirror) => mirror.source < mirror.bit < 8 * size
    :counter(counter) => counter.field.fits(size) and counter.has_pace_of_field()
    :toggle(toggle) => toggle.bit < 8 * size
    :stated(field) => is_checkable(field, size)
  }
}
