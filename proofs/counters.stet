// Why tallies that fit an addition show that a counter's step held in every step of the stream.
//
// The tallies only have totals. But each total that matters is either zero or as large as it could
// be, so it says something about every step. From there it's the schoolbook addition of two
// numbers.

part of proved

proof fn counter_held(profile: Profile, field: Field, steps: [Step]) {
  require has_right_number(field, profile), profile.fresh_step_count() == steps.size
  require every bit in 0..8 * profile.frame_size { are_flips_exact(profile.bits[bit], steps, bit) }
  require are_pairs_exact(profile, steps)

  claim every step in steps {
    if field.kind is :counter(pace) { keeps_pace(field, pace, step) }
  }

  claim is_steadiness_seen(field, steps)

  :counter(pace) = field.kind else return
  prove every place in 0..field.width {
    field.bit_at(place + 1)
      == neighbor_above(field.bit_at(place), field.byte_order else :little_endian)
  }

  prove every links: List<Link> {
    if are_links_of(links, field, profile) and is_pace_of(pace, links) {
      every step in steps { keeps_pace(field, pace, step) }
    }
  } by {
    pace_held(field, pace, links, steps)
  }

  prove every links: List<Link> {
    every amount: Int {
      if are_links_of(links, field, profile)
          and is_pace_of(pace, links)
          and every step in steps { moves_by(field, amount, step) } {
        pace is :every_frame(_)
      }
    }
  } by {
    steady_is_seen(field, pace, links, steps, amount)
  }
}

proof fn pace_held(field: Field, pace: Pace, links: [Link], steps: [Step]) {
  require are_tallies_of(links, field, steps), is_pace_of(pace, links)

  claim every step in steps { keeps_pace(field, pace, step) }

  if pace is :uneven { return }
  flips_only_in_moves(steps, field.bit_at(0), field.bit_at(0))
  prove every place in 0..links.size {
    every step in steps { follows_addition(field, links, step, place) }
  } by {
    every_step_follows(field, links, steps, place)
  }

  prove every step in steps { keeps_pace(field, pace, step) } by {
    adds_step(field, links, step, links.size)
    if pace is :every_frame(size) | :some_frames(size) {
      modulus = 1 << field.width
      wraps(field.value_in(step.before), size, field.value_in(step.after), modulus)
    }
  }
}

// From the totals to each step, by induction on the place.
proof fn every_step_follows(field: Field, links: [Link], steps: [Step], place: Int) {
  require are_tallies_of(links, field, steps), 0 <= place < links.size
  require every at in 0..links.size { fits_addition(links, at) }

  claim every step in steps { follows_addition(field, links, step, place) }

  if place > 0 { every_step_follows(field, links, steps, place - 1) }
  bottom = field.bit_at(0)
  lower = field.bit_at(place)
  upper = field.bit_at(place + 1)
  link = links[place]
  prove fits_addition(links, place)

  when_lower_moves(steps, lower, upper, 1)
  when_lower_moves(steps, lower, upper, -1)
  when_lower_stays(steps, lower, upper)
  flips_only_in_moves(steps, bottom, lower)
  prove link.lower.flips() == flips_in(steps, lower)

  // When the lower bit flipped, its direction settled what the upper did.
  prove every step in steps {
    if step.flipped(lower) {
      step.flipped(upper) == (digit_at(links, place + 1) == (step.move(lower) == 1))
    }
  }

  // When it stayed, the upper flipped in every move if their digits differ, and otherwise never.
  prove every step in steps {
    if not step.flipped(lower) {
      step.flipped(upper)
        == (step.flipped(bottom) and digit_at(links, place + 1) != digit_at(links, place))
    }
  }
}

// The upper bit never flipped when the lower moved this way, or it always did.
proof fn when_lower_moves(steps: [Step], lower: Int, upper: Int, way: Int) {
  spec together = flips_along(steps, lower, way, upper)

  claim together <= moves_in(steps, lower, way)
  claim if together == 0 {
    every step in steps {
      if step.move(lower) == way { not step.flipped(upper) }
    }
  }

  claim if together == moves_in(steps, lower, way) {
    every step in steps {
      if step.move(lower) == way { step.flipped(upper) }
    }
  }
}

// The upper bit never flipped when the lower stayed, or it always did.
proof fn when_lower_stays(steps: [Step], lower: Int, upper: Int) {
  spec alone = steps.count(step => step.flipped(upper) and not step.flipped(lower))
  spec stays = steps.size - flips_in(steps, lower)

  claim alone == flips_alone(steps, lower, upper)
  claim 0 <= alone <= stays
  claim if alone == 0 {
    every step in steps { step.flipped(lower) or not step.flipped(upper) }
  }

  claim if alone == stays {
    every step in steps { step.flipped(lower) or step.flipped(upper) }
  }
}

// The number moved in every step, or a bit flipped in every move.
proof fn flips_only_in_moves(steps: [Step], bottom: Int, bit: Int) {
  require every step in steps {
    if step.flipped(bit) { step.flipped(bottom) }
  }

  claim flips_in(steps, bit) <= flips_in(steps, bottom) <= steps.size
  claim if flips_in(steps, bottom) == steps.size {
    every step in steps { step.flipped(bottom) }
  }

  claim if flips_in(steps, bit) == flips_in(steps, bottom) {
    every step in steps { step.flipped(bit) == step.flipped(bottom) }
  }
}

// From the bits to the number. In a move, the bits up to `place` gain the step's digits, less what
// they carry out.
proof fn adds_step(field: Field, links: [Link], step: Step, place: Int) {
  require 0 <= place <= links.size
  require every at in 0..links.size { follows_addition(field, links, step, at) }

  spec gained = gain(field, step, place + 1)

  claim if step.flipped(field.bit_at(0)) {
    gained
      == low_step(links, place + 1)
        - if carries_out(field, links, step, place) { 1 << (place + 1) } else { 0 }
  } else {
    gained == 0 and not step.flipped(field.bit_at(place))
  }

  if place > 0 { adds_step(field, links, step, place - 1) }
}

proof fn wraps(from: Int, amount: Int, to: Int, modulus: Int) {
  require 0 <= to < modulus

  claim if from + amount == to or from + amount == to + modulus or from + amount == to - modulus {
    (from + amount).floor_mod(modulus) == to
  }
}

// Whether the links are the exact tallies of a field's bits over these steps.
spec fn are_tallies_of(links: [Link], field: Field, steps: [Step]) -> Bool {
  links.size == field.width - 1 and every place, link in links {
    lower = field.bit_at(place)
    upper = field.bit_at(place + 1)
    link.fresh_steps == steps.size
      and link.lower.flips() > 0
      and are_flips_exact(link.lower, steps, lower)
      and are_flips_exact(link.upper, steps, upper)
      and link.pair.with_rise == flips_along(steps, lower, 1, upper)
      and link.pair.with_fall == flips_along(steps, lower, -1, upper)
  }
}

// Whether the bit above `place` did in one step what the addition makes it do. The number moved if
// its lowest bit flipped.
spec fn follows_addition(field: Field, links: [Link], step: Step, place: Int) -> Bool {
  moved = step.flipped(field.bit_at(0))
  step.flipped(field.bit_at(place + 1))
    == (moved and digit_at(links, place + 1) != carries_out(field, links, step, place))
}

// In a move, a bit carries if it fell, or if it stayed and the step has a 1 in its place.
spec fn carries_out(field: Field, links: [Link], step: Step, place: Int) -> Bool {
  bit = field.bit_at(place)
  if step.flipped(bit) { step.move(bit) == -1 } else { digit_at(links, place) }
}

spec fn flips_in(steps: [Step], bit: Int) -> Int {
  claim result == moves_in(steps, bit, 1) + moves_in(steps, bit, -1)

  steps.count(step => step.flipped(bit))
}

spec fn flips_alone(steps: [Step], lower: Int, upper: Int) -> Int {
  flips_in(steps, upper)
    - flips_along(steps, lower, 1, upper)
    - flips_along(steps, lower, -1, upper)
}
