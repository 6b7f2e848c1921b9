// The converse of counters.stet: why the tallies of a number that always moved by one amount fit an
// addition.
//
// Subtracting one value from the next gives the same digits in every step. So each bit follows the
// one below it in the same way every time, and each total is zero or as large as it could be.

part of proved

proof fn steady_is_seen(field: Field, pace: Pace, links: [Link], steps: [Step], amount: Int) {
  require are_tallies_of(links, field, steps), is_pace_of(pace, links)
  require every step in steps { moves_by(field, amount, step) }

  claim pace is :every_frame(_)

  prove links.size > 0 and links[0].lower.flips() == flips_in(steps, field.bit_at(0))

  first = steps[0]
  prove every step in steps {
    difference(field, step, field.width) == difference(field, first, field.width)
  } by {
    difference_is_amount(field, step, amount)
  }

  prove every step in steps {
    every place in 0..field.width {
      difference_digit(field, step, place) == difference_digit(field, first, place)
    }
  } by {
    same_digits(field, step, first, field.width)
  }

  prove every step in steps {
    step.flipped(field.bit_at(0)) == difference_digit(field, first, 0)
  }

  prove flips_in(steps, field.bit_at(0)) == steps.size and difference_digit(field, first, 0)
  prove every place in 0..links.size {
    is_added(
      links[place],
      difference_digit(field, first, place),
      difference_digit(field, first, place + 1),
    )
  } by {
    prove every step in steps {
      step.flipped(field.bit_at(place + 1))
        == (difference_digit(field, first, place + 1)
          != if step.flipped(field.bit_at(place)) {
            step.move(field.bit_at(place)) == -1
          } else {
            difference_digit(field, first, place)
          })
    } by {
      borrow_passes_up(field, step, place)
    }

    totals_follow(
      links[place],
      steps,
      field.bit_at(place),
      field.bit_at(place + 1),
      difference_digit(field, first, place),
      difference_digit(field, first, place + 1),
    )
  }

  // Each lower bit has flipped, so the tallies show those digits, and they fit at every place.
  prove every place in 0..field.width {
    digit_at(links, place) == difference_digit(field, first, place)
  }
}

proof fn difference_is_amount(field: Field, step: Step, amount: Int) {
  require moves_by(field, amount, step)

  claim difference(field, step, field.width) == amount.floor_mod(1 << field.width)
}

proof fn same_digits(field: Field, step: Step, other: Step, count: Int) {
  require count >= 0, difference(field, step, count) == difference(field, other, count)

  claim every place in 0..count {
    difference_digit(field, step, place) == difference_digit(field, other, place)
  }

  if count > 0 { same_digits(field, step, other, count - 1) }
}

proof fn borrow_passes_up(field: Field, step: Step, place: Int) {
  require place >= 0

  spec bit = field.bit_at(place)

  claim (gain(field, step, place + 1) < 0)
    == if step.flipped(bit) { step.move(bit) == -1 } else { difference_digit(field, step, place) }
}

// From each step to the totals.
proof fn totals_follow(
  link: Link,
  steps: [Step],
  lower: Int,
  upper: Int,
  lower_digit: Bool,
  digit: Bool,
) {
  require link.fresh_steps == steps.size,
    are_flips_exact(link.lower, steps, lower),
    are_flips_exact(link.upper, steps, upper)
  require link.pair.with_rise == flips_along(steps, lower, 1, upper),
    link.pair.with_fall == flips_along(steps, lower, -1, upper)
  require every step in steps {
    step.flipped(upper)
      == (digit != if step.flipped(lower) { step.move(lower) == -1 } else { lower_digit })
  }

  claim is_added(link, lower_digit, digit)

  when_lower_stays(steps, lower, upper)
}

// Whether a link's tallies are those of adding a step with these two digits, every time.
spec fn is_added(link: Link, lower_digit: Bool, digit: Bool) -> Bool {
  link.pair.with_rise == (if digit { link.lower.rises } else { 0 })
    and link.pair.with_fall == (if digit { 0 } else { link.lower.falls })
    and link.upper_alone()
      == if digit == lower_digit { 0 } else { link.fresh_steps - link.lower.flips() }
}

// How much the field's lowest `count` bits gained in a step. If it's negative, they borrowed.
spec fn gain(field: Field, step: Step, count: Int) -> Int {
  field.low_value(step.after, count) - field.low_value(step.before, count)
}

// The same, wrapped at that width.
spec fn difference(field: Field, step: Step, count: Int) -> Int {
  gained = gain(field, step, count)
  if gained < 0 { gained + (1 << count) } else { gained }
}

spec fn difference_digit(field: Field, step: Step, place: Int) -> Bool {
  step.flipped(field.bit_at(place)) != (gain(field, step, place) < 0)
}
