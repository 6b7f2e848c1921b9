// What it takes to break a stated field's rule. A profile and a monitor both go by this.
import ./field { Field, StatedCounter }

// `previous` is none if the frame comes first or follows a break.
pub fn breaks_rule(field: Field, previous: List<u8>?, frame: [u8]) -> Bool {
  :stated(stated) = field.kind else return false
  match stated.kind {
    :value(_) => false
    :counter(counter) => not is_next_count(field, counter, previous, frame)
  }
}

fn is_next_count(field: Field, counter: StatedCounter, previous: List<u8>?, frame: [u8]) -> Bool {
  modulus = counter.modulus_at(field.width)
  count = field.read_inside(frame)
  before = previous else return count < modulus
  count == (field.read_inside(before) + counter.step).floor_mod(modulus)
}
