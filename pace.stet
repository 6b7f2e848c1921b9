// Works out from the tallies whether a number has always moved by the same step.
//
// When a fixed step is added, each carry shows in the bit that it comes from. If that bit rose,
// there was no carry. If it fell, there was one. If it stayed, the carry equals the step's bit in
// that place. So what one bit does settles whether the next one flips, and the tallies of
// neighbors are enough to tell whether that held in every step.
import ./field { Pace, max_width, signed }
import ./links { Link }

// The links run up from the number's lowest bit, which flips whenever the number moves.
pub fn pace_of(links: [Link]) -> Pace {
  require 1 <= links.size < max_width

  claim is_pace_of(result, links)

  moves = links[0].lower.flips()
  always_moves = moves == links[0].fresh_steps
  var step: i128 = 1, lower_digit = true
  for place, link in links {
    invariant lower_digit == digit_at(links, place) and step == low_step(links, place + 1)
    invariant every done in 0..place { fits_addition(links, done) }

    digit = link.step_digit() else return :uneven
    if digit == lower_digit {
      if link.upper_alone() != 0 { return :uneven }
    } else {
      // The upper bit has to flip in each move where the lower stays. If the number sometimes
      // holds, the tallies can't show that its flips came in those moves.
      stays = moves - link.lower.flips()
      if link.upper_alone() != stays or (stays > 0 and not always_moves) { return :uneven }
    }

    if digit { step += i128(2) << place }
    lower_digit = digit
  }

  signed_step = Int(signed(step, links.size + 1))
  if always_moves { :every_frame(signed_step) } else { :some_frames(signed_step) }
}

// Whether the tallies are those of a number that moves at this pace. proofs/counters.stet shows
// that the number then did so in every step.
pub spec fn is_pace_of(pace: Pace, links: [Link]) -> Bool {
  match pace {
    :every_frame(step) => is_step_of(step, links) and links[0].lower.flips() == links[0].fresh_steps
    :some_frames(step) => is_step_of(step, links) and links[0].lower.flips() != links[0].fresh_steps
    :uneven => any place in 0..links.size { not fits_addition(links, place) }
  }
}

// The step may be given as a negative number.
pub spec fn is_step_of(step: Int, links: [Link]) -> Bool {
  width = links.size + 1
  links.size > 0
    and (step == low_step(links, width) or step == low_step(links, width) - (1 << width))
    and every place in 0..links.size { fits_addition(links, place) }
}

// The step's digit in a place. The lowest is 1, since the number's lowest bit flips in every move.
pub spec fn digit_at(links: [Link], place: Int) -> Bool {
  link = links.get(place - 1) else return true
  link.pair.with_rise > 0 or link.pair.with_fall != link.lower.falls
}

// The number that the step's lowest `count` digits spell.
pub spec fn low_step(links: [Link], count: Int) -> Int {
  claim if count >= 0 { 0 <= result < 1 << count }

  if count <= 0 { return 0 }
  low_step(links, count - 1) + if digit_at(links, count - 1) { 1 << (count - 1) } else { 0 }
}

// Whether the bit above `place` flipped as often as adding the step would make it, both when the
// bit in that place flipped and when it stayed.
pub spec fn fits_addition(links: [Link], place: Int) -> Bool {
  link = links.get(place) else return false
  moves = links[0].lower.flips()
  stays = moves - link.lower.flips()
  digit = digit_at(links, place + 1)
  link.pair.with_rise == (if digit { link.lower.rises } else { 0 })
    and link.pair.with_fall == (if digit { 0 } else { link.lower.falls })
    and if digit == digit_at(links, place) {
      link.upper_alone() == 0
    } else {
      link.upper_alone() == stays and (stays <= 0 or moves == links[0].fresh_steps)
    }
}
