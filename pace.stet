// Works out from the tallies whether a number has always moved by the same step.
//
// When a fixed step is added, each carry shows in the bit that it comes from. If that bit rose,
// there was no carry. If it fell, there was one. If it stayed, the carry equals the step's bit in
// that place. So what one bit does settles whether the next one flips, and the tallies of
// neighbors are enough to tell whether that held in every step.
import ./field { Pace, max_width, signed }
import ./links { Link }

// The links run up from the number's lowest bit, which flips whenever the number moves.
pub fn pace_of(links: [Link]) -> Pace {
  require 1 <= links.size < max_width

  moves = links[0].lower.flips()
  always_moves = moves == links[0].steps
  var step: i128 = 1, lower_digit = true
  for place, link in links {
    digit = link.step_digit() else return :uneven
    if digit == lower_digit {
      if link.upper_alone() != 0 { return :uneven }
    } else {
      // The upper bit has to flip in each move where the lower stays. If the number sometimes
      // holds, the tallies can't show that its flips came in those moves.
      stays = moves - link.lower.flips()
      if link.upper_alone() != stays or (stays > 0 and not always_moves) { return :uneven }
    }

    if digit { step += i128(2) << place }
    lower_digit = digit
  }

  signed_step = Int(signed(step, links.size + 1))
  if always_moves { :every_frame(signed_step) } else { :some_frames(signed_step) }
}
