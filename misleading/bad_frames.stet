// The rule for one blank or garbled frame: an outlier, which is a bit that differs in just one
// frame, is only part of a number if that's a counter with a step.
//
// Such a frame flips unrelated bits together, just as a carry would. But a counter only has a step
// if it held in that frame too.
import ../field { Field, max_width }
import ../links { Joint }
import ../pace { pace_of }
import ../profile { Profile }

// Whether a number breaks the rule, and so has to give up its top bit.
pub fn rests_on_one_frame(joints: [Joint]) -> Bool {
  require joints.size < max_width

  joints.any(joint => joint.link.has_outlier)
    and pace_of(joints.map(joint => joint.link)) is :uneven
}

// Whether a number that has no step also has no bit that differs in just one frame.
pub spec fn keeps_outliers_apart(field: Field, profile: Profile) -> Bool {
  field.kind is not (:measured(_) | :noise | :counter(:uneven))
    or every bit in 0..profile.bits.size {
      if field.covers(bit) { not profile.is_outlier(bit) }
    }
}
