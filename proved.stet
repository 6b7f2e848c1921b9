// The laws about whole streams. This module is only here for its proofs, and the package's users
// can't import it.
//
// laws/ has a file for each subject, in the order of the parts below, and README.md names the law
// behind each line of "What's proved". laws/terms.stet defines their words, and proofs/ has the
// longer arguments.
//
// Most laws are about `profile_of` or `layout_of`, which make the real calls for any list of
// events. `profile_of` is in proofs/tallies.stet, since it's nearly all proof.
part laws/counts, laws/stated_fields, laws/fields, laws/mirrors, laws/counters, laws/patterns
part laws/watching, laws/terms
part proofs/constants, proofs/counters, proofs/hangs, proofs/misses, proofs/patterns
part proofs/repeats, proofs/steady, proofs/tallies

import ./bits { ByteOrder, FrameSize, bit_of, rank }
import ./classify { are_links_of, ever_set, has_right_number }
import ./field { Field, Pace, Stated }
import ./layout { Layout }
import ./links { Link }
import ./mirrors { Mirror }
import ./monitor { Monitor }
import ./pace { digit_at, fits_addition, is_pace_of, is_step_of, low_step }
import ./pattern { ConstantBit, Pattern, TogglingBit, has_counter_for, is_in_watched_counter }
import ./profile { BitCounts, PairCounts, Profile }
import ./rules { is_miss }
import ./stated { StatedField, are_alike, are_as_stated, is_acceptable, is_as_stated }

// Anything that a caller can do to a profile. A frame may have any size.
pub type Event = frame(List<u8>) | break_in_stream

// There's a layout exactly if the stated fields are acceptable, and there has been a frame.
pub fn layout_of(size: FrameSize, stated: [StatedField], events: [Event]) -> Layout {
  claim fails == (not is_acceptable(stated, size) or frames_in(size, events).is_empty())

  Layout.propose(profile_of(size, stated, events))
}
