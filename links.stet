// Judges from the tallies whether two neighboring bits belong to the same number.
import ./bits { ByteOrder, bit_above }
import ./profile { BitCounts, PairCounts, Profile }

// The least evidence that counts, as a log-likelihood ratio. Unrelated bits reach it about once in
// 600 times.
pub const min_evidence = 5.0

// Less will do at the top of a number that's already been found, where flips are rare.
const min_hint = 2.0

// A bit whose share of flips is between these is about as restless as a tossed coin.
const busy_share = 0.3
pub const max_noisy_share = 0.8

// Noise follows up to this share of the flips below it. It comes near that in a vibrating value.
const max_followed_share = 0.95

// The tallies of a bit and the next more significant one. Both have flipped. Only the fresh steps
// count, so that no guess depends on how fast the instrument was polled.
pub data Link {
  fresh_steps: Size,
  lower: BitCounts,
  upper: BitCounts,
  pair: PairCounts,
  has_outlier: Bool,  // One of the two, or each, differs in just one frame.
}

pub type Bond =
  | twin   // Neither flips without the other, as in a number's sign bits.
  | count  // The upper bit flips when the lower falls and not when it rises, or the reverse.
  | carry  // The upper bit seldom flips without the lower, as in a number that moves gradually.
  | faint  // It's loose, but a carry seems to tilt the odds.
  | sign   // The upper bit is the lowest sign bit of a wave that's too quick to show a carry.
  | hint   // It looks like a carry, but the upper bit has flipped too seldom to be sure.
  | loose  // They flip together about half the time, as in the noise at the bottom of a number.

// A link inside a field, and why its bits were joined.
pub data Joint { link: Link, bond: Bond }

// Returns none at the edge of the frame, or if either bit has never flipped.
pub fn link_above(profile: Profile, bit: Int, order: ByteOrder) -> Link? {
  require 0 <= bit < profile.bits.size

  claim if result is not none { not profile.is_constant(bit_above(bit, 1, order)) }
  claim if result is some(link) {
    link.is_between(profile, bit, bit_above(bit, 1, order), order)
  }

  pair = try profile.pair_above(bit, order)
  lower = profile.bits[bit]
  upper_bit = bit_above(bit, 1, order)
  upper = profile.bits[upper_bit]
  if lower.flips() == 0 or upper.flips() == 0 { return none }
  has_outlier = profile.is_outlier(bit) or profile.is_outlier(upper_bit)
  Link { fresh_steps: profile.fresh_step_count(), lower, upper, pair, has_outlier }
}

// Returns none if the two bits seem unrelated. It's never `:sign`, which takes a third bit to see.
pub fn Link.bond(self) -> Bond? {
  if @lower.flips() == @pair.together() and @upper_alone() == 0 { return :twin }
  if @is_exact_count() or @is_rough_count() { return :count }
  if @is_carry() { return :carry }
  if @is_faint_carry() { return :faint }
  if @is_loose() { return :loose }
  if @upper_alone() == 0 and @flip_evidence() >= min_hint { :hint } else { none }
}

// How strongly the upper bit's flips depend on what the lower bit does.
pub fn Link.evidence(self) -> F64 { @flip_evidence() + @direction_evidence() }

pub fn Link.is_busy(self) -> Bool { share(@lower.flips(), @fresh_steps) >= busy_share }

// At the top of a number, a carry sends the two bits opposite ways, as from 01 to 10. Only a
// change of sign, from 11 to 00, sends them the same way. A number that wraps around does both.
pub fn Link.is_sign_change(self) -> Bool { share(@pair.same_way, @pair.together()) > 0.9 }

// The upper bit's digit in a fixed step, if a fixed step could explain how it followed the lower.
// Without a digit of its own, it flips on a carry, which is when the lower bit falls.
pub fn Link.step_digit(self) -> Bool? {
  if @pair.with_rise == 0 and @pair.with_fall == @lower.falls { return false }
  if @pair.with_fall == 0 and @pair.with_rise == @lower.rises { true } else { none }
}

pub fn Link.upper_alone(self) -> Int { @upper.flips() - @pair.together() }

pub fn Link.lower_stays(self) -> Int { @fresh_steps - @lower.flips() }

// A perfect fit needs no more evidence, which lets a short stream show a counter. A bit that flips
// every time would fit by accident above one that has flipped once.
fn Link.is_exact_count(self) -> Bool {
  @step_digit() is not none
    and @upper.flips() < @fresh_steps
    and (@upper_alone() == 0 or @upper_alone() == @lower_stays())
}

fn Link.is_rough_count(self) -> Bool {
  lean = share(@pair.with_rise, @lower.rises) - share(@pair.with_fall, @lower.falls)
  lean.abs() >= 0.5 and @direction_evidence() >= min_evidence
}

fn Link.is_carry(self) -> Bool {
  var unexplained = share(@upper_alone(), @upper.flips())

  // A number that moves by about the upper bit's worth flips it nearly every time. Then it may be
  // the steps in which the upper bit stays that need a carry.
  if 2 * @upper.flips() > @fresh_steps {
    unexplained =
      min(unexplained, share(@lower_stays() - @upper_alone(), @fresh_steps - @upper.flips()))
  }

  // A lower bit that nearly always flips would leave little unexplained just by chance.
  by_chance = min(share(@lower_stays(), @fresh_steps), 0.5)
  unexplained <= by_chance * 2.0 / 3.0 and @flip_evidence() >= min_evidence
}

// Low in a fast-moving number, carries only tilt the odds. Bits that pause at the same times depend
// on each other too. But a step in which the upper bit flipped was no pause, and in those steps a
// checksum below it is still a fair coin.
fn Link.is_faint_carry(self) -> Bool {
  @is_busy()
    and @is_loose()
    and @flip_evidence() >= 2.0 * min_evidence
    and evidence_of_bias(@pair.together(), @upper.flips()) >= min_evidence
}

fn Link.is_loose(self) -> Bool {
  followed = share(@pair.together(), @lower.flips())
  if followed < busy_share { return false }

  // A bit that hardly ever stays isn't noise. It's more likely the bottom of a counter. So is one
  // that only stays in a pause, when the lower bit stays too.
  if followed > max_followed_share { return false }
  if @is_busy() {
    return share(@upper.flips(), @fresh_steps) <= max_noisy_share
  }

  // The low bits of a value that's only sometimes updated aren't busy, but they do flip together.
  share(@pair.together(), @upper.flips()) >= busy_share and @flip_evidence() >= min_evidence
}

// The evidence that the upper bit's flips depend on whether the lower bit flips.
pub fn Link.flip_evidence(self) -> F64 {
  evidence_of_difference(@pair.together(), @lower.flips(), @upper_alone(), @lower_stays())
}

// The evidence that the upper bit's flips depend on which way the lower bit flips.
fn Link.direction_evidence(self) -> F64 {
  evidence_of_difference(@pair.with_rise, @lower.rises, @pair.with_fall, @lower.falls)
}

// How much better two chances explain two sets of tries than one chance does.
fn evidence_of_difference(hits: Int, tries: Int, other_hits: Int, other_tries: Int) -> F64 {
  log_likelihood(hits, tries)
    + log_likelihood(other_hits, other_tries)
    - log_likelihood(hits + other_hits, tries + other_tries)
}

// How much better some other chance explains a set of tries than a fair coin does.
pub fn evidence_of_bias(hits: Int, tries: Int) -> F64 {
  log_likelihood(hits, tries) - F64(tries) * 0.5.ln()
}

fn log_likelihood(hits: Int, tries: Int) -> F64 {
  if hits == 0 or hits == tries { return 0.0 }
  F64(hits) * share(hits, tries).ln() + F64(tries - hits) * share(tries - hits, tries).ln()
}

pub fn share(part: Int, whole: Int) -> F64 {
  if whole == 0 { 0.0 } else { F64(part) / F64(whole) }
}

// Whether these are the profile's tallies for two neighboring bits, of which the lower has flipped.
pub spec fn Link.is_between(
  self,
  profile: Profile,
  lower: Int,
  upper: Int,
  order: ByteOrder,
) -> Bool {
  @fresh_steps == profile.fresh_step_count()
    and @lower.flips() > 0
    and profile.bits.get(lower) == @lower
    and profile.bits.get(upper) == @upper
    and profile.pair_above(lower, order) == @pair
    and @has_outlier == (profile.is_outlier(lower) or profile.is_outlier(upper))
}
