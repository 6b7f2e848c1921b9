// What a profile counts.

part of proved

// A repeat changes no flips, and no other tally that a guess goes by.
pub fn repeat_last(edit profile: Profile) {
  claim profile.fresh_step_count() == (old profile).fresh_step_count()
  claim every bit in 0..profile.bits.size {
    profile.bits[bit].rises == old profile.bits[bit].rises
      and profile.bits[bit].falls == old profile.bits[bit].falls
      and profile.is_constant(bit) == (old profile).is_constant(bit)
      and profile.is_outlier(bit) == (old profile).is_outlier(bit)
      and (profile.bits[bit].sets > 0) == (old profile.bits[bit].sets > 0)
  }

  claim every order: ByteOrder {
    every bit in 0..profile.bits.size {
      profile.pair_above(bit, order) == (old profile).pair_above(bit, order)
    }
  }

  claim succeeds
    and profile.repeat_count == old profile.repeat_count + Int(old profile.previous is not none)

  if profile.previous is some(last) { profile.add(last) }
}
