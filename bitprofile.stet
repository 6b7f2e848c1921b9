// Works out what each bit does in a stream of fixed-size binary frames.

pub module

import ./bits
import ./mirrors
import ./profile

pub type FrameSize = bits.FrameSize
pub type ByteOrder = bits.ByteOrder
pub type WrongSize = bits.WrongSize

pub type Profile = profile.Profile
pub type BitCounts = profile.BitCounts
pub type PairCounts = profile.PairCounts
pub type Mirror = mirrors.Mirror
