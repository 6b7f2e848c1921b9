// Works out what each bit does in a stream of fixed-size binary frames.

pub module

import ./bits
import ./field
import ./layout
import ./mirrors
import ./monitor
import ./pattern
import ./profile
import ./stated

pub type Width = field.Width

pub type FrameSize = bits.FrameSize
pub type ByteOrder = bits.ByteOrder
pub type WrongSize = bits.WrongSize

pub type Profile = profile.Profile
pub type BitCounts = profile.BitCounts
pub type PairCounts = profile.PairCounts
pub type Mirror = mirrors.Mirror

pub type StatedField = stated.StatedField
pub type StatedKind = field.StatedKind
pub type StatedCounter = field.StatedCounter
pub type Checksum = field.Checksum
pub type Method = field.Method
pub type BadField = stated.BadField
pub type Problem = stated.Problem

pub type Layout = layout.Layout
pub type NoFrames = layout.NoFrames
pub type Field = field.Field
pub type Kind = field.Kind
pub type Sign = field.Sign
pub type Pace = field.Pace
pub type Stated = field.Stated

pub type Monitor = monitor.Monitor
pub type Pattern = pattern.Pattern
pub type ConstantBit = pattern.ConstantBit
pub type SteadyCounter = pattern.SteadyCounter
pub type TogglingBit = pattern.TogglingBit
