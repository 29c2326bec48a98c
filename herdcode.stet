// Livestock tags send only the low digits of their positions, and a receiver works out the rest
// from fences, walking speed and the herd. README.md has an example.

pub module

import ./fence
import ./format
import ./geometry
import ./grid
import ./limits
import ./receiver
import ./schedule
import ./track

pub type Point = geometry.Point

// For tags.
pub type Tag = format.Tag
pub type Slot = format.Slot
pub type Settings = format.Settings
pub type Format = format.Format
pub type Message = format.Message
pub type BadFormat = format.BadFormat
pub type OffMap = format.OffMap

// For the receiver.
pub type Limits = limits.Limits
pub type Options = receiver.Options
pub type Receiver = receiver.Receiver
pub type Receipt = receiver.Receipt
pub type Scope = schedule.Scope
pub type ChangeReceipt = receiver.ChangeReceipt
pub type Track = track.Track
pub type Report = track.Report
pub type Verdict = track.Verdict
pub type BadLimits = limits.BadLimits
pub type Edge = fence.Edge
pub type Corner = fence.Corner
pub type Refusal = receiver.Refusal

// The ranges of the settings and limits.
pub type Metres = geometry.Metres
pub type MapSide = format.MapSide
pub type CellSize = geometry.CellSize
pub type BitCount = grid.BitCount
pub type CheckBits = format.CheckBits
pub type Period = format.Period
