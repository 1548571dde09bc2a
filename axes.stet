// Moves positions, rotations and transforms between coordinate conventions, using only component
// shuffles and sign flips.

pub module

import ./frames

pub type Direction = frames.Direction
pub type Handedness = frames.Handedness
pub type Frame = frames.Frame
pub type NotPerpendicular = frames.NotPerpendicular
