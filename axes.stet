// Moves positions, rotations and transforms between coordinate conventions, using only component
// shuffles and sign flips.

pub module

part searches/alike_slots, searches/calls, searches/candidates, searches/comparisons, searches/rules

import ./conventions
import ./conversions {
  Motion, Slot, Variant, is_variant_of, packed_shuffle, slot, slot_contents, slot_count, variants,
}
import ./frames
import ./layouts
import ./number_types
import ./shuffles { PackedPicks, Picks, stays_inside, unpacked }

pub type Direction = frames.Direction
pub type Handedness = frames.Handedness
pub type Frame = frames.Frame
pub type NotPerpendicular = frames.NotPerpendicular

pub type Convention = conventions.Convention
pub type QuaternionOrder = conventions.QuaternionOrder
pub type QuaternionSense = conventions.QuaternionSense
pub type MatrixLayout = conventions.MatrixLayout
pub type MatrixStorage = conventions.MatrixStorage
pub type VectorShape = conventions.VectorShape
pub type Winding = conventions.Winding

pub type Conversion = conversions.Conversion
pub type BrokenChain = conversions.BrokenChain
pub type Kind = shuffles.Kind
pub type Shuffle = shuffles.Shuffle
pub type Pick = shuffles.Pick
pub type Lane = shuffles.Lane
pub type NumberType = number_types.NumberType
pub type IncompleteItem = shuffles.IncompleteItem
pub type NeedsFloats = shuffles.NeedsFloats
pub type CannotNegate = shuffles.CannotNegate

pub type Field = layouts.Field
pub type RecordLayout = layouts.RecordLayout
pub type BadLayout = layouts.BadLayout
pub type IncompleteRecord = layouts.IncompleteRecord
pub type IncompleteTriangle = layouts.IncompleteTriangle

// A glTF model faces +z. Its cameras and lights look along -z, and README.md gives their turn.
pub const gltf: Convention = Convention {
  frame: Frame(right: :minus_x, up: :plus_y, forward: :plus_z),
  quaternion_order: :xyzw,
  matrix_layout: :contiguous_axes,
  winding: :counterclockwise,
}

// Forward is where the camera looks. This has glTF's hand and up, but faces the other way.
pub const opengl: Convention = Convention {
  frame: Frame(right: :plus_x, up: :plus_y, forward: :minus_z),
  quaternion_order: :xyzw,
  matrix_layout: :contiguous_axes,
  winding: :counterclockwise,
}

// A Blender model faces -y. Matrices are as Blender stores them, though its Python lists rows.
pub const blender: Convention = Convention {
  frame: Frame(right: :minus_x, up: :plus_z, forward: :minus_y),
  quaternion_order: :wxyz,
  matrix_layout: :contiguous_axes,
  winding: :counterclockwise,
}

pub const unity: Convention = Convention {
  frame: Frame(right: :plus_x, up: :plus_y, forward: :plus_z),
  quaternion_order: :xyzw,
  matrix_layout: :contiguous_axes,
  winding: :clockwise,
}

pub const unreal: Convention = Convention {
  frame: Frame(right: :plus_y, up: :plus_z, forward: :plus_x),
  quaternion_order: :xyzw,
  matrix_layout: :contiguous_axes,
  winding: :counterclockwise,
}

// A robot's body in ROS, with the row-major matrices of its messages.
pub const ros: Convention = Convention {
  frame: Frame(right: :minus_y, up: :plus_z, forward: :plus_x),
  quaternion_order: :xyzw,
  matrix_layout: :interleaved_axes,
  winding: :counterclockwise,
}
