// Derives the shuffle that takes each kind of array from one convention to another.

part lookup/motions, lookup/table_lemmas, lookup/tables, lookup/variants
part records/byte_controls, records/calls, records/columns, records/minimums, records/rules
part records/call_lemmas, records/column_lemmas, records/minimum_lemmas

import ./conventions { Convention, QuaternionOrder }
import ./frames { Axis, Direction, Frame }
import ./layouts { IncompleteRecord, IncompleteTriangle, RecordLayout, end_of }
import ./number_types { NumberType }
import ./shuffles {
  CannotNegate, IncompleteItem, Kind, Lane, NeedsFloats, PackedPicks, Pick, Shuffle, Signed16,
  Signed8, SignedInteger, are_bytes_shuffled, are_negatable, byte_below, check_whole_items,
  convert_numbers, first_item_decides, is_copied, is_minimum, is_repeating, is_shuffled,
  is_storable, lane_count, negated_byte, prefetch_bytes, reads_minimum, stays_inside, unpacked,
}

pub data Conversion { from: Convention, to: Convention }

pub fn Conversion.new(from: Convention, to: Convention) -> Conversion { Conversion { from, to } }

// Returns the conversion that undoes this one.
pub fn Conversion.inverse(self) -> Conversion { Conversion { from: @to, to: @from } }

// One step of a chain didn't start in the convention where the step before it ended.
pub data BrokenChain { ends_in: Convention, next_starts_in: Convention }

BrokenChain is Shown {
  fn text(self) -> Text {
    "a step ends in ({@ends_in}), but the next starts in ({@next_starts_in})"
  }
}

// Combines two steps into one that makes a single pass over an array. A gap between them is
// refused, since the second step would misread its input, and might take a quaternion's w for x.
pub fn Conversion.then(self, next: Conversion) -> Conversion fails BrokenChain {
  claim succeeds == (@to == next.from)
  claim if succeeds { result.from == @from and result.to == next.to }

  if @to != next.from { fail BrokenChain { ends_in: @to, next_starts_in: next.from } }
  Conversion { from: @from, to: next.to }
}

// Whether one convention is left-handed and the other right-handed.
pub fn Conversion.is_mirrored(self) -> Bool { @from.frame.handedness() != @to.frame.handedness() }

// A conversion keeps what's right, up and forward, so the corners of a triangle still look as if
// they go the same way round, even if it's mirrored. Only a change of winding reverses them.
pub fn Conversion.reverses_triangles(self) -> Bool { @from.winding != @to.winding }

pub inline fn Conversion.apply_f32(self, kind: Kind, edit numbers: [F32]) fails IncompleteItem {
  claim never panics
  claim terminates
  claim never allocates
  claim fails == (numbers.size % kind.width != 0)
  claim if fails { identical(numbers, old numbers) }
  claim if succeeds {
    is_shuffled(kind, @shuffle(kind).picks, old numbers, numbers)
  }

  shuffles.convert_f32(kind, @packed(kind), edit numbers)
}

pub inline fn Conversion.apply_f64(self, kind: Kind, edit numbers: [F64]) fails IncompleteItem {
  claim never panics
  claim terminates
  claim never allocates
  claim fails == (numbers.size % kind.width != 0)
  claim if fails { identical(numbers, old numbers) }
  claim if succeeds {
    is_shuffled(kind, @shuffle(kind).picks, old numbers, numbers)
  }

  shuffles.convert_f64(kind, @packed(kind), edit numbers)
}

// Converts little-endian numbers as they lie in a file or a GPU's buffer. The items have to be
// tightly packed, so padded ones need `apply_records`.
pub inline fn Conversion.apply_bytes(self, kind: Kind, number_type: NumberType, edit bytes: [u8])
    fails IncompleteItem | NeedsFloats | CannotNegate {
  claim never panics
  claim terminates
  claim never allocates
  claim succeeds
    == (is_storable(kind, number_type)
      and bytes.size % (kind.width * number_type.size) == 0
      and are_negatable(kind, @shuffle(kind).picks, number_type, old bytes))
  claim if fails { bytes == old bytes }
  claim if succeeds {
    are_bytes_shuffled(kind, @shuffle(kind).picks, number_type, old bytes, bytes)
  }

  shuffles.convert_bytes(kind, @packed(kind), number_type, edit bytes)
}

// Puts the corners of a triangle list in order. Each element is one corner, so raw bytes of indexes
// need `apply_bytes`, and whole triangles need a call each. A corner can be an index of any size or
// a whole vertex, and is only moved, so any position in it has to be converted separately.
pub fn Conversion.apply_corners<T>(self, edit corners: [T]) fails IncompleteItem {
  claim never panics
  claim terminates
  claim never allocates
  claim fails == (corners.size % 3 != 0)
  claim if fails or not @reverses_triangles() { identical(corners, old corners) }
  claim if succeeds {
    every at in 0..corners.size {
      source = at - at % 3 + @shuffle(:triangle_corners).picks[at % 3].source
      identical(corners[at], (old corners)[source])
    }
  }

  check_whole_items(corners.size, 3)
  if not @reverses_triangles() { return }
  for triangle in 0..corners.size / 3 { corners.swap(3 * triangle + 1, 3 * triangle + 2) }
}

// Derives the shuffle for a kind. The calls above look theirs up in a table that this one fills.
pub fn Conversion.shuffle(self, kind: Kind) -> Shuffle {
  claim never panics
  claim terminates
  claim never allocates
  claim result.kind == kind
  claim every lane in 0..kind.width { result.picks[lane] == @pick(kind, lane) }

  Shuffle.repeating(kind, lane => @pick(kind, lane))
}

// Says where one number of a converted item comes from.
internal fn Conversion.pick(self, kind: Kind, lane: Lane) -> Pick {
  require lane < kind.width

  claim result.source < kind.width

  match kind {
    :positions => @position_pick(lane)
    :spins => @spin_pick(lane)
    :scales => Pick { source: @position_pick(lane).source }
    :quaternions => @quaternion_pick(lane)
    :matrices_3x3 => @matrix_pick(lane, rows: 3, columns: 3)
    :matrices_3x4 => @matrix_pick(lane, rows: 3, columns: 4)
    :matrices_4x4 => @matrix_pick(lane, rows: 4, columns: 4)
    :triangle_corners => Pick { source: @source_corner(lane) }
    :triangle_positions => {
      pick = @position_pick(lane % 3)
      Pick { ..pick, source: 3 * @source_corner(lane / 3) + pick.source }
    }
    :tangents => @tangent_pick(lane)
  }
}

internal fn Conversion.position_pick(self, axis: Axis) -> Pick {
  (source, target) = if @to.frame.right.axis == axis {
    (@from.frame.right, @to.frame.right)
  } else if @to.frame.up.axis == axis {
    (@from.frame.up, @to.frame.up)
  } else {
    (@from.frame.forward, @to.frame.forward)
  }

  Pick { source: source.axis, is_negated: source.is_negative != target.is_negative }
}

// A spin is read with the hand of its frame, so the same turn points the other way in a mirror.
fn Conversion.spin_pick(self, axis: Axis) -> Pick {
  @position_pick(axis).negated_if(@is_mirrored())
}

// A mirror negates a cross product, so w has to negate the bitangent again.
fn Conversion.tangent_pick(self, lane: Lane) -> Pick {
  if lane < 3 { @position_pick(lane) } else { Pick { source: lane, is_negated: @is_mirrored() } }
}

// The vector part is a spin. w is never negated, though -q is the same rotation as q, since the way
// back would then have to make the same choice.
fn Conversion.quaternion_pick(self, lane: Lane) -> Pick {
  require lane < 4

  if lane == w_lane(@to.quaternion_order) { return Pick { source: w_lane(@from.quaternion_order) } }
  pick = @spin_pick(lane - x_lane(@to.quaternion_order))
  is_conjugated = @from.quaternion_sense != @to.quaternion_sense
  Pick { ..pick.negated_if(is_conjugated), source: x_lane(@from.quaternion_order) + pick.source }
}

table w_lane(order: QuaternionOrder) -> Lane {
  :xyzw => 3
  :wxyz => 0
}

table x_lane(order: QuaternionOrder) -> Lane {
  :xyzw => 0
  :wxyz => 1
}

internal type Side = Int where 3 <= it <= 4

// If P converts positions, a matrix M for column vectors becomes P M P⁻¹, which converts both its
// rows and its columns as P does.
internal fn Conversion.matrix_pick(self, lane: Lane, rows: Side, columns: Side) -> Pick {
  require lane < rows * columns

  (row, column) = match @to.matrix_layout {
    :contiguous_axes => (@homogeneous_pick(lane % rows), @homogeneous_pick(lane / rows))
    :interleaved_axes => (@homogeneous_pick(lane / columns), @homogeneous_pick(lane % columns))
  }

  source = match @from.matrix_layout {
    :contiguous_axes => column.source * rows + row.source
    :interleaved_axes => row.source * columns + column.source
  }

  Pick { source, is_negated: row.is_negated != column.is_negated }
}

// The fourth row and column of a matrix belong to no axis.
internal fn Conversion.homogeneous_pick(self, index: Lane) -> Pick {
  if index < 3 { @position_pick(index) } else { Pick { source: index } }
}

// The first corner stays first, since flat shading may take its color from there.
fn Conversion.source_corner(self, corner: Lane) -> Lane {
  require corner < 3

  if corner > 0 and @reverses_triangles() { 3 - corner } else { corner }
}
