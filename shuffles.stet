// The kinds of array, and the shuffle and sign mask that convert one.

part arrays/calls, arrays/kernels, arrays/minimums, arrays/refusals, arrays/rules, arrays/storage
part arrays/kernel_lemmas, arrays/minimum_lemmas

import ./number_types { NumberType }

// Every kind of item fits in this many numbers.
internal const lane_count = 16

pub type Lane = Int where 0 <= it < lane_count
internal type Width = Int where 3 <= it <= lane_count

// What an array holds. The width is how many numbers make one item.
pub table Kind       | width: Width {
  // Points, and anything else that points somewhere: velocities, forces and normals.
  positions          | 3
  // What turns about an axis: angular velocities, torques and rotation vectors.
  spins              | 3
  // A factor for each axis, as in a translation, rotation and scale.
  scales             | 3
  quaternions        | 4
  matrices_3x3       | 9
  // Three axes and a translation.
  matrices_3x4       | 12
  matrices_4x4       | 16
  // One number for each corner, such as its vertex's index.
  triangle_corners   | 3
  // A position for each corner, as in a mesh that has no indexes.
  triangle_positions | 9
  // A direction and then w. The bitangent is w times the cross product of the normal and that
  // direction.
  tangents           | 4
}

// Where one number of the output comes from.
pub data Pick { source: Lane, is_negated: Bool = false }

internal fn Pick.negated_if(self, condition: Bool) -> Pick {
  Pick { ..self, is_negated: @is_negated != condition }
}

// Converts a vector of 16 numbers: output lane i is picks[i]. The vector holds as many whole items
// as fit, and any lanes after those are kept as they are.
pub type Shuffle { pub readonly kind: Kind, pub readonly picks: [Pick; lane_count] }
  claim is_repeating(@kind, @picks)

// Each whole item in the vector is converted as the first is, from its own numbers.
internal spec fn is_repeating(kind: Kind, picks: [Pick]) -> Bool {
  picks.size == lane_count
    and (every lane in 0..kind.width { picks[lane].source < kind.width })
    and (every lane in 0..stride(kind) { repeats_first(kind.width, picks, lane) })
    and every lane in stride(kind)..lane_count { picks[lane] == Pick { source: lane } }
}

spec fn repeats_first(width: Width, picks: [Pick], lane: Lane) -> Bool {
  require picks.size == lane_count

  first = picks[lane % width]
  picks[lane].source == lane - lane % width + first.source
    and picks[lane].is_negated == first.is_negated
}

pub Shuffle is Equal

// Shows one item, as in "[-0, +2, +1]".
Shuffle is Shown {
  fn text(self) -> Text {
    picks =
      @picks[..@kind.width].map(pick => "{if pick.is_negated { "-" } else { "+" }}{pick.source}")
    "[{picks.join(", ")}]"
  }
}

// Repeats the picks for one item across a vector.
internal fn Shuffle.repeating(kind: Kind, pick_for: fn(Lane) -> Pick) -> Shuffle {
  proved require every lane in 0..kind.width { pick_for(lane).source < kind.width }

  claim result.kind == kind
  claim every lane in 0..kind.width { result.picks[lane] == pick_for(lane) }

  var picks = [Pick { source: 0 }; lane_count]
  for lane in 0..kind.width { picks[lane] = pick_for(lane) }
  stride = stride(kind)
  for lane in kind.width..stride {
    earlier = picks[lane - kind.width]
    picks[lane] = Pick { ..earlier, source: earlier.source + kind.width }
  }

  for lane in stride..lane_count { picks[lane] = Pick { source: lane } }
  prove is_repeating(kind, picks)
  Shuffle { kind, picks }
}

// A shuffle's picks in a byte each, which a vector can load at once. The low four bits are the
// source, and the byte is negative if the number is negated.
internal type PackedPicks { internal readonly lanes: [i8; lane_count] }

internal fn Shuffle.packed(self) -> PackedPicks {
  claim unpacked(result) == @picks

  var lanes = [i8(0); lane_count]
  for lane, pick in @picks { lanes[lane] = pack(pick) }
  PackedPicks { lanes }
}

inline fn pack(pick: Pick) -> i8 { i8(pick.source - 128 * Int(pick.is_negated)) }

// The kernels read a shuffle in either form.
internal trait Picks {
  const is_packed: Bool

  source(self, lane: Lane) -> Lane uses nothing
  is_negated(self, lane: Lane) -> Bool uses nothing
  packed_lane(self, lane: Lane) -> i8 uses nothing
}

// The picks that the kernels find in either form.
internal spec fn unpacked<P: Picks>(picks: P) -> [Pick] {
  claim result.size == lane_count
  claim every lane in 0..lane_count {
    result[lane] == Pick { source: picks.source(lane), is_negated: picks.is_negated(lane) }
  }

  range_list(0, lane_count)
    .map(lane => Pick { source: picks.source(lane), is_negated: picks.is_negated(lane) })
}

// Whether the first `size` lanes take their numbers from one another.
internal spec fn stays_inside<P: Picks>(picks: P, size: Int) -> Bool {
  every lane in 0..min(size, lane_count) { picks.source(lane) < size }
}

pub Shuffle is Picks {
  is_packed = false

  inline fn source(self, lane: Lane) -> Lane { @picks[lane].source }
  inline fn is_negated(self, lane: Lane) -> Bool { @picks[lane].is_negated }
  inline fn packed_lane(self, lane: Lane) -> i8 { pack(@picks[lane]) }
}

pub PackedPicks is Picks {
  is_packed = true

  inline fn source(self, lane: Lane) -> Lane { Int(@lanes[lane]) & (lane_count - 1) }
  inline fn is_negated(self, lane: Lane) -> Bool { @lanes[lane] < 0 }
  inline fn packed_lane(self, lane: Lane) -> i8 { @lanes[lane] }
}

internal proof fn first_item_decides(a: Shuffle, b: Shuffle) {
  require a.kind == b.kind, every lane in 0..a.kind.width { a.picks[lane] == b.picks[lane] }

  claim a.picks == b.picks
}

// Returns how many lanes of a vector hold whole items.
table stride(kind: Kind) -> Width {
  :matrices_3x3 or :triangle_positions                 => 9
  :matrices_3x4                                        => 12
  :positions or :spins or :scales or :triangle_corners => 15
  :quaternions or :matrices_4x4 or :tangents           => 16
}

// Returns how far to advance after each vector of 16 numbers.
pub fn Shuffle.stride(self) -> Size {
  claim result % @kind.width == 0 and result <= lane_count < result + @kind.width

  stride(@kind)
}

// Returns the control vector for a permute instruction.
pub fn Shuffle.sources(self) -> [u8; lane_count] {
  claim every lane in 0..lane_count { result[lane] == @picks[lane].source }

  var sources = [u8(0); lane_count]
  for lane, pick in @picks { sources[lane] = u8(pick.source) }
  sources
}

// Returns a mask whose bit i is set if output lane i is negated.
pub fn Shuffle.sign_mask(self) -> u16 {
  claim every lane in 0..lane_count { ((result >> lane) & 1 == 1) == @picks[lane].is_negated }

  var mask: u16 = 0
  for lane, pick in @picks { mask |= u16(pick.is_negated) << lane }
  mask
}
