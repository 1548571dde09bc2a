// A table of every shuffle, which is filled when the program is built.
//
// A shuffle depends only on how a conversion moves the axes, which is its *motion*, and on a few
// choices about how the kind is stored, which are its *variant*.

part of conversions

// The axes can go in six orders, and each can be negated.
const motion_count = 48
internal type Motion = Int where 0 <= it < motion_count

// The kinds have this many variants in all.
const variant_count = 28
internal type Variant = Int where 0 <= it < variant_count

// Returns what `shuffle` would, without deriving it.
internal inline fn Conversion.packed(self, kind: Kind) -> read PackedPicks {
  claim unpacked(result) == @shuffle(kind).picks

  spec sample = samples.by_slot[@slot(kind)]
  proof same_slot(self, kind, sample.1, sample.0)
  packed_shuffle(@motion(), @variant(kind))
}

internal inline fn packed_shuffle(motion: Motion, variant: Variant) -> read PackedPicks {
  claim every kind: Kind {
    if is_variant_of(kind, variant) { stays_inside(result, kind.width) }
  }

  spec sample = samples.by_slot[slot(motion, variant)]
  prove stays_inside(sample.1.shuffle(sample.0).packed(), sample.0.width)
  shuffle_table.slots[slot(motion, variant)]
}

internal const slot_count = motion_count * variant_count
internal type Slot = Int where 0 <= it < slot_count

inline fn slot(motion: Motion, variant: Variant) -> Int { motion_count * variant + motion }

fn Conversion.slot(self, kind: Kind) -> Int { slot(@motion(), @variant(kind)) }

// Returns a kind's first variant, and how many it has.
internal table variants(kind: Kind) -> (Variant, Int) {
  :positions          => (0, 1)
  :spins              => (1, 1)
  :scales             => (2, 1)
  :quaternions        => (3, 8)
  :matrices_3x3       => (11, 4)
  :matrices_3x4       => (15, 4)
  :matrices_4x4       => (19, 4)
  :triangle_corners   => (23, 2)
  :triangle_positions => (25, 2)
  :tangents           => (27, 1)
}

internal spec fn is_variant_of(kind: Kind, variant: Variant) -> Bool {
  (first, count) = variants(kind)
  first <= variant < first + count
}

internal inline fn Conversion.variant(self, kind: Kind) -> Variant {
  variants(kind).0 + match kind {
    :positions | :spins | :scales | :tangents => 0
    :quaternions => {
      orders = 2 * Int(@from.quaternion_order) + Int(@to.quaternion_order)
      2 * orders + Int(@from.quaternion_sense != @to.quaternion_sense)
    }
    :matrices_3x3 | :matrices_3x4 | :matrices_4x4 =>
      2 * Int(@from.matrix_layout) + Int(@to.matrix_layout)
    :triangle_corners | :triangle_positions => Int(@reverses_triangles())
  }
}

// Some of these numbers belong to no frame, which keeps them quick to work out.
const frame_numbers = 72
const pair_count = frame_numbers * frame_numbers

inline fn frame_number(frame: Frame) -> Int {
  12 * Int(frame.right) + 2 * Int(frame.up) + Int(frame.forward) % 2
}

inline fn pair_number(from: Frame, to: Frame) -> Int {
  frame_numbers * frame_number(from) + frame_number(to)
}

internal inline fn Conversion.motion(self) -> Motion {
  claim result == derive_motion(@from.frame, @to.frame)

  Int(motion_table.motions[pair_number(@from.frame, @to.frame)])
}

fn derive_motion(from: Frame, to: Frame) -> Motion {
  conversion = Conversion(plain_convention(from), plain_convention(to))
  (x, y, z) =
    (conversion.position_pick(0), conversion.position_pick(1), conversion.position_pick(2))
  order = 2 * x.source + Int(y.source > z.source)
  signs = 4 * Int(x.is_negated) + 2 * Int(y.is_negated) + Int(z.is_negated)
  8 * order + signs
}

type StoredMotion = u8 where it < motion_count

// The build checks each table against its type's `where`, which is all that proofs know about it.
type MotionTable { motions: [StoredMotion; pair_count] } where holds_every_motion(motions)

fn holds_every_motion(motions: [StoredMotion; pair_count]) -> Bool {
  frames = Frame.all()
  frames.all(from => frames.all(to => motions[pair_number(from, to)] == derive_motion(from, to)))
}

const motion_table: MotionTable = MotionTable { motions: all_motions() }

fn all_motions() -> [StoredMotion; pair_count] {
  var all: [StoredMotion; pair_count] = [0; pair_count]
  frames = Frame.all()
  for from in frames {
    for to in frames { all[pair_number(from, to)] = u8(derive_motion(from, to)) }
  }

  all
}

fn plain_convention(frame: Frame) -> Convention {
  Convention {
    frame,
    quaternion_order: :xyzw,
    matrix_layout: :contiguous_axes,
    winding: :counterclockwise,
  }
}

// One conversion stands for all those that share its slot, since they're proved to have its
// shuffle.
type Samples { by_slot: [(Kind, Conversion); slot_count] }
  where every at in 0..slot_count { by_slot[at].1.slot(by_slot[at].0) == at }

const samples: Samples = Samples { by_slot: one_for_each_slot() }

type ShuffleTable { slots: [PackedPicks; slot_count] }
  where every at in 0..slot_count { slots[at] == sample_shuffle(at).packed() }

const shuffle_table: ShuffleTable = ShuffleTable { slots: all_shuffles() }

fn sample_shuffle(at: Int) -> Shuffle {
  (kind, conversion) = samples.by_slot[at]
  conversion.shuffle(kind)
}

fn all_shuffles() -> [PackedPicks; slot_count] {
  var all = [sample_shuffle(0).packed(); slot_count]
  for at, edit picks in all { picks = sample_shuffle(at).packed() }
  all
}

// Returns the first slot that has the same kind and shuffle as this one. Many do, and the 96 slots
// for corners hold only two shuffles.
internal inline fn first_alike(motion: Motion, variant: Variant) -> Slot {
  claim every kind: Kind {
    if is_variant_of(kind, variant) { slot_contents(result).0 == kind }
  }

  claim slot_contents(result).1 == packed_shuffle(motion, variant)

  Int(alike_table.firsts[slot(motion, variant)])
}

internal fn slot_contents(at: Slot) -> (Kind, PackedPicks) {
  (samples.by_slot[at].0, shuffle_table.slots[at])
}

type StoredSlot = u16 where it < slot_count

type AlikeTable { firsts: [StoredSlot; slot_count] }
  where every at in 0..slot_count { slot_contents(Int(firsts[at])) == slot_contents(at) }

const alike_table: AlikeTable = AlikeTable { firsts: all_firsts() }

fn all_firsts() -> [StoredSlot; slot_count] {
  var all: [StoredSlot; slot_count] = [0; slot_count], seen = Map<(Kind, PackedPicks), StoredSlot>()
  for at, edit first in all { first = seen.get_or_insert(slot_contents(at), u16(at)) }
  all
}

fn one_for_each_slot() -> [(Kind, Conversion); slot_count] {
  frames = Frame.all()
  start = plain_convention(frames[0])
  var all = [(Kind.positions, Conversion(start, start)); slot_count]
  for (kind, example) in one_of_each_variant(start) {
    for frame in frames {
      conversion = Conversion(example.from, Convention { ..example.to, frame })
      all[conversion.slot(kind)] = (kind, conversion)
    }
  }

  all
}

fn one_of_each_variant(start: Convention) -> List<(Kind, Conversion)> {
  var examples = Map<Int, (Kind, Conversion)>()
  storages = Convention.all_with(start.frame)
  for from in storages {
    for to in storages {
      for kind in Kind.all {
        examples[Conversion(from, to).variant(kind)] = (kind, Conversion(from, to))
      }
    }
  }

  examples.values()
}
