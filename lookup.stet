// A table of every shuffle, which is filled when the program is built.
//
// A shuffle depends only on how a conversion moves the axes, which is its *motion*, and on a few
// choices about how the kind is stored, which are its *variant*.

part of conversions

// The axes can go in six orders, and each can be negated.
const motion_count = 48
internal type Motion = Int where 0 <= it < motion_count

// The kinds have this many variants in all.
const variant_count = 27
internal type Variant = Int where 0 <= it < variant_count

// Returns what `shuffle` would, without deriving it.
internal inline fn Conversion.packed(self, kind: Kind) -> read PackedPicks {
  packed_shuffle(@motion(), @variant(kind))
}

internal inline fn packed_shuffle(motion: Motion, variant: Variant) -> read PackedPicks {
  packed_shuffles[motion_count * variant + motion]
}

// Returns a kind's first variant, and how many it has.
internal table variants(kind: Kind) -> (Variant, Int) {
  :positions          => (0, 1)
  :spins              => (1, 1)
  :scales             => (2, 1)
  :quaternions        => (3, 8)
  :matrices_3x3       => (11, 4)
  :matrices_3x4       => (15, 4)
  :matrices_4x4       => (19, 4)
  :triangle_corners   => (23, 2)
  :triangle_positions => (25, 2)
}

inline fn Conversion.variant(self, kind: Kind) -> Variant {
  variants(kind).0 + match kind {
    :positions | :spins | :scales => 0
    :quaternions => {
      orders = 2 * Int(@from.quaternion_order) + Int(@to.quaternion_order)
      2 * orders + Int(@from.quaternion_sense != @to.quaternion_sense)
    }
    :matrices_3x3 | :matrices_3x4 | :matrices_4x4 =>
      2 * Int(@from.matrix_layout) + Int(@to.matrix_layout)
    :triangle_corners | :triangle_positions => Int(@reverses_triangles())
  }
}

// Some of these numbers belong to no frame, which keeps them quick to work out.
const frame_numbers = 72

inline fn frame_number(frame: Frame) -> Int {
  12 * Int(frame.right) + 2 * Int(frame.up) + Int(frame.forward) % 2
}

internal inline fn Conversion.motion(self) -> Motion {
  Int(motions[frame_numbers * frame_number(@from.frame) + frame_number(@to.frame)])
}

type StoredMotion = u8 where it < motion_count

const motions: [StoredMotion; frame_numbers * frame_numbers] = all_motions()

fn all_motions() -> [StoredMotion; frame_numbers * frame_numbers] {
  var all: [StoredMotion; frame_numbers * frame_numbers] = [0; frame_numbers * frame_numbers]
  frames = Frame.all()
  for from in frames {
    for to in frames {
      conversion = Conversion(plain_convention(from), plain_convention(to))
      (x, y, z) =
        (conversion.position_pick(0), conversion.position_pick(1), conversion.position_pick(2))
      order = 2 * x.source + Int(y.source > z.source)
      signs = 4 * Int(x.is_negated) + 2 * Int(y.is_negated) + Int(z.is_negated)
      all[frame_numbers * frame_number(from) + frame_number(to)] = u8(8 * order + signs)
    }
  }

  all
}

fn plain_convention(frame: Frame) -> Convention {
  Convention {
    frame,
    quaternion_order: :xyzw,
    matrix_layout: :contiguous_axes,
    winding: :counterclockwise,
  }
}

const packed_shuffles: [PackedPicks; motion_count * variant_count] = all_shuffles()

fn all_shuffles() -> [PackedPicks; motion_count * variant_count] {
  frames = Frame.all()
  start = plain_convention(frames[0])
  var all = [Conversion(start, start).shuffle(:positions).packed(); motion_count * variant_count]
  for (kind, example) in one_of_each_variant(start) {
    for frame in frames {
      conversion = Conversion(example.from, Convention { ..example.to, frame })
      all[motion_count * conversion.variant(kind) + conversion.motion()] =
        conversion.shuffle(kind).packed()
    }
  }

  all
}

fn one_of_each_variant(start: Convention) -> List<(Kind, Conversion)> {
  var examples = Map<Int, (Kind, Conversion)>()
  storages = Convention.all_with(start.frame)
  for from in storages {
    for to in storages {
      for kind in Kind.all {
        examples[Conversion(from, to).variant(kind)] = (kind, Conversion(from, to))
      }
    }
  }

  examples.values()
}
