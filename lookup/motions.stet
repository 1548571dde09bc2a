// How a conversion moves the axes, which is its *motion*. A table of every pair of frames gives it.

part of conversions

// The axes can go in six orders, and each can be negated.
internal const motion_count = 48
internal type Motion = Int where 0 <= it < motion_count

// Some of these numbers belong to no frame, which keeps them quick to work out.
const frame_numbers = 72
const pair_count = frame_numbers * frame_numbers

// Right and up leave one axis for forward, so only its sign is needed. Direction lists each axis's
// plus and then its minus, which makes that sign its position modulo 2. If two frames shared a
// number, the table's `where` would stop the build.
inline fn frame_number(frame: Frame) -> Int {
  12 * Int(frame.right) + 2 * Int(frame.up) + Int(frame.forward) % 2
}

inline fn pair_number(from: Frame, to: Frame) -> Int {
  frame_numbers * frame_number(from) + frame_number(to)
}

internal inline fn Conversion.motion(self) -> Motion {
  claim result == derive_motion(@from.frame, @to.frame)

  Int(motion_table.motions[pair_number(@from.frame, @to.frame)])
}

fn derive_motion(from: Frame, to: Frame) -> Motion {
  conversion = Conversion(plain_convention(from), plain_convention(to))
  (x, y, z) =
    (conversion.position_pick(0), conversion.position_pick(1), conversion.position_pick(2))
  order = 2 * x.source + Int(y.source > z.source)
  signs = 4 * Int(x.is_negated) + 2 * Int(y.is_negated) + Int(z.is_negated)
  8 * order + signs
}

type StoredMotion = u8 where it < motion_count

// The build checks each table against its type's `where`, which is all that proofs know about it.
type MotionTable { motions: [StoredMotion; pair_count] } where holds_every_motion(motions)

fn holds_every_motion(motions: [StoredMotion; pair_count]) -> Bool {
  frames = Frame.all()
  frames.all(from => frames.all(to => motions[pair_number(from, to)] == derive_motion(from, to)))
}

const motion_table: MotionTable = MotionTable { motions: all_motions() }

fn all_motions() -> [StoredMotion; pair_count] {
  var all: [StoredMotion; pair_count] = [0; pair_count]
  frames = Frame.all()
  for from in frames {
    for to in frames { all[pair_number(from, to)] = u8(derive_motion(from, to)) }
  }

  all
}

fn plain_convention(frame: Frame) -> Convention {
  Convention {
    frame,
    quaternion_order: :xyzw,
    matrix_layout: :contiguous_axes,
    winding: :counterclockwise,
  }
}
