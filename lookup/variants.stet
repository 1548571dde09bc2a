// The choices about how a kind is stored that change its shuffle, which are its *variant*.

part of conversions

// Each end has one of two orders, and the two senses are the same or different.
const quaternion_variants = 2 * 2 * 2

// Each end has one of two layouts.
const matrix_variants = 2 * 2

// A triangle is reversed or it isn't.
const triangle_variants = 2

// Each kind's variants are numbered on from those of the kind before. These are constants, and not
// a sum over the kinds, since an array's size can't depend on a call.
const positions_end = 1
const spins_end = positions_end + 1
const scales_end = spins_end + 1
const quaternions_end = scales_end + quaternion_variants
const matrices_3x3_end = quaternions_end + matrix_variants
const matrices_3x4_end = matrices_3x3_end + matrix_variants
const matrices_4x4_end = matrices_3x4_end + matrix_variants
const triangle_corners_end = matrices_4x4_end + triangle_variants
const triangle_positions_end = triangle_corners_end + triangle_variants
const variant_count = triangle_positions_end + 1

internal type Variant = Int where 0 <= it < variant_count

// Returns a kind's first variant, and the number after its last.
internal table variants(kind: Kind) -> (Variant, Int) {
  :positions          => (0, positions_end)
  :spins              => (positions_end, spins_end)
  :scales             => (spins_end, scales_end)
  :quaternions        => (scales_end, quaternions_end)
  :matrices_3x3       => (quaternions_end, matrices_3x3_end)
  :matrices_3x4       => (matrices_3x3_end, matrices_3x4_end)
  :matrices_4x4       => (matrices_3x4_end, matrices_4x4_end)
  :triangle_corners   => (matrices_4x4_end, triangle_corners_end)
  :triangle_positions => (triangle_corners_end, triangle_positions_end)
  :tangents           => (triangle_positions_end, variant_count)
}

internal spec fn is_variant_of(kind: Kind, variant: Variant) -> Bool {
  (first, end) = variants(kind)
  first <= variant < end
}

internal inline fn Conversion.variant(self, kind: Kind) -> Variant {
  variants(kind).0 + match kind {
    :positions | :spins | :scales | :tangents => 0
    :quaternions => {
      orders = 2 * Int(@from.quaternion_order) + Int(@to.quaternion_order)
      2 * orders + Int(@from.quaternion_sense != @to.quaternion_sense)
    }
    :matrices_3x3 | :matrices_3x4 | :matrices_4x4 =>
      2 * Int(@from.matrix_layout) + Int(@to.matrix_layout)
    :triangle_corners | :triangle_positions => Int(@reverses_triangles())
  }
}
