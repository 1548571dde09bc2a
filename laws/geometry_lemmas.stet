// Steps toward the laws in geometry.stet.

part of proved

spec fn negated_if(condition: Bool, v: Vector) -> Vector {
  if condition { Vector { x: -v.x, y: -v.y, z: -v.z } } else { v }
}

proof fn dot_is_kept(conversion: Conversion, a: Vector, b: Vector) {
  claim dot(converted(conversion, :positions, a), converted(conversion, :positions, b)) == dot(a, b)
}

proof fn dot_is_negated(condition: Bool, a: Vector, b: Vector) {
  claim dot(negated_if(condition, a), b) == if condition { -dot(a, b) } else { dot(a, b) }
  claim dot(negated_if(condition, a), negated_if(condition, a)) == dot(a, a)
}

proof fn blend_is_kept(
  conversion: Conversion,
  i: Int,
  a: Vector,
  j: Int,
  b: Vector,
  k: Int,
  c: Vector,
) {
  claim converted(conversion, :positions, blend(i, a, j, b, k, c)) == blend(
    i,
    converted(conversion, :positions, a),
    j,
    converted(conversion, :positions, b),
    k,
    converted(conversion, :positions, c),
  )
}

proof fn rotation_is_kept(conversion: Conversion, q: Quaternion, point: Vector) {
  spec spin = converted(conversion, :spins, q.v)
  spec axis = converted(conversion, :positions, q.v)
  spec moved = converted(conversion, :positions, point)

  claim converted(conversion, :positions, rotated(q, point))
    == rotated(Quaternion { w: q.w, v: spin }, moved)

  prove spin == negated_if(conversion.is_mirrored(), axis)
  dot_is_kept(conversion, q.v, q.v)
  dot_is_kept(conversion, q.v, point)
  dot_is_negated(conversion.is_mirrored(), axis, moved)
  a_spin_moves_points_the_same_way(conversion, q.v, point)
  blend_is_kept(
    conversion,
    q.w * q.w - dot(q.v, q.v),
    point,
    2 * dot(q.v, point),
    q.v,
    2 * q.w,
    cross(q.v, point),
  )
}

spec fn row_pick(conversion: Conversion, row: Lane) -> Pick {
  if row < 3 { conversion.shuffle(:positions).picks[row] } else { Pick { source: row } }
}

proof fn entry_is_moved(
  conversion: Conversion,
  kind: Kind,
  before: [Int],
  after: [Int],
  row: Lane,
  column: Lane,
) {
  require kind is :matrices_3x3 | :matrices_3x4 | :matrices_4x4
  require is_converted(conversion, kind, before, after), row < 4, column < 4

  spec r = row_pick(conversion, row)
  spec c = row_pick(conversion, column)
  spec source = entry(conversion.from.matrix_layout, before, r.source, c.source)

  claim entry(conversion.to.matrix_layout, after, row, column)
      == if r.is_negated != c.is_negated { -source } else { source } by {
    cases kind
    cases conversion.from.matrix_layout
    cases conversion.to.matrix_layout
  }
}

proof fn product_is_kept(
  conversion: Conversion,
  kind: Kind,
  before: [Int],
  after: [Int],
  row: Lane,
  point: Vector,
) {
  require kind is :matrices_3x3 | :matrices_3x4 | :matrices_4x4
  require is_converted(conversion, kind, before, after), row < 4

  spec pick = row_pick(conversion, row)
  spec moved = converted(conversion, :positions, point)
  spec source_row = matrix_row(conversion.from.matrix_layout, before, pick.source)
  spec source = product(conversion.from.matrix_layout, before, pick.source, point)

  claim product(conversion.to.matrix_layout, after, row, moved)
    == if pick.is_negated { -source } else { source }

  entry_is_moved(conversion, kind, before, after, row, 0)
  entry_is_moved(conversion, kind, before, after, row, 1)
  entry_is_moved(conversion, kind, before, after, row, 2)
  entry_is_moved(conversion, kind, before, after, row, 3)
  prove matrix_row(conversion.to.matrix_layout, after, row)
    == negated_if(pick.is_negated, converted(conversion, :positions, source_row))
  dot_is_kept(conversion, source_row, point)
}
