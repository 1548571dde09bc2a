// What the derived shuffles mean in space. The formulas are the textbook ones, on exact integers.
// They're polynomials, so what holds of all integers holds of all real numbers.

part of proved

spec data Vector { x: Int, y: Int, z: Int }

spec fn cross(a: Vector, b: Vector) -> Vector {
  Vector { x: a.y * b.z - a.z * b.y, y: a.z * b.x - a.x * b.z, z: a.x * b.y - a.y * b.x }
}

spec fn dot(a: Vector, b: Vector) -> Int { a.x * b.x + a.y * b.y + a.z * b.z }

spec fn picked(pick: Pick, v: Vector) -> Int {
  number = if pick.source == 0 { v.x } else if pick.source == 1 { v.y } else { v.z }
  if pick.is_negated { -number } else { number }
}

spec fn converted(conversion: Conversion, kind: Kind, v: Vector) -> Vector {
  picks = conversion.shuffle(kind).picks
  Vector { x: picked(picks[0], v), y: picked(picks[1], v), z: picked(picks[2], v) }
}

spec fn along(direction: Direction, v: Vector) -> Int {
  match direction {
    :plus_x => v.x
    :minus_x => -v.x
    :plus_y => v.y
    :minus_y => -v.y
    :plus_z => v.z
    :minus_z => -v.z
  }
}

// How far a point is to the right, above and ahead.
spec fn as_seen(frame: Frame, v: Vector) -> Vector {
  Vector { x: along(frame.right, v), y: along(frame.up, v), z: along(frame.forward, v) }
}

pub proof fn a_point_stays_where_it_is(conversion: Conversion, point: Vector) {
  claim as_seen(conversion.to.frame, converted(conversion, :positions, point))
    == as_seen(conversion.from.frame, point)
}

// A point that spins has the velocity spin × point.
pub proof fn a_spin_moves_points_the_same_way(conversion: Conversion, spin: Vector, point: Vector) {
  claim converted(conversion, :positions, cross(spin, point))
    == cross(converted(conversion, :spins, spin), converted(conversion, :positions, point))
}

spec fn scaled(scale: Vector, v: Vector) -> Vector {
  Vector { x: scale.x * v.x, y: scale.y * v.y, z: scale.z * v.z }
}

pub proof fn a_scale_stretches_the_same_way(conversion: Conversion, scale: Vector, point: Vector) {
  claim converted(conversion, :positions, scaled(scale, point))
    == scaled(converted(conversion, :scales, scale), converted(conversion, :positions, point))
}

spec fn number(pick: Pick, item: [Int]) -> Int {
  found = item.get(pick.source) else 0
  if pick.is_negated { -found } else { found }
}

spec fn is_converted(conversion: Conversion, kind: Kind, before: [Int], after: [Int]) -> Bool {
  before.size == kind.width and after.size == kind.width and every lane in 0..kind.width {
    after[lane] == number(conversion.shuffle(kind).picks[lane], before)
  }
}

spec fn bitangent(normal: Vector, tangent: [Int]) -> Vector {
  require tangent.size == 4

  w = tangent[3]
  scaled(Vector { x: w, y: w, z: w }, cross(normal, corner(tangent, 0)))
}

pub proof fn a_bitangent_is_converted_with_its_normal_and_tangent(
  conversion: Conversion,
  normal: Vector,
  before: [Int],
  after: [Int],
) {
  require is_converted(conversion, :tangents, before, after)

  claim corner(after, 0) == converted(conversion, :positions, corner(before, 0))
  claim after[3] == if conversion.is_mirrored() { -before[3] } else { before[3] }
  claim bitangent(converted(conversion, :positions, normal), after)
    == converted(conversion, :positions, bitangent(normal, before))

  spec moved = converted(conversion, :positions, normal)
  prove corner(after, 0) == converted(conversion, :positions, corner(before, 0))
  prove converted(conversion, :spins, normal) == negated_if(conversion.is_mirrored(), moved)
  a_spin_moves_points_the_same_way(conversion, normal, corner(before, 0))

  // Multiplying by w is a uniform scale.
  spec w = Vector { x: before[3], y: before[3], z: before[3] }
  a_scale_stretches_the_same_way(conversion, w, cross(normal, corner(before, 0)))
}

spec data Quaternion { w: Int, v: Vector }

// Reads a stored quaternion as an active one.
spec fn quaternion(convention: Convention, q: [Int]) -> Quaternion {
  require q.size == 4

  (w, x, y, z) = match convention.quaternion_order {
    :xyzw => (q[3], q[0], q[1], q[2])
    :wxyz => (q[0], q[1], q[2], q[3])
  }

  match convention.quaternion_sense {
    :active => Quaternion { w, v: Vector { x, y, z } }
    :passive => Quaternion { w, v: Vector { x: -x, y: -y, z: -z } }
  }
}

// This is q p q*, multiplied out.
spec fn rotated(q: Quaternion, p: Vector) -> Vector {
  blend(q.w * q.w - dot(q.v, q.v), p, 2 * dot(q.v, p), q.v, 2 * q.w, cross(q.v, p))
}

spec fn blend(i: Int, a: Vector, j: Int, b: Vector, k: Int, c: Vector) -> Vector {
  Vector {
    x: i * a.x + j * b.x + k * c.x,
    y: i * a.y + j * b.y + k * c.y,
    z: i * a.z + j * b.z + k * c.z,
  }
}

pub proof fn a_quaternion_rotates_points_the_same_way(
  conversion: Conversion,
  before: [Int],
  after: [Int],
  point: Vector,
) {
  require is_converted(conversion, :quaternions, before, after)

  spec q = quaternion(conversion.from, before)

  claim converted(conversion, :positions, rotated(q, point))
    == rotated(quaternion(conversion.to, after), converted(conversion, :positions, point))

  // The vector part converts as a spin does.
  prove quaternion(conversion.to, after)
    == Quaternion { w: q.w, v: converted(conversion, :spins, q.v) }

  rotation_is_kept(conversion, q, point)
}

// The entry that multiplies a point's component `column` on its way to component `row`.
spec fn entry(layout: MatrixLayout, matrix: [Int], row: Int, column: Int) -> Int {
  (rows, columns) = if matrix.size == 9 {
    (3, 3)
  } else if matrix.size == 12 {
    (3, 4)
  } else {
    (4, 4)
  }

  if row >= rows or column >= columns {
    return if row == column { 1 } else { 0 }
  }

  at = match layout {
    :contiguous_axes => column * rows + row
    :interleaved_axes => row * columns + column
  }

  matrix.get(at) else 0
}

spec fn matrix_row(layout: MatrixLayout, matrix: [Int], row: Int) -> Vector {
  Vector {
    x: entry(layout, matrix, row, 0),
    y: entry(layout, matrix, row, 1),
    z: entry(layout, matrix, row, 2),
  }
}

// One component of the matrix times (x, y, z, 1).
spec fn product(layout: MatrixLayout, matrix: [Int], row: Int, p: Vector) -> Int {
  dot(matrix_row(layout, matrix, row), p) + entry(layout, matrix, row, 3)
}

spec fn transformed(layout: MatrixLayout, matrix: [Int], p: Vector) -> Vector {
  Vector {
    x: product(layout, matrix, 0, p),
    y: product(layout, matrix, 1, p),
    z: product(layout, matrix, 2, p),
  }
}

pub proof fn a_matrix_moves_points_the_same_way(
  conversion: Conversion,
  kind: Kind,
  before: [Int],
  after: [Int],
  point: Vector,
) {
  require kind is :matrices_3x3 | :matrices_3x4 | :matrices_4x4
  require is_converted(conversion, kind, before, after)

  spec from = conversion.from.matrix_layout
  spec to = conversion.to.matrix_layout
  spec moved = converted(conversion, :positions, point)

  claim transformed(to, after, moved)
    == converted(conversion, :positions, transformed(from, before, point))
  claim product(to, after, 3, moved) == product(from, before, 3, point)

  product_is_kept(conversion, kind, before, after, 0, point)
  product_is_kept(conversion, kind, before, after, 1, point)
  product_is_kept(conversion, kind, before, after, 2, point)
  product_is_kept(conversion, kind, before, after, 3, point)
}

// This is positive if a triangle shows its outside to an eye at the origin, and negative if it
// shows its inside. In terms of right, up and forward, the triple product is positive for corners
// that go counterclockwise.
spec fn facing(convention: Convention, a: Vector, b: Vector, c: Vector) -> Int {
  frame = convention.frame
  volume = dot(as_seen(frame, a), cross(as_seen(frame, b), as_seen(frame, c)))
  if convention.winding == :counterclockwise { volume } else { -volume }
}

pub proof fn the_outside_still_faces_out(conversion: Conversion, a: Vector, b: Vector, c: Vector) {
  spec corners = [
    converted(conversion, :positions, a),
    converted(conversion, :positions, b),
    converted(conversion, :positions, c),
  ]
  spec picks = conversion.shuffle(:triangle_corners).picks

  claim every lane in 0..3 { picks[lane].source < 3 and not picks[lane].is_negated }
  claim facing(
    conversion.to,
    corners[picks[0].source],
    corners[picks[1].source],
    corners[picks[2].source],
  ) == facing(conversion.from, a, b, c)

  // The eye sees each corner where it was, so only their order matters.
  a_point_stays_where_it_is(conversion, a)
  a_point_stays_where_it_is(conversion, b)
  a_point_stays_where_it_is(conversion, c)
}

spec fn indexed_facing(
  convention: Convention,
  vertices: [Vector],
  indexes: [u32],
  triangle: Int,
) -> Int {
  require 0 <= triangle < indexes.size / 3, every index in indexes { index < vertices.size }

  at = 3 * triangle
  facing(convention, vertices[indexes[at]], vertices[indexes[at + 1]], vertices[indexes[at + 2]])
}

pub fn an_indexed_mesh_still_faces_out(
  conversion: Conversion,
  vertices: ProofOnly<List<Vector>>,
  edit indexes: [u32],
) {
  spec moved = vertices.map(vertex => converted(conversion, :positions, vertex))

  require indexes.size % 3 == 0
  proved require every index in indexes { index < vertices.size }

  claim succeeds
  claim every index in indexes { index < vertices.size }
  claim every triangle in 0..indexes.size / 3 {
    indexed_facing(conversion.to, moved, indexes, triangle)
      == indexed_facing(conversion.from, vertices, old indexes, triangle)
  }

  // Nothing is reversed if a triangle that isn't seen edge on would face the right way without
  // that.
  claim every triangle in 0..indexes.size / 3 {
    before = indexed_facing(conversion.from, vertices, old indexes, triangle)
    if before != 0 and indexed_facing(conversion.to, moved, old indexes, triangle) == before {
      indexes == old indexes
    }
  }

  spec before = indexes
  conversion.apply_corners(edit indexes)
  prove every triangle in 0..indexes.size / 3 {
    facing_before = indexed_facing(conversion.from, vertices, before, triangle)
    indexed_facing(conversion.to, moved, indexes, triangle) == facing_before
      and indexed_facing(conversion.to, moved, before, triangle)
        == if conversion.reverses_triangles() { -facing_before } else { facing_before }
  } by {
    (a, b, c) = (
      vertices[before[3 * triangle]],
      vertices[before[3 * triangle + 1]],
      vertices[before[3 * triangle + 2]],
    )
    the_outside_still_faces_out(conversion, a, b, c)
    a_point_stays_where_it_is(conversion, a)
    a_point_stays_where_it_is(conversion, b)
    a_point_stays_where_it_is(conversion, c)
  }
}

spec fn corner(triangle: [Int], at: Lane) -> Vector {
  require at + 3 <= triangle.size

  Vector { x: triangle[at], y: triangle[at + 1], z: triangle[at + 2] }
}

pub proof fn a_flat_triangle_still_faces_out(conversion: Conversion, before: [Int], after: [Int]) {
  require is_converted(conversion, :triangle_positions, before, after)

  claim facing(conversion.to, corner(after, 0), corner(after, 3), corner(after, 6))
    == facing(conversion.from, corner(before, 0), corner(before, 3), corner(before, 6))

  spec second = if conversion.reverses_triangles() { 6 } else { 3 }
  prove corner(after, 0) == converted(conversion, :positions, corner(before, 0))
  prove corner(after, 3) == converted(conversion, :positions, corner(before, second))
  prove corner(after, 6) == converted(conversion, :positions, corner(before, 9 - second))
  the_outside_still_faces_out(conversion, corner(before, 0), corner(before, 3), corner(before, 6))
}
