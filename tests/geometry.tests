// Checks what converted data means, with textbook formulas that know nothing of shuffles.

import axes { Convention, Conversion, Direction, Frame, Kind, gltf }

type Vector = [F64; 3]

// Generated tests draw these, and divide them so that arithmetic on them has to round.
type Drawn = [i16; 3]

fn vector(drawn: Drawn) -> Vector {
  [F64(drawn[0]) / 777.0, F64(drawn[1]) / 777.0, F64(drawn[2]) / 777.0]
}

fn plus(a: Vector, b: Vector) -> Vector { [a[0] + b[0], a[1] + b[1], a[2] + b[2]] }
fn times(k: F64, a: Vector) -> Vector { [k * a[0], k * a[1], k * a[2]] }
fn minus(a: Vector, b: Vector) -> Vector { plus(a, times(-1.0, b)) }
fn dot(a: Vector, b: Vector) -> F64 { a[0] * b[0] + a[1] * b[1] + a[2] * b[2] }

fn cross(a: Vector, b: Vector) -> Vector {
  [a[1] * b[2] - a[2] * b[1], a[2] * b[0] - a[0] * b[2], a[0] * b[1] - a[1] * b[0]]
}

fn is_near(a: Vector, b: Vector) -> Bool { dot(minus(a, b), minus(a, b)).sqrt() <= 1e-11 }

table unit(direction: Direction) -> Vector {
  :plus_x  => [1.0, 0.0, 0.0]
  :minus_x => [-1.0, 0.0, 0.0]
  :plus_y  => [0.0, 1.0, 0.0]
  :minus_y => [0.0, -1.0, 0.0]
  :plus_z  => [0.0, 0.0, 1.0]
  :minus_z => [0.0, 0.0, -1.0]
}

// Returns how far a point is to the right, above and ahead.
fn as_seen(frame: Frame, point: Vector) -> Vector {
  [dot(point, unit(frame.right)), dot(point, unit(frame.up)), dot(point, unit(frame.forward))]
}

fn converted<n>(conversion: Conversion, kind: Kind, item: [F64; n]) -> [F64; n] {
  var numbers = copy item
  conversion.apply_f64(kind, edit numbers)
  numbers
}

fn rotated(convention: Convention, q: [F64; 4], point: Vector) -> Vector {
  (w, stored) = match convention.quaternion_order {
    :xyzw => (q[3], [q[0], q[1], q[2]])
    :wxyz => (q[0], [q[1], q[2], q[3]])
  }

  v = if convention.quaternion_sense == :active { stored } else { times(-1.0, stored) }
  plus(point, times(2.0, cross(v, plus(cross(v, point), times(w, point)))))
}

// Multiplies a matrix of the given shape by (x, y, z, 1), or by (x, y, z) if it has three columns.
fn transformed(convention: Convention, matrix: [F64], rows: Int, point: Vector) -> [F64; 4] {
  columns = matrix.size / rows
  input = [point[0], point[1], point[2], 1.0]
  var output = [0.0; 4]
  for row in 0..rows {
    for column in 0..columns {
      output[row] += input[column] * match convention.matrix_layout {
        :contiguous_axes => matrix[column * rows + row]
        :interleaved_axes => matrix[row * columns + column]
      }
    }
  }

  output
}

// Whether a triangle shows its outside to an eye. The eye is at the origin, looking forward, and
// this is the signed area on its screen, but for a positive factor.
fn faces_the_eye(convention: Convention, triangle: [F64; 9]) -> Bool {
  corners = [0, 3, 6].map(at => {
    as_seen(convention.frame, [triangle[at], triangle[at + 1], triangle[at + 2]])
  })

  looks_counterclockwise = dot(corners[0], cross(corners[1], corners[2])) > 0.0
  looks_counterclockwise == (convention.winding == :counterclockwise)
}

fn check_vectors(conversion: Conversion, point: Vector, other: Vector) {
  moved = converted(conversion, :positions, point)
  expect as_seen(conversion.to.frame, moved) == as_seen(conversion.from.frame, point)

  velocity = converted(conversion, :positions, cross(other, point))
  expect is_near(velocity, cross(converted(conversion, :spins, other), moved))

  scale = converted(conversion, :scales, other)
  scaled = [other[0] * point[0], other[1] * point[1], other[2] * point[2]]
  expect converted(conversion, :positions, scaled)
    == [scale[0] * moved[0], scale[1] * moved[1], scale[2] * moved[2]]
}

fn bitangent(normal: Vector, tangent: [F64; 4]) -> Vector {
  times(tangent[3], cross(normal, [tangent[0], tangent[1], tangent[2]]))
}

fn check_tangent(conversion: Conversion, normal: Vector, direction: Vector, w: F64) {
  tangent = [direction[0], direction[1], direction[2], w]
  moved = converted(conversion, :tangents, tangent)
  expect moved[..3] == converted(conversion, :positions, direction)
  expect bitangent(converted(conversion, :positions, normal), moved)
    == converted(conversion, :positions, bitangent(normal, tangent))
}

fn unit_quaternion(axis: Vector, w: F64) -> [F64; 4] {
  length = (dot(axis, axis) + w * w).sqrt()
  [axis[0] / length, axis[1] / length, axis[2] / length, w / length]
}

fn check_quaternion(conversion: Conversion, point: Vector, axis: Vector, w: F64) {
  q = unit_quaternion(axis, w)
  moved = converted(conversion, :positions, point)
  expect is_near(
    converted(conversion, :positions, rotated(conversion.from, q, point)),
    rotated(conversion.to, converted(conversion, :quaternions, q), moved),
  )
}

fn check_matrices(conversion: Conversion, point: Vector, numbers: [F64]) {
  moved = converted(conversion, :positions, point)
  for (kind, rows) in [(Kind.matrices_3x3, 3), (Kind.matrices_3x4, 3), (Kind.matrices_4x4, 4)] {
    var matrix = copy numbers[..kind.width]
    before = transformed(conversion.from, matrix, rows, point)
    conversion.apply_f64(kind, edit matrix)
    after = transformed(conversion.to, matrix, rows, moved)
    expected = converted(conversion, :positions, [before[0], before[1], before[2]])
    expect is_near([after[0], after[1], after[2]], expected) and after[3].is_near(before[3], 1e-11)
  }
}

fn check_triangle(conversion: Conversion) {
  triangle = [1.0, 2.0, 9.0, 4.0, 1.0, 8.0, 2.0, 6.0, 7.0]
  expect faces_the_eye(conversion.to, converted(conversion, :triangle_positions, triangle))
    == faces_the_eye(conversion.from, triangle)
}

fn check_every_kind(conversion: Conversion) {
  point = [0.3, -1.7, 2.9]
  check_vectors(conversion, point, [5.1, 0.7, -3.3])
  check_tangent(conversion, point, [5.1, 0.7, -3.3], -1.0)
  check_quaternion(conversion, point, [0.2, -0.5, 0.7], 0.9)
  check_matrices(conversion, point, List.filled_by(16, i => F64(i * i + 1) / 7.0))
  check_triangle(conversion)
}

test "data keeps its meaning between every two frames" {
  for from in Frame.all() {
    for to in Frame.all() {
      check_every_kind(
        Conversion(Convention { ..gltf, frame: from }, Convention { ..gltf, frame: to })
      )
    }
  }
}

test "data keeps its meaning into and out of every convention" {
  other = each(axes.blender, axes.unity, axes.ros)
  for convention in Convention.all() {
    check_every_kind(Conversion(from: convention, to: other))
    check_every_kind(Conversion(from: other, to: convention))
  }
}

test "any rotation or transform agrees with its converted form" (
  conversion: Conversion,
  point: Drawn,
  axis: Drawn,
  w: i16,
  matrix: [i16; 16],
) {
  check_vectors(conversion, vector(point), vector(axis))
  check_tangent(conversion, vector(point), vector(axis), F64(w))
  check_quaternion(conversion, vector(point), vector(axis), F64(w) + 0.5)
  check_matrices(conversion, vector(point), matrix.map(n => F64(n) / 777.0))
  check_triangle(conversion)
}

test "a character who turns to the left still does in a mirrored world" {
  // A quarter turn about +y takes glTF's forward, +z, to its left, +x.
  half = 0.5.sqrt()
  turn = converted(Conversion(from: gltf, to: axes.unreal), :quaternions, [0.0, half, 0.0, half])
  expect is_near(rotated(axes.unreal, turn, unit(:plus_x)), unit(:minus_y))
}

// The directions, in a camera's own space, that it looks along and has up.
type Camera { look: Vector, up: Vector }

// glTF's, OpenGL's and Blender's cameras are all like this.
fn usual_camera() -> Camera { Camera { look: unit(:minus_z), up: unit(:plus_y) } }

// Returns what README.md's further turn makes of a direction in the target camera's own space.
// It's the rotation that takes that camera's look and up to the source camera's, converted.
fn turned(conversion: Conversion, source: Camera, target: Camera, direction: Vector) -> Vector {
  look = converted(conversion, :positions, source.look)
  up = converted(conversion, :positions, source.up)
  sideways = times(dot(direction, cross(target.look, target.up)), cross(look, up))
  plus(
    sideways,
    plus(times(dot(direction, target.look), look), times(dot(direction, target.up), up)),
  )
}

test "the further turn is a half turn about y for OpenGL, and a quarter turn about x for Blender" {
  (to, images) = each(
    (axes.opengl, [Direction.minus_x, Direction.plus_y, Direction.minus_z]),
    (axes.blender, [Direction.plus_x, Direction.plus_z, Direction.minus_y]),
  )

  for at, axis in [Direction.plus_x, Direction.plus_y, Direction.plus_z] {
    expect turned(Conversion(gltf, to), usual_camera(), usual_camera(), unit(axis))
      == unit(images[at])
  }
}

test "an unrotated glTF camera still looks at the origin, upright" {
  (to, place) = each((axes.opengl, [0.0, 0.0, -5.0]), (axes.blender, [0.0, -5.0, 0.0]))
  (conversion, camera) = (Conversion(gltf, to), usual_camera())
  expect converted(conversion, :positions, [0.0, 0.0, 5.0]) == place

  rotation = converted(conversion, :quaternions, [0.0, 0.0, 0.0, 1.0])
  expect Direction.all.all(axis => rotated(to, rotation, unit(axis)) == unit(axis))

  expect plus(place, times(5.0, turned(conversion, camera, camera, camera.look))) == [0.0, 0.0, 0.0]
  expect turned(conversion, camera, camera, camera.up) == unit(to.frame.up)
}

// Each tool's camera may look along any axis, whatever its convention.
test "any camera looks at the same things after a conversion and its turn, the same way up" (
  conversion: Conversion,
  source_axes: Frame,
  target_axes: Frame,
  axis: Drawn,
  w: i16,
) {
  source = Camera { look: unit(source_axes.forward), up: unit(source_axes.up) }
  target = Camera { look: unit(target_axes.forward), up: unit(target_axes.up) }
  before = unit_quaternion(vector(axis), F64(w) / 777.0 + 0.5)
  after = converted(conversion, :quaternions, before)
  for (old_way, new_way) in [(source.look, target.look), (source.up, target.up)] {
    expect is_near(
      as_seen(
        conversion.to.frame,
        rotated(conversion.to, after, turned(conversion, source, target, new_way)),
      ),
      as_seen(conversion.from.frame, rotated(conversion.from, before, old_way)),
    )
  }
}
