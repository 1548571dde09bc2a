// Follows README.md's advice on arrays whose shape a call can't see, and on using more cores.

import axes { CannotNegate, Conversion, Field, RecordLayout, gltf, unity }
import ./helpers { int8s }

const conversion: Conversion = Conversion(gltf, unity)

test "the raw bytes of 16-bit indexes are put in order" {
  var bytes: List<u8> = [0, 0, 1, 0, 2, 0]
  conversion.apply_bytes(:triangle_corners, :u16, edit bytes)
  expect bytes == [0, 0, 2, 0, 1, 0]
}

test "each of a list of whole triangles is reversed, and stays where it is" {
  var triangles: List<[u32; 3]> = [[0, 1, 2], [3, 4, 5], [6, 7, 8]]
  for edit triangle in triangles { conversion.apply_corners(edit triangle) }
  expect triangles == [[0, 2, 1], [3, 5, 4], [6, 8, 7]]
}

test "8-bit normals that are padded to four bytes are converted, and keep their padding" {
  var bytes: List<u8> = [1, 2, 3, 0, 4, 5, 6, 0, 7, 8, 9, 0]
  conversion.apply_records(RecordLayout(4, [Field(0, :positions, :i8)]), edit bytes)
  expect bytes == int8s([-1, 2, 3, 0, -4, 5, 6, 0, -7, 8, 9, 0])
}

// A buffer with signed integers goes to one call, whole.
fn convert_as_advised(edit bytes: [u8]) { conversion.apply_bytes(:positions, :i8, edit bytes) }

test "a refused buffer of signed integers can be mended at its offset, and tried again" {
  original = int8s([1, 2, 3, 4, 5, 6, -128, 8, 9, 10, 11, 12])
  var bytes = copy original
  expect convert_as_advised(edit bytes) fails CannotNegate { offset: 6 }
  expect bytes == original

  bytes[6] = u8.wrap(i8(-127))
  convert_as_advised(edit bytes)
  expect bytes == int8s([-1, 2, 3, -4, 5, 6, 127, 8, 9, -10, 11, 12])
}

type Mesh { positions: List<u8>, is_converted: Bool = false }

fn convert_the_rest(edit meshes: [Mesh]) {
  meshes.parallel_each((_, edit mesh) => {
    if not mesh.is_converted { convert_as_advised(edit mesh.positions) }
    mesh.is_converted = true
  })
}

test "a refusal protects only its own mesh, so a second try has to leave out the others" {
  var meshes = [1, -128, 7].map(x => Mesh { positions: int8s([x, 2, 3]) })
  expect convert_the_rest(edit meshes) fails CannotNegate { offset: 0 }
  expect meshes[0].positions == int8s([-1, 2, 3]) and meshes[1].positions == int8s([-128, 2, 3])

  meshes[1].positions[0] = u8.wrap(i8(-127))
  convert_the_rest(edit meshes)
  expect meshes.map(mesh => mesh.positions) == [-1, 127, -7].map(x => int8s([x, 2, 3]))
}
