// Follows README.md's advice on arrays whose shape a call can't see.

import axes { Conversion, Field, RecordLayout, gltf, unity }

const conversion: Conversion = Conversion(gltf, unity)

test "the raw bytes of 16-bit indexes are put in order" {
  var bytes: List<u8> = [0, 0, 1, 0, 2, 0]
  conversion.apply_bytes(:triangle_corners, :u16, edit bytes)
  expect bytes == [0, 0, 2, 0, 1, 0]
}

test "each of a list of whole triangles is reversed, and stays where it is" {
  var triangles: List<[u32; 3]> = [[0, 1, 2], [3, 4, 5], [6, 7, 8]]
  for edit triangle in triangles { conversion.apply_corners(edit triangle) }
  expect triangles == [[0, 2, 1], [3, 5, 4], [6, 8, 7]]
}

test "8-bit normals that are padded to four bytes are converted, and keep their padding" {
  var bytes: List<u8> = [1, 2, 3, 0, 4, 5, 6, 0, 7, 8, 9, 0]
  conversion.apply_records(RecordLayout(4, [Field(0, :positions, :i8)]), edit bytes)
  expect bytes == [-1, 2, 3, 0, -4, 5, 6, 0, -7, 8, 9, 0].map(n => u8.wrap(n))
}
