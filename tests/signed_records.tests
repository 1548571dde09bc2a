// Records that have signed integers, as quantized meshes do. The drawn layouts in records.tests
// have them too.

import axes {
  CannotNegate, Conversion, Field, IncompleteRecord, RecordLayout, blender, gltf, unity, unreal,
}
import ./helpers { converted_records, int16s, int8s, quantized_vertex_layout }

// The bytes that aren't in a field look like integers that can't be negated.
fn vertex(position: [Int], normal: [Int], tangent: [Int]) -> List<u8> {
  int16s(position)
    + int16s([-32768])
    + int8s(normal)
    + int8s([-128])
    + int8s(tangent)
    + int8s([1, -128, 0, -128])
}

fn gltf_vertex() -> List<u8> { vertex([1000, -2000, 3000], [0, 76, 102], [127, 0, 0, 127]) }

test "a quantized vertex's fields are converted, and the last may stop after them" {
  size = each(20, 36, 40)
  expect converted_records(
    Conversion(gltf, unreal),
    quantized_vertex_layout(),
    gltf_vertex().repeat(2)[..size],
  ) == vertex([3000, -1000, -2000], [102, 0, 76], [0, -127, 0, -127]).repeat(2)[..size]
}

test "a buffer that cuts an 8-bit field short is refused for that, whatever it holds" {
  original = vertex([each(1000, -32768), -2000, 3000], [0, 76, 102], [127, 0, 0, 127]).repeat(2)
  var bytes = copy original
  expect Conversion(gltf, unreal)
    .apply_records(quantized_vertex_layout(), edit bytes[..35]) fails IncompleteRecord {
      size: 35,
      stride: 20,
    }

  expect bytes == original
}

fn key(position: [F32], rotation: [Int]) -> List<u8> {
  position.flat_map(x => x.bits().le_bytes().list()) + int16s(rotation)
}

test "a record can have floats beside integers" {
  layout = RecordLayout(20, [Field(0, :positions, :f32), Field(12, :quaternions, :i16)])
  before = key([1.0, 2.0, 3.0], [1000, -2000, 3000, 32553])
  expect converted_records(Conversion(gltf, blender), layout, before)
    == key([1.0, -3.0, 2.0], [32553, 1000, -3000, -2000])
  expect converted_records(Conversion(gltf, unity), layout, before)
    == key([-1.0, 2.0, 3.0], [1000, 2000, -3000, 32553])
}

test "marked 8-bit records change places with their materials" {
  layout = RecordLayout(4, [Field(0, :positions, :i8)], is_triangles: true)
  expect converted_records(Conversion(gltf, unity), layout, int8s([
    1, 2, 3, 10, 4, 5, 6, 20, 7, 8, 9, 30,
  ])) == int8s([-1, 2, 3, 10, -7, 8, 9, 30, -4, 5, 6, 20])
}

test "a late record that can't be negated leaves all the others as they were" {
  layout = quantized_vertex_layout(is_triangles: each(false, true))
  (early, late) =
    (vertex([1, 2, 3], [4, 5, 6], [7, 8, 9, -128]), vertex([-32768, 2, 3], [4, 5, 6], [7, 8, 9, 1]))
  original = gltf_vertex().repeat(298) + early + late
  var bytes = copy original
  expect Conversion(gltf, unity).apply_records(layout, edit bytes) fails CannotNegate {
    offset: 298 * 20 + 15,
  }

  expect bytes == original

  // Blender negates neither of those two.
  expect converted_records(Conversion(gltf, blender), layout, original)[298 * 20..]
    == vertex([1, -3, 2], [4, -6, 5], [7, -9, 8, -128])
      + vertex([-32768, -3, 2], [4, -6, 5], [7, -9, 8, 1])
}
