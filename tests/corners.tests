import axes { Conversion, IncompleteItem, gltf, unity, unreal }
import ./helpers { refusal }

test "indexes are reversed for Unity, but not for Unreal" {
  var indexes: List<u16> = [0, 1, 2, 2, 1, 65_535]
  Conversion(from: gltf, to: unreal).apply_corners(edit indexes)
  expect indexes == [0, 1, 2, 2, 1, 65_535]
  Conversion(from: gltf, to: unity).apply_corners(edit indexes)
  expect indexes == [0, 2, 1, 2, 65_535, 1]
}

test "a corner can be any value" {
  var corners: List<Text> = ["a", "b", "c"]
  Conversion(from: gltf, to: unity).apply_corners(edit corners)
  expect corners == ["a", "c", "b"]
}

test "a triangle with a missing corner is refused" {
  var indexes: List<u32> = [0, 1, 2, 3, 4]
  expect Conversion(from: gltf, to: each(unity, unreal))
    .apply_corners(edit indexes) fails IncompleteItem { size: 5, item_size: 3 }
  expect indexes == [0, 1, 2, 3, 4]
}

test "the refusal of five corners gives both sizes" {
  var indexes = List.filled(5, u16(0))
  expect refusal(() => Conversion(gltf, unity).apply_corners(edit indexes))
    == "an array of size 5 can't be cut into items of size 3"
}

fn flat_triangles(indexes: [u8], vertices: [F64]) -> List<F64> {
  indexes.flat_map(index => copy vertices[3 * Int(index)..3 * Int(index) + 3])
}

// geometry.tests shows that flat triangles keep facing out, so this shows it for indexed ones.
test "an indexed mesh converts to the same triangles as a flat one" (
  conversion: Conversion,
  triangles: List<[u8; 3]>,
) {
  original = triangles.flat_map(triangle => copy triangle[..])
  var indexes = copy original, vertices = List.filled_by(3 * 256, i => F64(i + 1))
  var flat = flat_triangles(indexes, vertices)
  conversion.apply_f64(:triangle_positions, edit flat)
  conversion.apply_f64(:positions, edit vertices)
  conversion.apply_corners(edit indexes)
  expect flat_triangles(indexes, vertices) == flat

  conversion.inverse().apply_corners(edit indexes)
  expect indexes == original
}
