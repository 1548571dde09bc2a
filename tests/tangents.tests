// The tests that try every kind cover tangents too. These are about what sets them apart.

import axes { Convention, Conversion, Example, blender, gltf, unity, unreal }

test "packed tangents move as positions do, and a mirror negates w" {
  var tangents: List<F32> = [1.0, 2.0, 3.0, 1.0, 4.0, 5.0, 6.0, -1.0]
  Conversion(from: gltf, to: unreal).apply_f32(:tangents, edit tangents)
  expect tangents == [3.0, -1.0, 2.0, -1.0, 6.0, -4.0, 5.0, 1.0]
}

test "w stays last, however quaternions are stored and triangles are wound" {
  to = Convention { ..blender, quaternion_sense: :passive, winding: :clockwise }
  expect "{Conversion(from: gltf, to).shuffle(:tangents)}" == "[+0, -2, +1, +3]"
}

test "a mirror flips the sign of w even if it's zero, infinite or a NaN" {
  w: u32 = each(0, 0x8000_0000, 0x3f00_0000, 0x7f80_0000, 0x7f80_1234)
  var bytes = List.filled(12, u8(0))
  bytes.put_le32(w)
  Conversion(from: gltf, to: unity).apply_bytes(:tangents, :f32, edit bytes)
  expect bytes.le32(12) == w ^ 0x8000_0000
}

fn seen_as(after: [F64]) -> List<Example> {
  [Example { kind: :tangents, before: [1.0, 2.0, 3.0, 1.0], after: copy after }]
}

test "a tangent settles the frame, if its w agrees with its direction" {
  found = axes.fitting_targets(seen_as([-1.0, 2.0, 3.0, -1.0]), from: gltf)
  expect found.size == 16 and found.all(to => to.frame == unity.frame)
  expect axes.fitting_targets(seen_as([-1.0, 2.0, 3.0, 1.0]), from: gltf).is_empty()
}

test "a negated tangent is a different tangent" {
  negated = seen_as([1.0, -2.0, -3.0, 1.0])
  found = axes.fitting_targets(negated, from: gltf)
  expect found.size == 16 and not found.has(unity)
  expect not axes.fitting_sources(negated, to: unity).has(gltf)
  expect axes.fitting_conversions(negated, from: [gltf], to: [unity]).is_empty()
}

test "all three searches keep the tolerance for a tangent, w included" {
  rounded = seen_as(each([-1.25, 2.0, 3.0, -1.0], [-1.0, 2.0, 3.0, -0.75]))
  (tolerance, fits) = each((0.25, true), (0.24, false))
  expect axes.fitting_targets(rounded, gltf, tolerance).has(unity) == fits
  expect axes.fitting_sources(rounded, unity, tolerance).has(gltf) == fits
  expect axes.fitting_conversions(rounded, [gltf], [unity], tolerance).is_empty() != fits
}
