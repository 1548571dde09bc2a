import ./axes { blender, gltf, ros, unity, unreal }

fn shown(conversion: Conversion, kind: Kind) -> Text { "{conversion.shuffle(kind)}" }

// These three are the swizzles that the tools' own importers and exporters use.
test "Blender to glTF is a turn, and moves w to the end" {
  conversion = Conversion(from: blender, to: gltf)
  expect not conversion.is_mirrored()
  expect shown(conversion, :positions) == "[+0, +2, -1]"
  expect shown(conversion, :spins) == "[+0, +2, -1]"
  expect shown(conversion, :scales) == "[+0, +2, +1]"
  expect shown(conversion, :quaternions) == "[+1, +3, -2, +0]"
  expect shown(conversion, :triangle_corners) == "[+0, +1, +2]"
}

test "glTF to Unity mirrors x, and reverses triangles" {
  conversion = Conversion(from: gltf, to: unity)
  expect conversion.is_mirrored() and conversion.reverses_triangles()
  expect shown(conversion, :positions) == "[-0, +1, +2]"
  expect shown(conversion, :spins) == "[+0, -1, -2]"
  expect shown(conversion, :quaternions) == "[+0, -1, -2, +3]"
  expect shown(conversion, :matrices_3x3) == "[+0, -1, -2, -3, +4, +5, -6, +7, +8]"
  expect shown(conversion, :triangle_corners) == "[+0, +2, +1]"
  expect shown(conversion, :triangle_positions) == "[-0, +1, +2, -6, +7, +8, -3, +4, +5]"
}

test "ROS to Unity mirrors, and exchanges all three axes" {
  conversion = Conversion(from: ros, to: unity)
  expect shown(conversion, :positions) == "[-1, +2, +0]"
  expect shown(conversion, :quaternions) == "[+1, -2, -0, +3]"
}

test "a mirror between two conventions of one winding doesn't reverse triangles" {
  conversion = Conversion(from: gltf, to: unreal)
  expect conversion.is_mirrored() and not conversion.reverses_triangles()
}

test "a change of sense alone conjugates a quaternion" {
  conversion = Conversion(from: gltf, to: Convention { ..gltf, quaternion_sense: :passive })
  expect shown(conversion, :quaternions) == "[-0, -1, -2, +3]"
}

test "a tangent's w stays last, however quaternions are stored and triangles are wound" {
  to = Convention { ..blender, quaternion_sense: :passive, winding: :clockwise }
  expect shown(Conversion(from: gltf, to), :tangents) == "[+0, -2, +1, +3]"
}

test "a change of layout alone transposes a matrix" {
  conversion = Conversion(from: gltf, to: Convention { ..gltf, matrix_layout: :interleaved_axes })
  expect shown(conversion, :matrices_3x4) == "[+0, +3, +6, +9, +1, +4, +7, +10, +2, +5, +8, +11]"
  expect conversion.shuffle(:matrices_4x4).sources()
    == [0, 4, 8, 12, 1, 5, 9, 13, 2, 6, 10, 14, 3, 7, 11, 15]
}

test "a vector holds five positions, and keeps its last lane" {
  shuffle = Conversion(from: blender, to: gltf).shuffle(:positions)
  expect shuffle.stride() == 15
  expect shuffle.sources() == [0, 2, 1, 3, 5, 4, 6, 8, 7, 9, 11, 10, 12, 14, 13, 15]
  expect shuffle.sign_mask() == 0b0_100_100_100_100_100
}

test "a vector holds four quaternions, or one 3x3 matrix" {
  quaternions = Conversion(from: blender, to: unity).shuffle(:quaternions)
  expect quaternions.stride() == 16 and quaternions.sign_mask() == 0x2222
  expect quaternions.sources() == [1, 3, 2, 0, 5, 7, 6, 4, 9, 11, 10, 8, 13, 15, 14, 12]

  matrices = Conversion(from: gltf, to: unity).shuffle(:matrices_3x3)
  expect matrices.stride() == 9 and matrices.sign_mask() == 0x004e
  expect matrices.sources() == [0, 1, 2, 3, 4, 5, 6, 7, 8, 9, 10, 11, 12, 13, 14, 15]
}

// test/every_pair.stet tries every conversion, through the built code.
test "the table holds the shuffle that's derived" (conversion: Conversion) {
  for kind in Kind.all {
    expect conversion.packed(kind) == conversion.shuffle(kind).packed()
  }
}
