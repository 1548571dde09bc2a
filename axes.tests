test "each preset has the handedness that its tool is known for" {
  expect [gltf, opengl, blender, ros].all(tool => tool.frame.handedness() == :right_handed)
  expect [unity, unreal].all(tool => tool.frame.handedness() == :left_handed)
}

expect "{unity}" == "right +x, up +y, forward +z; active xyzw; contiguous_axes; clockwise"
