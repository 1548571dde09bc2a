test "each preset has the handedness that its tool is known for" {
  expect [gltf, opengl, blender, ros].all(tool => tool.frame.handedness() == :right_handed)
  expect [unity, unreal].all(tool => tool.frame.handedness() == :left_handed)
}

// These are the rows of the table in README.md. No proof can tell that a preset is wrong.
expect "{gltf}" == "right -x, up +y, forward +z; active xyzw; contiguous_axes; counterclockwise"
expect "{opengl}" == "right +x, up +y, forward -z; active xyzw; contiguous_axes; counterclockwise"
expect "{blender}" == "right -x, up +z, forward -y; active wxyz; contiguous_axes; counterclockwise"
expect "{unity}" == "right +x, up +y, forward +z; active xyzw; contiguous_axes; clockwise"
expect "{unreal}" == "right +y, up +z, forward +x; active xyzw; contiguous_axes; counterclockwise"
expect "{ros}" == "right -y, up +z, forward +x; active xyzw; interleaved_axes; counterclockwise"
