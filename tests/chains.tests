import axes { BrokenChain, Convention, Conversion, Kind, blender, gltf, opengl, unity }

test "a combined chain gives the same numbers as its steps" (
  start: Convention,
  stops: List<Convention>,
  kind: Kind,
) {
  var stepped = List.filled_by(3 * kind.width, i => F32(i + 1))
  var at_once = copy stepped, chain = Conversion(from: start, to: start)
  for stop in stops {
    step = Conversion(from: chain.to, to: stop)
    step.apply_f32(kind, edit stepped)
    chain = chain.then(step)
  }

  chain.apply_f32(kind, edit at_once)
  expect at_once == stepped
}

test "two mirrors cancel" {
  chain = Conversion(from: blender, to: unity).then(Conversion(from: gltf, to: unity).inverse())
  expect chain == Conversion(from: blender, to: gltf)
  expect not chain.is_mirrored() and not chain.reverses_triangles()
}

test "a chain with a gap is refused" {
  expect Conversion(from: blender, to: gltf)
    .then(Conversion(from: opengl, to: unity)) fails BrokenChain {
      ends_in: gltf,
      next_starts_in: opengl,
    }
}
