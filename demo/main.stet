// Takes a tiny scene from Blender to Unity, and then works out an unknown tool's convention.

import axes { Conversion, Example, Field, Kind, RecordLayout, blender, gltf, unity }

fn convert_a_scene() {
  // The two steps are combined, so each array is only passed over once.
  conversion = Conversion(from: blender, to: gltf).then(Conversion(from: gltf, to: unity))
  for kind in [Kind.positions, Kind.spins, Kind.quaternions, Kind.triangle_corners] {
    Console.print("{kind.name.pad_end(17)}{conversion.shuffle(kind)}")
  }

  var vertices: List<F32> = [1.0, 2.0, 3.0, 4.0, 5.0, 6.0, 7.0, 8.0, 10.0]
  var rotation: List<F32> = [0.5, 0.1, 0.7, 0.5]
  var indexes: List<u16> = [0, 1, 2]
  conversion.apply_f32(:positions, edit vertices)
  conversion.apply_f32(:quaternions, edit rotation)
  conversion.apply_corners(edit indexes)
  Console.print("In Unity, the vertices are {vertices},")
  Console.print("the rotation is {rotation} and the indexes are {indexes}.")
}

// Each vertex has a position, a normal, a tangent and then texture coordinates.
fn convert_an_interleaved_mesh() {
  layout = RecordLayout(stride: 48, fields: [
    Field(0, :positions, :f32),
    Field(12, :positions, :f32),
    Field(24, :tangents, :f32),
  ])

  vertex: [F32; 12] = [1.0, 2.0, 3.0, 0.0, 0.6, 0.8, 1.0, 0.0, 0.0, 1.0, 0.25, 0.75]
  var bytes = List<u8>()
  for number in vertex { bytes.put_le32(number.bits()) }
  Conversion(from: gltf, to: unity).apply_records(layout, edit bytes)
  numbers = List.filled_by(vertex.size, i => F32.from_bits(bytes.load_le32(4 * i)))
  Console.print("An interleaved vertex from glTF is {numbers}.")
}

// Each example is something that we know in glTF, beside what the unknown tool shows for it. It
// shows two decimal places, so the tolerance is twice the last of those, plus a millionth of the
// largest magnitude.
fn identify_a_tool() {
  tolerance = 2.0 * 0.01 + 3.0 / 1_000_000.0
  examples = [
    Example { kind: :positions, before: [1.0, 2.0, 3.0], after: [3.0, -1.0, 2.0] },
    Example { kind: :quaternions, before: [0.2, 0.4, 0.1, 0.889], after: [0.89, -0.1, 0.2, -0.4] },
    Example { kind: :triangle_corners, before: [0.0, 1.0, 2.0], after: [2.0, 1.0, 0.0] },
  ]

  for count in 1..=examples.size {
    found = axes.fitting_targets(examples[..count], gltf, tolerance)
    Console.print("With {count.with_noun("example", "examples")}, {found.size} conventions fit.")
  }

  // No example had a matrix, so both layouts are left.
  for convention in axes.fitting_targets(examples, gltf, tolerance) {
    Console.print("  {convention}")
  }
}

fn main() {
  convert_a_scene()
  convert_an_interleaved_mesh()
  Console.print("")
  identify_a_tool()
}
