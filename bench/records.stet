// Times buffers of records, beside a packed array of the same size.

import axes { Conversion, Field, RecordLayout, blender, gltf, unity, unreal }

// This is 5 million vertices of 48 bytes.
const buffer_bytes = 240_000_000

// Prints the median time of some rounds.
fn report<E>(name: Str, convert: fn() fails E) fails E {
  var times = List<Duration>()
  for _ in 0..15 {
    start = Clock.monotonic()
    convert()
    times.push(Clock.monotonic() - start)
  }

  times.sort()
  Console.print(
    "{name.pad_end(40)}{(1000.0 * times[times.size / 2].float_seconds()).to_fixed(1).pad_start(7)} ms"
  )
}

fn main() {
  // This moves every kind, and reverses triangles.
  conversion = Conversion(from: blender, to: unity)
  var bytes = List.filled_by(buffer_bytes, at => u8.wrap(at))
  report("packed positions", () => conversion.apply_bytes(:positions, :f32, edit bytes))

  point = Field(0, :positions, :f32)
  vertex = [point, Field(12, :positions, :f32), Field(24, :tangents, :f32)]
  mixed = [Field(1, :positions, :f64), Field(25, :quaternions, :f16), Field(33, :scales, :f32)]
  layouts = [
    ("vertices", RecordLayout(48, vertex)),
    ("vertices, as triangles", RecordLayout(48, vertex, is_triangles: true)),
    ("colored points", RecordLayout(16, [point])),
    ("colored points, as triangles", RecordLayout(16, [point], is_triangles: true)),
    ("STL triangles", RecordLayout(50, [point, Field(12, :triangle_positions, :f32)])),
    ("mixed types", RecordLayout(47, mixed)),
    ("instances with a matrix", RecordLayout(80, [Field(0, :matrices_4x4, :f32)])),
    ("instances with doubles", RecordLayout(104, [Field(0, :matrices_3x4, :f64)])),
    ("points of halves", RecordLayout(8, [Field(0, :positions, :f16)])),
    (
      "Gaussian splats",
      RecordLayout(248, [point, Field(220, :scales, :f32), Field(232, :quaternions, :f32)]),
    ),
  ]

  for (name, layout) in layouts {
    records = buffer_bytes / layout.stride
    size = layout.stride * if layout.is_triangles { records - records % 3 } else { records }
    report(
      "{name} ({layout.stride} bytes)",
      () => conversion.apply_records(layout, edit bytes[..size]),
    )
  }

  // A buffer is refused if it has an integer that can't be negated, and these bytes make none.
  for at, edit byte in bytes { byte = u8(at % 127) }
  quantized = RecordLayout(20, [
    Field(0, :positions, :i16),
    Field(8, :positions, :i8),
    Field(12, :tangents, :i8),
  ])
  report(
    "5 million quantized vertices (20 bytes)",
    () => Conversion(from: gltf, to: unreal).apply_records(quantized, edit bytes[..100_000_000]),
  )
}
