// Times an importer's pass over a large game level. The checksum goes to standard output and the
// times to standard error, so that two builds can be compared.

import axes { Convention, Conversion, Example, Kind, NumberType, blender, gltf, ros, unity, unreal }
import io
import random { Rng }

const passes = 150

type Indexes = short(List<u16>) | long(List<u32>)

type Mesh =
  | lists(positions: List<F32>, normals: List<F32>, indexes: Indexes)
  | raw(positions: List<u8>, normals: List<u8>, index_type: NumberType, indexes: List<u8>)

type Node { position: [F32; 3], rotation: [F32; 4], scale: [F32; 3], matrix: [F32; 16] }
type Track = singles(List<F32>) | raw_halves(List<u8>)

type Level {
  meshes: List<Mesh>,
  nodes: List<Node>,
  tracks: List<Track>,
  scan: List<F64>,
  searches: List<List<Example>>,
}

fn number(edit rng: Rng) -> F64 { 2.0 * rng.float() - 1.0 }

fn singles(edit rng: Rng, count: Size) -> List<F32> {
  List.filled_by(count, _ => F32(number(edit rng)))
}

// Returns `count` little-endian numbers of `size` bytes each.
fn packed(count: Size, size: Size, next: fn() -> Int) -> List<u8> {
  var bytes = List.filled(count * size, u8(0))
  for i in 0..count {
    if size == 2 {
      bytes.store_le16(2 * i, u16(next()))
    } else {
      bytes.store_le32(4 * i, u32(next()))
    }
  }

  bytes
}

// Of 2,000 meshes, 1,700 have under 1,000 vertices, and there are about 5 million in all.
fn vertex_count(edit rng: Rng, mesh: Int) -> Size {
  if mesh == 0 { return 200_000 }
  match mesh % 101 {
    0 => 60_000 + rng.below(140_000)
    1..=14 => 1000 + rng.below(11_000)
    else => 24 + rng.below(1 + rng.below(976))
  }
}

fn Mesh.new(edit rng: Rng, vertices: Size, is_raw: Bool) -> Mesh {
  index_type: NumberType = if vertices <= 1 << 16 { :u16 } else { :u32 }
  if is_raw {
    return :raw(
      positions: packed(3 * vertices, 4, () => Int(F32(number(edit rng)).bits())),
      normals: packed(3 * vertices, 4, () => Int(F32(number(edit rng)).bits())),
      index_type: index_type,
      indexes: packed(6 * vertices, index_type.size, () => rng.below(vertices)),
    )
  }

  indexes: Indexes = if index_type == :u16 {
    :short(List.filled_by(6 * vertices, _ => u16(rng.below(vertices))))
  } else {
    :long(List.filled_by(6 * vertices, _ => u32(rng.below(vertices))))
  }

  :lists(singles(edit rng, 3 * vertices), singles(edit rng, 3 * vertices), indexes)
}

fn random_array<n>(edit rng: Rng) -> [F32; n] {
  var numbers = [F32(0); n]
  for edit x in numbers { x = F32(number(edit rng)) }
  numbers
}

fn Track.new(edit rng: Rng, is_raw: Bool) -> Track {
  count = 4 * (30 + rng.below(571))
  if is_raw {
    :raw_halves(packed(count, 2, () => rng.below(0x3c00)))
  } else {
    :singles(singles(edit rng, count))
  }
}

// Returns three to five examples of what an unknown tool makes of glTF's data, to three places.
// Corners aren't rounded, since a search compares them exactly.
fn rounded_examples(edit rng: Rng) -> List<Example> {
  tools = Convention.all()
  conversion = Conversion(from: gltf, to: tools[rng.below(tools.size)])
  List.filled_by(3 + rng.below(3), _ => {
    kind = Kind.all[rng.below(Kind.all.size)]
    before = List.filled_by(kind.width, _ => number(edit rng))
    var after = copy before
    conversion.apply_f64(kind, edit after)
    if kind != :triangle_corners { after = after.map(x => (x * 1000.0).round() / 1000.0) }
    Example { kind, before, after }
  })
}

fn Level.new() -> Level {
  var rng = random.new(1)
  Level {
    meshes: List.filled_by(2000, i => {
      vertices = vertex_count(edit rng, i)
      Mesh(edit rng, vertices, is_raw: i % 2 == 1)
    }),
    nodes: List.filled_by(50_000, _ => Node {
      position: random_array<3>(edit rng),
      rotation: random_array<4>(edit rng),
      scale: random_array<3>(edit rng),
      matrix: random_array<16>(edit rng),
    }),
    tracks: List.filled_by(3000, i => Track(edit rng, is_raw: i % 3 == 0)),
    scan: List.filled_by(3_000_000, _ => number(edit rng)),
    searches: List.filled_by(20, _ => rounded_examples(edit rng)),
  }
}

fn Mesh.convert(edit self, conversion: Conversion) {
  match edit self {
    :lists(positions, normals, indexes) => {
      conversion.apply_f32(:positions, edit positions)
      conversion.apply_f32(:positions, edit normals)
      match edit indexes {
        :short(corners) => conversion.apply_corners(edit corners)
        :long(corners) => conversion.apply_corners(edit corners)
      }
    }
    :raw(positions, normals, index_type, indexes) => {
      conversion.apply_bytes(:positions, :f32, edit positions)
      conversion.apply_bytes(:positions, :f32, edit normals)
      conversion.apply_bytes(:triangle_corners, index_type, edit indexes)
    }
  }
}

fn Node.convert(edit self, conversion: Conversion) {
  conversion.apply_f32(:positions, edit @position)
  conversion.apply_f32(:quaternions, edit @rotation)
  conversion.apply_f32(:scales, edit @scale)
  conversion.apply_f32(:matrices_4x4, edit @matrix)
}

fn Track.convert(edit self, conversion: Conversion) {
  match edit self {
    :singles(numbers) => conversion.apply_f32(:quaternions, edit numbers)
    :raw_halves(bytes) => conversion.apply_bytes(:quaternions, :f16, edit bytes)
  }
}

type Checksum { value: u64 = 0 }

fn Checksum.add<T>(edit self, items: [T], bits: fn(T) -> u64) {
  for item in items {
    @value = (@value.rotate_left(5) ^ bits(item)) *% 0x9e37_79b9_7f4a_7c15
  }
}

fn Checksum.add_singles(edit self, numbers: [F32]) { @add(numbers, x => u64(x.bits())) }
fn Checksum.add_bytes(edit self, bytes: [u8]) { @add(bytes, byte => u64(byte)) }

fn Level.checksum(self) -> u64 {
  var sum = Checksum {}
  for mesh in @meshes {
    match mesh {
      :lists(positions, normals, indexes) => {
        sum.add_singles(positions)
        sum.add_singles(normals)
        match indexes {
          :short(corners) => sum.add(corners, index => u64(index))
          :long(corners) => sum.add(corners, index => u64(index))
        }
      }
      :raw(positions, normals, _, indexes) => {
        sum.add_bytes(positions)
        sum.add_bytes(normals)
        sum.add_bytes(indexes)
      }
    }
  }

  for node in @nodes {
    sum.add_singles(node.position)
    sum.add_singles(node.rotation)
    sum.add_singles(node.scale)
    sum.add_singles(node.matrix)
  }

  for track in @tracks {
    match track {
      :singles(numbers) => sum.add_singles(numbers)
      :raw_halves(bytes) => sum.add_bytes(bytes)
    }
  }

  sum.add(@scan, x => x.bits())
  sum.value
}

fn timed<E>(edit times: Map<Text, Duration>, part: Str, work: fn() fails E) fails E {
  start = Clock.monotonic()
  work()
  times.get_or_insert(part, 0s) += Clock.monotonic() - start
}

fn main() {
  var level = Level(), times = Map<Text, Duration>(), found = 0
  conversions = [
    Conversion(from: blender, to: unity),
    Conversion(from: gltf, to: unreal),
    Conversion(from: ros, to: gltf).then(Conversion(from: gltf, to: unity)),
  ]

  for pass in 0..passes {
    conversion = conversions[pass % conversions.size]
    timed(edit times, "meshes", () => {
      for edit mesh in level.meshes { mesh.convert(conversion) }
    })

    timed(edit times, "nodes", () => {
      for edit node in level.nodes { node.convert(conversion) }
    })

    timed(edit times, "tracks", () => {
      for edit track in level.tracks { track.convert(conversion) }
    })

    timed(edit times, "scan", () => conversion.apply_f64(:positions, edit level.scan))
    timed(edit times, "searches", () => {
      for examples in level.searches {
        found += axes.fitting_targets(examples, from: gltf, tolerance: 0.001).size
      }
    })
  }

  Console.print("checksum {level.checksum()}, {found} conventions found")
  for part, time in times { io.print_error("{part.pad_end(9)}{time.ms()} ms") }
  io.print_error("{"all".pad_end(9)}{times.values().sum().ms()} ms")
}
