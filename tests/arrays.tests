// Packed arrays of floats and bytes. These compare the vector code with a plain loop, and check
// that no bit is lost.

import axes {
  Conversion, IncompleteItem, Kind, NeedsFloats, NumberType, Shuffle, blender, gltf, ros, unity,
  unreal,
}
import codec
import random
import ./helpers { random_bytes, refusal }
import ./models { plain_apply, plain_apply_bytes }

fn whole_items<T: Plain>(numbers: [T], kind: Kind) -> List<T> {
  copy numbers[..numbers.size - numbers.size % kind.width]
}

test "floats match the plain loop at every size around a vector's edge" (conversion: Conversion) {
  for kind in Kind.all {
    shuffle = conversion.shuffle(kind)
    for items in 0..=18 {
      var singles = List.filled_by(items * kind.width, i => F32(i + 1))
      var doubles = singles.map(x => F64(x))
      expected = plain_apply(shuffle, doubles, x => -x)
      shuffle.apply_f32(edit singles)
      shuffle.apply_f64(edit doubles)
      expect doubles == expected and singles.map(x => F64(x)) == expected

      // A conversion's own calls read their shuffle from a table.
      twice = plain_apply(shuffle, doubles, x => -x)
      conversion.apply_f32(kind, edit singles)
      conversion.apply_f64(kind, edit doubles)
      expect doubles == twice and singles.map(x => F64(x)) == twice
    }
  }
}

// What a user's own SIMD code does: load 16 numbers, permute them, flip signs, store and advance.
fn apply_own_vectors(shuffle: Shuffle, edit numbers: [F32]) {
  (sources, mask) = (shuffle.sources(), shuffle.sign_mask())
  var at = 0
  while at + 16 <= numbers.size {
    row = copy numbers[at..at + 16]
    for lane, source in sources {
      numbers[at + lane] = if (mask >> lane) & 1 == 1 { -row[source] } else { row[source] }
    }

    at += shuffle.stride()
  }
}

test "a user's own vector loop converts whole items, and keeps the rest" (conversion: Conversion) {
  for kind in Kind.all {
    shuffle = conversion.shuffle(kind)
    var own = List.filled_by(2 * shuffle.stride() + 16, i => F32(i + 1))
    var expected = copy own
    apply_own_vectors(shuffle, edit own)
    conversion.apply_f32(kind, edit expected[..3 * shuffle.stride()])
    expect own == expected
  }
}

test "there and back restores every bit of any float" (
  there: Conversion,
  kind: Kind,
  drawn: List<F64>,
) {
  awkward = [0.0, -0.0, F64.infinity(), -F64.infinity(), F64.nan(), 5e-324, 1e-45, F64.max_value()]
  original = whole_items(drawn + awkward + awkward + drawn, kind)
  var doubles = copy original, singles = original.map(x => F32(x))
  for conversion in [there, there.inverse()] {
    conversion.shuffle(kind).apply_f64(edit doubles)
    conversion.shuffle(kind).apply_f32(edit singles)
  }

  expect doubles.map(x => x.bits()) == original.map(x => x.bits())
  expect singles.map(x => x.bits()) == original.map(x => F32(x).bits())
}

test "a 3x4 matrix changes both its axes and its layout from Unity to ROS" {
  var matrix = List.filled_by(12, i => F32(i + 1))
  Conversion(from: unity, to: ros).apply_f32(:matrices_3x4, edit matrix)
  expect matrix == [9, -3, 6, 12, -7, 1, -4, -10, 8, -2, 5, 11].map(n => F32(n))
}

test "packed tangents move as positions do, and a mirror negates w" {
  var tangents: List<F32> = [1.0, 2.0, 3.0, 1.0, 4.0, 5.0, 6.0, -1.0]
  Conversion(from: gltf, to: unreal).apply_f32(:tangents, edit tangents)
  expect tangents == [3.0, -1.0, 2.0, -1.0, 6.0, -4.0, 5.0, 1.0]
}

test "zero changes its sign like any other number" {
  var point: List<F32> = [0.0, 0.0, 0.0]
  Conversion(from: gltf, to: unity).shuffle(:positions).apply_f32(edit point)
  expect point.map(x => x.bits()) == [0x8000_0000, 0, 0]
}

test "converting a slice leaves its neighbors alone" {
  var numbers = List.filled_by(60, i => F32(i))
  original = copy numbers
  Conversion(from: ros, to: unity).shuffle(:positions).apply_f32(edit numbers[5..50])
  expect numbers[..5] == original[..5] and numbers[50..] == original[50..]
  expect numbers[47..50] == [-48.0, 49.0, 47.0]
}

test "an array that ends partway through an item is refused, and left as it was" {
  shuffle = Conversion(from: blender, to: unity).shuffle(:quaternions)
  var singles = List.filled_by(33, i => F32(i)), doubles = List.filled_by(7, i => F64(i))
  expect shuffle.apply_f32(edit singles) fails IncompleteItem { size: 33, item_size: 4 }
  expect shuffle.apply_f64(edit doubles) fails IncompleteItem { size: 7, item_size: 4 }
  expect singles == List.filled_by(33, i => F32(i)) and doubles == List.filled_by(7, i => F64(i))
}

test "bytes match the plain loop at any alignment, and come back as they were" (
  conversion: Conversion,
  seed: Int,
) {
  var rng = random.new(seed)
  for kind in Kind.all {
    for number_type in NumberType.all.filter(it => it.is_float or kind == :triangle_corners) {
      offset = rng.below(8)
      size = offset + rng.below(19) * kind.width * number_type.size
      original = random_bytes(edit rng, size)
      var bytes = copy original
      conversion.apply_bytes(kind, number_type, edit bytes[offset..])
      expect bytes[offset..]
        == plain_apply_bytes(conversion.shuffle(kind), number_type.size, original[offset..])
      conversion.inverse().apply_bytes(kind, number_type, edit bytes[offset..])
      expect bytes == original
    }
  }
}

fn converted_hex(conversion: Conversion, kind: Kind, number_type: NumberType, hex: Str) -> Text {
  var bytes = codec.from_hex(hex) else panic("a sample is in hex")
  conversion.apply_bytes(kind, number_type, edit bytes)
  codec.hex(bytes)
}

// The claims and the other tests take a number's size from NumberType, as the code does. These
// samples don't, since Python's struct module packed them.
test "the point (1, 2, 3) becomes (1, 3, -2) in real bytes of each float type" {
  (number_type, before, after) = each(
    (NumberType.f16, "003c00400042", "003c004200c0"),
    (NumberType.f32, "0000803f0000004000004040", "0000803f00004040000000c0"),
    (
      NumberType.f64,
      "000000000000f03f00000000000000400000000000000840",
      "000000000000f03f000000000000084000000000000000c0",
    ),
  )
  expect converted_hex(Conversion(from: blender, to: gltf), :positions, number_type, before)
    == after
}

test "the triangle (1, 2, 258) is reversed in real bytes of each index type" {
  (number_type, before, after) = each(
    (NumberType.u16, "010002000201", "010002010200"),
    (NumberType.u32, "010000000200000002010000", "010000000201000002000000"),
  )
  expect converted_hex(Conversion(from: gltf, to: unity), :triangle_corners, number_type, before)
    == after
}

test "a signaling NaN in bytes keeps its payload" {
  var bytes = List<u8>()
  for _ in 0..21 { bytes.put_le32(0x7f80_1234) }
  Conversion(from: gltf, to: unity).apply_bytes(:positions, :f32, edit bytes)
  for i in 0..21 {
    expect bytes.le32(4 * i) == if i % 3 == 0 { 0xff80_1234 } else { 0x7f80_1234 }
  }
}

test "a mirror flips the sign of a tangent's w even if it's zero, infinite or a NaN" {
  w: u32 = each(0, 0x8000_0000, 0x3f00_0000, 0x7f80_0000, 0x7f80_1234)
  var bytes = List.filled(12, u8(0))
  bytes.put_le32(w)
  Conversion(from: gltf, to: unity).apply_bytes(:tangents, :f32, edit bytes)
  expect bytes.le32(12) == w ^ 0x8000_0000
}

test "bytes are refused if they end partway through an item, or have no sign to flip" {
  conversion = Conversion(from: gltf, to: unity)
  var bytes = List.filled_by(26, i => u8(i))
  expect conversion.apply_bytes(:positions, :f32, edit bytes) fails IncompleteItem {
    size: 26,
    item_size: 12,
  }

  expect conversion.apply_bytes(:positions, :u16, edit bytes[..24]) fails NeedsFloats {
    kind: :positions,
  }

  expect bytes == List.filled_by(26, i => u8(i))
}

test "bytes are refused for their type before their size" {
  var bytes = List.filled(7, u8(0))
  expect refusal(() => Conversion(gltf, unity).apply_bytes(:positions, :u16, edit bytes))
    == "positions have to be stored as floats or signed integers"
}
