// Packed arrays of signed integers.

import axes {
  CannotNegate, Convention, Conversion, IncompleteItem, Kind, NeedsFloats, NumberType, blender,
  gltf, unity,
}
import random { Rng }
import ./helpers { int16s, int8s, largest, stored }

fn packed(conversion: Conversion, kind: Kind, number_type: NumberType, original: [u8]) -> List<u8> {
  var bytes = copy original, by_shuffle = copy original
  conversion.apply_bytes(kind, number_type, edit bytes)
  conversion.shuffle(kind).apply_bytes(number_type, edit by_shuffle)
  expect by_shuffle == bytes
  bytes
}

test "packed 16-bit positions are moved and negated, and 0 stays 0" {
  points = int16s([100, -200, 300, 0, 32767, -1])
  expect packed(Conversion(gltf, unity), :positions, :i16, points)
    == int16s([-100, -200, 300, 0, 32767, -1])
  expect packed(Conversion(gltf, blender), :positions, :i16, points)
    == int16s([100, -300, -200, 0, 1, 32767])
}

test "packed 8-bit tangents have w negated by a mirror" {
  tangents = int8s([127, 0, 0, 127, 0, -90, 90, -127])
  expect packed(Conversion(gltf, unity), :tangents, :i8, tangents)
    == int8s([-127, 0, 0, -127, 0, -90, 90, 127])
  expect packed(Conversion(gltf, blender), :tangents, :i8, tangents)
    == int8s([127, 0, 0, 127, 0, -90, -90, -127])
}

test "matrices, corners and scales can be signed integers too" {
  expect packed(Conversion(gltf, unity), :matrices_3x3, :i8, int8s([1, 2, 3, 4, 5, 6, 7, 8, 9]))
    == int8s([1, -2, -3, -4, 5, 6, -7, 8, 9])
  expect packed(Conversion(gltf, unity), :triangle_corners, :i16, int16s([0, 1, 2]))
    == int16s([0, 2, 1])
  expect packed(Conversion(gltf, blender), :scales, :i8, int8s([2, -3, 4])) == int8s([2, 4, -3])
}

test "packed integers that end partway through an item are refused, whatever they hold" {
  (number_type, size, item_size) = each((NumberType.i8, 4, 3), (NumberType.i16, 9, 6))
  original = stored(number_type, List.filled(9, each(1, -largest(number_type) - 1)))
  var bytes = copy original
  expect Conversion(gltf, unity)
    .apply_bytes(:positions, number_type, edit bytes[..size]) fails IncompleteItem {
      size,
      item_size,
    }

  expect bytes == original
}

expect "{NeedsFloats { kind: :spins }}" == "spins have to be stored as floats or signed integers"

test "-128 and -32768 are refused where they'd be negated, and the buffer is left as it was" {
  number_type = each(NumberType.i8, NumberType.i16)
  minimum = -largest(number_type) - 1
  original = stored(number_type, [1, minimum, 3, 4, 5, minimum, 7, 8, minimum])
  (conversion, offset) = (Conversion(gltf, blender), 5 * number_type.size)
  var bytes = copy original
  expect conversion.apply_bytes(:positions, number_type, edit bytes) fails CannotNegate { offset }
  expect conversion.shuffle(:positions).apply_bytes(number_type, edit bytes) fails CannotNegate {
    offset,
  }

  expect bytes == original

  // Unity only negates x.
  expect packed(Conversion(gltf, unity), :positions, number_type, original)
    == stored(number_type, [-1, minimum, 3, -4, 5, minimum, -7, 8, minimum])
}

expect "{CannotNegate { offset: 6 }}"
  == "the integer at byte 6 has to be negated, but its opposite is too large for its type"

test "a quaternion's w may be -128, since it only moves" {
  conversion = Conversion(gltf, Convention { ..blender, quaternion_sense: :passive })
  expect packed(conversion, :quaternions, :i8, int8s([1, 2, 3, -128])) == int8s([-128, -1, 3, -2])
}

test "a chain whose negations cancel accepts a -128 that its steps would refuse" {
  (there, point) = (Conversion(gltf, unity), int8s([-128, 2, 3]))
  expect packed(there, :positions, :i8, point) fails CannotNegate { offset: 0 }
  expect packed(there.then(there.inverse()), :positions, :i8, point) == point
}

test "every integer that has an opposite is given it" {
  number_type = each(NumberType.i8, NumberType.i16)
  limit = largest(number_type)
  all = List.filled_by(2 * limit + 1, i => i - limit)
  expect packed(
    Conversion(gltf, unity),
    :positions,
    number_type,
    stored(number_type, all.flat_map(n => [n, n, 0].list())),
  ) == stored(number_type, all.flat_map(n => [-n, n, 0].list()))
}

// Half of these are at the edge of a byte or of the type. About `minimums` have no opposite.
fn random_integers(
  edit rng: Rng,
  number_type: NumberType,
  count: Size,
  minimums: Size,
) -> List<Int> {
  limit = largest(number_type)
  edges = [0, 1, 127, 128, 255, 256, 32512, 32767].filter(n => n <= limit)
  List.filled_by(count, _ => {
    if rng.below(count) < minimums { return -limit - 1 }
    size = if rng.below(2) == 0 { edges[rng.below(edges.size)] } else { rng.below(limit + 1) }
    if rng.below(2) == 0 { size } else { -size }
  })
}

fn as_floats(conversion: Conversion, kind: Kind, numbers: [Int]) -> List<Int> {
  var floats = numbers.map(n => F64(n))
  conversion.apply_f64(kind, edit floats)
  floats.map(x => x.to_int() else panic("a whole number stays one"))
}

// Returns the position of the first number that floats would turn into one that doesn't fit.
fn first_misfit(
  conversion: Conversion,
  kind: Kind,
  number_type: NumberType,
  numbers: [Int],
) -> Int? {
  sources = as_floats(conversion, kind, List.filled_by(numbers.size, at => at))
  var misfits = List<Int>()
  for at, number in as_floats(conversion, kind, numbers) {
    if number > largest(number_type) { misfits.push(-sources[at]) }
  }

  misfits.min()
}

test "packed integers get the values that floats would, or are refused if one doesn't fit" (
  conversion: Conversion,
  seed: Int,
) {
  var rng = random.new(seed)
  for kind in Kind.all {
    for number_type in [NumberType.i8, NumberType.i16] {
      numbers = random_integers(edit rng, number_type, rng.below(30) * kind.width, rng.below(3))
      original = stored(number_type, numbers)
      var bytes = copy original
      if first_misfit(conversion, kind, number_type, numbers) is some(at) {
        expect conversion.apply_bytes(kind, number_type, edit bytes) fails CannotNegate {
          offset: at * number_type.size,
        }
      } else {
        conversion.apply_bytes(kind, number_type, edit bytes)
        expect bytes == stored(number_type, as_floats(conversion, kind, numbers))
        conversion.inverse().apply_bytes(kind, number_type, edit bytes)
      }

      expect bytes == original
    }
  }
}
