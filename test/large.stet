// Runs the built vector code on large arrays, and at every size around a vector's edge, since
// ordinary tests run it a lane at a time.

import axes { Conversion, Kind, NumberType, blender, ros, unity }
import random

// An odd number, so that there's a tail after the last whole vector.
const many_items = 20_001

fn verify(is_right: Bool, what: Str) {
  if not is_right { panic("wrong answer: {what}") }
}

fn check_floats(conversion: Conversion, kind: Kind, items: Size) {
  (there, back) = (conversion.shuffle(kind), conversion.inverse().shuffle(kind))
  width = kind.width
  original = List.filled_by(items * width, i => F64(i + 1))
  expected = List.filled_by(original.size, i => {
    pick = there.picks[i % width]
    number = original[i - i % width + pick.source]
    if pick.is_negated { -number } else { number }
  })

  var doubles = copy original, singles = original.map(x => F32(x))
  there.apply_f64(edit doubles)
  there.apply_f32(edit singles)
  verify(doubles == expected and singles.map(x => F64(x)) == expected, "{there} on floats")
  back.apply_f64(edit doubles)
  back.apply_f32(edit singles)
  verify(doubles == original and singles.map(x => F64(x)) == original, "{back} on floats")
  conversion.apply_f64(kind, edit doubles)
  conversion.apply_f32(kind, edit singles)
  verify(doubles == expected and singles.map(x => F64(x)) == expected, "{there} from the table")
}

// Random bytes include NaNs of every sort.
fn check_bytes(conversion: Conversion, kind: Kind, items: Size, number_type: NumberType) {
  (there, back) = (conversion.shuffle(kind), conversion.inverse().shuffle(kind))
  size = number_type.size
  var rng = random.new(size)
  original = List.filled_by(items * kind.width * size, _ => u8(rng.below(256)))
  var bytes = copy original
  there.apply_bytes(number_type, edit bytes)
  for at, byte in bytes {
    lane = at / size % kind.width
    pick = there.picks[lane]
    sign: u8 = if pick.is_negated and at % size == size - 1 { 0x80 } else { 0 }
    verify(byte == original[at + (pick.source - lane) * size] ^ sign, "bytes")
  }

  var looked_up = copy original
  conversion.apply_bytes(kind, number_type, edit looked_up)
  verify(looked_up == bytes, "{there} from the table, on {number_type.name} bytes")
  back.apply_bytes(number_type, edit bytes)
  verify(bytes == original, "{back} on {number_type.name} bytes")
}

fn check(conversion: Conversion, kind: Kind, items: Size) {
  check_floats(conversion, kind, items)
  for number_type in NumberType.all {
    if number_type.is_float or kind == :triangle_corners {
      check_bytes(conversion, kind, items, number_type)
    }
  }
}

fn main() {
  for conversion in [Conversion(from: blender, to: unity), Conversion(from: ros, to: unity)] {
    for kind in Kind.all {
      for items in 0..=40 { check(conversion, kind, items) }
      check(conversion, kind, many_items)
    }
  }
}
