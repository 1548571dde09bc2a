// Runs the built vector code on large arrays, since ordinary tests run it a lane at a time.

import axes { Conversion, Kind, NumberType, Shuffle, blender, ros, unity }
import random

// An odd number, so that there's a tail after the last whole vector.
const items = 20_001

fn verify(is_right: Bool, what: Str) {
  if not is_right { panic("wrong answer: {what}") }
}

fn check_floats(there: Shuffle, back: Shuffle) {
  width = there.kind.width
  original = List.filled_by(items * width, i => F64(i + 1))
  expected = List.filled_by(original.size, i => {
    pick = there.picks[i % width]
    number = original[i - i % width + pick.source]
    if pick.is_negated { -number } else { number }
  })

  var doubles = copy original, singles = original.map(x => F32(x))
  there.apply_f64(edit doubles)
  there.apply_f32(edit singles)
  verify(doubles == expected and singles.map(x => F64(x)) == expected, "{there} on floats")
  back.apply_f64(edit doubles)
  back.apply_f32(edit singles)
  verify(doubles == original and singles.map(x => F64(x)) == original, "{back} on floats")
}

// Random bytes include NaNs of every sort.
fn check_bytes(there: Shuffle, back: Shuffle, number_type: NumberType) {
  size = number_type.size
  var rng = random.new(size)
  original = List.filled_by(items * there.kind.width * size, _ => u8(rng.below(256)))
  var bytes = copy original
  there.apply_bytes(number_type, edit bytes)
  for at, byte in bytes {
    lane = at / size % there.kind.width
    pick = there.picks[lane]
    sign: u8 = if pick.is_negated and at % size == size - 1 { 0x80 } else { 0 }
    verify(byte == original[at + (pick.source - lane) * size] ^ sign, "bytes")
  }

  back.apply_bytes(number_type, edit bytes)
  verify(bytes == original, "{back} on {number_type.name} bytes")
}

fn main() {
  for conversion in [Conversion(from: blender, to: unity), Conversion(from: ros, to: unity)] {
    for kind in Kind.all {
      there = conversion.shuffle(kind)
      back = conversion.inverse().shuffle(kind)
      check_floats(there, back)
      for number_type in NumberType.all {
        if number_type.is_float or kind == :triangle_corners {
          check_bytes(there, back, number_type)
        }
      }
    }
  }
}
