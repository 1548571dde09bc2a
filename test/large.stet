// Runs the built vector code on large arrays, and on every different shuffle at every size around a
// vector's edge. The proofs are about the source, and ordinary tests run it a lane at a time.

import axes { CannotNegate, Convention, Conversion, Kind, NumberType, blender, ros, unity }
import random
import /tests/helpers { largest, random_bytes, stored }
import /tests/models { plain_apply, plain_apply_bytes }

// An odd number, so that there's a tail after the last whole vector.
const many_items = 20_001

fn verify(is_right: Bool, what: Str) {
  if not is_right { panic("wrong answer: {what}") }
}

// `==` can't tell 0 from -0, and says that a NaN differs from itself.
fn have_bits(doubles: [F64], singles: [F32], expected: [F64]) -> Bool {
  every at in 0..expected.size {
    doubles[at].bits() == expected[at].bits() and singles[at].bits() == F32(expected[at]).bits()
  }
}

fn check_floats(conversion: Conversion, kind: Kind, original: [F64]) {
  (there, back) = (conversion.shuffle(kind), conversion.inverse().shuffle(kind))
  expected = plain_apply(there, original, x => -x)
  var doubles = copy original, singles = original.map(x => F32(x))
  there.apply_f64(edit doubles)
  there.apply_f32(edit singles)
  verify(have_bits(doubles, singles, expected), "{there} on floats")
  back.apply_f64(edit doubles)
  back.apply_f32(edit singles)
  verify(have_bits(doubles, singles, original), "{back} on floats")
  conversion.apply_f64(kind, edit doubles)
  conversion.apply_f32(kind, edit singles)
  verify(have_bits(doubles, singles, expected), "{there} from the table")
}

// Random bytes include NaNs of every sort.
fn check_bytes(conversion: Conversion, kind: Kind, items: Size, number_type: NumberType) {
  (there, back) = (conversion.shuffle(kind), conversion.inverse().shuffle(kind))
  size = number_type.size
  var rng = random.new(size)
  original = random_bytes(edit rng, items * kind.width * size)
  var bytes = copy original
  there.apply_bytes(number_type, edit bytes)
  verify(bytes == plain_apply_bytes(there, size, original), "bytes")

  // These lie at some odd place in a larger buffer, whose other bytes mustn't change.
  (front, rear) = (List.filled(items % 8, u8(0x55)), List.filled(128, u8(0x55)))
  var looked_up = front + original + rear
  conversion.apply_bytes(kind, number_type, edit looked_up[front.size..front.size + original.size])
  verify(looked_up == front + bytes + rear, "{there} from the table, on {number_type.name} bytes")
  back.apply_bytes(number_type, edit bytes)
  verify(bytes == original, "{back} on {number_type.name} bytes")
}

// The minimum has no opposite. It's put in one place, which varies with the number of items.
fn check_integers(conversion: Conversion, kind: Kind, items: Size, number_type: NumberType) {
  (there, width) = (conversion.shuffle(kind), kind.width)
  limit = largest(number_type)
  var rng = random.new(items)
  var numbers = List.filled_by(items * width, _ => rng.below(2 * limit + 1) - limit)
  if items > 0 {
    (at, pick) = (rng.below(items) * width, there.picks[rng.below(width)])
    numbers[at + pick.source] = -limit - 1
    if pick.is_negated {
      var refused = stored(number_type, numbers), offset = -1
      there.apply_bytes(number_type, edit refused) catch CannotNegate(e) { offset = e.offset }
      verify(offset == (at + pick.source) * number_type.size, "{there} on a minimum")
      verify(refused == stored(number_type, numbers), "a buffer that's refused")
      numbers[at + pick.source] = -limit
    }
  }

  expected = plain_apply(there, numbers, n => -n)
  var bytes = stored(number_type, numbers)
  there.apply_bytes(number_type, edit bytes)
  verify(bytes == stored(number_type, expected), "{there} on {number_type.name}")
  conversion.inverse().apply_bytes(kind, number_type, edit bytes)
  verify(bytes == stored(number_type, numbers), "the way back from {there} on {number_type.name}")
}

fn check_corners(conversion: Conversion, triangles: Size) {
  indexes = List.filled_by(3 * triangles, at => at)
  expected = plain_apply(conversion.shuffle(:triangle_corners), indexes, n => -n)
  var short = indexes.map(index => u16(index)), long = short.map(index => u32(index))
  conversion.apply_corners(edit short)
  conversion.apply_corners(edit long)
  verify(short.map(index => Int(index)) == expected, "16-bit corners")
  verify(long.map(index => Int(index)) == expected, "32-bit corners")
}

fn check(conversion: Conversion, kind: Kind, items: Size) {
  // There are seven, so that they fall in different lanes of each item.
  awkward = [0.0, -0.0, F64.infinity(), -F64.infinity(), F64.nan(), 5e-324, 1e-45]
  check_floats(conversion, kind, List.filled_by(items * kind.width, i => F64(i + 1)))
  check_floats(conversion, kind, List.filled_by(items * kind.width, i => awkward[i % awkward.size]))
  if kind == :triangle_corners { check_corners(conversion, items) }
  for number_type in NumberType.all {
    if number_type.is_float or kind == :triangle_corners {
      check_bytes(conversion, kind, items, number_type)
    }

    if number_type is :i8 | :i16 { check_integers(conversion, kind, items, number_type) }
  }
}

// Blender and ROS store both quaternions and matrices differently, so every shuffle that there is
// leads out of one of them.
fn one_for_each_shuffle(kind: Kind) -> List<Conversion> {
  var conversions = Map<Text, Conversion>()
  for from in [blender, ros] {
    for to in Convention.all() {
      conversions["{Conversion(from, to).shuffle(kind)}"] = Conversion(from, to)
    }
  }

  conversions.values()
}

fn main() {
  for kind in Kind.all {
    for conversion in one_for_each_shuffle(kind) {
      for items in 0..=40 { check(conversion, kind, items) }
    }

    for from in [blender, ros] { check(Conversion(from, to: unity), kind, many_items) }
  }
}
