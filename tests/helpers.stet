// What the tests in this folder and the scripts in test/ share.

import axes { Conversion, Example, Field, Kind, NumberType, RecordLayout }
import random { Rng }

pub fn random_bytes(edit rng: Rng, size: Size) -> List<u8> {
  List.filled_by(size, _ => u8(rng.below(256)))
}

pub fn int8s(numbers: [Int]) -> List<u8> { numbers.map(n => u8.wrap(i8(n))) }

pub fn int16s(numbers: [Int]) -> List<u8> {
  var bytes = List<u8>()
  for n in numbers { bytes.put_le16(u16.wrap(i16(n))) }
  bytes
}

// This and `largest` are only for the two signed types.
pub fn stored(number_type: NumberType, numbers: [Int]) -> List<u8> {
  if number_type == :i8 { int8s(numbers) } else { int16s(numbers) }
}

pub fn largest(number_type: NumberType) -> Int {
  if number_type == :i8 { 127 } else { 32767 }
}

// A position, a normal and a tangent, and then texture coordinates, which aren't a field.
pub fn float_vertex_layout(is_triangles: Bool = false) -> RecordLayout {
  fields = [Field(0, :positions, :f32), Field(12, :positions, :f32), Field(24, :tangents, :f32)]
  RecordLayout(48, fields, is_triangles)
}

// The same, with a 16-bit position, and the normal and the tangent in 8 bits.
pub fn quantized_vertex_layout(is_triangles: Bool = false) -> RecordLayout {
  fields = [Field(0, :positions, :i16), Field(8, :positions, :i8), Field(12, :tangents, :i8)]
  RecordLayout(20, fields, is_triangles)
}

pub fn converted_records(conversion: Conversion, layout: RecordLayout, original: [u8]) -> List<u8> {
  var bytes = copy original
  conversion.apply_records(layout, edit bytes)
  bytes
}

// Returns an exact example of what a conversion does.
pub fn example(conversion: Conversion, kind: Kind, before: [F64]) -> Example {
  var after = copy before
  conversion.apply_f64(kind, edit after)
  Example { kind, before: copy before, after }
}

pub fn corner_example(before: [F64], seen_as: [F64]) -> Example {
  Example { kind: :triangle_corners, before: copy before, after: copy seen_as }
}

// The tangent is (1, 2, 3, 1).
pub fn tangent_seen_as(after: [F64]) -> List<Example> {
  [Example { kind: :tangents, before: [1.0, 2.0, 3.0, 1.0], after: copy after }]
}

// Returns the message that a call is refused with, or none if it isn't.
pub fn refusal<T, E: Shown>(call: fn() -> T fails E) -> Text? {
  _ = call() catch e { return "{e}" }
  none
}
