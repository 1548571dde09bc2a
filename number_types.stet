// The ways that a buffer of bytes can store its numbers.

import ./shuffles { Kind }

// Numbers are little-endian, and signed integers are in two's complement.
pub table NumberType | size: Int | is_float: Bool | is_signed_integer: Bool {
  f16                | 2         | true           | false
  f32                | 4         | true           | false
  f64                | 8         | true           | false
  u16                | 2         | false          | false
  u32                | 4         | false          | false
  i8                 | 1         | false          | true
  i16                | 2         | false          | true
}

// Whether a kind can be stored in this type. Each call on bytes asks, and one comparison is quicker
// than reading two columns.
internal inline fn NumberType.can_hold(self, kind: Kind) -> Bool {
  self is not :u16 | :u32 or kind == :triangle_corners
}
