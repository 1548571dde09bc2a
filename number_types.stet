// The ways that a buffer of bytes can store its numbers.

import ./shuffles { Kind }

// Numbers are little-endian, and signed integers are in two's complement.
pub table NumberType | size: Int | is_float: Bool | is_signed_integer: Bool {
  f16                | 2         | true           | false
  f32                | 4         | true           | false
  f64                | 8         | true           | false
  u16                | 2         | false          | false
  u32                | 4         | false          | false
  i8                 | 1         | false          | true
  i16                | 2         | false          | true
}

// Whether a kind can be stored in this type.
internal inline fn NumberType.can_hold(self, kind: Kind) -> Bool {
  @is_float or @is_signed_integer or kind == :triangle_corners
}
