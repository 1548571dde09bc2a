// The ways that a buffer of bytes can store its numbers.

import ./shuffles { Kind }

// How a buffer of bytes stores its numbers, which are little-endian.
pub table NumberType | size: Int | is_float: Bool {
  f16                | 2         | true
  f32                | 4         | true
  f64                | 8         | true
  u16                | 2         | false
  u32                | 4         | false
  // These are in two's complement.
  i8                 | 1         | false
  i16                | 2         | false
}

internal inline fn NumberType.is_signed_integer(self) -> Bool { self is :i8 | :i16 }

// Whether a kind can be stored in this type.
internal inline fn NumberType.can_hold(self, kind: Kind) -> Bool {
  @is_float or @is_signed_integer() or kind == :triangle_corners
}
