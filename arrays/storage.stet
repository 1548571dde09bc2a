// How the loops in kernels.stet read, write and negate each type of number.

part of shuffles

// A buffer of elements, seen as one of numbers. `at` counts numbers, not elements.
trait Storage {
  type Element
  type Number: Plain

  // How many bytes a number has.
  const size: Int

  spec numbers(buffer: [Self.Element]) -> [Self.Number]

  count(buffer: [Self.Element]) -> Size uses nothing
  load(buffer: [Self.Element], at: Int) -> Self.Number uses nothing
  store(edit buffer: [Self.Element], at: Int, number: Self.Number) uses nothing
  prefetch(buffer: [Self.Element], at: Int) uses nothing
  negate(number: Self.Number) -> Self.Number uses nothing
}

type Floats<T: Float, bytes> {}

Floats<T: Float, bytes> is Storage {
  Element = T
  Number = T
  size = bytes

  spec fn numbers(buffer: [T]) -> [T] { buffer }

  inline fn count(buffer: [T]) -> Size { buffer.size }
  inline fn load(buffer: [T], at: Int) -> T { buffer[at] }
  inline fn store(edit buffer: [T], at: Int, number: T) { buffer[at] = number }
  inline fn prefetch(buffer: [T], at: Int) { buffer.prefetch(at) }
  inline fn negate(number: T) -> T { -number }
}

type Bits16 {}

Bits16 is Storage {
  Element = u8
  Number = u16
  size = 2

  spec fn numbers(buffer: [u8]) -> [u16] {
    range_list(0, buffer.size / 2).map(at => buffer.load_le16(2 * at))
  }

  inline fn count(buffer: [u8]) -> Size { buffer.size / 2 }
  inline fn load(buffer: [u8], at: Int) -> u16 { buffer.load_le16(2 * at) }
  inline fn store(edit buffer: [u8], at: Int, number: u16) { buffer.store_le16(2 * at, number) }
  inline fn prefetch(buffer: [u8], at: Int) { buffer.prefetch(2 * at) }
  inline fn negate(number: u16) -> u16 { number ^ (1 << 15) }
}

type Bits32 {}

Bits32 is Storage {
  Element = u8
  Number = u32
  size = 4

  spec fn numbers(buffer: [u8]) -> [u32] {
    range_list(0, buffer.size / 4).map(at => buffer.load_le32(4 * at))
  }

  inline fn count(buffer: [u8]) -> Size { buffer.size / 4 }
  inline fn load(buffer: [u8], at: Int) -> u32 { buffer.load_le32(4 * at) }
  inline fn store(edit buffer: [u8], at: Int, number: u32) { buffer.store_le32(4 * at, number) }
  inline fn prefetch(buffer: [u8], at: Int) { buffer.prefetch(4 * at) }
  inline fn negate(number: u32) -> u32 { number ^ (1 << 31) }
}

type Bits64 {}

Bits64 is Storage {
  Element = u8
  Number = u64
  size = 8

  spec fn numbers(buffer: [u8]) -> [u64] {
    range_list(0, buffer.size / 8).map(at => buffer.load_le64(8 * at))
  }

  inline fn count(buffer: [u8]) -> Size { buffer.size / 8 }
  inline fn load(buffer: [u8], at: Int) -> u64 { buffer.load_le64(8 * at) }
  inline fn store(edit buffer: [u8], at: Int, number: u64) { buffer.store_le64(8 * at, number) }
  inline fn prefetch(buffer: [u8], at: Int) { buffer.prefetch(8 * at) }
  inline fn negate(number: u64) -> u64 { number ^ (1 << 63) }
}

// These two hold the bits of integers in two's complement. A buffer in which `negate` would
// overflow is refused before it's converted.
internal type Signed8 {}

Signed8 is Storage {
  Element = u8
  Number = u8
  size = 1

  spec fn numbers(buffer: [u8]) -> [u8] { buffer }

  inline fn count(buffer: [u8]) -> Size { buffer.size }
  inline fn load(buffer: [u8], at: Int) -> u8 { buffer[at] }
  inline fn store(edit buffer: [u8], at: Int, number: u8) { buffer[at] = number }
  inline fn prefetch(buffer: [u8], at: Int) { buffer.prefetch(at) }
  inline fn negate(number: u8) -> u8 { 0 -% number }
}

internal type Signed16 {}

Signed16 is Storage {
  Element = u8
  Number = u16
  size = 2

  spec fn numbers(buffer: [u8]) -> [u16] { Bits16.numbers(buffer) }

  inline fn count(buffer: [u8]) -> Size { Bits16.count(buffer) }
  inline fn load(buffer: [u8], at: Int) -> u16 { Bits16.load(buffer, at) }
  inline fn store(edit buffer: [u8], at: Int, number: u16) { Bits16.store(edit buffer, at, number) }
  inline fn prefetch(buffer: [u8], at: Int) { Bits16.prefetch(buffer, at) }
  inline fn negate(number: u16) -> u16 { 0 -% number }
}
