// Looks for integers that a shuffle can't negate, before anything is changed. A type's *minimum*,
// -128 or -32768, is the only one whose opposite doesn't fit. `size` is an integer's size in bytes.

part of shuffles

inline fn is_minimum<size>(bytes: [u8], at: Int) -> Bool {
  if size == 1 { bytes[at] == 0x80 } else { bytes.load_le16(at) == 0x8000 }
}

// Minimums are rare, so this searches for one by vectors, and only then asks which lane it's in.
fn check_negatable<size, P: Picks>(kind: Kind, picks: P, bytes: [u8]) fails CannotNegate {
  var is_negated = [false; lane_count]
  for lane in 0..kind.width {
    if picks.is_negated(lane) { is_negated[picks.source(lane)] = true }
  }

  if not is_negated.has(true) { return }
  count = bytes.size / size
  var at = next_minimum<size>(bytes, 0)
  while at < count {
    if is_negated[at % kind.width] { fail CannotNegate { offset: size * at } }
    at = next_minimum<size>(bytes, at + 1)
  }
}

// Returns the position of the first minimum from `start` on, or else how many integers there are.
simd fn next_minimum<size>(bytes: [u8], start: Size) -> Size {
  claim result >= start

  var at = start
  while size * (at + 32) <= bytes.size {
    bytes.prefetch(size * at + prefetch_bytes)
    var found: u32 = 0
    for k in 0..32 {
      found |= if is_minimum<size>(bytes, size * (at + k)) { u32(1) << k } else { 0 }
    }

    if found != 0 { return at + found.trailing_zeros() }
    at += 32
  }

  while at < bytes.size / size and not is_minimum<size>(bytes, size * at) { at += 1 }
  at
}

// Returns where the column's first minimum that has to be negated is, or else the buffer's size.
internal inline fn first_unnegatable(
  kind: Kind,
  picks: PackedPicks,
  number_type: NumberType,
  bytes: [u8],
  column: Column,
) -> Size {
  var first = bytes.size
  if not number_type.is_signed_integer() { return first }
  for lane in 0..kind.width {
    if not picks.is_negated(lane) { continue }
    numbers = Column { ..column, offset: column.offset + number_type.size * picks.source(lane) }
    found = if number_type is :i8 {
      first_minimum<1>(bytes, numbers)
    } else {
      first_minimum<2>(bytes, numbers)
    }

    first = min(first, found)
  }

  first
}

// Returns where the first minimum is in a column of single integers, or else the buffer's size.
inline fn first_minimum<size>(bytes: [u8], column: Column) -> Size {
  require column.place(column.end - 1) + size <= bytes.size

  var at: Int = column.place(column.first)
  last = column.place(column.end - 1)
  while at < last {
    bytes.prefetch(at + prefetch_bytes)
    if is_minimum<size>(bytes, at) { return at }
    at += column.stride
  }

  if is_minimum<size>(bytes, last) { last } else { bytes.size }
}
