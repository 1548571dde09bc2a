// Looks for integers that a shuffle can't negate, before anything is changed. A type's *minimum*,
// -128 or -32768, is the only one whose opposite doesn't fit. `size` is an integer's size in bytes.

part of shuffles

// So does each in the item that begins at byte `start`.
internal spec fn is_item_negatable(
  kind: Kind,
  picks: [Pick],
  number_type: NumberType,
  bytes: [u8],
  start: Int,
) -> Bool {
  picks.size == lane_count and every lane in 0..kind.width {
    not (picks[lane].is_negated and has_no_opposite(number_type, bytes, start, picks[lane].source))
  }
}

internal spec fn is_column_negatable(
  kind: Kind,
  picks: [Pick],
  number_type: NumberType,
  column: Column,
  bytes: [u8],
) -> Bool {
  every at in 0..bytes.size {
    if column.has_item_at(at) { is_item_negatable(kind, picks, number_type, bytes, at) }
  }
}

internal spec fn Column.has_item_at(self, at: Int) -> Bool {
  at >= 0 and @first <= record_of(@stride, at) < @end and offset_of(@stride, at) == @offset
}

spec fn signed_type(size: Int) -> NumberType {
  if size == 1 { :i8 } else { :i16 }
}

inline fn is_minimum<size>(bytes: [u8], at: Int) -> Bool {
  claim result == has_no_opposite(signed_type(size), bytes, at, 0)

  if size == 1 { bytes[at] == 0x80 } else { bytes.load_le16(at) == 0x8000 }
}

// Minimums are rare, so this searches for one by vectors, and only then asks which lane it's in.
fn check_negatable<size, P: Picks>(kind: Kind, picks: P, bytes: [u8]) fails CannotNegate {
  proved require is_repeating(kind, unpacked(picks)), bytes.size % (kind.width * size) == 0

  claim succeeds == are_negatable(kind, unpacked(picks), signed_type(size), bytes)

  var is_negated = [false; lane_count]
  for lane in 0..kind.width {
    invariant every source in 0..lane_count {
      is_negated[source]
        == any k in 0..lane { unpacked(picks)[k] == Pick { source, is_negated: true } }
    }

    if picks.is_negated(lane) { is_negated[picks.source(lane)] = true }
  }

  if not is_negated.has(true) { return }
  count = bytes.size / size
  var at = next_minimum<size>(bytes, 0)
  while at < count {
    invariant at >= count or has_no_opposite(signed_type(size), bytes, 0, at)
    invariant every i in 0..min(at, count) {
      not (is_negated[i % kind.width] and has_no_opposite(signed_type(size), bytes, 0, i))
    }

    proof if is_negated[at % kind.width] {
      minimum_is_negated(kind, unpacked(picks), signed_type(size), bytes, at)
    }

    if is_negated[at % kind.width] { fail CannotNegate { offset: size * at } }
    at = next_minimum<size>(bytes, at + 1)
  }
}

// Returns the position of the first minimum from `start` on, or else how many integers there are.
simd fn next_minimum<size>(bytes: [u8], start: Size) -> Size {
  proved require start <= bytes.size / size

  claim start <= result <= bytes.size / size
  claim result == bytes.size / size or has_no_opposite(signed_type(size), bytes, 0, result)
  claim every i in start..result { not has_no_opposite(signed_type(size), bytes, 0, i) }

  var at = start
  while size * (at + 32) <= bytes.size {
    bytes.prefetch(size * at + prefetch_bytes)
    var found: u32 = 0
    for k in 0..32 {
      found |= if is_minimum<size>(bytes, size * (at + k)) { u32(1) << k } else { 0 }
    }

    if found != 0 { return at + found.trailing_zeros() }
    at += 32
  }

  while at < bytes.size / size and not is_minimum<size>(bytes, size * at) { at += 1 }
  at
}

// Returns where the column's first minimum that has to be negated is, or else the buffer's size.
internal inline fn first_unnegatable(
  kind: Kind,
  picks: PackedPicks,
  number_type: NumberType,
  bytes: [u8],
  column: Column,
) -> Size {
  proved require is_repeating(kind, unpacked(picks))
  proved require column.fits(kind.width * number_type.size, bytes.size)

  claim result <= bytes.size
  claim (result == bytes.size)
    == is_column_negatable(kind, unpacked(picks), number_type, column, bytes)

  var first = bytes.size
  if not number_type.is_signed_integer() { return first }
  for lane in 0..kind.width {
    invariant first <= bytes.size
    invariant (first == bytes.size) == every at in 0..bytes.size {
      every k in 0..lane {
        not (column.has_item_at(at)
          and picks.is_negated(k)
          and has_no_opposite(number_type, bytes, at, picks.source(k)))
      }
    }

    if not picks.is_negated(lane) { continue }
    source = picks.source(lane)
    found = if number_type is :i8 {
      first_minimum<1>(bytes, column, source)
    } else {
      first_minimum<2>(bytes, column, source)
    }

    first = min(first, found)
  }

  first
}

// Returns where the first minimum is in one lane of a column's items, or else the buffer's size.
inline fn first_minimum<size>(bytes: [u8], column: Column, lane: Lane) -> Size {
  require column.place(column.end - 1) + size * (lane + 1) <= bytes.size
  proved require column.offset < column.stride

  claim result <= bytes.size
  claim (result == bytes.size) == every at in 0..bytes.size {
    not (column.has_item_at(at) and has_no_opposite(signed_type(size), bytes, at, lane))
  }

  spec var record: Int = column.first
  var at: Int = column.place(column.first) + size * lane
  (step, last) = (column.stride, column.place(column.end - 1) + size * lane)
  while at <= last - step {
    invariant column.first <= record < column.end
      and at == record * step + column.offset + size * lane
      and 0 <= at <= last
    invariant every i in 0..bytes.size {
      not (column.has_item_at(i)
        and record_of(step, i) < record
        and has_no_opposite(signed_type(size), bytes, i, lane))
    }

    proof locate(step, record, bytes.size)
    prove column.has_item_at(at - size * lane)
    bytes.prefetch(at + prefetch_bytes)
    if is_minimum<size>(bytes, at) { return at }
    at += step
    spec record += 1
  }

  proof locate(step, record, bytes.size)
  if is_minimum<size>(bytes, at) { at } else { bytes.size }
}
