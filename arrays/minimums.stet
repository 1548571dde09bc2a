// Looks for integers that a shuffle can't negate, before anything is changed. A type's *minimum*,
// -128 or -32768, is the only one whose opposite doesn't fit. `size` is an integer's size in bytes.

part of shuffles

internal spec fn signed_type(size: Int) -> NumberType {
  if size == 1 { :i8 } else { :i16 }
}

internal inline fn is_minimum<size>(bytes: [u8], at: Int) -> Bool {
  claim result == has_no_opposite(signed_type(size), bytes, at, 0)

  if size == 1 { bytes[at] == 0x80 } else { bytes.load_le16(at) == 0x8000 }
}

// Minimums are rare, so this searches for one by vectors, and only then asks which lane it's in.
fn check_negatable<size, P: Picks>(kind: Kind, picks: P, bytes: [u8]) fails CannotNegate {
  proved require is_repeating(kind, unpacked(picks)), bytes.size % (kind.width * size) == 0

  claim succeeds == are_negatable(kind, unpacked(picks), signed_type(size), bytes)

  var is_negated = [false; lane_count]
  for lane in 0..kind.width {
    invariant every source in 0..lane_count {
      is_negated[source]
        == any k in 0..lane { unpacked(picks)[k] == Pick { source, is_negated: true } }
    }

    if picks.is_negated(lane) { is_negated[picks.source(lane)] = true }
  }

  if not is_negated.has(true) { return }
  count = bytes.size / size
  var at = next_minimum<size>(bytes, 0)
  while at < count {
    invariant at >= count or has_no_opposite(signed_type(size), bytes, 0, at)
    invariant every i in 0..min(at, count) {
      not (is_negated[i % kind.width] and has_no_opposite(signed_type(size), bytes, 0, i))
    }

    proof if is_negated[at % kind.width] {
      minimum_is_negated(kind, unpacked(picks), signed_type(size), bytes, at)
    }

    if is_negated[at % kind.width] { fail CannotNegate { offset: size * at } }
    at = next_minimum<size>(bytes, at + 1)
  }
}

// Returns the position of the first minimum from `start` on, or else how many integers there are.
simd fn next_minimum<size>(bytes: [u8], start: Size) -> Size {
  proved require start <= bytes.size / size

  claim start <= result <= bytes.size / size
  claim result == bytes.size / size or has_no_opposite(signed_type(size), bytes, 0, result)
  claim every i in start..result { not has_no_opposite(signed_type(size), bytes, 0, i) }

  var at = start
  while size * (at + 32) <= bytes.size {
    bytes.prefetch(size * at + prefetch_bytes)
    var found: u32 = 0
    for k in 0..32 {
      found |= if is_minimum<size>(bytes, size * (at + k)) { u32(1) << k } else { 0 }
    }

    if found != 0 { return at + found.trailing_zeros() }
    at += 32
  }

  while at < bytes.size / size and not is_minimum<size>(bytes, size * at) { at += 1 }
  at
}
