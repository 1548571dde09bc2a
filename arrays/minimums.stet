// Looks for integers that a shuffle can't negate, before anything is changed. A type's *minimum*,
// -128 or -32768, is the only one whose opposite doesn't fit. One that only moves does no harm, so
// a buffer is refused just for a *negated minimum*.

part of shuffles

// The two types that have a minimum. Each gets its own copy of the loops that look for one.
internal trait SignedInteger { const number_type: NumberType }

pub Signed8 is SignedInteger { number_type = :i8 }
pub Signed16 is SignedInteger { number_type = :i16 }

// This is the loops' own test for what the rules call `is_minimum`.
internal inline fn reads_minimum<I: SignedInteger>(bytes: [u8], at: Int) -> Bool {
  claim result == is_minimum(I.number_type, bytes, at, 0)

  if I.number_type is :i8 { bytes[at] == 0x80 } else { bytes.load_le16(at) == 0x8000 }
}

// Minimums are rare, so this searches for one by vectors, and only then asks which lane it's in.
fn check_negatable<I: SignedInteger, P: Picks>(kind: Kind, picks: P, bytes: [u8])
    fails CannotNegate {
  proved require is_repeating(kind, unpacked(picks)),
    bytes.size % (kind.width * I.number_type.size) == 0

  claim succeeds == are_negatable(kind, unpacked(picks), I.number_type, bytes)

  var is_negated = [false; lane_count]
  for lane in 0..kind.width {
    invariant every source in 0..lane_count {
      is_negated[source]
        == any k in 0..lane { unpacked(picks)[k] == Pick { source, is_negated: true } }
    }

    if picks.is_negated(lane) { is_negated[picks.source(lane)] = true }
  }

  if not is_negated.has(true) { return }
  size = I.number_type.size
  count = bytes.size / size
  var at = next_minimum<I>(bytes, 0)
  while at < count {
    invariant at >= count or is_minimum(I.number_type, bytes, 0, at)
    invariant every i in 0..min(at, count) {
      not (is_negated[i % kind.width] and is_minimum(I.number_type, bytes, 0, i))
    }

    proof if is_negated[at % kind.width] {
      minimum_is_negated(kind, unpacked(picks), I.number_type, bytes, at)
    }

    if is_negated[at % kind.width] { fail CannotNegate { offset: size * at } }
    at = next_minimum<I>(bytes, at + 1)
  }
}

// Returns the position of the first minimum from `start` on, or else how many integers there are.
simd fn next_minimum<I: SignedInteger>(bytes: [u8], start: Size) -> Size {
  proved require start <= bytes.size / I.number_type.size

  claim start <= result <= bytes.size / I.number_type.size
  claim result == bytes.size / I.number_type.size or is_minimum(I.number_type, bytes, 0, result)
  claim every i in start..result { not is_minimum(I.number_type, bytes, 0, i) }

  size = I.number_type.size
  var at = start
  while size * (at + 32) <= bytes.size {
    bytes.prefetch(size * at + prefetch_bytes)
    var found: u32 = 0
    for k in 0..32 {
      found |= if reads_minimum<I>(bytes, size * (at + k)) { u32(1) << k } else { 0 }
    }

    if found != 0 { return at + found.trailing_zeros() }
    at += 32
  }

  while at < bytes.size / size and not reads_minimum<I>(bytes, size * at) { at += 1 }
  at
}
