// The shuffle of bytes that converts one item of any kind and type, for the loop in columns.stet.

part of conversions

// How numbers are negated in a vector of their bytes. Each way gets its own copy of the loop, so
// that the one for floats has no arithmetic in it.
trait Negation {
  // Whether all of a number's bits are flipped and 1 is added, and not just its sign bit flipped.
  const adds_one: Bool

  // Whether that 1 can carry into a second byte.
  const carries: Bool
}

// This serves unsigned corners too, since they're never negated.
type SignBit {}

SignBit is Negation {
  adds_one = false
  carries = false
}

Signed8 is Negation {
  adds_one = true
  carries = false
}

Signed16 is Negation {
  adds_one = true
  carries = true
}

spec fn is_negation_of<N: Negation>(number_type: NumberType) -> Bool {
  N.adds_one == (number_type is :i8 | :i16) and N.carries == (number_type is :i16)
}

// Output byte k is byte sources[k], with the bits of flips[k] flipped. If `N.adds_one`, each number
// that's flipped then has 1 added.
type ByteControl<n, N: Negation> { sources: [u8; n], flips: [u8; n] }

// Returns the shuffle for a vector that starts with one item, and keeps the bytes after it.
inline fn ByteControl.of(
  kind: Kind,
  picks: PackedPicks,
  number_type: NumberType,
) -> ByteControl<n, N> {
  spec item_size = kind.width * number_type.size

  proved require item_size <= n, stays_inside(picks, kind.width)
  proved require is_negation_of<N>(number_type)

  claim every k in 0..item_size {
    result.sources[k] == source_byte(unpacked(picks), number_type, k)
      and (result.flips[k] != 0)
        == (is_byte_negated(unpacked(picks), number_type, k)
          and (N.adds_one or k % number_type.size == number_type.size - 1))
  }

  claim every k in item_size..n { result.sources[k] == k and result.flips[k] == 0 }
  claim every k in 0..n {
    result.flips[k] == 0 or result.flips[k] == if N.adds_one { 0xff } else { 0x80 }
  }

  claim every k in 0..n {
    if N.carries and k % 2 == 1 { result.sources[k] == result.sources[k - 1] + 1 }
  }

  shift = byte_shift(number_type)
  (size, top) = (u8(kind.width * number_type.size), u8(number_type.size - 1))
  packed = copy picks.lanes

  // These find the lane of the number that each byte is in, then that lane's packed pick, and from
  // that the byte's source and flip. This runs for each field of each block, so each loop is kept
  // to one step on a whole vector. If the first three are merged, the picks are loaded one at a
  // time.
  var lanes = [u8(0); n], byte_picks = [u8(0); n], sources = [u8(0); n], flips = [u8(0); n]
  for k in 0..n { lanes[k] = u8(k) >> shift }
  for k in 0..n {
    byte_picks[k] = u8.wrap(packed[Int(lanes[k] & (lane_count - 1))])
  }

  for k in 0..n {
    source = ((byte_picks[k] & (lane_count - 1)) <<% shift) | (u8(k) & top)
    sources[k] = if u8(k) < size { source } else { u8(k) }
  }

  for k in 0..n {
    flips[k] = if N.adds_one {
      if (u8(k) < size) & (byte_picks[k] >= 0x80) { 0xff } else { 0 }
    } else {
      if (u8(k) < size) & ((u8(k) & top) == top) { byte_picks[k] & 0x80 } else { 0 }
    }
  }

  ByteControl { sources, flips }
}

type ByteShift = Int where 0 <= it <= 3

// A vector can't divide by a number's size, but it can shift.
table byte_shift(number_type: NumberType) -> ByteShift {
  :i8                  => 0
  :f16 or :u16 or :i16 => 1
  :f32 or :u32         => 2
  :f64                 => 3
}

inline fn ByteControl.permute(self, row: [u8; n]) -> [u8; n] {
  proved require every k in 0..n { @sources[k] < n }
  proved require every k in 0..n {
    @flips[k] == 0 or @flips[k] == if N.adds_one { 0xff } else { 0x80 }
  }

  claim every k in 0..n {
    below = if N.carries and k % 2 == 1 { row[@sources[k - 1]] } else { 0 }
    byte = row[@sources[k]]
    negated = if N.adds_one {
      ~byte +% if below == 0 { 1 } else { 0 }
    } else {
      byte ^ 0x80
    }

    result[k] == if @flips[k] != 0 { negated } else { byte }
  }

  var out = copy row
  for k in 0..n { out[k] = row[Int(@sources[k] & (n - 1))] }
  if not N.adds_one {
    for k in 0..n { out[k] ^= @flips[k] }
    return out
  }

  // The 1 that's added only carries into a high byte if the low one was 0. A flip is 0 or 0xff, so
  // its lowest bit is that 1.
  var lows = [u8(0); n]
  if N.carries {
    for k in 0..n {
      lows[k] = if k % 2 == 1 { out[k - 1] } else { 0 }
    }
  }

  for k in 0..n {
    out[k] = (out[k] ^ @flips[k]) +% if lows[k] == 0 { @flips[k] & 1 } else { 0 }
  }

  out
}
