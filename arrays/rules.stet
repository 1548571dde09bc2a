// What converting a packed array means, in terms that share no code with it.

part of shuffles

// What converting floats means: each number is the one that its pick names in the same item, bit
// for bit, and is negated if the pick says so.
internal spec fn is_shuffled<T: Float>(kind: Kind, picks: [Pick], before: [T], after: [T]) -> Bool {
  picks.size == lane_count and after.size == before.size and every at in 0..before.size {
    lane = at % kind.width
    before.get(at - lane + picks[lane].source) is some(number)
      and identical(after[at], if picks[lane].is_negated { -number } else { number })
  }
}

// Floats and signed integers can hold any kind, and unsigned ones only triangle corners.
internal spec fn is_storable(kind: Kind, number_type: NumberType) -> Bool {
  number_type is :f16 | :f32 | :f64 | :i8 | :i16 or kind == :triangle_corners
}

// What converting bytes means: each number has the bytes of the one that its pick names in the same
// item, or of its opposite if the pick negates it.
internal spec fn are_bytes_shuffled(
  kind: Kind,
  picks: [Pick],
  number_type: NumberType,
  before: [u8],
  after: [u8],
) -> Bool {
  count = before.size / number_type.size
  picks.size == lane_count and after.size == before.size and every at in 0..count {
    lane = at % kind.width
    is_copied(
      number_type,
      before,
      at - lane + picks[lane].source,
      after,
      at,
      picks[lane].is_negated,
    )
  }
}

internal spec fn is_copied(
  number_type: NumberType,
  before: [u8],
  source: Int,
  after: [u8],
  target: Int,
  is_negated: Bool,
) -> Bool {
  size = number_type.size
  every k in 0..size {
    below = byte_below(number_type, before, size * source + k, k)
    before.get(size * source + k) is some(byte)
      and after.get(size * target + k)
        == if is_negated { negated_byte(number_type, k, byte, below) } else { byte }
  }
}

// What a number's byte k becomes when the number is negated. A float has the top bit of its last
// byte flipped. An integer has all of its bits flipped and 1 added, which only carries into a byte
// if the one below it was 0.
internal spec fn negated_byte(number_type: NumberType, k: Int, byte: u8, below: u8) -> u8 {
  if number_type is :i8 | :i16 {
    return ~byte +% if below == 0 { 1 } else { 0 }
  }

  if k == number_type.size - 1 { byte ^ 0x80 } else { byte }
}

// If the byte at `at`, which is byte k of its item, is an integer's high byte, this is its low one.
// Otherwise it's 0.
internal spec fn byte_below(number_type: NumberType, bytes: [u8], at: Int, k: Int) -> u8 {
  if number_type is :i16 and k % 2 == 1 { bytes.get(at - 1) else 0 } else { 0 }
}

// None of the numbers that the picks negate in a packed buffer is a minimum.
internal spec fn are_negatable(
  kind: Kind,
  picks: [Pick],
  number_type: NumberType,
  bytes: [u8],
) -> Bool {
  picks.size == lane_count and every at in 0..bytes.size / number_type.size {
    lane = at % kind.width
    not (picks[lane].is_negated
      and is_minimum(number_type, bytes, 0, at - lane + picks[lane].source))
  }
}

// Whether a number is -128 in 8 bits or -32768 in 16, whose opposite doesn't fit. It's the one at
// `index`, of those that begin at byte `start`.
internal spec fn is_minimum(number_type: NumberType, bytes: [u8], start: Int, index: Int) -> Bool {
  match number_type {
    :i8 => bytes.get(start + index) == 0x80
    :i16 => bytes.get(start + 2 * index) == 0 and bytes.get(start + 2 * index + 1) == 0x80
    else => false
  }
}
