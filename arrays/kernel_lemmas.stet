// What the loops in kernels.stet have done so far, and steps toward their claims.

part of shuffles

spec fn signed<S: Storage>(pick: Pick, number: S.Number) -> S.Number {
  if pick.is_negated { S.negate(number) } else { number }
}

// Whether `number` is what a pick makes of the item or vector that begins at `start`.
spec fn is_picked<S: Storage>(
  pick: Pick,
  before: [S.Number],
  start: Int,
  number: S.Number,
) -> Bool {
  0 <= start + pick.source < before.size
    and identical(number, signed<S>(pick, before[start + pick.source]))
}

// The numbers before `end` are converted, and the rest are as they were.
spec fn is_done<S: Storage>(
  kind: Kind,
  picks: [Pick],
  before: [S.Number],
  now: [S.Number],
  end: Int,
) -> Bool {
  picks.size == lane_count and now.size == before.size and every at in 0..before.size {
    if at < end {
      is_picked<S>(picks[lane_of(kind, at)], before, at - lane_of(kind, at), now[at])
    } else {
      identical(now[at], before[at])
    }
  }
}

spec fn lane_of(kind: Kind, at: Int) -> Int {
  opaque

  require at >= 0
  claim 0 <= result < kind.width

  at % kind.width
}

// The first `size` picks have converted the numbers from `start` on, and the rest are as they were.
spec fn is_window_done<S: Storage>(
  picks: [Pick],
  before: [S.Number],
  now: [S.Number],
  start: Int,
  size: Int,
) -> Bool {
  size <= picks.size and now.size == before.size and every at in 0..before.size {
    if start <= at < start + size {
      is_picked<S>(picks[at - start], before, start, now[at])
    } else {
      identical(now[at], before[at])
    }
  }
}

spec fn is_all_done<S: Storage>(
  kind: Kind,
  picks: [Pick],
  before: [S.Number],
  after: [S.Number],
) -> Bool {
  is_done<S>(kind, picks, before, after, before.size)
}

proof fn whole_items(kind: Kind, at: Int, size: Int) {
  require at >= 0, size >= 0, at == 0 or lane_of(kind, at) == 0
  require size % kind.width == 0 or size == stride(kind)

  claim lane_of(kind, at) == 0 and lane_of(kind, at + size) == 0
}

// Whole items that fit in a vector take their numbers from one another.
proof fn tail_is_whole(kind: Kind, picks: [Pick], start: Int, end: Int) {
  require is_repeating(kind, picks), 0 <= start <= end <= start + lane_count
  require lane_of(kind, start) == 0, lane_of(kind, end) == 0

  claim end - start <= stride(kind)
  claim every lane in 0..end - start { picks[lane].source < end - start }
}

proof fn window_is_next<S: Storage>(
  kind: Kind,
  picks: [Pick],
  before: [S.Number],
  earlier: [S.Number],
  now: [S.Number],
  start: Int,
  size: Int,
) {
  require is_repeating(kind, picks),
    start >= 0,
    lane_of(kind, start) == 0,
    0 <= size <= stride(kind)
  require is_done<S>(kind, picks, before, earlier, start)
  require is_window_done<S>(picks, earlier, now, start, size)

  claim is_done<S>(kind, picks, before, now, start + size)
}

proof fn window_is_all<S: Storage>(
  kind: Kind,
  picks: [Pick],
  before: [S.Number],
  after: [S.Number],
) {
  require is_repeating(kind, picks), before.size <= stride(kind)
  require is_window_done<S>(picks, before, after, 0, before.size)

  claim is_all_done<S>(kind, picks, before, after)
}

proof fn numbers_are_their_bytes(
  kind: Kind,
  picks: [Pick],
  number_type: NumberType,
  before: [u8],
  after: [u8],
) {
  require after.size == before.size
  require match number_type {
    :f16 | :u16 => is_all_done<Bits16>(kind, picks, Bits16.numbers(before), Bits16.numbers(after))
    :f32 | :u32 => is_all_done<Bits32>(kind, picks, Bits32.numbers(before), Bits32.numbers(after))
    :f64 => is_all_done<Bits64>(kind, picks, Bits64.numbers(before), Bits64.numbers(after))
    :i8 => is_all_done<Signed8>(kind, picks, before, after)
    :i16 => is_all_done<Signed16>(kind, picks, Signed16.numbers(before), Signed16.numbers(after))
  }

  claim are_bytes_shuffled(kind, picks, number_type, before, after)

  prove every at in 0..before.size / number_type.size {
    lane = lane_of(kind, at)
    is_copied(
      number_type,
      before,
      at - lane + picks[lane].source,
      after,
      at,
      picks[lane].is_negated,
    )
  } by {
    pick = picks[lane_of(kind, at)]
    source = at - lane_of(kind, at) + pick.source
    match number_type {
      :f16 | :u16 => copied_16(before, source, after, at, pick)
      :f32 | :u32 => copied_32(before, source, after, at, pick)
      :f64 => copied_64(before, source, after, at, pick)
      :i8 => copied_signed_8(before, source, after, at, pick)
      :i16 => copied_signed_16(before, source, after, at, pick)
    }
  }
}

proof fn copied_16(before: [u8], source: Int, after: [u8], target: Int, pick: Pick) {
  require 0 <= source < before.size / 2, 0 <= target < after.size / 2
  require after.load_le16(2 * target) == signed<Bits16>(pick, before.load_le16(2 * source))

  claim is_copied(:f16, before, source, after, target, pick.is_negated)
}

proof fn copied_32(before: [u8], source: Int, after: [u8], target: Int, pick: Pick) {
  require 0 <= source < before.size / 4, 0 <= target < after.size / 4
  require after.load_le32(4 * target) == signed<Bits32>(pick, before.load_le32(4 * source))

  claim is_copied(:f32, before, source, after, target, pick.is_negated)
}

proof fn copied_64(before: [u8], source: Int, after: [u8], target: Int, pick: Pick) {
  require 0 <= source < before.size / 8, 0 <= target < after.size / 8
  require after.load_le64(8 * target) == signed<Bits64>(pick, before.load_le64(8 * source))

  claim is_copied(:f64, before, source, after, target, pick.is_negated)
}

proof fn copied_signed_8(before: [u8], source: Int, after: [u8], target: Int, pick: Pick) {
  require 0 <= source < before.size, 0 <= target < after.size
  require after[target] == signed<Signed8>(pick, before[source])

  claim is_copied(:i8, before, source, after, target, pick.is_negated)
}

proof fn copied_signed_16(before: [u8], source: Int, after: [u8], target: Int, pick: Pick) {
  require 0 <= source < before.size / 2, 0 <= target < after.size / 2
  require after.load_le16(2 * target) == signed<Signed16>(pick, before.load_le16(2 * source))

  claim is_copied(:i16, before, source, after, target, pick.is_negated)
}
