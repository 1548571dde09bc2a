// Applies a shuffle to whole arrays, in place.

part of shuffles

// An array's size wasn't a whole number of items. Both sizes count the array's own elements.
pub data IncompleteItem { size: Size, item_size: Size }

IncompleteItem is Shown {
  fn text(self) -> Text {
    "an array of size {@size} can't be cut into items of size {@item_size}"
  }
}

internal fn check_whole_items(size: Size, item_size: Size) fails IncompleteItem {
  require item_size > 0

  if size % item_size != 0 { fail IncompleteItem { size, item_size } }
}

// What converting floats means: each number is the one that its pick names in the same item, bit
// for bit, and is negated if the pick says so.
internal spec fn is_shuffled<T: Float>(kind: Kind, picks: [Pick], before: [T], after: [T]) -> Bool {
  picks.size == lane_count and after.size == before.size and every at in 0..before.size {
    lane = at % kind.width
    before.get(at - lane + picks[lane].source) is some(number)
      and identical(after[at], if picks[lane].is_negated { -number } else { number })
  }
}

pub inline fn Shuffle.apply_f32(self, edit numbers: [F32]) fails IncompleteItem {
  claim never panics
  claim terminates
  claim never allocates
  claim fails == (numbers.size % @kind.width != 0)
  claim if fails { identical(numbers, old numbers) }
  claim if succeeds { is_shuffled(@kind, @picks, old numbers, numbers) }

  convert_f32(@kind, self, edit numbers)
}

pub inline fn Shuffle.apply_f64(self, edit numbers: [F64]) fails IncompleteItem {
  claim never panics
  claim terminates
  claim never allocates
  claim fails == (numbers.size % @kind.width != 0)
  claim if fails { identical(numbers, old numbers) }
  claim if succeeds { is_shuffled(@kind, @picks, old numbers, numbers) }

  convert_f64(@kind, self, edit numbers)
}

// How a buffer of bytes stores its numbers, which are little-endian.
pub table NumberType | size: Int | is_float: Bool {
  f16                | 2         | true
  f32                | 4         | true
  f64                | 8         | true
  u16                | 2         | false
  u32                | 4         | false
  // These are in two's complement.
  i8                 | 1         | false
  i16                | 2         | false
}

internal inline fn NumberType.is_signed_integer(self) -> Bool { self is :i8 | :i16 }

// Whether a kind can be stored in this type.
internal inline fn NumberType.can_hold(self, kind: Kind) -> Bool {
  @is_float or @is_signed_integer() or kind == :triangle_corners
}

// Unsigned integers have no sign to flip, so they can only be triangle corners.
pub data NeedsFloats { kind: Kind }

NeedsFloats is Shown {
  fn text(self) -> Text {
    "{@kind.name} have to be stored as floats or signed integers"
  }
}

// A conversion would have negated -128 in 8 bits or -32768 in 16, whose opposite doesn't fit.
// Keeping it would leave a point on the wrong side, and clamping it would lose the way back. The
// offset is that of the first such number, in bytes from the buffer's start.
pub data CannotNegate { offset: Size }

CannotNegate is Shown {
  fn text(self) -> Text {
    "the integer at byte {@offset} has to be negated, but its opposite is too large for its type"
  }
}

// What converting bytes means: each number has the bytes of the one that its pick names in the same
// item. If the pick negates it, a float has the top bit of its last byte flipped, and an integer
// has all of its bits flipped and 1 added.
internal spec fn are_bytes_shuffled(
  kind: Kind,
  picks: [Pick],
  number_type: NumberType,
  before: [u8],
  after: [u8],
) -> Bool {
  count = before.size / number_type.size
  picks.size == lane_count and after.size == before.size and every at in 0..count {
    lane = at % kind.width
    is_copied(
      number_type,
      before,
      at - lane + picks[lane].source,
      after,
      at,
      picks[lane].is_negated,
    )
  }
}

internal spec fn is_copied(
  number_type: NumberType,
  before: [u8],
  source: Int,
  after: [u8],
  target: Int,
  is_negated: Bool,
) -> Bool {
  size = number_type.size
  every k in 0..size {
    flip = if is_negated { negating_flip(number_type, k) } else { 0 }
    below = byte_below(number_type, before, size * source + k, k)
    before.get(size * source + k) is some(byte)
      and after.get(size * target + k) == flipped(byte, flip, below)
  }
}

// Which bits of a number's byte k are flipped to negate it.
internal spec fn negating_flip(number_type: NumberType, k: Int) -> u8 {
  if number_type is :i8 | :i16 { 0xff } else if k == number_type.size - 1 { 0x80 } else { 0 }
}

// The 1 that's added to an integer only reaches a byte if the one below it was 0.
internal spec fn flipped(byte: u8, flip: u8, below: u8) -> u8 {
  (byte ^ flip) +% if flip == 0xff and below == 0 { 1 } else { 0 }
}

// If the byte at `at`, which is byte k of its item, is an integer's high byte, this is its low one.
internal spec fn byte_below(number_type: NumberType, bytes: [u8], at: Int, k: Int) -> u8 {
  if number_type is :i16 and k % 2 == 1 { bytes.get(at - 1) else 0 } else { 0 }
}

// Converts numbers as they lie in a file or a GPU's buffer, at any alignment. A float only has its
// bytes moved and its sign bit flipped, so even a NaN's payload is kept.
pub inline fn Shuffle.apply_bytes(self, number_type: NumberType, edit bytes: [u8])
    fails IncompleteItem | NeedsFloats | CannotNegate {
  claim never panics
  claim terminates
  claim never allocates
  claim succeeds
    == ((number_type is :f16 | :f32 | :f64 | :i8 | :i16 or @kind == :triangle_corners)
      and bytes.size % (@kind.width * number_type.size) == 0
      and are_negatable(@kind, @picks, number_type, old bytes))
  claim if fails { bytes == old bytes }
  claim if succeeds {
    are_bytes_shuffled(@kind, @picks, number_type, old bytes, bytes)
  }

  convert_bytes(@kind, self, number_type, edit bytes)
}

internal inline fn convert_f32<P: Picks>(kind: Kind, picks: P, edit numbers: [F32])
    fails IncompleteItem {
  proved require is_repeating(kind, unpacked(picks))

  claim fails == (numbers.size % kind.width != 0)
  claim if fails { identical(numbers, old numbers) }
  claim if succeeds { is_shuffled(kind, unpacked(picks), old numbers, numbers) }

  check_whole_items(numbers.size, kind.width)
  convert<Floats<F32, 4>, P>(kind, picks, edit numbers)
}

internal inline fn convert_f64<P: Picks>(kind: Kind, picks: P, edit numbers: [F64])
    fails IncompleteItem {
  proved require is_repeating(kind, unpacked(picks))

  claim fails == (numbers.size % kind.width != 0)
  claim if fails { identical(numbers, old numbers) }
  claim if succeeds { is_shuffled(kind, unpacked(picks), old numbers, numbers) }

  check_whole_items(numbers.size, kind.width)
  convert<Floats<F64, 8>, P>(kind, picks, edit numbers)
}

internal inline fn convert_bytes<P: Picks>(
  kind: Kind,
  picks: P,
  number_type: NumberType,
  edit bytes: [u8],
) fails IncompleteItem | NeedsFloats | CannotNegate {
  proved require is_repeating(kind, unpacked(picks))

  claim succeeds
    == ((number_type is :f16 | :f32 | :f64 | :i8 | :i16 or kind == :triangle_corners)
      and bytes.size % (kind.width * number_type.size) == 0
      and are_negatable(kind, unpacked(picks), number_type, old bytes))
  claim if fails { bytes == old bytes }
  claim if succeeds {
    are_bytes_shuffled(kind, unpacked(picks), number_type, old bytes, bytes)
  }

  if not number_type.can_hold(kind) { fail NeedsFloats { kind } }
  check_whole_items(bytes.size, kind.width * number_type.size)
  if number_type is :i8 { check_negatable<1, P>(kind, picks, bytes) }
  if number_type is :i16 { check_negatable<2, P>(kind, picks, bytes) }
  convert_numbers(kind, picks, number_type, edit bytes)
}

inline fn convert_numbers<P: Picks>(
  kind: Kind,
  picks: P,
  number_type: NumberType,
  edit bytes: [u8],
) {
  proved require is_repeating(kind, unpacked(picks))
  proved require bytes.size % (kind.width * number_type.size) == 0

  claim are_bytes_shuffled(kind, unpacked(picks), number_type, old bytes, bytes)

  match number_type {
    :f16 | :u16 => convert<Bits16, P>(kind, picks, edit bytes)
    :f32 | :u32 => convert<Bits32, P>(kind, picks, edit bytes)
    :f64 => convert<Bits64, P>(kind, picks, edit bytes)
    :i8 => convert<Signed8, P>(kind, picks, edit bytes)
    :i16 => convert<Signed16, P>(kind, picks, edit bytes)
  }

  proof numbers_are_their_bytes(kind, unpacked(picks), number_type, old bytes, bytes)
}

// A scene's nodes are converted an item at a time. Their sizes are usually known where this is
// inlined, so only one branch is built, and a position or a quaternion takes no call.
inline fn convert<S: Storage, P: Picks>(kind: Kind, picks: P, edit buffer: [S.Element]) {
  proved require is_repeating(kind, unpacked(picks)), S.numbers(buffer).size % kind.width == 0

  claim buffer.size == (old buffer).size
  claim is_all_done<S>(kind, unpacked(picks), S.numbers(old buffer), S.numbers(buffer))

  count = S.count(buffer)
  if count == 3 {
    convert_item<S, P, 3>(picks, edit buffer)
  } else if count == 4 {
    convert_item<S, P, 4>(picks, edit buffer)
  } else if count == lane_count {
    if P.is_packed and S.size <= 4 {
      convert_vector<S, P>(picks, edit buffer)
    } else {
      convert_singly<S, P>(picks, edit buffer)
    }
  } else {
    convert_array<S, P>(kind, picks, edit buffer)
  }

  proof if count is 3 | 4 | 16 {
    window_is_all<S>(kind, unpacked(picks), S.numbers(old buffer), S.numbers(buffer))
  }
}

inline fn convert_item<S: Storage, P: Picks, n>(picks: P, edit buffer: [S.Element]) {
  proved require S.numbers(buffer).size == n, stays_inside(picks, n)

  claim buffer.size == (old buffer).size
  claim is_window_done<S>(unpacked(picks), S.numbers(old buffer), S.numbers(buffer), 0, n)

  var out = [S.load(buffer, 0); n]
  for k in 0..n {
    invariant every lane in 0..k {
      is_picked<S>(unpacked(picks)[lane], S.numbers(buffer), 0, out[lane])
    }

    number = S.load(buffer, picks.source(k))
    out[k] = if picks.is_negated(k) { S.negate(number) } else { number }
  }

  for k in 0..n {
    invariant buffer.size == (old buffer).size
    invariant is_window_done<S>(unpacked(picks), S.numbers(old buffer), S.numbers(buffer), 0, k)

    S.store(edit buffer, k, out[k])
  }
}

// It's quicker to move 16 numbers singly than to pack their picks first, or to permute 64-bit ones.
fn convert_singly<S: Storage, P: Picks>(picks: P, edit buffer: [S.Element]) {
  require S.count(buffer) == lane_count

  claim buffer.size == (old buffer).size
  claim is_window_done<S>(unpacked(picks), S.numbers(old buffer), S.numbers(buffer), 0, lane_count)

  convert_item<S, P, lane_count>(picks, edit buffer)
}

simd fn convert_vector<S: Storage, P: Picks>(picks: P, edit buffer: [S.Element]) {
  require S.count(buffer) == lane_count

  claim buffer.size == (old buffer).size
  claim is_window_done<S>(unpacked(picks), S.numbers(old buffer), S.numbers(buffer), 0, lane_count)

  store_row<S>(edit buffer, 0, Control.of(picks).permute<S>(load_row<S>(buffer, 0)))
}

fn convert_array<S: Storage, P: Picks>(kind: Kind, picks: P, edit buffer: [S.Element]) {
  proved require is_repeating(kind, unpacked(picks)), S.numbers(buffer).size % kind.width == 0

  claim buffer.size == (old buffer).size
  claim is_all_done<S>(kind, unpacked(picks), S.numbers(old buffer), S.numbers(buffer))

  if not changes_anything(picks) { return }
  if S.count(buffer) < lane_count {
    proof first_window(kind, unpacked(picks), S.count(buffer))
    finish<S, P>(picks, edit buffer, 0)
  } else if S.size == 8 {
    gather_by_kind<S, P>(kind, picks, edit buffer)
  } else {
    slide<S, P>(kind, picks, edit buffer)
  }
}

fn changes_anything<P: Picks>(picks: P) -> Bool {
  claim if not result {
    every lane in 0..lane_count { unpacked(picks)[lane] == Pick { source: lane } }
  }

  for lane in 0..lane_count {
    if picks.source(lane) != lane or picks.is_negated(lane) { return true }
  }

  false
}

// How the loops below reach the numbers in a buffer. `at` counts numbers, not elements.
trait Storage {
  type Element
  type Number: Plain

  // How many bytes a number has.
  const size: Int

  spec numbers(buffer: [Self.Element]) -> [Self.Number]

  count(buffer: [Self.Element]) -> Size uses nothing
  load(buffer: [Self.Element], at: Int) -> Self.Number uses nothing
  store(edit buffer: [Self.Element], at: Int, number: Self.Number) uses nothing
  prefetch(buffer: [Self.Element], at: Int) uses nothing
  negate(number: Self.Number) -> Self.Number uses nothing
}

type Floats<T: Float, bytes> {}

Floats<T: Float, bytes> is Storage {
  Element = T
  Number = T
  size = bytes

  spec fn numbers(buffer: [T]) -> [T] { buffer }

  inline fn count(buffer: [T]) -> Size { buffer.size }
  inline fn load(buffer: [T], at: Int) -> T { buffer[at] }
  inline fn store(edit buffer: [T], at: Int, number: T) { buffer[at] = number }
  inline fn prefetch(buffer: [T], at: Int) { buffer.prefetch(at) }
  inline fn negate(number: T) -> T { -number }
}

type Bits16 {}

Bits16 is Storage {
  Element = u8
  Number = u16
  size = 2

  spec fn numbers(buffer: [u8]) -> [u16] {
    range_list(0, buffer.size / 2).map(at => buffer.load_le16(2 * at))
  }

  inline fn count(buffer: [u8]) -> Size { buffer.size / 2 }
  inline fn load(buffer: [u8], at: Int) -> u16 { buffer.load_le16(2 * at) }
  inline fn store(edit buffer: [u8], at: Int, number: u16) { buffer.store_le16(2 * at, number) }
  inline fn prefetch(buffer: [u8], at: Int) { buffer.prefetch(2 * at) }
  inline fn negate(number: u16) -> u16 { number ^ (1 << 15) }
}

type Bits32 {}

Bits32 is Storage {
  Element = u8
  Number = u32
  size = 4

  spec fn numbers(buffer: [u8]) -> [u32] {
    range_list(0, buffer.size / 4).map(at => buffer.load_le32(4 * at))
  }

  inline fn count(buffer: [u8]) -> Size { buffer.size / 4 }
  inline fn load(buffer: [u8], at: Int) -> u32 { buffer.load_le32(4 * at) }
  inline fn store(edit buffer: [u8], at: Int, number: u32) { buffer.store_le32(4 * at, number) }
  inline fn prefetch(buffer: [u8], at: Int) { buffer.prefetch(4 * at) }
  inline fn negate(number: u32) -> u32 { number ^ (1 << 31) }
}

type Bits64 {}

Bits64 is Storage {
  Element = u8
  Number = u64
  size = 8

  spec fn numbers(buffer: [u8]) -> [u64] {
    range_list(0, buffer.size / 8).map(at => buffer.load_le64(8 * at))
  }

  inline fn count(buffer: [u8]) -> Size { buffer.size / 8 }
  inline fn load(buffer: [u8], at: Int) -> u64 { buffer.load_le64(8 * at) }
  inline fn store(edit buffer: [u8], at: Int, number: u64) { buffer.store_le64(8 * at, number) }
  inline fn prefetch(buffer: [u8], at: Int) { buffer.prefetch(8 * at) }
  inline fn negate(number: u64) -> u64 { number ^ (1 << 63) }
}

// These two hold the bits of integers in two's complement. A buffer in which `negate` would
// overflow is refused before it's converted.
type Signed8 {}

Signed8 is Storage {
  Element = u8
  Number = u8
  size = 1

  spec fn numbers(buffer: [u8]) -> [u8] { buffer }

  inline fn count(buffer: [u8]) -> Size { buffer.size }
  inline fn load(buffer: [u8], at: Int) -> u8 { buffer[at] }
  inline fn store(edit buffer: [u8], at: Int, number: u8) { buffer[at] = number }
  inline fn prefetch(buffer: [u8], at: Int) { buffer.prefetch(at) }
  inline fn negate(number: u8) -> u8 { 0 -% number }
}

type Signed16 {}

Signed16 is Storage {
  Element = u8
  Number = u16
  size = 2

  spec fn numbers(buffer: [u8]) -> [u16] { Bits16.numbers(buffer) }

  inline fn count(buffer: [u8]) -> Size { Bits16.count(buffer) }
  inline fn load(buffer: [u8], at: Int) -> u16 { Bits16.load(buffer, at) }
  inline fn store(edit buffer: [u8], at: Int, number: u16) { Bits16.store(edit buffer, at, number) }
  inline fn prefetch(buffer: [u8], at: Int) { Bits16.prefetch(buffer, at) }
  inline fn negate(number: u16) -> u16 { 0 -% number }
}

// How far ahead the loops ask for memory. A processor's own prefetching stops at the end of a page.
// Past the end of a short array, this often reaches the one that was allocated next.
const prefetch_bytes = 4096

// Slides a vector along the buffer, and permutes its lanes.
simd fn slide<S: Storage, P: Picks>(kind: Kind, picks: P, edit buffer: [S.Element]) {
  require S.count(buffer) >= lane_count
  proved require is_repeating(kind, unpacked(picks)), S.numbers(buffer).size % kind.width == 0

  claim buffer.size == (old buffer).size
  claim is_all_done<S>(kind, unpacked(picks), S.numbers(old buffer), S.numbers(buffer))

  spec before = S.numbers(buffer)
  count = S.count(buffer)
  step = stride(kind)
  control = Control.of(picks)
  var at: Size = 0, row = load_row<S>(buffer, 0)
  proof whole_items(kind, 0, count)
  while at + step + lane_count <= count {
    invariant buffer.size == (old buffer).size
      and at + lane_count <= count
      and lane_of(kind, at) == 0
    invariant is_done<S>(kind, unpacked(picks), before, S.numbers(buffer), at)
    invariant every k in 0..lane_count { identical(row[k], before[at + k]) }

    spec earlier = S.numbers(buffer)
    S.prefetch(buffer, at + prefetch_bytes / S.size)
    out = control.permute<S>(row)

    // The next vector can overlap this one. Loading it after the store would stall the processor.
    row = load_row<S>(buffer, at + step)
    store_row<S>(edit buffer, at, out)
    proof window_is_next<S>(kind, unpacked(picks), before, earlier, S.numbers(buffer), at, step)
    at += step
  }

  spec after_loop = S.numbers(buffer)
  store_row<S>(edit buffer, at, control.permute<S>(row))
  proof window_is_next<S>(kind, unpacked(picks), before, after_loop, S.numbers(buffer), at, step)
  proof whole_items(kind, at, step)

  // The last vector ends with the buffer, and keeps the lanes that are already done.
  last = count - lane_count
  done = at + step - last
  if done < lane_count {
    spec before_last = S.numbers(buffer)
    proof tail_is_whole(kind, unpacked(picks), at + step, count)
    store_row<S>(edit buffer, last, control.after(done).permute<S>(load_row<S>(buffer, last)))
    proof window_is_next<S>(
      kind,
      unpacked(picks),
      before,
      before_last,
      S.numbers(buffer),
      at + step,
      lane_count - done,
    )
  }
}

// Packed picks, widened to a vector register.
type Control { lanes: [i32; lane_count] }

spec fn Control.pick(self, lane: Lane) -> Pick {
  Pick { source: Int(@lanes[lane] & (lane_count - 1)), is_negated: @lanes[lane] < 0 }
}

inline fn Control.of<P: Picks>(picks: P) -> Control {
  claim every k in 0..lane_count { result.pick(k) == unpacked(picks)[k] }

  var lanes = [i32(0); lane_count]
  for k in 0..lane_count { lanes[k] = picks.packed_lane(k) }
  Control { lanes }
}

// Returns the shuffle for a vector whose first item comes after some lanes that are kept.
inline fn Control.after(self, kept: Lane) -> Control {
  proved require every k in 0..lane_count - kept { @pick(k).source < lane_count - kept }

  claim every k in 0..kept { result.pick(k) == Pick { source: k } }
  claim every k in kept..lane_count {
    result.pick(k).source == kept + @pick(k - kept).source
      and result.pick(k).is_negated == @pick(k - kept).is_negated
  }

  var lanes = [i32(0); lane_count]
  for k in 0..lane_count { lanes[k] = i32(k) - i32(kept) }
  for k in 0..lane_count { lanes[k] = @lanes[Int(lanes[k] & (lane_count - 1))] }
  for k in 0..lane_count {
    lanes[k] = if i32(k) < i32(kept) { i32(k) } else { lanes[k] + i32(kept) }
  }

  Control { lanes }
}

inline fn Control.permute<S: Storage>(self, row: [S.Number; lane_count]) -> [S.Number; lane_count] {
  claim every k in 0..lane_count {
    identical(result[k], signed<S>(@pick(k), row[@pick(k).source]))
  }

  var out = copy row
  for k in 0..lane_count { out[k] = row[Int(@lanes[k] & (lane_count - 1))] }
  for k in 0..lane_count {
    out[k] = if @lanes[k] < 0 { S.negate(out[k]) } else { out[k] }
  }

  out
}

inline fn load_row<S: Storage>(buffer: [S.Element], at: Size) -> [S.Number; lane_count] {
  proved require at + lane_count <= S.numbers(buffer).size

  claim every k in 0..lane_count { identical(result[k], S.numbers(buffer)[at + k]) }

  var row = [S.load(buffer, at); lane_count]
  for k in 0..lane_count { row[k] = S.load(buffer, at + k) }
  row
}

inline fn store_row<S: Storage>(edit buffer: [S.Element], at: Size, row: [S.Number; lane_count]) {
  proved require at + lane_count <= S.numbers(buffer).size

  claim buffer.size == (old buffer).size
  claim every i in 0..S.numbers(buffer).size {
    identical(
      S.numbers(buffer)[i],
      if at <= i < at + lane_count { row[i - at] } else { S.numbers(old buffer)[i] },
    )
  }

  for k in 0..lane_count { S.store(edit buffer, at + k, row[k]) }
}

// AVX2 takes many instructions to permute sixteen 64-bit numbers, so it's three times as fast to
// load each one from its place.
fn gather_by_kind<S: Storage, P: Picks>(kind: Kind, picks: P, edit buffer: [S.Element]) {
  proved require is_repeating(kind, unpacked(picks)), S.numbers(buffer).size % kind.width == 0

  claim buffer.size == (old buffer).size
  claim is_all_done<S>(kind, unpacked(picks), S.numbers(old buffer), S.numbers(buffer))

  match kind {
    :matrices_3x3 | :triangle_positions => gather<S, P, 9>(proof_only(kind), picks, edit buffer)
    :positions | :spins | :scales | :matrices_3x4 | :triangle_corners =>
      gather<S, P, 12>(proof_only(kind), picks, edit buffer)
    :quaternions | :matrices_4x4 | :tangents =>
      gather<S, P, 16>(proof_only(kind), picks, edit buffer)
  }
}

// Converts n numbers at a time, which have to be whole items.
simd fn gather<S: Storage, P: Picks, n>(kind: ProofOnly<Kind>, picks: P, edit buffer: [S.Element]) {
  proved require is_repeating(kind, unpacked(picks)), S.numbers(buffer).size % kind.width == 0
  proved require n % kind.width == 0

  claim buffer.size == (old buffer).size
  claim is_all_done<S>(kind, unpacked(picks), S.numbers(old buffer), S.numbers(buffer))

  spec before = S.numbers(buffer)
  count = S.count(buffer)
  var at: Size = 0
  proof whole_items(kind, 0, count)
  proof whole_items(kind, 0, n)
  proof tail_is_whole(kind, unpacked(picks), 0, n)
  if count >= lane_count {
    // These are padded to whole vectors of four lanes.
    var sources: [Lane; (n + 3) / 4 * 4] = [0; (n + 3) / 4 * 4]
    var flips = [u64(0); (n + 3) / 4 * 4], out = [S.load(buffer, 0); (n + 3) / 4 * 4]
    for k in 0..n {
      sources[k] = picks.source(k)
      flips[k] = u64(picks.is_negated(k))
    }

    while at + lane_count <= count {
      invariant buffer.size == (old buffer).size and at <= count and lane_of(kind, at) == 0
      invariant is_done<S>(kind, unpacked(picks), before, S.numbers(buffer), at)

      spec earlier = S.numbers(buffer)

      // A pass covers two lines of the cache.
      S.prefetch(buffer, at + prefetch_bytes / S.size)
      S.prefetch(buffer, at + (prefetch_bytes + 64) / S.size)
      for k in 0..out.size { out[k] = S.load(buffer, at + sources[k]) }
      for k in 0..out.size {
        out[k] = if flips[k] != 0 { S.negate(out[k]) } else { out[k] }
      }

      prove every k in 0..n { is_picked<S>(unpacked(picks)[k], earlier, at, out[k]) }
      for k in 0..n {
        invariant buffer.size == (old buffer).size
        invariant is_window_done<S>(unpacked(picks), earlier, S.numbers(buffer), at, k)

        S.store(edit buffer, at + k, out[k])
      }

      proof window_is_next<S>(kind, unpacked(picks), before, earlier, S.numbers(buffer), at, n)
      proof whole_items(kind, at, n)
      at += n
    }
  }

  spec after_loop = S.numbers(buffer)
  proof tail_is_whole(kind, unpacked(picks), at, count)
  finish<S, P>(picks, edit buffer, at)
  proof window_is_next<S>(
    kind,
    unpacked(picks),
    before,
    after_loop,
    S.numbers(buffer),
    at,
    count - at,
  )
}

// Converts the numbers from `start` on, which are fewer than a vector holds.
fn finish<S: Storage, P: Picks>(picks: P, edit buffer: [S.Element], start: Size) {
  spec size = S.numbers(old buffer).size

  proved require start <= size < start + lane_count
  proved require stays_inside(picks, size - start)

  claim buffer.size == (old buffer).size
  claim is_window_done<S>(
    unpacked(picks),
    S.numbers(old buffer),
    S.numbers(buffer),
    start,
    size - start,
  )

  left = S.count(buffer) - start
  if left == 0 { return }
  var out = [S.load(buffer, start); lane_count]
  for k in 0..lane_count {
    invariant k <= left
    invariant every lane in 0..k {
      is_picked<S>(unpacked(picks)[lane], S.numbers(buffer), start, out[lane])
    }

    if k == left { break }
    number = S.load(buffer, start + picks.source(k))
    out[k] = if picks.is_negated(k) { S.negate(number) } else { number }
  }

  for k in 0..lane_count {
    invariant k <= left and buffer.size == (old buffer).size
    invariant is_window_done<S>(unpacked(picks), S.numbers(old buffer), S.numbers(buffer), start, k)

    if k == left { break }
    S.store(edit buffer, start + k, out[k])
  }
}
