// Applies a shuffle to whole arrays, in place.

part of shuffles

// An array's size wasn't a whole number of items. Both sizes count the array's own elements.
pub data IncompleteItem { size: Size, item_size: Size }

IncompleteItem is Shown {
  fn text(self) -> Text {
    "an array of size {@size} can't be cut into items of size {@item_size}"
  }
}

internal fn check_whole_items(size: Size, item_size: Size) fails IncompleteItem {
  require item_size > 0

  if size % item_size != 0 { fail IncompleteItem { size, item_size } }
}

pub inline fn Shuffle.apply_f32(self, edit numbers: [F32]) fails IncompleteItem {
  claim fails == (numbers.size % @kind.width != 0)
  claim if fails { identical(numbers, old numbers) }

  convert_f32(@kind, self, edit numbers)
}

pub inline fn Shuffle.apply_f64(self, edit numbers: [F64]) fails IncompleteItem {
  claim fails == (numbers.size % @kind.width != 0)
  claim if fails { identical(numbers, old numbers) }

  convert_f64(@kind, self, edit numbers)
}

// How a buffer of bytes stores its numbers, which are little-endian.
pub table NumberType | size: Int | is_float: Bool {
  f16                | 2         | true
  f32                | 4         | true
  f64                | 8         | true
  u16                | 2         | false
  u32                | 4         | false
}

// Unsigned integers have no sign to flip, so they can only be triangle corners.
pub data NeedsFloats { kind: Kind }

NeedsFloats is Shown {
  fn text(self) -> Text { "{@kind.name} have to be stored as floats" }
}

// Converts numbers as they lie in a file or a GPU's buffer, at any alignment. It only moves bytes
// and flips sign bits, so even a NaN's payload is kept.
pub inline fn Shuffle.apply_bytes(self, number_type: NumberType, edit bytes: [u8])
    fails IncompleteItem | NeedsFloats {
  claim succeeds
    == ((number_type.is_float or @kind == :triangle_corners)
      and bytes.size % (@kind.width * number_type.size) == 0)
  claim if fails { bytes == old bytes }

  convert_bytes(@kind, self, number_type, edit bytes)
}

internal inline fn convert_f32<P: Picks>(kind: Kind, picks: P, edit numbers: [F32])
    fails IncompleteItem {
  check_whole_items(numbers.size, kind.width)
  convert<Floats<F32, 4>, P>(kind, picks, edit numbers)
}

internal inline fn convert_f64<P: Picks>(kind: Kind, picks: P, edit numbers: [F64])
    fails IncompleteItem {
  check_whole_items(numbers.size, kind.width)
  convert<Floats<F64, 8>, P>(kind, picks, edit numbers)
}

internal inline fn convert_bytes<P: Picks>(
  kind: Kind,
  picks: P,
  number_type: NumberType,
  edit bytes: [u8],
) fails IncompleteItem | NeedsFloats {
  if not number_type.is_float and kind != :triangle_corners { fail NeedsFloats { kind } }
  check_whole_items(bytes.size, kind.width * number_type.size)
  match number_type {
    :f16 | :u16 => convert<Bits16, P>(kind, picks, edit bytes)
    :f32 | :u32 => convert<Bits32, P>(kind, picks, edit bytes)
    :f64 => convert<Bits64, P>(kind, picks, edit bytes)
  }
}

// A scene's nodes are converted an item at a time. Their sizes are usually known where this is
// inlined, so only one branch is built, and a position or a quaternion takes no call.
inline fn convert<S: Storage, P: Picks>(kind: Kind, picks: P, edit buffer: [S.Element]) {
  count = S.count(buffer)
  if count == 3 {
    convert_item<S, P, 3>(picks, edit buffer)
  } else if count == 4 {
    convert_item<S, P, 4>(picks, edit buffer)
  } else if count == lane_count {
    if P.is_packed and S.size <= 4 {
      convert_vector<S, P>(picks, edit buffer)
    } else {
      convert_singly<S, P>(picks, edit buffer)
    }
  } else {
    convert_array<S, P>(kind, picks, edit buffer)
  }
}

inline fn convert_item<S: Storage, P: Picks, n>(picks: P, edit buffer: [S.Element]) {
  var out = [S.load(buffer, 0); n]
  for k in 0..n {
    number = S.load(buffer, picks.source(k))
    out[k] = if picks.is_negated(k) { S.negate(number) } else { number }
  }

  for k in 0..n { S.store(edit buffer, k, out[k]) }
}

// It's quicker to move 16 numbers singly than to pack their picks first, or to permute 64-bit ones.
fn convert_singly<S: Storage, P: Picks>(picks: P, edit buffer: [S.Element]) {
  require S.count(buffer) == lane_count

  convert_item<S, P, lane_count>(picks, edit buffer)
}

simd fn convert_vector<S: Storage, P: Picks>(picks: P, edit buffer: [S.Element]) {
  require S.count(buffer) == lane_count

  store_row<S>(edit buffer, 0, Control.of(picks).permute<S>(load_row<S>(buffer, 0)))
}

fn convert_array<S: Storage, P: Picks>(kind: Kind, picks: P, edit buffer: [S.Element]) {
  if not changes_anything(picks) { return }
  if S.count(buffer) < lane_count {
    finish<S, P>(picks, edit buffer, 0)
  } else if S.size == 8 {
    gather_by_kind<S, P>(kind, picks, edit buffer)
  } else {
    slide<S, P>(kind, picks, edit buffer)
  }
}

fn changes_anything<P: Picks>(picks: P) -> Bool {
  for lane in 0..lane_count {
    if picks.source(lane) != lane or picks.is_negated(lane) { return true }
  }

  false
}

// How the loops below reach the numbers in a buffer. `at` counts numbers, not elements.
trait Storage {
  type Element
  type Number: Plain

  // How many bytes a number has.
  const size: Int

  count(buffer: [Self.Element]) -> Size uses nothing
  load(buffer: [Self.Element], at: Int) -> Self.Number uses nothing
  store(edit buffer: [Self.Element], at: Int, number: Self.Number) uses nothing
  prefetch(buffer: [Self.Element], at: Int) uses nothing
  negate(number: Self.Number) -> Self.Number uses nothing
}

type Floats<T: Float, bytes> {}

Floats<T: Float, bytes> is Storage {
  Element = T
  Number = T
  size = bytes

  inline fn count(buffer: [T]) -> Size { buffer.size }
  inline fn load(buffer: [T], at: Int) -> T { buffer[at] }
  inline fn store(edit buffer: [T], at: Int, number: T) { buffer[at] = number }
  inline fn prefetch(buffer: [T], at: Int) { buffer.prefetch(at) }
  inline fn negate(number: T) -> T { -number }
}

type Bits16 {}

Bits16 is Storage {
  Element = u8
  Number = u16
  size = 2

  inline fn count(buffer: [u8]) -> Size { buffer.size / 2 }
  inline fn load(buffer: [u8], at: Int) -> u16 { buffer.load_le16(2 * at) }
  inline fn store(edit buffer: [u8], at: Int, number: u16) { buffer.store_le16(2 * at, number) }
  inline fn prefetch(buffer: [u8], at: Int) { buffer.prefetch(2 * at) }
  inline fn negate(number: u16) -> u16 { number ^ (1 << 15) }
}

type Bits32 {}

Bits32 is Storage {
  Element = u8
  Number = u32
  size = 4

  inline fn count(buffer: [u8]) -> Size { buffer.size / 4 }
  inline fn load(buffer: [u8], at: Int) -> u32 { buffer.load_le32(4 * at) }
  inline fn store(edit buffer: [u8], at: Int, number: u32) { buffer.store_le32(4 * at, number) }
  inline fn prefetch(buffer: [u8], at: Int) { buffer.prefetch(4 * at) }
  inline fn negate(number: u32) -> u32 { number ^ (1 << 31) }
}

type Bits64 {}

Bits64 is Storage {
  Element = u8
  Number = u64
  size = 8

  inline fn count(buffer: [u8]) -> Size { buffer.size / 8 }
  inline fn load(buffer: [u8], at: Int) -> u64 { buffer.load_le64(8 * at) }
  inline fn store(edit buffer: [u8], at: Int, number: u64) { buffer.store_le64(8 * at, number) }
  inline fn prefetch(buffer: [u8], at: Int) { buffer.prefetch(8 * at) }
  inline fn negate(number: u64) -> u64 { number ^ (1 << 63) }
}

// How far ahead the loops ask for memory. A processor's own prefetching stops at the end of a page.
// Past the end of a short array, this often reaches the one that was allocated next.
const prefetch_bytes = 4096

// Slides a vector along the buffer, and permutes its lanes.
simd fn slide<S: Storage, P: Picks>(kind: Kind, picks: P, edit buffer: [S.Element]) {
  require S.count(buffer) >= lane_count

  count = S.count(buffer)
  step = stride(kind)
  control = Control.of(picks)
  var at: Size = 0, row = load_row<S>(buffer, 0)
  while at + step + lane_count <= count {
    S.prefetch(buffer, at + prefetch_bytes / S.size)
    out = control.permute<S>(row)

    // The next vector can overlap this one. Loading it after the store would stall the processor.
    row = load_row<S>(buffer, at + step)
    store_row<S>(edit buffer, at, out)
    at += step
  }

  store_row<S>(edit buffer, at, control.permute<S>(row))

  // The last vector ends with the buffer, and keeps the lanes that are already done.
  last = count - lane_count
  done = at + step - last
  if done < lane_count {
    store_row<S>(edit buffer, last, control.after(done).permute<S>(load_row<S>(buffer, last)))
  }
}

// Packed picks, widened to a vector register.
type Control { lanes: [i32; lane_count] }

inline fn Control.of<P: Picks>(picks: P) -> Control {
  var lanes = [i32(0); lane_count]
  for k in 0..lane_count { lanes[k] = picks.packed_lane(k) }
  Control { lanes }
}

// Returns the shuffle for a vector whose first item comes after some lanes that are kept.
inline fn Control.after(self, kept: Lane) -> Control {
  var lanes = [i32(0); lane_count]
  for k in 0..lane_count { lanes[k] = i32(k) - i32(kept) }
  for k in 0..lane_count { lanes[k] = @lanes[Int(lanes[k] & (lane_count - 1))] }
  for k in 0..lane_count {
    lanes[k] = if i32(k) < i32(kept) { i32(k) } else { lanes[k] + i32(kept) }
  }

  Control { lanes }
}

inline fn Control.permute<S: Storage>(self, row: [S.Number; lane_count]) -> [S.Number; lane_count] {
  var out = copy row
  for k in 0..lane_count { out[k] = row[Int(@lanes[k] & (lane_count - 1))] }
  for k in 0..lane_count {
    out[k] = if @lanes[k] < 0 { S.negate(out[k]) } else { out[k] }
  }

  out
}

inline fn load_row<S: Storage>(buffer: [S.Element], at: Size) -> [S.Number; lane_count] {
  var row = [S.load(buffer, at); lane_count]
  for k in 0..lane_count { row[k] = S.load(buffer, at + k) }
  row
}

inline fn store_row<S: Storage>(edit buffer: [S.Element], at: Size, row: [S.Number; lane_count]) {
  for k in 0..lane_count { S.store(edit buffer, at + k, row[k]) }
}

// AVX2 takes many instructions to permute sixteen 64-bit numbers, so it's three times as fast to
// load each one from its place.
fn gather_by_kind<S: Storage, P: Picks>(kind: Kind, picks: P, edit buffer: [S.Element]) {
  match kind {
    :matrices_3x3 | :triangle_positions => gather<S, P, 9>(picks, edit buffer)
    :positions | :spins | :scales | :matrices_3x4 | :triangle_corners =>
      gather<S, P, 12>(picks, edit buffer)
    :quaternions | :matrices_4x4 => gather<S, P, 16>(picks, edit buffer)
  }
}

// Converts n numbers at a time, which have to be whole items.
simd fn gather<S: Storage, P: Picks, n>(picks: P, edit buffer: [S.Element]) {
  count = S.count(buffer)
  var at: Size = 0
  if count >= lane_count {
    // These are padded to whole vectors of four lanes.
    var sources: [Lane; (n + 3) / 4 * 4] = [0; (n + 3) / 4 * 4]
    var flips = [u64(0); (n + 3) / 4 * 4], out = [S.load(buffer, 0); (n + 3) / 4 * 4]
    for k in 0..n {
      sources[k] = picks.source(k)
      flips[k] = u64(picks.is_negated(k))
    }

    while at + lane_count <= count {
      // A pass covers two lines of the cache.
      S.prefetch(buffer, at + prefetch_bytes / S.size)
      S.prefetch(buffer, at + (prefetch_bytes + 64) / S.size)
      for k in 0..out.size { out[k] = S.load(buffer, at + sources[k]) }
      for k in 0..out.size {
        out[k] = if flips[k] != 0 { S.negate(out[k]) } else { out[k] }
      }

      for k in 0..n { S.store(edit buffer, at + k, out[k]) }
      at += n
    }
  }

  finish<S, P>(picks, edit buffer, at)
}

// Converts the numbers from `start` on, which are fewer than a vector holds.
fn finish<S: Storage, P: Picks>(picks: P, edit buffer: [S.Element], start: Size) {
  left = S.count(buffer) - start
  if left == 0 { return }
  var out = [S.load(buffer, start); lane_count]
  for k in 0..lane_count {
    if k == left { break }
    number = S.load(buffer, start + picks.source(k))
    out[k] = if picks.is_negated(k) { S.negate(number) } else { number }
  }

  for k in 0..lane_count {
    if k == left { break }
    S.store(edit buffer, start + k, out[k])
  }
}
