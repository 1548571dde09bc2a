// Applies a shuffle to a *column*, which is one field of several records, in place.

part of conversions

// The item at `offset` in each of the records `first..end`.
data Column { stride: Int, offset: Size, first: Size, end: Size } where stride >= 1 and first < end

inline fn Column.place(self, record: Size) -> Size { record * @stride + @offset }

// Any item of up to 64 bytes is converted by one shuffle of bytes, whatever its kind and type.
inline fn convert_column(
  kind: Kind,
  picks: PackedPicks,
  number_type: NumberType,
  edit bytes: [u8],
  column: Column,
) {
  proved require is_repeating(kind, unpacked(picks))
  proved require column.fits(kind.width * number_type.size, bytes.size)

  claim is_column_done(kind, unpacked(picks), number_type, column, old bytes, bytes, column.end)

  spec before = bytes
  size = kind.width * number_type.size
  done = if size <= 4 {
    convert_by_vectors<4>(kind, picks, number_type, edit bytes, column)
  } else if size <= 8 {
    convert_by_vectors<8>(kind, picks, number_type, edit bytes, column)
  } else if size <= 16 {
    convert_by_vectors<16>(kind, picks, number_type, edit bytes, column)
  } else if size <= 32 {
    convert_by_vectors<32>(kind, picks, number_type, edit bytes, column)
  } else if size <= 64 {
    convert_by_vectors<64>(kind, picks, number_type, edit bytes, column)
  } else {
    column.first
  }

  for record in done..column.end {
    spec earlier = bytes
    at = column.place(record)
    bytes.prefetch(at + prefetch_bytes)
    bytes.prefetch(at + prefetch_bytes + 64)
    convert_numbers(kind, picks, number_type, edit bytes[at..at + size])
    proof item_is_its_bytes(
      kind,
      unpacked(picks),
      number_type,
      earlier[at..at + size],
      bytes[at..at + size],
    )
    proof item_is_next(kind, unpacked(picks), number_type, column, before, earlier, bytes, record)
  }
}

// Returns the first record that wasn't converted. A vector is shorter than two items, so only the
// buffer's last item can be too near the end for one.
inline fn convert_by_vectors<n>(
  kind: Kind,
  picks: PackedPicks,
  number_type: NumberType,
  edit bytes: [u8],
  column: Column,
) -> Size {
  spec size = kind.width * number_type.size

  proved require is_repeating(kind, unpacked(picks)), column.fits(size, bytes.size)
  proved require size <= n <= 2 * size

  claim column.first <= result <= column.end
  claim is_column_done(kind, unpacked(picks), number_type, column, old bytes, bytes, result)

  end = if column.place(column.end - 1) + n <= bytes.size { column.end } else { column.end - 1 }
  if end > column.first {
    items = Column { ..column, end }
    match number_type {
      :i8 => slide_down<n, Signed8>(kind, picks, number_type, edit bytes, items)
      :i16 => slide_down<n, Signed16>(kind, picks, number_type, edit bytes, items)
      else => slide_down<n, SignBit>(kind, picks, number_type, edit bytes, items)
    }
  }

  end
}

// A column spans one block, of about `block_bytes`, so this many of them come to about the
// `prefetch_bytes` that the other loops look ahead. Rounding that to whole records would take a
// division for each column.
const prefetch_blocks = 4

// Moves a vector of n bytes from item to item.
simd fn slide_down<n, N: Negation>(
  kind: Kind,
  picks: PackedPicks,
  number_type: NumberType,
  edit bytes: [u8],
  column: Column,
) {
  require column.place(column.end - 1) + n <= bytes.size
  proved require is_repeating(kind, unpacked(picks)), kind.width * number_type.size <= n
  proved require column.fits(kind.width * number_type.size, bytes.size)
  proved require is_negation_of<N>(number_type)

  claim is_column_done(kind, unpacked(picks), number_type, column, old bytes, bytes, column.end)

  spec before = bytes
  spec var record: Int = column.first
  proof sources_stay_inside(kind, unpacked(picks), number_type)
  var at: Int = column.place(column.first)
  (step, last) = (column.stride, column.place(column.end - 1))

  // This is a whole number of records, so that only the lines that hold items are fetched.
  ahead = prefetch_blocks * (last - at)
  control = ByteControl<n, N>.of(kind, picks, number_type)
  var row = load_bytes<n>(bytes, at)
  while at <= last - step {
    invariant column.first <= record < column.end
      and at == record * step + column.offset
      and 0 <= at <= last
    invariant is_column_done(kind, unpacked(picks), number_type, column, before, bytes, record)
    invariant every k in 0..n { row[k] == bytes[at + k] }

    spec earlier = bytes
    bytes.prefetch(at + ahead)
    out = control.permute(row)

    // The next vector can overlap this one. Loading it after the store would stall the processor.
    row = load_bytes<n>(bytes, at + step)
    store_bytes<n>(edit bytes, at, out)
    proof item_is_next(kind, unpacked(picks), number_type, column, before, earlier, bytes, record)
    at += step
    spec record += 1
  }

  spec after_loop = bytes
  bytes.prefetch(at + ahead)
  store_bytes<n>(edit bytes, at, control.permute(row))
  proof item_is_next(kind, unpacked(picks), number_type, column, before, after_loop, bytes, record)
}

inline fn load_bytes<n>(bytes: [u8], at: Size) -> [u8; n] {
  proved require at + n <= bytes.size

  claim every k in 0..n { result[k] == bytes[at + k] }

  var row = [u8(0); n]
  for k in 0..n { row[k] = bytes[at + k] }
  row
}

inline fn store_bytes<n>(edit bytes: [u8], at: Size, row: [u8; n]) {
  proved require at + n <= bytes.size

  claim bytes.size == (old bytes).size
  claim every i in 0..bytes.size {
    bytes[i] == if at <= i < at + n { row[i - at] } else { (old bytes)[i] }
  }

  for k in 0..n { bytes[at + k] = row[k] }
}

// Exchanges the second and third of each three records in `first..end`, in the widest pieces that
// fit.
simd fn exchange_corners(edit bytes: [u8], stride: Size, first: Size, end: Size) {
  proved require are_whole_triangles(stride, first, end, bytes.size)

  claim are_exchanged(stride, old bytes, bytes, first, end, stride)

  spec before = bytes
  var done: Size = 0
  done = exchange_pieces<16>(proof_only(before), edit bytes, stride, first, end, done)
  done = exchange_pieces<4>(proof_only(before), edit bytes, stride, first, end, done)
  _ = exchange_pieces<1>(proof_only(before), edit bytes, stride, first, end, done)
}

// Exchanges the records' bytes from `start` on, n at a time, and returns where it stopped.
inline fn exchange_pieces<n>(
  before: ProofOnly<List<u8>>,
  edit bytes: [u8],
  stride: Size,
  first: Size,
  end: Size,
  start: Size,
) -> Size {
  proved require are_whole_triangles(stride, first, end, bytes.size), start <= stride
  proved require are_exchanged(stride, before, bytes, first, end, start)

  claim result <= stride < result + n
  claim are_exchanged(stride, before, bytes, first, end, result)

  var offset = start
  while offset + n <= stride {
    exchange_piece<n>(before, edit bytes, stride, first, end, offset)
    offset += n
  }

  offset
}

inline fn exchange_piece<n>(
  before: ProofOnly<List<u8>>,
  edit bytes: [u8],
  stride: Size,
  first: Size,
  end: Size,
  offset: Size,
) {
  require end * stride <= bytes.size  // This takes the bounds checks out of the loop.
  proved require are_whole_triangles(stride, first, end, bytes.size), offset + n <= stride
  proved require are_exchanged(stride, before, bytes, first, end, offset)

  claim are_exchanged(stride, before, bytes, first, end, offset + n)

  limit = end * stride
  spec var record: Int = first
  var at: Int = (first + 1) * stride + offset
  while at + stride + n <= limit {
    invariant first <= record <= end and record % 3 == 0 and at == (record + 1) * stride + offset

    // The triangles before this one have had the piece exchanged.
    invariant is_piece_done(stride, before, bytes, first, end, offset, n, record)

    spec earlier = bytes
    (second, third) = (load_bytes<n>(bytes, at), load_bytes<n>(bytes, at + stride))
    store_bytes<n>(edit bytes, at, third)
    store_bytes<n>(edit bytes, at + stride, second)
    proof piece_is_next(stride, before, earlier, bytes, first, end, offset, n, record)
    at += 3 * stride
    spec record += 3
  }
}
