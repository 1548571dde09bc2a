// What the loops in columns.stet have done so far, and steps toward their claims.

part of conversions

// Says which of a buffer's bytes are in a record, so that other proofs needn't divide.
internal proof fn locate(stride: Int, record: Int, size: Int) {
  require stride >= 1, record >= 0

  spec start = record * stride

  claim start >= 0
  claim every at in 0..size {
    (record_of(stride, at) < record) == (at < start)
      and (record_of(stride, at) > record) == (at >= start + stride)
      and if record_of(stride, at) == record { offset_of(stride, at) == at - start }
  }
}

proof fn sources_stay_inside(kind: Kind, picks: [Pick], number_type: NumberType) {
  require is_repeating(kind, picks)

  spec size = kind.width * number_type.size

  claim every k in 0..size { 0 <= source_byte(picks, number_type, k) < size }
}

// The item at `start` is converted, and the other bytes are as they were.
spec fn is_item_done(
  kind: Kind,
  picks: [Pick],
  number_type: NumberType,
  before: [u8],
  now: [u8],
  start: Int,
) -> Bool {
  now.size == before.size and every at in 0..before.size {
    if start <= at < start + kind.width * number_type.size {
      is_byte_picked(picks, number_type, before, start, at - start, now[at])
    } else {
      now[at] == before[at]
    }
  }
}

// The column's items before the record `end` are converted, and the other bytes are as they were.
spec fn is_column_done(
  kind: Kind,
  picks: [Pick],
  number_type: NumberType,
  column: Column,
  before: [u8],
  now: [u8],
  end: Int,
) -> Bool {
  now.size == before.size and every at in 0..before.size {
    k = offset_of(column.stride, at) - column.offset
    if column.first <= record_of(column.stride, at) < end
        and 0 <= k < kind.width * number_type.size {
      is_byte_picked(picks, number_type, before, at - k, k, now[at])
    } else {
      now[at] == before[at]
    }
  }
}

// Each item of the column is inside its record, and inside the buffer.
spec fn Column.fits(self, item_size: Int, buffer_size: Int) -> Bool {
  @offset + item_size <= @stride and (@end - 1) * @stride + @offset + item_size <= buffer_size
}

proof fn item_is_next(
  kind: Kind,
  picks: [Pick],
  number_type: NumberType,
  column: Column,
  before: [u8],
  earlier: [u8],
  now: [u8],
  record: Int,
) {
  require is_repeating(kind, picks), record >= column.first
  require column.offset + kind.width * number_type.size <= column.stride
  require is_column_done(kind, picks, number_type, column, before, earlier, record)
  require is_item_done(
    kind,
    picks,
    number_type,
    earlier,
    now,
    record * column.stride + column.offset,
  )

  claim is_column_done(kind, picks, number_type, column, before, now, record + 1)
}

// Says what `are_bytes_shuffled` does of one item, a byte at a time.
internal proof fn item_is_its_bytes(
  kind: Kind,
  picks: [Pick],
  number_type: NumberType,
  before: [u8],
  after: [u8],
) {
  spec size = number_type.size

  require before.size == kind.width * size,
    are_bytes_shuffled(kind, picks, number_type, before, after)

  claim every k in 0..before.size {
    is_byte_picked(picks, number_type, before, 0, k, after[k])
  } by {
    byte_is_copied(picks, number_type, before, after, k)
  }
}

proof fn byte_is_copied(picks: [Pick], number_type: NumberType, before: [u8], after: [u8], k: Int) {
  spec size = number_type.size

  require 0 <= k < after.size, k / size < picks.size
  require is_copied(
    number_type,
    before,
    picks[k / size].source,
    after,
    k / size,
    picks[k / size].is_negated,
  )

  claim is_byte_picked(picks, number_type, before, 0, k, after[k])
}

spec fn are_whole_triangles(stride: Int, first: Int, end: Int, size: Int) -> Bool {
  stride >= 1 and 0 <= first < end and first % 3 == 0 and end % 3 == 0 and end * stride <= size
}

// The byte that this one changes places with, when its triangle is reversed.
spec fn partner(stride: Int, at: Int) -> Int {
  require stride >= 1, at >= 0

  corner = record_of(stride, at) % 3
  if corner == 0 { at } else if corner == 1 { at + stride } else { at - stride }
}

// The first `done` bytes of the records `first..end` have changed places, and no others have.
spec fn are_exchanged(
  stride: Int,
  before: [u8],
  now: [u8],
  first: Int,
  end: Int,
  done: Int,
) -> Bool {
  is_piece_done(stride, before, now, first, end, done, 0, first)
}

// So have the next `size` bytes of the records before `record`.
spec fn is_piece_done(
  stride: Int,
  before: [u8],
  now: [u8],
  first: Int,
  end: Int,
  done: Int,
  size: Int,
  record: Int,
) -> Bool {
  stride >= 1 and now.size == before.size and every at in 0..before.size {
    limit = if record_of(stride, at) < record { done + size } else { done }
    if first <= record_of(stride, at) < end and offset_of(stride, at) < limit {
      0 <= partner(stride, at) < before.size and now[at] == before[partner(stride, at)]
    } else {
      now[at] == before[at]
    }
  }
}

proof fn piece_is_next(
  stride: Int,
  before: [u8],
  earlier: [u8],
  now: [u8],
  first: Int,
  end: Int,
  done: Int,
  size: Int,
  record: Int,
) {
  spec second = (record + 1) * stride + done
  spec third = second + stride

  require 0 <= first <= record, record + 3 <= end, record % 3 == 0
  require done >= 0, size >= 0, done + size <= stride, third + size <= before.size
  require is_piece_done(stride, before, earlier, first, end, done, size, record)
  require now.size == before.size
  require every at in 0..now.size {
    now[at]
      == if second <= at < second + size {
        earlier[at + stride]
      } else if third <= at < third + size {
        earlier[at - stride]
      } else {
        earlier[at]
      }
  }

  claim is_piece_done(stride, before, now, first, end, done, size, record + 3)
}
