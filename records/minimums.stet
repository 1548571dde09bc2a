// Looks in a buffer of records for integers that can't be negated, before anything is changed.

part of conversions

fn Conversion.check_negatable(self, layout: RecordLayout, bytes: [u8], count: Size, block: Size)
    fails CannotNegate {
  require block >= 1
  proved require count == 0 or has_fields(layout, count, bytes.size)
  proved require count * layout.stride >= bytes.size

  claim succeeds == are_records_negatable(self, layout, bytes)

  var first: Size = 0
  proof locate(layout.stride, count, bytes.size)
  while first < count {
    invariant every at in 0..bytes.size {
      if record_of(layout.stride, at) < first {
        is_start_negatable(self, layout, bytes, at, layout.fields.size)
      }
    }

    end = min(first + block, count)
    var offset = bytes.size
    for done, field in layout.fields {
      invariant offset <= bytes.size
      invariant (offset == bytes.size) == every at in 0..bytes.size {
        if first <= record_of(layout.stride, at) < end {
          is_start_negatable(self, layout, bytes, at, done)
        }
      }

      column = Column { stride: layout.stride, offset: field.offset, first, end }
      picks = @packed(field.kind)
      found = first_negated_minimum(field.kind, picks, field.number_type, bytes, column)
      offset = min(offset, found)
    }

    if offset < bytes.size { fail CannotNegate { offset } }
    first = end
  }
}

// Returns where the column's first minimum that has to be negated is, or else the buffer's size.
inline fn first_negated_minimum(
  kind: Kind,
  picks: PackedPicks,
  number_type: NumberType,
  bytes: [u8],
  column: Column,
) -> Size {
  proved require is_repeating(kind, unpacked(picks))
  proved require column.fits(kind.width * number_type.size, bytes.size)

  claim result <= bytes.size
  claim (result == bytes.size)
    == is_column_negatable(kind, unpacked(picks), number_type, column, bytes)

  var first = bytes.size
  if not number_type.is_signed_integer { return first }
  for lane in 0..kind.width {
    invariant first <= bytes.size
    invariant (first == bytes.size) == every at in 0..bytes.size {
      every k in 0..lane {
        not (column.has_item_at(at)
          and picks.is_negated(k)
          and is_minimum(number_type, bytes, at, picks.source(k)))
      }
    }

    if not picks.is_negated(lane) { continue }
    source = picks.source(lane)
    found = if number_type is :i8 {
      first_minimum<Signed8>(bytes, column, source)
    } else {
      first_minimum<Signed16>(bytes, column, source)
    }

    first = min(first, found)
  }

  first
}

// Returns where the first minimum is in one lane of a column's items, or else the buffer's size.
inline fn first_minimum<I: SignedInteger>(bytes: [u8], column: Column, lane: Lane) -> Size {
  require column.place(column.end - 1) + I.number_type.size * (lane + 1) <= bytes.size
  proved require column.offset < column.stride

  claim result <= bytes.size
  claim (result == bytes.size) == every at in 0..bytes.size {
    not (column.has_item_at(at) and is_minimum(I.number_type, bytes, at, lane))
  }

  size = I.number_type.size
  spec var record: Int = column.first
  var at: Int = column.place(column.first) + size * lane
  (step, last) = (column.stride, column.place(column.end - 1) + size * lane)
  while at <= last - step {
    invariant column.first <= record < column.end
      and at == record * step + column.offset + size * lane
      and 0 <= at <= last
    invariant every i in 0..bytes.size {
      not (column.has_item_at(i)
        and record_of(step, i) < record
        and is_minimum(I.number_type, bytes, i, lane))
    }

    proof locate(step, record, bytes.size)
    bytes.prefetch(at + prefetch_bytes)
    if reads_minimum<I>(bytes, at) { return at }
    at += step
    spec record += 1
  }

  proof locate(step, record, bytes.size)
  if reads_minimum<I>(bytes, at) { at } else { bytes.size }
}
