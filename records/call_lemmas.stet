// What the loops in calls.stet have done so far, and steps toward their claims.

part of conversions

// The records before `end` are converted and in their places, and the rest are as they were.
spec fn are_records_done(
  conversion: Conversion,
  layout: RecordLayout,
  before: [u8],
  now: [u8],
  end: Int,
) -> Bool {
  now.size == before.size and every at in 0..before.size {
    if record_of(layout.stride, at) < end {
      is_byte_converted(conversion, layout, before, moved_from(conversion, layout, at), now[at])
    } else {
      now[at] == before[at]
    }
  }
}

// The first `done` fields of the records `first..end` are converted, and the rest is as it was.
spec fn are_fields_done(
  conversion: Conversion,
  layout: RecordLayout,
  before: [u8],
  now: [u8],
  first: Int,
  end: Int,
  done: Int,
) -> Bool {
  now.size == before.size and every at in 0..before.size {
    if first <= record_of(layout.stride, at) < end
        and field_at(layout, offset_of(layout.stride, at)) < done {
      is_byte_converted(conversion, layout, before, at, now[at])
    } else {
      now[at] == before[at]
    }
  }
}

// Each field of the records before `end` is inside a buffer of this size.
spec fn has_fields(layout: RecordLayout, end: Int, size: Int) -> Bool {
  every field in layout.fields { (end - 1) * layout.stride + end_of(field) <= size }
}

// A byte's source is in the same field of the same record.
internal proof fn source_is_in_field(conversion: Conversion, layout: RecordLayout, at: Int) {
  require at >= 0, field_at(layout, offset_of(layout.stride, at)) < layout.fields.size

  spec stride = layout.stride
  spec index = field_at(layout, offset_of(stride, at))
  spec field = layout.fields[index]
  spec k = offset_of(stride, at) - field.offset
  spec picked = source_byte(conversion.shuffle(field.kind).picks, field.number_type, k)
  spec source = at - k + picked

  claim source >= 0 and record_of(stride, source) == record_of(stride, at)
  claim offset_of(stride, source) == field.offset + picked
  claim field_at(layout, offset_of(stride, source)) == index
}

proof fn field_is_next(
  conversion: Conversion,
  layout: RecordLayout,
  column: Column,
  before: [u8],
  earlier: [u8],
  now: [u8],
  done: Int,
) {
  require 0 <= done < layout.fields.size

  spec field = layout.fields[done]
  spec picks = conversion.shuffle(field.kind).picks

  require column.stride == layout.stride, column.offset == field.offset
  require are_fields_done(conversion, layout, before, earlier, column.first, column.end, done)
  require is_column_done(field.kind, picks, field.number_type, column, earlier, now, column.end)

  claim are_fields_done(conversion, layout, before, now, column.first, column.end, done + 1)

  prove every at in 0..before.size {
    if column.first <= record_of(layout.stride, at) < column.end
        and field_at(layout, offset_of(layout.stride, at)) == done {
      is_byte_converted(conversion, layout, before, at, now[at])
    }
  } by {
    source_is_in_field(conversion, layout, at)
  }
}

internal proof fn moves_are_exchanges(conversion: Conversion, layout: RecordLayout, at: Int) {
  require at >= 0

  spec stride = layout.stride
  spec record = record_of(stride, at)
  spec from = moved_from(conversion, layout, at)
  spec moves = layout.is_triangles and conversion.reverses_triangles()

  claim from == if moves { partner(stride, at) } else { at }
  claim from >= 0 and offset_of(stride, from) == offset_of(stride, at)
  claim record_of(stride, from)
    == if not moves or record % 3 == 0 {
      record
    } else if record % 3 == 1 {
      record + 1
    } else {
      record - 1
    }
}

proof fn block_is_next(
  conversion: Conversion,
  layout: RecordLayout,
  before: [u8],
  earlier: [u8],
  unmoved: [u8],
  now: [u8],
  first: Int,
  end: Int,
) {
  require 0 <= first <= end, are_records_done(conversion, layout, before, earlier, first)
  require are_fields_done(conversion, layout, earlier, unmoved, first, end, layout.fields.size)
  require if layout.is_triangles and conversion.reverses_triangles() {
    first % 3 == 0
      and end % 3 == 0
      and are_exchanged(layout.stride, unmoved, now, first, end, layout.stride)
  } else {
    now == unmoved
  }

  claim are_records_done(conversion, layout, before, now, end)

  prove every at in 0..before.size {
    if first <= record_of(layout.stride, at) < end {
      is_byte_converted(conversion, layout, before, moved_from(conversion, layout, at), now[at])
    }
  } by {
    from = moved_from(conversion, layout, at)
    moves_are_exchanges(conversion, layout, at)
    if field_at(layout, offset_of(layout.stride, from)) < layout.fields.size {
      source_is_in_field(conversion, layout, from)
    }
  }
}
