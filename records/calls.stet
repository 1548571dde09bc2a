// Converts a buffer of interleaved records, in place. The terms in `apply_records`'s claims are
// defined in rules.stet.

part of conversions

// A block of records is converted a field at a time. Only the first of those passes asks for new
// memory, so a larger block leaves the memory idle, and a smaller one spends its time on setup.
const block_bytes = 1152
const min_block_triangles = 4

// Converts each field of each record as `apply_bytes` would, and leaves the other bytes alone. The
// last record may stop short, so long as its fields are whole.
//
// If the layout is marked as triangles, the buffer has to hold whole triangles of full records, and
// reversing one exchanges its second and third records.
pub fn Conversion.apply_records(self, layout: RecordLayout, edit bytes: [u8])
    fails IncompleteRecord | IncompleteTriangle | CannotNegate {
  claim never panics
  claim terminates
  claim never allocates
  claim succeeds == (layout.accepts(bytes.size) and are_records_negatable(self, layout, old bytes))
  claim if fails { bytes == old bytes }
  claim if succeeds { are_records_converted(self, layout, old bytes, bytes) }

  spec before = bytes
  count = layout.count_records(bytes.size)
  block = 3 * max(min_block_triangles, block_bytes / 3 / layout.stride)
  if layout.fields.any(field => field.number_type.is_signed_integer) {
    @check_negatable(layout, bytes, count, block)
  }

  var first: Size = 0
  while first < count {
    // Each block starts a triangle.
    invariant first <= count and (first % 3 == 0 or first == count)

    // The records before it are finished.
    invariant are_records_done(self, layout, before, bytes, first)

    spec earlier = bytes
    end = min(first + block, count)
    @convert_fields(layout, edit bytes, first, end)
    spec unmoved = bytes
    if layout.is_triangles and @reverses_triangles() {
      exchange_corners(edit bytes, layout.stride, first, end)
    }

    proof block_is_next(self, layout, before, earlier, unmoved, bytes, first, end)
    first = end
  }

  proof locate(layout.stride, count, bytes.size)
}

inline fn Conversion.convert_fields(
  self,
  layout: RecordLayout,
  edit bytes: [u8],
  first: Size,
  end: Size,
) {
  proved require first < end, has_fields(layout, end, bytes.size)

  claim are_fields_done(self, layout, old bytes, bytes, first, end, layout.fields.size)

  spec before = bytes
  for done, field in layout.fields {
    invariant are_fields_done(self, layout, before, bytes, first, end, done)

    spec earlier = bytes
    column = Column { stride: layout.stride, offset: field.offset, first, end }
    picks = @packed(field.kind)
    convert_column(field.kind, picks, field.number_type, edit bytes, column)
    proof field_is_next(self, layout, column, before, earlier, bytes, done)
  }
}
