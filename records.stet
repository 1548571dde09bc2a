// Converts a buffer of interleaved records, in place.

part of conversions

// A block of records is converted a field at a time. Only the first of those passes asks for new
// memory, so a larger block leaves the memory idle, and a smaller one spends its time on setup.
const block_bytes = 1152
const min_block_triangles = 4

// Converts each field of each record as `apply_bytes` would, and leaves the other bytes alone. The
// last record may stop short, so long as its fields are whole.
//
// If the layout is marked as triangles, the buffer has to hold whole triangles of full records, and
// reversing one exchanges its second and third records.
pub fn Conversion.apply_records(self, layout: RecordLayout, edit bytes: [u8])
    fails IncompleteRecord | IncompleteTriangle {
  count = layout.count_records(bytes.size)
  block = 3 * max(min_block_triangles, block_bytes / 3 / layout.stride)
  for first in 0..count by block {
    end = min(first + block, count)
    for field in layout.fields {
      column = Column { stride: layout.stride, offset: field.offset, first, end }
      shuffles.convert_column(
        field.kind,
        @packed(field.kind),
        field.number_type,
        edit bytes,
        column,
      )
    }

    if layout.is_triangles and @reverses_triangles() {
      shuffles.exchange_corners(
        edit bytes[first * layout.stride..end * layout.stride],
        layout.stride,
      )
    }
  }
}
