// Converts a buffer of interleaved records, in place.

part of conversions

// Converts each field of each record as `apply_bytes` would, and leaves the other bytes alone. The
// last record may stop short, so long as its fields are whole.
//
// If the layout is marked as triangles, the buffer has to hold whole triangles of full records, and
// reversing one exchanges its second and third records.
pub fn Conversion.apply_records(self, layout: RecordLayout, edit bytes: [u8])
    fails IncompleteRecord | IncompleteTriangle {
  count = layout.count_records(bytes.size)
  for record in 0..count {
    for field in layout.fields {
      at = record * layout.stride + field.offset
      @apply_bytes(field.kind, field.number_type, edit bytes[at..at + field.size()]) catch _ {
        panic("a field is one item that can be converted")
      }
    }
  }

  if layout.is_triangles and @reverses_triangles() {
    for triangle in 0..count / 3 {
      second = (3 * triangle + 1) * layout.stride
      for at in second..second + layout.stride { bytes.swap(at, at + layout.stride) }
    }
  }
}
