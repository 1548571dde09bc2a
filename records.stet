// Converts a buffer of interleaved records, in place.

part of conversions

// Converts each field of each record as `apply_bytes` would, and leaves the other bytes alone. The
// last record may stop short, so long as its fields are whole.
pub fn Conversion.apply_records(self, layout: RecordLayout, edit bytes: [u8])
    fails IncompleteRecord {
  for record in 0..layout.count_records(bytes.size) {
    for field in layout.fields {
      at = record * layout.stride + field.offset
      @apply_bytes(field.kind, field.number_type, edit bytes[at..at + field.size()]) catch _ {
        panic("a field is one item that can be converted")
      }
    }
  }
}
