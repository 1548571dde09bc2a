// What converting records means, in terms that share no code with it. One number is negated as
// arrays/rules.stet says, and laws/records.stet ties the rest to what packed arrays do.

part of conversions

// Each byte is a converted byte of the record that moves to its place.
internal spec fn are_records_converted(
  conversion: Conversion,
  layout: RecordLayout,
  before: [u8],
  after: [u8],
) -> Bool {
  after.size == before.size and every at in 0..before.size {
    is_byte_converted(conversion, layout, before, moved_from(conversion, layout, at), after[at])
  }
}

// None of the numbers that a conversion negates is a minimum, in any field of any record.
internal spec fn are_records_negatable(
  conversion: Conversion,
  layout: RecordLayout,
  bytes: [u8],
) -> Bool {
  every at in 0..bytes.size {
    is_start_negatable(conversion, layout, bytes, at, layout.fields.size)
  }
}

// If one of the first `count` fields begins at this byte, its integers can be negated.
internal spec fn is_start_negatable(
  conversion: Conversion,
  layout: RecordLayout,
  bytes: [u8],
  at: Int,
  count: Int,
) -> Bool {
  require at >= 0

  every i in 0..min(count, layout.fields.size) {
    field = layout.fields[i]
    if offset_of(layout.stride, at) == field.offset {
      is_item_negatable(
        field.kind,
        conversion.shuffle(field.kind).picks,
        field.number_type,
        bytes,
        at,
      )
    }
  }
}

// The picks negate no minimum in the item that begins at byte `start`.
internal spec fn is_item_negatable(
  kind: Kind,
  picks: [Pick],
  number_type: NumberType,
  bytes: [u8],
  start: Int,
) -> Bool {
  picks.size == lane_count and every lane in 0..kind.width {
    not (picks[lane].is_negated and is_minimum(number_type, bytes, start, picks[lane].source))
  }
}

// Marked records move as the corners in a triangle list do. Others stay where they are.
internal spec fn moved_from(conversion: Conversion, layout: RecordLayout, at: Int) -> Int {
  opaque

  require at >= 0

  corner = record_of(layout.stride, at) % 3
  source = conversion.shuffle(:triangle_corners).picks[corner].source
  if layout.is_triangles { at + (source - corner) * layout.stride } else { at }
}

// Whether `byte` is what the byte at `at` becomes, before any record moves.
internal spec fn is_byte_converted(
  conversion: Conversion,
  layout: RecordLayout,
  before: [u8],
  at: Int,
  byte: u8,
) -> Bool {
  if not (0 <= at < before.size) { return false }
  offset = offset_of(layout.stride, at)
  field = layout.fields.get(field_at(layout, offset)) else return byte == before[at]
  k = offset - field.offset
  is_byte_picked(conversion.shuffle(field.kind).picks, field.number_type, before, at - k, k, byte)
}

// Whether `byte` is what byte k of the item at `start` becomes.
internal spec fn is_byte_picked(
  picks: [Pick],
  number_type: NumberType,
  before: [u8],
  start: Int,
  k: Int,
  byte: u8,
) -> Bool {
  source = start + source_byte(picks, number_type, k)
  below = byte_below(number_type, before, source, k)
  0 <= source < before.size
    and byte
      == if is_byte_negated(picks, number_type, k) {
        negated_byte(number_type, k % number_type.size, before[source], below)
      } else {
        before[source]
      }
}

// Which byte of an item ends up as its byte k.
internal spec fn source_byte(picks: [Pick], number_type: NumberType, k: Int) -> Int {
  opaque

  claim if number_type is :i16 and k >= 0 { result % 2 == k % 2 }

  pick = picks.get(k / number_type.size) else Pick { source: 0 }
  number_type.size * pick.source + k % number_type.size
}

// Whether an item's byte k belongs to a number that's negated.
internal spec fn is_byte_negated(picks: [Pick], number_type: NumberType, k: Int) -> Bool {
  opaque
  picks.get(k / number_type.size) is some(pick) and pick.is_negated
}

// Returns the position of the field that has this byte of a record, or else the number of fields.
internal spec fn field_at(layout: RecordLayout, offset: Int) -> Int {
  opaque

  claim 0 <= result <= layout.fields.size
  claim every i, field in layout.fields {
    (result == i) == (field.offset <= offset < end_of(field))
  }

  layout.fields.find_where(field => field.offset <= offset < end_of(field)) else layout.fields.size
}

// Which record a buffer's byte is in, and where in that record.
internal spec fn record_of(stride: Int, at: Int) -> Int {
  opaque

  require stride >= 1, at >= 0
  claim result >= 0

  at / stride
}

internal spec fn offset_of(stride: Int, at: Int) -> Int {
  opaque

  require stride >= 1, at >= 0
  claim 0 <= result < stride and result <= at

  at % stride
}
