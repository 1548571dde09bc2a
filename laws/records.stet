// The laws of buffers of records. Each function makes the calls that a user would.

part of proved

pub fn records_come_back(conversion: Conversion, layout: RecordLayout, edit bytes: [u8]) {
  proved require layout.accepts(bytes.size)

  // The way back is never refused.
  claim succeeds == are_records_negatable(conversion, layout, old bytes)
  claim bytes == old bytes

  conversion.apply_records(layout, edit bytes)
  spec there = bytes
  proof records_can_go_back(conversion, layout, old bytes, there)
  conversion.inverse().apply_records(layout, edit bytes)
  proof records_go_back(conversion, layout, old bytes, there, bytes)
}

// Returns none if a step can't negate an integer. Otherwise the combined chain can too.
pub fn a_chain_of_records_equals_its_steps(
  first: Conversion,
  second: Conversion,
  layout: RecordLayout,
  bytes: [u8],
) -> (List<u8>, List<u8>)? {
  require first.to == second.from
  proved require layout.accepts(bytes.size)

  claim succeeds
    and if result is some(both) {
      both.0 == both.1
    } else {
      layout.fields.any(field => field.number_type is :i8 | :i16)
    }

  var stepped = copy bytes, at_once = copy bytes
  first.apply_records(layout, edit stepped) catch CannotNegate(_) { return none }
  spec halfway = stepped
  second.apply_records(layout, edit stepped) catch CannotNegate(_) { return none }
  proof records_can_chain(first, second, layout, bytes, halfway)
  first.then(second).apply_records(layout, edit at_once)
  proof records_chain(first, second, layout, bytes, halfway, stepped)
  (stepped, at_once)
}

// Where a record's bytes start after a conversion. This shares nothing with the shuffles.
spec fn new_start(conversion: Conversion, layout: RecordLayout, record: Int) -> Int {
  is_reversed = layout.is_triangles and conversion.from.winding != conversion.to.winding
  place = match record % 3 {
    1 if is_reversed => record + 1
    2 if is_reversed => record - 1
    else => record
  }

  place * layout.stride
}

// Returns what a field of one record becomes as a packed array.
pub fn a_field_gets_the_bits_of_a_packed_array(
  conversion: Conversion,
  layout: RecordLayout,
  edit bytes: [u8],
  record: Size,
  field: Field,
) -> List<u8> {
  spec moved = new_start(conversion, layout, record)

  proved require layout.accepts(bytes.size), layout.fields.has(field)
  proved require record * layout.stride < bytes.size
  proved require are_records_negatable(conversion, layout, bytes)

  claim succeeds and result == bytes[moved + field.offset..moved + end_of(field)]

  proof record_is_inside(conversion, layout, bytes.size, record)
  start = record * layout.stride
  var packed = copy bytes[start + field.offset..start + field.end()]
  spec item = packed
  proof field_is_negatable(conversion, layout, bytes, record, field)
  proof item_is_an_array(conversion, field, bytes, start + field.offset, item)
  conversion.apply_bytes(field.kind, field.number_type, edit packed)
  conversion.apply_records(layout, edit bytes)
  proof item_is_its_bytes(
    field.kind,
    conversion.shuffle(field.kind).picks,
    field.number_type,
    item,
    packed,
  )
  prove every k in 0..packed.size { packed[k] == bytes[moved + field.offset + k] } by {
    byte_moves_with_its_record(conversion, layout, record, field.offset + k)
  }

  packed
}

pub fn another_byte_only_moves_with_its_record(
  conversion: Conversion,
  layout: RecordLayout,
  edit bytes: [u8],
  record: Size,
  offset: Size,
) {
  spec at = record * layout.stride + offset

  proved require layout.accepts(bytes.size), offset < layout.stride, at < bytes.size
  proved require every field in layout.fields { offset < field.offset or offset >= end_of(field) }
  proved require are_records_negatable(conversion, layout, bytes)

  claim succeeds and bytes[new_start(conversion, layout, record) + offset] == (old bytes)[at]

  conversion.apply_records(layout, edit bytes)
  proof byte_moves_with_its_record(conversion, layout, record, offset)
}

// Returns what a triangle's positions become as a packed flat mesh, and then as marked records.
// They're the same, so `a_flat_triangle_still_faces_out` covers both.
pub fn marked_records_face_as_a_flat_triangle_does(
  conversion: Conversion,
  layout: RecordLayout,
  edit bytes: [u8],
  triangle: Size,
  field: Field,
) -> (List<u8>, List<u8>) {
  proved require layout.is_triangles, layout.accepts(bytes.size)
  proved require layout.fields.has(field), field.kind == :positions
  proved require 3 * (triangle + 1) * layout.stride <= bytes.size
  proved require are_records_negatable(conversion, layout, bytes)

  claim succeeds and result.0 == result.1

  var flat = flat_triangle(layout, bytes, triangle, field)
  spec gathered = flat
  proof triangle_is_negatable(conversion, layout, triangle, field, bytes, gathered)
  conversion.apply_bytes(:triangle_positions, field.number_type, edit flat)
  conversion.apply_records(layout, edit bytes)
  from_records = flat_triangle(layout, bytes, triangle, field)
  proof triangle_is_flat(
    conversion,
    layout,
    triangle,
    field,
    old bytes,
    bytes,
    gathered,
    flat,
    from_records,
  )
  (flat, from_records)
}

// Returns one field of a triangle's three records, side by side.
fn flat_triangle(layout: RecordLayout, bytes: [u8], triangle: Size, field: Field) -> List<u8> {
  claim is_gathered(layout, bytes, triangle, field, result)

  a = 3 * triangle * layout.stride + field.offset
  (b, c) = (a + layout.stride, a + 2 * layout.stride)
  concat([bytes[a..a + field.size()], bytes[b..b + field.size()], bytes[c..c + field.size()]])
}
