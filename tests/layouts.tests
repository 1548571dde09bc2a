import axes { BadLayout, Field, Kind, NumberType, RecordLayout }
import ./helpers { refusal }

fn position(offset: Int) -> Field { Field(offset, :positions, :f32) }

test "a stride has to be 1 or more" {
  expect RecordLayout(each(0, -1, Int.min_value()), []) fails :bad_stride
  expect RecordLayout(0, [position(0)]) fails :bad_stride
  expect RecordLayout(1, []).stride == 1
}

test "a field has to lie inside its record" {
  expect RecordLayout(24, [position(each(-4, -1, Int.min_value()))]) fails :starts_before_record(0)
  expect RecordLayout(24, [position(each(13, 24, Int.max_value()))]) fails :ends_after_record(0)
  expect RecordLayout(24, [position(0), Field(12, :tangents, :f32)]) fails :ends_after_record(1)

  largest = Int.max_value()
  expect RecordLayout(largest, [position(largest - 12), position(0)]).stride == largest
  expect RecordLayout(largest, [position(largest - 11)]) fails :ends_after_record(0)
}

test "two fields may touch, but can't share a byte" {
  expect RecordLayout(24, [position(12), position(0)]).fields == [position(12), position(0)]
  expect RecordLayout(24, [position(0), position(11)]) fails :fields_overlap(0, 1)
  expect RecordLayout(24, [position(0), position(0)]) fails :fields_overlap(0, 1)

  matrix = Field(0, :matrices_4x4, :f32)
  expect RecordLayout(96, [position(20), position(64), matrix]) fails :fields_overlap(0, 2)
}

test "only triangle corners can be unsigned integers" {
  integers = each(NumberType.u16, NumberType.u32)
  expect RecordLayout(24, [Field(0, :positions, integers)]) fails :needs_floats(0)
  expect RecordLayout(24, [Field(0, :triangle_corners, integers)]).fields.size == 1
}

expect "{BadLayout.needs_floats(1)}"
  == "field 1 has to be stored as floats or signed integers, since it isn't triangle corners"

test "a field of signed integers takes one byte for each number, or two" {
  expect RecordLayout(8, [Field(3, :positions, :i16)]) fails :ends_after_record(0)
  expect RecordLayout(8, [Field(2, :positions, :i16)]).fields.size == 1
  expect RecordLayout(8, [
    Field(0, :positions, :i8),
    Field(2, :positions, :i8),
  ]) fails :fields_overlap(0, 1)
  expect RecordLayout(8, [Field(0, :positions, :i8), Field(3, :positions, :i8)]).fields.size == 2
  expect RecordLayout(8, [Field(0, :positions, :u16)]) fails :needs_floats(0)
}

test "a record that's a corner can't hold a triangle" {
  corners = Field(0, :triangle_corners, :u16)
  expect RecordLayout(24, [corners], is_triangles: true) fails :triangle_in_corner(0)

  fields = [position(0), Field(12, :triangle_positions, :f32)]
  expect RecordLayout(50, fields, is_triangles: true) fails :triangle_in_corner(1)
  expect not RecordLayout(50, fields).is_triangles
}

test "of several faults, one field's own comes before an overlap" {
  fields = [position(24), position(25), position(0), position(1), position(40), position(-1)]
  expect RecordLayout(48, fields) fails :ends_after_record(4)
  expect RecordLayout(48, fields[..4]) fails :fields_overlap(2, 3)
}

test "a field is refused for its place before its type" {
  expect refusal(() => RecordLayout(4, [Field(0, :positions, :u16)]))
    == "field 0 ends after its record"
  expect refusal(() => RecordLayout(4, [Field(-1, :positions, :u16)]))
    == "field 0 starts before its record"
}

expect "{BadLayout.fields_overlap(0, 2)}" == "fields 0 and 2 share a byte"

// Gives each byte of the record to a field, and sees whether one is missing or taken.
fn plain_is_good(stride: Int, fields: [Field], is_triangles: Bool) -> Bool {
  var free = Set.of(List.filled_by(max(stride, 0), at => at))
  for field in fields {
    if field.number_type is :u16 | :u32 and field.kind != :triangle_corners { return false }
    if is_triangles and field.kind is :triangle_corners | :triangle_positions { return false }
    for k in 0..field.kind.width * field.number_type.size {
      if not free.has(field.offset + k) { return false }
      free.swap_remove(field.offset + k)
    }
  }

  stride >= 1
}

type Distance = Int where -2 <= it <= 200

// A long list is nearly always refused, so each field is only kept if the layout stays good.
test "a layout is refused just when the plain check finds a fault" (
  stride: Distance,
  drawn: List<(Distance, Kind, NumberType)>,
  is_triangles: Bool,
) {
  var fields = List<Field>()
  for (offset, kind, number_type) in drawn {
    fields.push(Field(offset, kind, number_type))
    if plain_is_good(stride, fields, is_triangles) {
      expect RecordLayout(stride, fields, is_triangles).fields == fields
    } else {
      expect RecordLayout(stride, fields, is_triangles) fails BadLayout(_)
      _ = fields.pop()
    }
  }
}
