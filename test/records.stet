// Runs the built vector code on buffers of records: each kind and type of field at every stride
// around a vector's size, and then 5 million vertices.

import axes {
  CannotNegate, Conversion, Field, Kind, NumberType, RecordLayout, blender, gltf, ros, unity,
  unreal,
}
import random
import /tests/helpers { float_vertex_layout, quantized_vertex_layout, random_bytes }

// Converts each field by itself, as a packed array of one item.
fn apply_field_by_field(conversion: Conversion, layout: RecordLayout, edit bytes: [u8]) {
  stride = layout.stride
  for start in 0..bytes.size by stride {
    for field in layout.fields {
      at = start + field.offset
      size = field.kind.width * field.number_type.size
      conversion.apply_bytes(field.kind, field.number_type, edit bytes[at..at + size])
    }
  }

  if not layout.is_triangles or conversion.from.winding == conversion.to.winding { return }
  for second in stride..bytes.size by 3 * stride {
    for at in second..second + stride { bytes.swap(at, at + stride) }
  }
}

// Raises each integer that has no opposite by one.
fn raise_minimums(layout: RecordLayout, edit bytes: [u8]) {
  for field in layout.fields.filter(it => it.number_type is :i8 | :i16) {
    for start in field.offset..bytes.size by layout.stride {
      for lane in 0..field.kind.width {
        at = start + lane * field.number_type.size
        is_minimum = if field.number_type == :i8 {
          bytes[at] == 0x80
        } else {
          bytes.le16(at) == 0x8000
        }

        if is_minimum { bytes[at] += 1 }
      }
    }
  }
}

// One integer that has no opposite is refused just if it's negated.
fn check_minimum(conversion: Conversion, field: Field, stride: Int, count: Size) {
  var rng = random.new(stride * count), bytes = List.filled(stride * count, u8(1))
  (pick, size) =
    (conversion.shuffle(field.kind).picks[rng.below(field.kind.width)], field.number_type.size)
  at = rng.below(count) * stride + field.offset + size * pick.source
  bytes[at] = 0
  bytes[at + size - 1] = 0x80
  original = copy bytes
  var offset = -1
  conversion.apply_records(RecordLayout(stride, [field]), edit bytes) catch CannotNegate(e) {
    offset = e.offset
  }

  is_right = if pick.is_negated { offset == at and bytes == original } else { offset == -1 }
  if not is_right { panic("wrong answer for a minimum at {at}, in {field}") }
}

// The records lie at an odd place in a larger buffer, whose other bytes mustn't change.
fn check(conversion: Conversion, layout: RecordLayout, size: Size) {
  var rng = random.new(size + 67)
  var original = random_bytes(edit rng, size + 67)
  raise_minimums(layout, edit original[3..3 + size])
  var bytes = copy original, expected = copy original
  conversion.apply_records(layout, edit bytes[3..3 + size])
  apply_field_by_field(conversion, layout, edit expected[3..3 + size])
  if bytes != expected { panic("wrong answer for {size} bytes of {layout.fields}") }
  conversion.inverse().apply_records(layout, edit bytes[3..3 + size])
  if bytes != original { panic("no way back for {size} bytes of {layout.fields}") }
}

// The larger counts take several blocks, even at the smallest stride.
fn check_field(conversion: Conversion, field: Field) {
  end = field.offset + field.kind.width * field.number_type.size
  for stride in end..=end + 34 {
    for count in [1, 2, 3, 13, 25, 400] {
      for last in [end, stride] {
        check(conversion, RecordLayout(stride, [field]), (count - 1) * stride + last)
      }

      if field.number_type is :i8 | :i16 { check_minimum(conversion, field, stride, count) }
      if field.kind is not :triangle_corners | :triangle_positions {
        check(conversion, RecordLayout(stride, [field], is_triangles: true), 3 * count * stride)
      }
    }
  }
}

fn main() {
  for conversion in [Conversion(blender, unity), Conversion(gltf, unreal), Conversion(ros, gltf)] {
    for kind in Kind.all {
      for number_type in NumberType.all.filter(
        it => it is not :u16 | :u32 or kind == :triangle_corners
      ) {
        for offset in [0, 5] { check_field(conversion, Field(offset, kind, number_type)) }
      }
    }
  }

  check(Conversion(ros, unity), float_vertex_layout(), 5_000_000 * 48 - 8)
  check(Conversion(ros, unity), float_vertex_layout(is_triangles: true), 5_000_001 * 48)
  check(Conversion(gltf, unreal), quantized_vertex_layout(), 5_000_000 * 20 - 4)
}
