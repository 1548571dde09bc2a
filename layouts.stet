// Describes the records of an interleaved buffer, such as a mesh's vertices.

import ./number_types { NumberType }
import ./shuffles { Kind, is_storable }

// One item of a record. The offset is in bytes from the record's start, and needn't be aligned.
pub data Field { offset: Int, kind: Kind, number_type: NumberType }

pub fn Field.new(offset: Int, kind: Kind, number_type: NumberType) -> Field {
  Field { offset, kind, number_type }
}

internal fn Field.size(self) -> Size { @kind.width * @number_type.size }
internal fn Field.end(self) -> Int { @offset + @size() }

// Each Int is a field's position in the list that was given.
pub type BadLayout =
  | bad_stride
  | starts_before_record(Int)
  | ends_after_record(Int)
  // The field holds unsigned integers. Despite this name, signed ones will do as well as floats.
  | needs_floats(Int)
  | triangle_in_corner(Int)
  | fields_overlap(Int, Int)

BadLayout is Shown {
  fn text(self) -> Text {
    match self {
      :bad_stride => "the stride has to be 1 or more"
      :starts_before_record(at) => "field {at} starts before its record"
      :ends_after_record(at) => "field {at} ends after its record"
      :needs_floats(at) =>
        "field {at} has to be stored as floats or signed integers, since it isn't triangle corners"
      :triangle_in_corner(at) => "field {at} is a whole triangle, but its record is only a corner"
      :fields_overlap(first, second) => "fields {first} and {second} share a byte"
    }
  }
}

// It says nothing about conventions, so one layout serves every conversion.
pub type RecordLayout {
  // How many bytes there are from the start of one record to the start of the next.
  pub readonly stride: Int,
  pub readonly fields: List<Field>,
  // Whether every three records are the corners of a triangle, as in a mesh that has no indexes.
  pub readonly is_triangles: Bool,
} where stride >= 1
  claim is_good_layout(@stride, @fields, @is_triangles)

internal spec fn is_good_layout(stride: Int, fields: [Field], is_triangles: Bool) -> Bool {
  stride >= 1
    and (every field in fields { is_good_field(field, stride, is_triangles) })
    and are_apart(fields)
}

spec fn is_good_field(field: Field, stride: Int, is_triangles: Bool) -> Bool {
  0 <= field.offset
    and end_of(field) <= stride
    and is_storable(field.kind, field.number_type)
    and not (is_triangles and field.kind is :triangle_corners | :triangle_positions)
}

spec fn are_apart(fields: [Field]) -> Bool {
  every i in 0..fields.size {
    every j in 0..fields.size { i == j or not share_a_byte(fields[i], fields[j]) }
  }
}

spec fn share_a_byte(a: Field, b: Field) -> Bool { a.offset < end_of(b) and b.offset < end_of(a) }

internal spec fn end_of(field: Field) -> Int {
  field.offset + field.kind.width * field.number_type.size
}

pub RecordLayout is Equal

// The fields may be in any order, and needn't cover the record.
pub fn RecordLayout.new(stride: Int, fields: [Field], is_triangles: Bool = false) -> RecordLayout
    fails BadLayout {
  claim never panics
  claim terminates
  claim succeeds == is_good_layout(stride, fields, is_triangles)
  claim if succeeds {
    result.stride == stride and result.fields == fields and result.is_triangles == is_triangles
  }

  if stride < 1 { fail BadLayout.bad_stride }
  for at, field in fields { field.check(at, stride, is_triangles) }
  check_apart(fields)
  RecordLayout { stride, fields: copy fields, is_triangles }
}

fn Field.check(self, at: Int, stride: Int, is_triangles: Bool) fails BadLayout {
  require stride >= 1

  if @offset < 0 { fail :starts_before_record(at) }

  // A huge offset would overflow `end`.
  if @offset > stride - @size() { fail :ends_after_record(at) }
  if not @number_type.can_hold(@kind) { fail :needs_floats(at) }
  if is_triangles and @kind is :triangle_corners | :triangle_positions {
    fail :triangle_in_corner(at)
  }
}

// If any two fields share a byte, so do two that are neighbors in the record.
fn check_apart(fields: [Field]) fails BadLayout {
  proved require every field in fields { end_of(field) <= Int.max_value() }

  claim succeeds == are_apart(fields)

  order = fields.sorted_indexes((a, b) => a.offset < b.offset)
  for place in 1..order.size {
    invariant every j in 0..min(place, order.size) {
      every i in 0..j { end_of(fields[order[i]]) <= fields[order[j]].offset }
    }

    (left, right) = (order[place - 1], order[place])
    if fields[left].end() > fields[right].offset {
      fail :fields_overlap(min(left, right), max(left, right))
    }
  }
}

// A buffer of `size` bytes ended too early in its last record.
pub data IncompleteRecord { size: Size, stride: Int }

IncompleteRecord is Shown {
  fn text(self) -> Text {
    "a buffer of {@size} bytes ends partway through a record of {@stride}"
  }
}

// A layout is marked as triangles, and a buffer's records didn't come in threes.
pub data IncompleteTriangle { records: Size }

IncompleteTriangle is Shown {
  fn text(self) -> Text { "a count of {@records} records can't be cut into triangles" }
}

// Whether a buffer of this size is accepted.
internal spec fn RecordLayout.accepts(self, size: Int) -> Bool {
  rest = size % @stride
  if @is_triangles {
    rest == 0 and size / @stride % 3 == 0
  } else {
    rest == 0 or every field in @fields { end_of(field) <= rest }
  }
}

// Returns how many records a buffer of this size holds. As in glTF, the last one needs no bytes
// after its fields, unless it's a corner, which may have to change places with a full record.
internal fn RecordLayout.count_records(self, size: Size) -> Size
    fails IncompleteRecord | IncompleteTriangle {
  claim succeeds == @accepts(size)
  claim if succeeds { result == size / @stride + Int(size % @stride != 0) }

  (full, rest) = (size / @stride, size % @stride)
  if rest == 0 {
    if @is_triangles and full % 3 != 0 { fail IncompleteTriangle { records: full } }
    return full
  }

  if @is_triangles or @fields.any(field => field.end() > rest) {
    fail IncompleteRecord { size, stride: @stride }
  }

  full + 1
}
