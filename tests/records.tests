import axes {
  CannotNegate, Conversion, Field, IncompleteRecord, IncompleteTriangle, Kind, NumberType,
  RecordLayout, blender, gltf, unity, unreal,
}
import random { Rng }
import ./helpers { converted_records, float_vertex_layout, random_bytes, refusal }

// The tests compare bytes, which tell 0 from -0.
fn singles(numbers: [F32]) -> List<u8> { numbers.flat_map(x => x.bits().le_bytes().list()) }
fn doubles(numbers: [F64]) -> List<u8> { numbers.flat_map(x => x.bits().le_bytes().list()) }
fn halves(bits: [u16]) -> List<u8> { bits.flat_map(n => n.le_bytes().list()) }

fn vertex() -> List<u8> {
  singles([1.0, 2.0, 3.0, 0.0, 0.6, 0.8, 1.0, 0.0, 0.0, 1.0, 0.25, 0.75])
}

fn unity_vertex() -> List<u8> {
  singles([-1.0, 2.0, 3.0, -0.0, 0.6, 0.8, -1.0, 0.0, 0.0, -1.0, 0.25, 0.75])
}

test "a vertex's fields are converted, and its texture coordinates aren't" {
  expect converted_records(Conversion(gltf, unity), float_vertex_layout(), vertex())
    == unity_vertex()
  expect converted_records(Conversion(gltf, blender), float_vertex_layout(), vertex())
    == singles([1.0, -3.0, 2.0, 0.0, -0.8, 0.6, 1.0, -0.0, 0.0, 1.0, 0.25, 0.75])
}

test "the last record may stop after its fields" {
  size = each(0, 40, 48, 88, 91, 96)
  expect converted_records(
    Conversion(gltf, unity),
    float_vertex_layout(),
    vertex().repeat(2)[..size],
  ) == unity_vertex().repeat(2)[..size]
}

test "a buffer that cuts a field short is refused, and left as it was" {
  (size, to) = (each(39, 49, 87), each(unity, gltf))
  var bytes = copy vertex().repeat(2)[..size]
  expect Conversion(gltf, to)
    .apply_records(float_vertex_layout(), edit bytes) fails IncompleteRecord { size, stride: 48 }

  expect bytes == vertex().repeat(2)[..size]
}

test "fields can have different types, any alignment and any order" {
  (position, rotation, scale) =
    (Field(1, :positions, :f64), Field(25, :quaternions, :f16), Field(33, :scales, :f32))
  layout = RecordLayout(47, each([position, rotation, scale], [scale, position, rotation]))
  (front, rear) = ([u8(0xa1)].list(), [u8(0xb2), 0xc3].list())
  before =
    doubles([1.0, 2.0, 3.0]) + halves([0x7e01, 0x3800, 0x3400, 0x3a00]) + singles([2.0, 3.0, 4.0])
  after =
    doubles([1.0, -3.0, 2.0]) + halves([0x3a00, 0x7e01, 0xb400, 0x3800]) + singles([2.0, 4.0, 3.0])
  expect converted_records(Conversion(gltf, blender), layout, front + before + rear)
    == front + after + rear
}

test "each record of an STL file has its triangle reversed" {
  layout = RecordLayout(50, [Field(0, :positions, :f32), Field(12, :triangle_positions, :f32)])
  before = singles([0.0, 0.0, 1.0, 1.0, 0.0, 5.0, 2.0, 0.0, 5.0, 1.0, 3.0, 5.0]) + halves([0x9abc])
  after =
    singles([-0.0, 0.0, 1.0, -1.0, 0.0, 5.0, -1.0, 3.0, 5.0, -2.0, 0.0, 5.0]) + halves([0x9abc])
  expect converted_records(Conversion(gltf, unity), layout, before.repeat(2)) == after.repeat(2)
}

test "a layout with no fields accepts any buffer, and changes nothing" {
  bytes = vertex()[..each(0, 1, 16, 47)]
  expect converted_records(Conversion(gltf, unity), RecordLayout(each(1, 16), []), bytes) == bytes
}

test "a stride can be far larger than the buffer" {
  layout = RecordLayout(Int.max_value(), float_vertex_layout().fields)
  expect converted_records(Conversion(gltf, unity), layout, vertex()) == unity_vertex()

  far = RecordLayout(Int.max_value(), [Field(Int.max_value() - 12, :positions, :f32)])
  marked = RecordLayout(Int.max_value(), far.fields, is_triangles: true)
  expect converted_records(Conversion(gltf, unity), each(far, marked), []).is_empty()
  expect converted_records(
    Conversion(gltf, unity),
    each(far, marked),
    vertex(),
  ) fails IncompleteRecord { .. }
}

const red: u32 = 0xff00_00ff
const green: u32 = 0xff00_ff00
const blue: u32 = 0xffff_0000

fn colored(position: [F32], color: u32) -> List<u8> { singles(position) + color.le_bytes().list() }

fn colored_layout(is_triangles: Bool) -> RecordLayout {
  RecordLayout(16, [Field(0, :positions, :f32)], is_triangles)
}

fn colored_triangle() -> List<u8> {
  colored([1.0, 2.0, 3.0], red) + colored([4.0, 5.0, 6.0], green) + colored([7.0, 8.0, 9.0], blue)
}

test "a triangle's records change places, colors included, only if it's marked and reversed" {
  (a, b, c) = (
    colored([-1.0, 2.0, 3.0], red),
    colored([-4.0, 5.0, 6.0], green),
    colored([-7.0, 8.0, 9.0], blue),
  )
  expect converted_records(Conversion(gltf, unity), colored_layout(true), colored_triangle())
    == a + c + b
  expect converted_records(Conversion(gltf, unity), colored_layout(false), colored_triangle())
    == a + b + c
  expect converted_records(Conversion(gltf, unreal), colored_layout(true), colored_triangle())
    == colored([3.0, -1.0, 2.0], red)
      + colored([6.0, -4.0, 5.0], green)
      + colored([9.0, -7.0, 8.0], blue)
}

test "a marked layout needs whole triangles of full records, even if nothing is reversed" {
  (conversion, layout) = (Conversion(gltf, each(unity, unreal)), colored_layout(true))
  var bytes = colored_triangle().repeat(2)
  expect conversion.apply_records(layout, edit bytes[..44]) fails IncompleteRecord {
    size: 44,
    stride: 16,
  }

  expect conversion.apply_records(layout, edit bytes[..60]) fails IncompleteRecord {
    size: 60,
    stride: 16,
  }

  expect conversion.apply_records(layout, edit bytes[..64]) fails IncompleteTriangle { records: 4 }
  conversion.apply_records(layout, edit bytes[..0])
  expect bytes == colored_triangle().repeat(2)
}

test "a marked layout's refusal says whether a record or a triangle is cut short" {
  (conversion, layout) = (Conversion(gltf, unity), colored_layout(true))
  var bytes = List.filled(64, u8(0))
  expect refusal(() => conversion.apply_records(layout, edit bytes[..44]))
    == "a buffer of 44 bytes ends partway through a record of 16"
  expect refusal(() => conversion.apply_records(layout, edit bytes))
    == "a count of 4 records can't be cut into triangles"
}

test "a marked layout with no fields still reverses its triangles" {
  layout = RecordLayout(1, [], is_triangles: true)
  expect converted_records(Conversion(gltf, unity), layout, [1, 2, 3, 4, 5, 6])
    == [1, 3, 2, 4, 6, 5]
  expect converted_records(Conversion(gltf, unity), layout, [1, 2]) fails IncompleteTriangle {
    records: 2,
  }
}

test "marked records make the same triangles as a packed flat mesh" (conversion: Conversion) {
  layout = RecordLayout(12, [Field(0, :positions, :f32)], is_triangles: true)
  var flat = List.filled_by(9 * 100, i => F32(i))
  as_records = converted_records(conversion, layout, singles(flat))
  conversion.apply_f32(:triangle_positions, edit flat)
  expect as_records == singles(flat)
}

fn places_of(field: Field, layout: RecordLayout, size: Size) -> List<Int> {
  end = field.offset + field.kind.width * field.number_type.size
  List.filled_by(size, at => at).filter(at => field.offset <= at % layout.stride < end)
}

// Returns where the first integer is that a packed array of its field would be refused for.
fn plain_refusal(conversion: Conversion, layout: RecordLayout, original: [u8]) -> Int? {
  var offsets = List<Int>()
  for field in layout.fields.filter(it => it.number_type is :i8 | :i16) {
    places = places_of(field, layout, original.size)
    var packed = places.map(at => original[at])
    conversion.apply_bytes(field.kind, field.number_type, edit packed) catch CannotNegate(e) {
      offsets.push(places[e.offset])
    }
  }

  offsets.min()
}

// Gathers each field into a packed array, converts that, and puts it back. Marked records are then
// put in order as any other corners are.
fn plain_converted(conversion: Conversion, layout: RecordLayout, original: [u8]) -> List<u8> {
  var bytes = copy original
  for field in layout.fields {
    places = places_of(field, layout, original.size)
    var packed = places.map(at => original[at])
    conversion.apply_bytes(field.kind, field.number_type, edit packed)
    for k, at in places { bytes[at] = packed[k] }
  }

  if not layout.is_triangles { return bytes }
  var corners = bytes.chunks(layout.stride).map(record => copy record)
  conversion.apply_corners(edit corners)
  corners.flatten()
}

// Returns a layout of up to four fields, which often touch, and where its last field ends.
fn random_layout(edit rng: Rng, is_triangles: Bool) -> (RecordLayout, Int) {
  kinds =
    Kind.all.filter(it => not is_triangles or it is not :triangle_corners | :triangle_positions)
  var fields = List<Field>(), end = 0
  for _ in 0..rng.below(5) {
    kind = kinds[rng.below(kinds.size)]
    types = NumberType.all.filter(it => it is not :u16 | :u32 or kind == :triangle_corners)
    field = Field(end + rng.below(2) * rng.below(8), kind, types[rng.below(types.size)])
    fields.push(field)
    end = field.offset + kind.width * field.number_type.size
  }

  rng.shuffle(edit fields)
  (RecordLayout(max(1, end + rng.below(2) * rng.below(20)), fields, is_triangles), end)
}

test "any layout's fields get the bits of packed arrays, and come back as they were" (
  conversion: Conversion,
  is_triangles: Bool,
  seed: Int,
) {
  var rng = random.new(seed)
  (layout, end) = random_layout(edit rng, is_triangles)
  size = if is_triangles {
    3 * rng.below(20) * layout.stride
  } else {
    rng.below(60) * layout.stride + end + rng.below(layout.stride - end + 1)
  }

  // Random bytes are seldom -32768, so some are planted.
  var original = random_bytes(edit rng, size)
  for _ in 0..size / 100 { original.store_le16(rng.below(size - 1), 0x8000) }

  // Each integer that's refused is raised by one, until the buffer is accepted.
  while plain_refusal(conversion, layout, original) is some(offset) {
    var bytes = copy original
    expect conversion.apply_records(layout, edit bytes) fails CannotNegate { offset }
    expect bytes == original
    original[offset] += 1
  }

  there = converted_records(conversion, layout, original)
  expect there == plain_converted(conversion, layout, original)
  expect converted_records(conversion.inverse(), layout, there) == original
}

test "a chain over 3,000 vertices equals its steps, and its inverse restores every byte" {
  var rng = random.new(8)
  layout = float_vertex_layout(is_triangles: each(false, true))
  original = random_bytes(edit rng, 3000 * 48)
  (first, second) = (Conversion(gltf, unity), Conversion(unity, unreal))
  at_once = converted_records(first.then(second), layout, original)
  expect converted_records(second, layout, converted_records(first, layout, original)) == at_once
  expect at_once != original
  expect converted_records(first.then(second).inverse(), layout, at_once) == original
}
