import axes {
  Conversion, Field, IncompleteRecord, Kind, NumberType, RecordLayout, blender, gltf, unity, unreal,
}
import random { Rng }

// A position, a normal and a tangent, and then texture coordinates, which aren't a field.
fn vertex_layout() -> RecordLayout {
  RecordLayout(48, [
    Field(0, :positions, :f32),
    Field(12, :positions, :f32),
    Field(24, :tangents, :f32),
  ])
}

// The tests compare bytes, which tell 0 from -0.
fn singles(numbers: [F32]) -> List<u8> { numbers.flat_map(x => x.bits().le_bytes().list()) }
fn doubles(numbers: [F64]) -> List<u8> { numbers.flat_map(x => x.bits().le_bytes().list()) }
fn halves(bits: [u16]) -> List<u8> { bits.flat_map(n => n.le_bytes().list()) }

fn random_bytes(edit rng: Rng, size: Size) -> List<u8> {
  List.filled_by(size, _ => u8(rng.below(256)))
}

fn converted(conversion: Conversion, layout: RecordLayout, original: [u8]) -> List<u8> {
  var bytes = copy original
  conversion.apply_records(layout, edit bytes)
  bytes
}

fn vertex() -> List<u8> {
  singles([1.0, 2.0, 3.0, 0.0, 0.6, 0.8, 1.0, 0.0, 0.0, 1.0, 0.25, 0.75])
}

fn unity_vertex() -> List<u8> {
  singles([-1.0, 2.0, 3.0, -0.0, 0.6, 0.8, -1.0, 0.0, 0.0, -1.0, 0.25, 0.75])
}

test "a vertex's fields are converted, and its texture coordinates aren't" {
  expect converted(Conversion(gltf, unity), vertex_layout(), vertex()) == unity_vertex()
  expect converted(Conversion(gltf, blender), vertex_layout(), vertex())
    == singles([1.0, -3.0, 2.0, 0.0, -0.8, 0.6, 1.0, -0.0, 0.0, 1.0, 0.25, 0.75])
}

test "the last record may stop after its fields" {
  size = each(0, 40, 48, 88, 91, 96)
  expect converted(Conversion(gltf, unity), vertex_layout(), vertex().repeat(2)[..size])
    == unity_vertex().repeat(2)[..size]
}

test "a buffer that cuts a field short is refused, and left as it was" {
  (size, to) = (each(39, 49, 87), each(unity, gltf))
  var bytes = copy vertex().repeat(2)[..size]
  expect Conversion(gltf, to).apply_records(vertex_layout(), edit bytes) fails IncompleteRecord {
    size,
    stride: 48,
  }

  expect bytes == vertex().repeat(2)[..size]
}

test "fields can have different types, any alignment and any order" {
  (position, rotation, scale) =
    (Field(1, :positions, :f64), Field(25, :quaternions, :f16), Field(33, :scales, :f32))
  layout = RecordLayout(47, each([position, rotation, scale], [scale, position, rotation]))
  (front, rear) = ([u8(0xa1)].list(), [u8(0xb2), 0xc3].list())
  before =
    doubles([1.0, 2.0, 3.0]) + halves([0x7e01, 0x3800, 0x3400, 0x3a00]) + singles([2.0, 3.0, 4.0])
  after =
    doubles([1.0, -3.0, 2.0]) + halves([0x3a00, 0x7e01, 0xb400, 0x3800]) + singles([2.0, 4.0, 3.0])
  expect converted(Conversion(gltf, blender), layout, front + before + rear) == front + after + rear
}

test "each record of an STL file has its triangle reversed" {
  layout = RecordLayout(50, [Field(0, :positions, :f32), Field(12, :triangle_positions, :f32)])
  before = singles([0.0, 0.0, 1.0, 1.0, 0.0, 5.0, 2.0, 0.0, 5.0, 1.0, 3.0, 5.0]) + halves([0x9abc])
  after =
    singles([-0.0, 0.0, 1.0, -1.0, 0.0, 5.0, -1.0, 3.0, 5.0, -2.0, 0.0, 5.0]) + halves([0x9abc])
  expect converted(Conversion(gltf, unity), layout, before.repeat(2)) == after.repeat(2)
}

test "a layout with no fields accepts any buffer, and changes nothing" {
  bytes = vertex()[..each(0, 1, 16, 47)]
  expect converted(Conversion(gltf, unity), RecordLayout(each(1, 16), []), bytes) == bytes
}

test "a stride can be far larger than the buffer" {
  layout = RecordLayout(Int.max_value(), vertex_layout().fields)
  expect converted(Conversion(gltf, unity), layout, vertex()) == unity_vertex()

  far = RecordLayout(Int.max_value(), [Field(Int.max_value() - 12, :positions, :f32)])
  expect converted(Conversion(gltf, unity), far, []).is_empty()
  expect converted(Conversion(gltf, unity), far, vertex()) fails IncompleteRecord { .. }
}

// Gathers each field into a packed array, converts that, and puts it back.
fn plain_converted(conversion: Conversion, layout: RecordLayout, original: [u8]) -> List<u8> {
  var bytes = copy original
  for field in layout.fields {
    size = field.kind.width * field.number_type.size
    places = List
      .filled_by(original.size, at => at)
      .filter(at => field.offset <= at % layout.stride < field.offset + size)
    var packed = places.map(at => original[at])
    conversion.apply_bytes(field.kind, field.number_type, edit packed)
    for k, at in places { bytes[at] = packed[k] }
  }

  bytes
}

// Returns a layout of up to four fields, which often touch, and where its last field ends.
fn random_layout(edit rng: Rng) -> (RecordLayout, Int) {
  var fields = List<Field>(), end = 0
  for _ in 0..rng.below(5) {
    kind = Kind.all[rng.below(Kind.all.size)]
    types = NumberType.all.filter(it => it.is_float or kind == :triangle_corners)
    field = Field(end + rng.below(2) * rng.below(8), kind, types[rng.below(types.size)])
    fields.push(field)
    end = field.offset + kind.width * field.number_type.size
  }

  rng.shuffle(edit fields)
  (RecordLayout(max(1, end + rng.below(2) * rng.below(20)), fields), end)
}

test "any layout's fields get the bits of packed arrays, and come back as they were" (
  conversion: Conversion,
  seed: Int,
) {
  var rng = random.new(seed)
  (layout, end) = random_layout(edit rng)
  last = end + rng.below(layout.stride - end + 1)
  original = random_bytes(edit rng, rng.below(60) * layout.stride + last)
  there = converted(conversion, layout, original)
  expect there == plain_converted(conversion, layout, original)
  expect converted(conversion.inverse(), layout, there) == original
}

test "a chain over 3,000 vertices equals its steps, and its inverse restores every byte" {
  var rng = random.new(8)
  (layout, original) = (vertex_layout(), random_bytes(edit rng, 3000 * 48))
  (first, second) = (Conversion(gltf, unity), Conversion(unity, unreal))
  at_once = converted(first.then(second), layout, original)
  expect converted(second, layout, converted(first, layout, original)) == at_once
  expect at_once != original
  expect converted(first.then(second).inverse(), layout, at_once) == original
}
