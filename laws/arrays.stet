// The laws of whole arrays. Each function makes the calls that a user would.

part of proved

pub fn f32s_come_back(conversion: Conversion, kind: Kind, edit numbers: [F32]) {
  require numbers.size % kind.width == 0

  claim succeeds and identical(numbers, old numbers)

  conversion.apply_f32(kind, edit numbers)
  spec there = numbers
  conversion.inverse().apply_f32(kind, edit numbers)
  proof floats_go_back(conversion, kind, old numbers, there, numbers)
}

pub fn f64s_come_back(conversion: Conversion, kind: Kind, edit numbers: [F64]) {
  require numbers.size % kind.width == 0

  claim succeeds and identical(numbers, old numbers)

  conversion.apply_f64(kind, edit numbers)
  spec there = numbers
  conversion.inverse().apply_f64(kind, edit numbers)
  proof floats_go_back(conversion, kind, old numbers, there, numbers)
}

pub fn bytes_come_back(
  conversion: Conversion,
  kind: Kind,
  number_type: NumberType,
  edit bytes: [u8],
) {
  require bytes.size % (kind.width * number_type.size) == 0
  proved require is_storable(kind, number_type)

  // The way back is never refused.
  claim succeeds == are_negatable(kind, conversion.shuffle(kind).picks, number_type, old bytes)
  claim bytes == old bytes

  conversion.apply_bytes(kind, number_type, edit bytes)
  spec there = bytes
  proof bytes_can_go_back(conversion, kind, number_type, old bytes, there)
  conversion.inverse().apply_bytes(kind, number_type, edit bytes)
  proof bytes_go_back(conversion, kind, number_type, old bytes, there, bytes)
}

pub fn a_chain_of_f32s_equals_its_steps(
  first: Conversion,
  second: Conversion,
  kind: Kind,
  numbers: [F32],
) -> (List<F32>, List<F32>) {
  require first.to == second.from, numbers.size % kind.width == 0

  claim succeeds and identical(result.0, result.1)

  var stepped = copy numbers, at_once = copy numbers
  first.apply_f32(kind, edit stepped)
  spec halfway = stepped
  second.apply_f32(kind, edit stepped)
  first.then(second).apply_f32(kind, edit at_once)
  proof floats_chain(first, second, kind, numbers, halfway, stepped)
  (stepped, at_once)
}

pub fn a_chain_of_f64s_equals_its_steps(
  first: Conversion,
  second: Conversion,
  kind: Kind,
  numbers: [F64],
) -> (List<F64>, List<F64>) {
  require first.to == second.from, numbers.size % kind.width == 0

  claim succeeds and identical(result.0, result.1)

  var stepped = copy numbers, at_once = copy numbers
  first.apply_f64(kind, edit stepped)
  spec halfway = stepped
  second.apply_f64(kind, edit stepped)
  first.then(second).apply_f64(kind, edit at_once)
  proof floats_chain(first, second, kind, numbers, halfway, stepped)
  (stepped, at_once)
}

// Returns none if a step can't negate an integer. Otherwise the combined chain can too.
pub fn a_chain_of_bytes_equals_its_steps(
  first: Conversion,
  second: Conversion,
  kind: Kind,
  number_type: NumberType,
  bytes: [u8],
) -> (List<u8>, List<u8>)? {
  require first.to == second.from, bytes.size % (kind.width * number_type.size) == 0
  proved require is_storable(kind, number_type)

  claim succeeds and if result is some(both) { both.0 == both.1 } else { number_type is :i8 | :i16 }

  var stepped = copy bytes, at_once = copy bytes
  first.apply_bytes(kind, number_type, edit stepped) catch CannotNegate(_) { return none }
  spec halfway = stepped
  second.apply_bytes(kind, number_type, edit stepped) catch CannotNegate(_) { return none }
  proof bytes_can_chain(first, second, kind, number_type, bytes, halfway)
  whole = first.then(second)
  whole.apply_bytes(kind, number_type, edit at_once)
  proof bytes_chain(first, second, kind, number_type, bytes, halfway, stepped)
  proof bytes_have_one_answer(whole, kind, number_type, bytes, stepped, at_once)
  (stepped, at_once)
}

fn corners_come_back<T>(conversion: Conversion, edit corners: [T]) {
  require corners.size % 3 == 0

  claim succeeds and identical(corners, old corners)

  conversion.apply_corners(edit corners)
  conversion.inverse().apply_corners(edit corners)
}

fn a_chain_of_corners_equals_its_steps<T: Copy>(
  first: Conversion,
  second: Conversion,
  corners: [T],
) -> (List<T>, List<T>) {
  require first.to == second.from, corners.size % 3 == 0

  claim succeeds and identical(result.0, result.1)

  var stepped = copy corners, at_once = copy corners
  first.apply_corners(edit stepped)
  second.apply_corners(edit stepped)
  first.then(second).apply_corners(edit at_once)
  (stepped, at_once)
}

// A generic function is only proved for the types that it's called with.
pub fn corners_of_each_type(
  first: Conversion,
  second: Conversion,
  edit short: [u16],
  edit long: [u32],
  edit vertices: [[F32; 8]],
) {
  corners_come_back(first, edit short)
  corners_come_back(first, edit long)
  corners_come_back(first, edit vertices)
  _ = a_chain_of_corners_equals_its_steps(first, second, short)
  _ = a_chain_of_corners_equals_its_steps(first, second, long)
  _ = a_chain_of_corners_equals_its_steps(first, second, vertices)
}
