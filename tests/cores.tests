// Follows README.md's advice on using more cores.

import axes { CannotNegate, Conversion, gltf, unity }

fn int8s(numbers: [Int]) -> List<u8> { numbers.map(n => u8.wrap(i8(n))) }

fn convert_as_advised(edit bytes: [u8]) {
  bytes.parallel_chunks(6, (_, edit chunk) => {
    Conversion(gltf, unity).apply_bytes(:positions, :i8, edit chunk)
  })
}

test "a refused buffer of signed integers can be mended at its offset, and tried again" {
  original = int8s([1, 2, 3, 4, 5, 6, -128, 8, 9, 10, 11, 12])
  var bytes = copy original
  expect convert_as_advised(edit bytes) fails CannotNegate { offset: 6 }
  expect bytes == original

  bytes[6] = u8.wrap(i8(-127))
  convert_as_advised(edit bytes)
  expect bytes == int8s([-1, 2, 3, -4, 5, 6, 127, 8, 9, -10, 11, 12])
}
