// Steps toward the laws in searches.stet.

part of proved

// Converting an array converts each of its items.
proof fn item_is_converted(shuffle: Shuffle, before: [F64], after: [F64], item: Int) {
  spec start = shuffle.kind.width * item
  spec end = start + shuffle.kind.width

  require is_shuffled(shuffle.kind, shuffle.picks, before, after)
  require 0 <= item < before.size / shuffle.kind.width

  claim 0 <= start and end <= before.size
  claim identical(converted_item(shuffle.picks, before[start..end]), after[start..end])
}

proof fn an_exact_example_is_explained(conversion: Conversion, example: Example, tolerance: F64) {
  spec shuffle = conversion.shuffle(example.kind)

  require is_shuffled(example.kind, shuffle.picks, example.before, example.after)
  require are_finite(example.before), tolerance >= 0.0

  claim are_finite(example.after)
  claim explains_all(conversion, [example], tolerance)

  prove every at in 0..example.after.size { example.after[at].is_finite() }
  prove every item in 0..example.before.size / example.kind.width {
    explains_item(shuffle.picks, example, item, tolerance)
  } by {
    item_is_converted(shuffle, example.before, example.after, item)
  }
}

proof fn explained_numbers_are_near(
  conversion: Conversion,
  example: Example,
  converted: [F64],
  tolerance: F64,
) {
  spec shuffle = conversion.shuffle(example.kind)
  spec width = example.kind.width

  require example.kind is not :quaternions | :triangle_corners | :triangle_positions
  require is_good_example(example), explains_all(conversion, [example], tolerance)
  require is_shuffled(example.kind, shuffle.picks, example.before, converted)

  claim every at in 0..converted.size {
    (converted[at] - example.after[at]).abs() <= tolerance
  } by {
    item = at / width

    prove explains_item(shuffle.picks, example, item, tolerance)
  }
}

proof fn explained_triangles_are_the_same(
  conversion: Conversion,
  example: Example,
  converted: [F64],
  tolerance: F64,
) {
  spec shuffle = conversion.shuffle(:triangle_corners)

  require example.kind == :triangle_corners
  require is_good_example(example), explains_all(conversion, [example], tolerance)
  require is_shuffled(example.kind, shuffle.picks, example.before, converted)

  claim every triangle in 0..converted.size / 3 {
    is_same_triangle(converted, example.after, triangle)
  } by {
    item_is_converted(shuffle, example.before, converted, triangle)
    same_corners_are_equal(converted, example.after, triangle, tolerance)
  }
}

proof fn same_corners_are_equal(ours: [F64], theirs: [F64], triangle: Int, tolerance: F64) {
  spec at = 3 * triangle

  require 0 <= triangle < ours.size / 3, ours.size == theirs.size
  require is_same_item(:triangle_corners, ours[at..at + 3], theirs[at..at + 3], tolerance)

  claim is_same_triangle(ours, theirs, triangle)

  no_gap_means_equal(ours[at..at + 3], theirs[at..at + 3])
  no_gap_means_equal(ours[at..at + 3], started_at(theirs[at..at + 3], 1))
  no_gap_means_equal(ours[at..at + 3], started_at(theirs[at..at + 3], 2))
}

// The difference of two floats never rounds to 0, however small it is.
proof fn no_gap_means_equal(a: [F64], b: [F64]) {
  require a.size == 3

  claim if is_near(a, b, 0.0) { a[0] == b[0] and a[1] == b[1] and a[2] == b[2] }
}

proof fn more_is_explained(conversion: Conversion, examples: [Example], low: F64, high: F64) {
  require low <= high

  claim if explains_all(conversion, examples, low) { explains_all(conversion, examples, high) }
}

proof fn corners_ignore_the_tolerance(conversion: Conversion, examples: [Example], tolerance: F64) {
  require every example in examples { example.kind == :triangle_corners }

  claim explains_all(conversion, examples, tolerance) == explains_all(conversion, examples, 0.0)
}
