// What must never go wrong with a search, in terms of what `apply_f64` does.

part of proved

pub fn the_real_conventions_are_never_missed(
  conversion: Conversion,
  kind: Kind,
  before: [F64],
  sources: [Convention],
  targets: [Convention],
  tolerance: F64,
) -> Bool {
  require before.size % kind.width == 0, before.all(x => x.is_finite()), tolerance >= 0.0

  claim succeeds and result

  var after = copy before
  conversion.apply_f64(kind, edit after)
  example = Example { kind, before: copy before, after }
  proof an_exact_example_is_explained(conversion, example, tolerance)
  is_listed = sources.has(conversion.from) and targets.has(conversion.to)
  searches_that_find(conversion, [example], sources, targets, tolerance) == (true, true, is_listed)
}

// This leaves out the kinds that can be written in more than one way.
pub fn what_is_found_reproduces_the_example(
  conversion: Conversion,
  example: Example,
  tolerance: F64,
) -> List<F64>? {
  require example.kind is not :quaternions | :triangle_corners | :triangle_positions

  claim if succeeds and result is some(converted) {
    converted.size == example.after.size
      and every at in 0..converted.size { (converted[at] - example.after[at]).abs() <= tolerance }
  }

  if not axes.fitting_targets([example], conversion.from, tolerance).has(conversion.to) {
    return none
  }

  var converted = copy example.before
  conversion.apply_f64(example.kind, edit converted)
  proof explained_numbers_are_near(conversion, example, converted, tolerance)
  converted
}

// Whether two triangle lists have equal corners in the same order at one place, from any start.
spec fn is_same_triangle(ours: [F64], theirs: [F64], triangle: Int) -> Bool {
  require 0 <= triangle < ours.size / 3, ours.size == theirs.size

  at = 3 * triangle
  (a, b, c) = (theirs[at], theirs[at + 1], theirs[at + 2])
  corners = (ours[at], ours[at + 1], ours[at + 2])
  corners == (a, b, c) or corners == (b, c, a) or corners == (c, a, b)
}

// A search never passes off one vertex as another, however close their indexes are.
pub fn what_is_found_reproduces_each_triangle(
  conversion: Conversion,
  example: Example,
  tolerance: F64,
) -> List<F64>? {
  require example.kind == :triangle_corners

  claim if succeeds and result is some(converted) {
    converted.size == example.after.size and every triangle in 0..converted.size / 3 {
      is_same_triangle(converted, example.after, triangle)
    }
  }

  if not axes.fitting_targets([example], conversion.from, tolerance).has(conversion.to) {
    return none
  }

  var converted = copy example.before
  conversion.apply_f64(:triangle_corners, edit converted)
  proof explained_triangles_are_the_same(conversion, example, converted, tolerance)
  converted
}

// This and the next law are about searches that aren't refused. Their own claims say which those
// are.
pub fn a_higher_tolerance_loses_nothing(
  conversion: Conversion,
  examples: [Example],
  sources: [Convention],
  targets: [Convention],
  low: F64,
  high: F64,
) -> Bool {
  require 0.0 <= low <= high

  claim if succeeds { result }

  proof more_is_explained(conversion, examples, low, high)
  before = searches_that_find(conversion, examples, sources, targets, low)
  after = searches_that_find(conversion, examples, sources, targets, high)
  (after.0 or not before.0) and (after.1 or not before.1) and (after.2 or not before.2)
}

pub fn a_tolerance_changes_nothing_for_corners(
  conversion: Conversion,
  examples: [Example],
  sources: [Convention],
  targets: [Convention],
  tolerance: F64,
) -> Bool {
  require examples.all(example => example.kind == :triangle_corners)

  claim if succeeds { result }

  proof corners_ignore_the_tolerance(conversion, examples, tolerance)
  searches_that_find(conversion, examples, sources, targets, tolerance)
    == searches_that_find(conversion, examples, sources, targets, 0.0)
}

// Whether each of the three searches finds this conversion.
fn searches_that_find(
  conversion: Conversion,
  examples: [Example],
  sources: [Convention],
  targets: [Convention],
  tolerance: F64,
) -> (Bool, Bool, Bool) {
  (
    axes.fitting_targets(examples, conversion.from, tolerance).has(conversion.to),
    axes.fitting_sources(examples, conversion.to, tolerance).has(conversion.from),
    axes.fitting_conversions(examples, sources, targets, tolerance).has(conversion),
  )
}
