// Whether one shuffle turns an example's items into those that were seen.

part of axes

fn reproduces_example(picks: PackedPicks, example: Example, tolerance: F64) -> Bool {
  proved require is_good_example(example), stays_inside(picks, example.kind.width)

  claim result == explains(unpacked(picks), example, tolerance)

  width = example.kind.width
  spec var done = 0
  var at: Size = 0
  while at < example.before.size {
    invariant at == width * done and done >= 0
    invariant every item in 0..done { explains_item(unpacked(picks), example, item, tolerance) }

    (before, after) = (example.before[at..at + width], example.after[at..at + width])
    prove explains_item(unpacked(picks), example, done, tolerance)
      == is_same_item(example.kind, converted_item(unpacked(picks), before), after, tolerance)
    if not reproduces_item(picks, example.kind, before, after, tolerance) { return false }
    at += width
    spec done += 1
  }

  true
}

// An item can have several *spellings*, and any will do: q and -q are one rotation, and a triangle
// can start at any of its corners.
fn reproduces_item(
  picks: PackedPicks,
  kind: Kind,
  before: [F64],
  after: [F64],
  tolerance: F64,
) -> Bool {
  proved require before.size == after.size == kind.width, stays_inside(picks, kind.width)

  claim result == is_same_item(kind, converted_item(unpacked(picks), before), after, tolerance)

  match kind {
    :positions | :spins | :scales | :matrices_3x3 | :matrices_3x4 | :matrices_4x4 | :tangents =>
      reproduces_spelling(picks, before, after, tolerance)
    :quaternions => [false, true].any(
      negate => reproduces_spelling(picks, before, after, tolerance, negate: negate)
    )
    // An index names a vertex, so one that's close is as wrong as any other.
    :triangle_corners => [0, 1, 2].any(
      start => reproduces_spelling(picks, before, after, tolerance: 0.0, start: start)
    )
    :triangle_positions =>
      [0, 3, 6].any(start => reproduces_spelling(picks, before, after, tolerance, start: start))
  }
}

// Compares a converted item with one spelling of `after`, which may be negated, and is read round
// from `start`.
fn reproduces_spelling(
  picks: PackedPicks,
  before: [F64],
  after: [F64],
  tolerance: F64,
  negate: Bool = false,
  start: Size = 0,
) -> Bool {
  spec ours = converted_item(unpacked(picks), before)
  spec theirs = if negate { negated(started_at(after, start)) } else { started_at(after, start) }

  proved require before.size == after.size, start < after.size <= 16
  proved require stays_inside(picks, before.size)

  claim result == is_near(ours, theirs, tolerance)

  var at = start
  for lane in 0..after.size {
    invariant at == if start + lane < after.size { start + lane } else { start + lane - after.size }
    invariant every k in 0..lane { (ours[k] - theirs[k]).abs() <= tolerance }

    number = before[picks.source(lane)]
    converted = if picks.is_negated(lane) { -number } else { number }
    seen = if negate { -after[at] } else { after[at] }
    prove identical(converted, ours[lane]) and identical(seen, theirs[lane])
    if not ((converted - seen).abs() <= tolerance) { return false }
    at = if at + 1 < after.size { at + 1 } else { 0 }
  }

  true
}
