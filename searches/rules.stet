// What a search promises, in terms that share no code with it.

part of axes

spec fn is_good_search(examples: [Example], tolerance: F64) -> Bool {
  tolerance >= 0.0 and every example in examples { is_good_example(example) }
}

internal spec fn is_good_example(example: Example) -> Bool {
  example.before.size == example.after.size
    and example.before.size % example.kind.width == 0
    and are_finite(example.before)
    and are_finite(example.after)
}

internal spec fn are_finite(numbers: [F64]) -> Bool {
  every x in numbers { x.is_finite() }
}

// Whether the derived shuffles turn each item of each example into the one that was seen.
internal spec fn explains_all(conversion: Conversion, examples: [Example], tolerance: F64) -> Bool {
  opaque
  every example in examples {
    explains(conversion.shuffle(example.kind).picks, example, tolerance)
  }
}

spec fn explains_kind(kind: Kind, picks: [Pick], examples: [Example], tolerance: F64) -> Bool {
  every example in examples {
    if example.kind == kind { explains(picks, example, tolerance) }
  }
}

spec fn explains(picks: [Pick], example: Example, tolerance: F64) -> Bool {
  every item in 0..example.before.size / example.kind.width {
    explains_item(picks, example, item, tolerance)
  }
}

internal spec fn explains_item(picks: [Pick], example: Example, item: Int, tolerance: F64) -> Bool {
  start = example.kind.width * item
  end = start + example.kind.width
  0 <= start
    and end <= example.before.size
    and end <= example.after.size
    and is_same_item(
      example.kind,
      converted_item(picks, example.before[start..end]),
      example.after[start..end],
      tolerance,
    )
}

// A pick from outside the item gives a NaN, which is near nothing.
internal spec fn converted_item(picks: [Pick], item: [F64]) -> [F64] {
  picks.first_items(item.size).map(pick => {
    number = item.get(pick.source) else F64.nan()
    if pick.is_negated { -number } else { number }
  })
}

// q and -q are one rotation, and a triangle can start at any of its corners. Indexes are exact.
internal spec fn is_same_item(kind: Kind, ours: [F64], theirs: [F64], tolerance: F64) -> Bool {
  corner_size = theirs.size / 3
  gap = if kind == :triangle_corners { 0.0 } else { tolerance }
  is_near(ours, theirs, gap) or match kind {
    :quaternions => is_near(ours, negated(theirs), gap)
    :triangle_corners | :triangle_positions => is_near(ours, started_at(theirs, corner_size), gap)
      or is_near(ours, started_at(theirs, 2 * corner_size), gap)
    else => false
  }
}

internal spec fn is_near(a: [F64], b: [F64], tolerance: F64) -> Bool {
  a.size == b.size and every i in 0..a.size { (a[i] - b[i]).abs() <= tolerance }
}

spec fn negated(numbers: [F64]) -> [F64] { numbers.map(x => -x) }

internal spec fn started_at(numbers: [F64], start: Int) -> [F64] {
  require 0 <= start <= numbers.size

  numbers[start..] + numbers[..start]
}
