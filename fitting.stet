// Finds the conventions that explain a few examples.

part of axes

// The same items, as two tools store them. It may hold any number of items.
pub data Example { kind: Kind, before: List<F64>, after: List<F64> }

// An example that could never fit is refused, so that an empty answer always means that the numbers
// disagree. The Int is the example's position.
pub type BadSearch = sizes_differ(Int) | incomplete_item(Int) | not_finite(Int) | bad_tolerance

BadSearch is Shown {
  fn text(self) -> Text {
    match self {
      :sizes_differ(at) => "example {at} has different sizes before and after"
      :incomplete_item(at) => "example {at} ends partway through an item"
      :not_finite(at) => "example {at} has a number that isn't finite"
      :bad_tolerance => "the tolerance has to be zero or more"
    }
  }
}

// Returns every conversion from one of `from` to one of `to` that fits all the examples, in the
// order of those lists. Each converted number may be off by as much as `tolerance`.
pub fn fitting_conversions(
  examples: [Example],
  from: [Convention],
  to: [Convention],
  tolerance: F64 = 0.0,
) -> List<Conversion> fails BadSearch {
  claim succeeds == is_good_search(examples, tolerance)
  claim if succeeds {
    every found: Conversion {
      result.has(found)
        == (from.has(found.from) and to.has(found.to) and fits_all(found, examples, tolerance))
    }
  }

  if not (tolerance >= 0.0) { fail BadSearch.bad_tolerance }
  for at, example in examples { example.check(at) }

  var found = List<Conversion>()
  for source in from {
    for target in to {
      conversion = Conversion { from: source, to: target }
      if fits_all(conversion, examples, tolerance) { found.push(conversion) }
    }
  }

  found
}

// Returns every convention that the examples could have been converted to.
pub fn fitting_targets(
  examples: [Example],
  from: Convention,
  tolerance: F64 = 0.0,
) -> List<Convention> fails BadSearch {
  claim succeeds == is_good_search(examples, tolerance)
  claim if succeeds {
    every to: Convention {
      result.has(to) == fits_all(Conversion { from, to }, examples, tolerance)
    }
  }

  fitting_conversions(examples, [from], Convention.all(), tolerance).map(found => found.to)
}

// Returns every convention that the examples could have been converted from.
pub fn fitting_sources(
  examples: [Example],
  to: Convention,
  tolerance: F64 = 0.0,
) -> List<Convention> fails BadSearch {
  claim succeeds == is_good_search(examples, tolerance)
  claim if succeeds {
    every from: Convention {
      result.has(from) == fits_all(Conversion { from, to }, examples, tolerance)
    }
  }

  fitting_conversions(examples, Convention.all(), [to], tolerance).map(found => found.from)
}

spec fn is_good_search(examples: [Example], tolerance: F64) -> Bool {
  tolerance >= 0.0 and every example in examples {
    example.before.size == example.after.size
      and example.before.size % example.kind.width == 0
      and (every x in example.before { x.is_finite() })
      and every x in example.after { x.is_finite() }
  }
}

fn Example.check(self, at: Int) fails BadSearch {
  if @before.size != @after.size { fail :sizes_differ(at) }
  if @before.size % @kind.width != 0 { fail :incomplete_item(at) }
  if @before.any(x => not x.is_finite()) or @after.any(x => not x.is_finite()) {
    fail :not_finite(at)
  }
}

fn fits_all(conversion: Conversion, examples: [Example], tolerance: F64) -> Bool {
  examples.all(example => example.fits(conversion.shuffle(example.kind), tolerance))
}

fn Example.fits(self, shuffle: Shuffle, tolerance: F64) -> Bool {
  width = @kind.width
  for item in 0..@before.size / width {
    at = item * width
    if not item_fits(shuffle, @before[at..at + width], @after[at..at + width], tolerance) {
      return false
    }
  }

  true
}

// Another tool may write the same thing in another way: q and -q are one rotation, and a triangle
// can start at any of its corners.
fn item_fits(shuffle: Shuffle, before: [F64], after: [F64], tolerance: F64) -> Bool {
  match shuffle.kind {
    :positions | :spins | :scales | :matrices_3x3 | :matrices_3x4 | :matrices_4x4 =>
      matches(shuffle, before, after, tolerance)
    :quaternions => [1.0, -1.0].any(sign => matches(shuffle, before, after, tolerance, sign: sign))
    :triangle_corners =>
      [0, 1, 2].any(start => matches(shuffle, before, after, tolerance, start: start))
    :triangle_positions =>
      [0, 3, 6].any(start => matches(shuffle, before, after, tolerance, start: start))
  }
}

// Compares a converted item with `after`, which is multiplied by `sign` and read round from
// `start`.
fn matches(
  shuffle: Shuffle,
  before: [F64],
  after: [F64],
  tolerance: F64,
  sign: F64 = 1.0,
  start: Size = 0,
) -> Bool {
  for lane in 0..after.size {
    pick = shuffle.picks[lane]
    converted = if pick.is_negated { -before[pick.source] } else { before[pick.source] }
    if (converted - sign * after[(start + lane) % after.size]).abs() > tolerance { return false }
  }

  true
}
