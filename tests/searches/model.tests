// Compares searches with plain ones that try every candidate, on drawn examples.

import axes { Convention, Conversion, Example, Kind }
import random { Rng }
import ../helpers { example }

// Every way to write a converted item: negated if it's a quaternion, or started at another corner.
fn spellings(kind: Kind, item: List<F64>) -> List<List<F64>> {
  if kind == :quaternions { return [item, item.map(x => -x)] }
  if kind is not :triangle_corners | :triangle_positions { return [item] }
  [0, 1, 2].map(corner => item[corner * item.size / 3..] + item[..corner * item.size / 3])
}

type Small = Int where -1 <= it <= 2

test "a search finds just the conventions that reproduce an example, however it's spelled" (
  hidden: Conversion,
  kind: Kind,
  numbers: [Small; 16],
  spelling: u8,
) {
  before = numbers[..kind.width].map(n => F64(n))
  choices = spellings(kind, example(hidden, kind, before).after)
  after = choices[Int(spelling) % choices.size]
  found = axes.fitting_targets([Example { kind, before, after }], from: hidden.from)
  expect found.has(hidden.to)
  expect found == Convention.all().filter(to => {
    spellings(kind, example(Conversion(hidden.from, to), kind, before).after).has(after)
  })
}

// Tries a conversion with its derived shuffle, and every spelling of each item. The tolerance
// doesn't apply to corners.
fn plain_fits(conversion: Conversion, seen: Example, tolerance: F64) -> Bool {
  var converted = copy seen.before
  conversion.shuffle(seen.kind).apply_f64(edit converted)
  width = seen.kind.width
  for at in 0..converted.size by width {
    after = seen.after[at..at + width]
    is_matched = spellings(seen.kind, copy converted[at..at + width]).any(item => {
      if seen.kind == :triangle_corners { return item == after }
      List.filled_by(width, lane => (item[lane] - after[lane]).abs()).all(gap => gap <= tolerance)
    })

    if not is_matched { return false }
  }

  true
}

// Each example has up to two items, and few values, so that many conventions nearly fit. Corners
// that are off seldom fit anything, so half the time they're left exact.
fn rounded_example(edit rng: Rng, hidden: Conversion) -> Example {
  kind = Kind.all[rng.below(Kind.all.size)]
  exact =
    example(hidden, kind, List.filled_by(rng.below(3) * kind.width, _ => F64(rng.below(4) - 1)))
  if kind == :triangle_corners and rng.below(2) == 0 { return exact }
  Example { ..exact, after: exact.after.map(x => x + F64(rng.below(3) - 1) / 4.0) }
}

test "a search for mixed, rounded examples matches a plain one, in order" (
  hidden: Conversion,
  seed: Int,
) {
  var rng = random.new(seed)
  examples = List.filled_by(1 + rng.below(4), _ => rounded_example(edit rng, hidden))
  tolerance = [0.125, 0.25, 1.0, 2.0][rng.below(4)]
  targets = Convention.all().filter(to => {
    examples.all(seen => plain_fits(Conversion(hidden.from, to), seen, tolerance))
  })

  sources = Convention.all().filter(from => {
    examples.all(seen => plain_fits(Conversion(from, hidden.to), seen, tolerance))
  })

  expect axes.fitting_targets(examples, hidden.from, tolerance) == targets
  expect axes.fitting_sources(examples, hidden.to, tolerance) == sources
  expect axes.fitting_conversions(examples, Convention.all(), [hidden.to], tolerance)
    == sources.map(from => Conversion(from, hidden.to))
}

test "a search between two lists matches a plain one, in order" (hidden: Conversion, seed: Int) {
  var rng = random.new(seed)
  examples = List.filled_by(1 + rng.below(6), _ => rounded_example(edit rng, hidden))
  all = Convention.all()
  sources = List.filled_by(20, _ => all[rng.below(all.size)]) + [hidden.from]
  targets = List.filled_by(20, _ => all[rng.below(all.size)]) + [hidden.to]
  tolerance = [0.25, 1.0, 2.0][rng.below(3)]
  pairs = Set.of(sources.flat_map(from => targets.map(to => Conversion(from, to)))).keys()
  expect axes.fitting_conversions(examples, sources, targets, tolerance)
    == pairs.filter(pair => examples.all(seen => plain_fits(pair, seen, tolerance)))
}
