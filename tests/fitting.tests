import axes { Convention, Conversion, Example, Kind, blender, gltf, opengl, ros, unity, unreal }
import random { Rng }
import ./helpers { example, refusal }

fn counting(kind: Kind) -> List<F64> { List.filled_by(kind.width, i => F64(i + 1)) }

test "one good example of each kind settles a convention" (hidden: Conversion) {
  examples = Kind.all.map(kind => example(hidden, kind, counting(kind)))
  expect axes.fitting_targets(examples, from: hidden.from) == [hidden.to]
  expect axes.fitting_sources(examples, to: hidden.to) == [hidden.from]
}

test "a position settles the frame, and leaves the rest open" {
  point = Example { kind: :positions, before: [1.0, 2.0, 3.0], after: [-1.0, 2.0, 3.0] }
  found = axes.fitting_targets([point], from: gltf)
  expect found.size == 16 and found.all(convention => convention.frame == unity.frame)
}

test "the less that a point shows, the more frames fit" {
  (point, frames) =
    each(([0.0, 0.0, 0.0], 48), ([0.0, 1.0, 0.0], 8), ([1.0, -1.0, 1.0], 6), ([1.0, 2.0, 0.0], 2))
  examples = [example(Conversion(from: gltf, to: unreal), :positions, point)]
  expect axes.fitting_targets(examples, from: gltf).size == frames * 16
}

test "a spin can't tell a frame from its opposite" {
  examples = [example(Conversion(from: gltf, to: unity), :spins, [1.0, 2.0, 3.0])]
  frames = Set.of(axes.fitting_targets(examples, from: gltf).map(found => found.frame))
  expect frames == Set.of([unity.frame, axes.Frame(:minus_x, :minus_y, :minus_z)])
}

test "with no examples, everything fits" {
  empty = Example { kind: :quaternions, before: [], after: [] }
  expect axes.fitting_targets([], from: gltf) == Convention.all()
  expect axes.fitting_sources([empty], to: gltf) == Convention.all()
}

test "nothing fits a change of units, or items that contradict each other" {
  inches = Example { kind: :positions, before: [1.0, 2.0, 3.0], after: [2.54, 5.08, 7.62] }
  expect axes.fitting_targets([inches], from: gltf).is_empty()

  before = [1.0, 2.0, 3.0, 1.0, 2.0, 3.0].list()
  torn = Example { kind: :positions, before, after: [1.0, 2.0, 3.0, -1.0, 2.0, 3.0] }
  expect axes.fitting_targets([torn], from: gltf).is_empty()
}

test "rounded numbers fit within a tolerance" {
  rounded = [Example { kind: :positions, before: [1.25, 2.0, 3.0], after: [-1.0, 2.0, 3.0] }]
  expect axes.fitting_targets(rounded, from: gltf, tolerance: 0.25).has(unity)
  expect axes.fitting_targets(rounded, from: gltf, tolerance: 0.24).is_empty()
}

test "without a tolerance, the smallest difference rules a convention out" {
  off = [Example { kind: :positions, before: [0.0, 2.0, 3.0], after: [5e-324, 2.0, 3.0] }]
  expect axes.fitting_targets(off, from: gltf).is_empty()
  expect axes.fitting_sources(off, to: gltf).is_empty()
  expect axes.fitting_conversions(off, from: [gltf], to: [gltf]).is_empty()
}

// Only one side is rounded here. Half as much isn't enough, since 0.13 - 0.125 > 0.005 in floats.
test "a tolerance of one in the last printed place finds the real convention" {
  for thousandths in 0..=2000 {
    exact = example(Conversion(gltf, unity), :positions, [F64(thousandths) / 1000.0, 3.0, 4.0])
    printed = exact.after.map(x => x.to_fixed(2).to_float() else panic("it's a number"))
    expect axes.fitting_targets([Example { ..exact, after: printed }], gltf, 0.01).has(unity)
  }
}

// This is what Unity would show in whole millimeters.
fn rounded_point() -> Example {
  Example { kind: :positions, before: [120.4, 250.2, 370.7], after: [-120.0, 250.0, 371.0] }
}

fn corners(before: [F64], seen_as: [F64]) -> Example {
  Example { kind: :triangle_corners, before: copy before, after: copy seen_as }
}

fn with_unitys_axes() -> List<Convention> {
  Convention.all().filter(convention => convention.frame == unity.frame)
}

test "corners settle the winding beside a rounded point" {
  expect axes.fitting_targets([rounded_point()], gltf, tolerance: 1.0) == with_unitys_axes()

  reversed = corners([0.0, 1.0, 2.0], seen_as: [0.0, 2.0, 1.0])
  clockwise = axes.fitting_targets([rounded_point(), reversed], gltf, tolerance: 1.0)
  expect clockwise == with_unitys_axes().filter(to => to.winding == :clockwise)
  expect clockwise.size == 8 and clockwise.has(unity)

  turned = corners([0.0, 1.0, 2.0], seen_as: [1.0, 2.0, 0.0])
  others = axes.fitting_targets([rounded_point(), turned], gltf, tolerance: 1.0)
  expect others == with_unitys_axes().filter(to => to.winding == :counterclockwise)
  expect others.size == 8
}

test "corners settle the winding in a search for sources, and in one between lists" {
  examples = [rounded_point(), corners([0.0, 1.0, 2.0], seen_as: [0.0, 2.0, 1.0])]
  sources = axes.fitting_sources(examples, to: unity, tolerance: 1.0)
  expect sources.size == 8 and sources.has(gltf)
  expect sources.all(from => from.winding == :counterclockwise)

  targets = [unity, Convention { ..unity, winding: :counterclockwise }]
  expect axes.fitting_conversions(examples, [gltf], targets, tolerance: 1.0)
    == [Conversion(gltf, unity)]
}

test "corners that are only close fit nothing, and aren't refused" {
  (last_two, tolerance) = each(([2.0, 3.0], 1.0), ([1.0, 2.25], 0.5))
  close = corners([0.0, 1.0, 2.0], seen_as: [0.0, last_two[0], last_two[1]])
  expect axes.fitting_targets([close], gltf, tolerance).is_empty()
}

test "the smallest difference in any triangle's corner rules a convention out" {
  close = corners([3.0, 4.0, 5.0, 0.0, 1.0, 2.0], seen_as: [3.0, 4.0, 5.0, 5e-324, 1.0, 2.0])
  expect axes.fitting_targets([close], gltf, F64.infinity()).is_empty()
}

test "a corner that a 32-bit float has rounded fits nothing" {
  before = [0.0, 1.0, 16_777_217.0]
  found = axes.fitting_targets([corners(before, seen_as: [0.0, 16_777_217.0, 1.0])], gltf, 100.0)
  expect found.size == 384 and found.all(to => to.winding == :clockwise)

  rounded = corners(before, seen_as: [0.0, 16_777_216.0, 1.0])
  expect axes.fitting_targets([rounded], gltf, 100.0).is_empty()
}

test "a triangle that repeats a corner shows no winding" {
  flat = corners([4.0, 4.0, 7.0], seen_as: [4.0, 7.0, 4.0])
  expect axes.fitting_targets([flat], gltf, tolerance: each(0.0, 1.0)) == Convention.all()
}

test "even an infinite tolerance leaves corners exact, and a negative one is still refused" {
  reversed = corners([0.0, 1.0, 2.0], seen_as: [0.0, 2.0, 1.0])
  found = axes.fitting_targets([reversed], gltf, F64.infinity())
  expect found.size == 384 and found.all(to => to.winding == :clockwise)
  expect axes.fitting_targets([reversed], gltf, tolerance: -1.0) fails :bad_tolerance
}

test "exact corners may start anywhere, be fractions, or have -0 for 0" {
  reversed =
    corners([0.0, 1.5, 2.0], seen_as: each([-0.0, 2.0, 1.5], [2.0, 1.5, -0.0], [1.5, -0.0, 2.0]))
  expect axes.fitting_targets([reversed], gltf, tolerance: 1.0)
    == Convention.all().filter(to => to.winding == :clockwise)
}

test "a triangle that's given by its positions keeps the tolerance" {
  triangle = Example {
    kind: :triangle_positions,
    before: [10.4, 20.0, 30.0, 40.0, 50.3, 60.0, 70.0, 80.0, 95.2],
    after: [-10.0, 20.0, 30.0, -70.0, 80.0, 95.0, -40.0, 50.0, 60.0],
  }

  expect axes.fitting_targets([triangle], gltf, tolerance: 1.0)
    == with_unitys_axes().filter(to => to.winding == :clockwise)
  expect axes.fitting_targets([triangle], gltf, tolerance: 0.0).is_empty()
}

test "two tools can be picked out of a list" {
  tools = [gltf, opengl, blender, unity, unreal, ros]
  point = Example { kind: :positions, before: [1.0, 2.0, 3.0], after: [-2.0, 3.0, 1.0] }
  expect axes.fitting_conversions([point], from: tools, to: tools)
    == [Conversion(from: unreal, to: gltf), Conversion(from: ros, to: unity)]

  triangle = Example { kind: :triangle_corners, before: [0.0, 1.0, 2.0], after: [2.0, 1.0, 0.0] }
  expect axes.fitting_conversions([point, triangle], from: tools, to: tools)
    == [Conversion(from: ros, to: unity)]
}

test "two tools that share a convention don't make an answer look ambiguous" {
  viewer = gltf
  tools = [gltf, viewer, unity]
  point = Example { kind: :positions, before: [1.0, 2.0, 3.0], after: [-1.0, 2.0, 3.0] }
  expect axes.fitting_conversions([point], from: tools, to: [unity]) == [Conversion(gltf, unity)]
  expect axes.fitting_conversions([point], from: [unity], to: tools) == [Conversion(unity, gltf)]
}

test "answers come in the order that their candidates were first listed" {
  expect axes.fitting_conversions([], from: [ros, gltf, ros], to: [unity, blender, unity]) == [
    Conversion(ros, unity),
    Conversion(ros, blender),
    Conversion(gltf, unity),
    Conversion(gltf, blender),
  ]
}

// Every way to write a converted item: negated if it's a quaternion, or started at another corner.
fn spellings(kind: Kind, item: List<F64>) -> List<List<F64>> {
  if kind == :quaternions { return [item, item.map(x => -x)] }
  if kind is not :triangle_corners | :triangle_positions { return [item] }
  [0, 1, 2].map(corner => item[corner * item.size / 3..] + item[..corner * item.size / 3])
}

type Small = Int where -1 <= it <= 2

test "a search finds just the conventions that reproduce an example, however it's spelled" (
  hidden: Conversion,
  kind: Kind,
  numbers: [Small; 16],
  spelling: u8,
) {
  before = numbers[..kind.width].map(n => F64(n))
  choices = spellings(kind, example(hidden, kind, before).after)
  after = choices[Int(spelling) % choices.size]
  found = axes.fitting_targets([Example { kind, before, after }], from: hidden.from)
  expect found.has(hidden.to)
  expect found == Convention.all().filter(to => {
    spellings(kind, example(Conversion(hidden.from, to), kind, before).after).has(after)
  })
}

test "an example that could never fit is refused, by its position" {
  good = example(Conversion(from: gltf, to: unity), :positions, [1.0, 2.0, 3.0])
  short = Example { ..good, after: [1.0, 2.0] }
  expect axes.fitting_targets([good, short], gltf) fails :sizes_differ(1)
  expect axes.fitting_targets(
    [Example { ..good, kind: :quaternions }],
    gltf,
  ) fails :incomplete_item(0)

  bad = [1.0, each(F64.nan(), F64.infinity()), 3.0].list()
  expect axes.fitting_targets([Example { ..good, before: bad }], gltf) fails :not_finite(0)
  expect axes.fitting_sources([Example { ..good, after: bad }], gltf) fails :not_finite(0)
  expect axes.fitting_targets([good], gltf, tolerance: each(-1.0, F64.nan())) fails :bad_tolerance
}

test "a search between two empty lists still checks its tolerance, and then its examples" {
  good = Example { kind: :positions, before: [1.0, 2.0, 3.0], after: [-1.0, 2.0, 3.0] }
  examples = [good, Example { ..good, before: [1.0, 2.0, 3.0, F64.nan()] }]
  expect refusal(() => axes.fitting_conversions(examples, [], [], tolerance: -1.0))
    == "the tolerance has to be zero or more"
  expect refusal(() => axes.fitting_conversions(examples, [], [], tolerance: 0.0))
    == "example 1 has different sizes before and after"
  expect axes.fitting_conversions([good], [], []).is_empty()
}

// Tries a conversion with its derived shuffle, and every spelling of each item. The tolerance
// doesn't apply to corners.
fn plain_fits(conversion: Conversion, seen: Example, tolerance: F64) -> Bool {
  var converted = copy seen.before
  conversion.shuffle(seen.kind).apply_f64(edit converted)
  width = seen.kind.width
  for at in 0..converted.size by width {
    after = seen.after[at..at + width]
    is_matched = spellings(seen.kind, copy converted[at..at + width]).any(item => {
      if seen.kind == :triangle_corners { return item == after }
      List.filled_by(width, lane => (item[lane] - after[lane]).abs()).all(gap => gap <= tolerance)
    })

    if not is_matched { return false }
  }

  true
}

// Each example has up to two items, and few values, so that many conventions nearly fit. Corners
// that are off seldom fit anything, so half the time they're left exact.
fn rounded_example(edit rng: Rng, hidden: Conversion) -> Example {
  kind = Kind.all[rng.below(Kind.all.size)]
  exact =
    example(hidden, kind, List.filled_by(rng.below(3) * kind.width, _ => F64(rng.below(4) - 1)))
  if kind == :triangle_corners and rng.below(2) == 0 { return exact }
  Example { ..exact, after: exact.after.map(x => x + F64(rng.below(3) - 1) / 4.0) }
}

test "a search for mixed, rounded examples matches a plain one, in order" (
  hidden: Conversion,
  seed: Int,
) {
  var rng = random.new(seed)
  examples = List.filled_by(1 + rng.below(4), _ => rounded_example(edit rng, hidden))
  tolerance = [0.125, 0.25, 1.0, 2.0][rng.below(4)]
  targets = Convention.all().filter(to => {
    examples.all(seen => plain_fits(Conversion(hidden.from, to), seen, tolerance))
  })

  sources = Convention.all().filter(from => {
    examples.all(seen => plain_fits(Conversion(from, hidden.to), seen, tolerance))
  })

  expect axes.fitting_targets(examples, hidden.from, tolerance) == targets
  expect axes.fitting_sources(examples, hidden.to, tolerance) == sources
  expect axes.fitting_conversions(examples, Convention.all(), [hidden.to], tolerance)
    == sources.map(from => Conversion(from, hidden.to))
}

test "a search between two lists matches a plain one, in order" (hidden: Conversion, seed: Int) {
  var rng = random.new(seed)
  examples = List.filled_by(1 + rng.below(6), _ => rounded_example(edit rng, hidden))
  all = Convention.all()
  sources = List.filled_by(20, _ => all[rng.below(all.size)]) + [hidden.from]
  targets = List.filled_by(20, _ => all[rng.below(all.size)]) + [hidden.to]
  tolerance = [0.25, 1.0, 2.0][rng.below(3)]
  pairs = Set.of(sources.flat_map(from => targets.map(to => Conversion(from, to)))).keys()
  expect axes.fitting_conversions(examples, sources, targets, tolerance)
    == pairs.filter(pair => examples.all(seen => plain_fits(pair, seen, tolerance)))
}

test "with only corners, a tolerance changes neither the answers nor their order" (
  known: Convention,
  before: [Small; 3],
  after: [Small; 3],
) {
  examples = [corners(before.map(n => F64(n)), seen_as: after.map(n => F64(n)))]
  tolerance = each(0.5, 1.0, F64.infinity())
  tools = [unity, gltf, unreal]
  expect axes.fitting_targets(examples, known, tolerance) == axes.fitting_targets(examples, known)
  expect axes.fitting_sources(examples, known, tolerance) == axes.fitting_sources(examples, known)
  expect axes.fitting_conversions(examples, tools, tools, tolerance)
    == axes.fitting_conversions(examples, tools, tools)
}
