// What a given tolerance allows, and that corners are exact whatever it is.

import axes { Convention, Conversion, Example, gltf, unity, unreal }
import ../helpers { corner_example, example, tangent_seen_as }

test "rounded numbers fit within a tolerance" {
  rounded = [Example { kind: :positions, before: [1.25, 2.0, 3.0], after: [-1.0, 2.0, 3.0] }]
  expect axes.fitting_targets(rounded, from: gltf, tolerance: 0.25).has(unity)
  expect axes.fitting_targets(rounded, from: gltf, tolerance: 0.24).is_empty()
}

test "without a tolerance, the smallest difference rules a convention out" {
  off = [Example { kind: :positions, before: [0.0, 2.0, 3.0], after: [5e-324, 2.0, 3.0] }]
  expect axes.fitting_targets(off, from: gltf).is_empty()
  expect axes.fitting_sources(off, to: gltf).is_empty()
  expect axes.fitting_conversions(off, from: [gltf], to: [gltf]).is_empty()
}

// Half as much isn't enough, since 0.13 - 0.125 > 0.005 in floats.
test "a tolerance of 0.01 allows for one tool that rounds to two places" {
  for thousandths in 0..=2000 {
    exact = example(Conversion(gltf, unity), :positions, [F64(thousandths) / 1000.0, 3.0, 4.0])
    printed = exact.after.map(x => x.to_fixed(2).to_float() else panic("it's a number"))
    expect axes.fitting_targets([Example { ..exact, after: printed }], gltf, 0.01).has(unity)
  }
}

test "all three searches keep the tolerance for a tangent, w included" {
  rounded = tangent_seen_as(each([-1.25, 2.0, 3.0, -1.0], [-1.0, 2.0, 3.0, -0.75]))
  (tolerance, fits) = each((0.25, true), (0.24, false))
  expect axes.fitting_targets(rounded, gltf, tolerance).has(unity) == fits
  expect axes.fitting_sources(rounded, unity, tolerance).has(gltf) == fits
  expect axes.fitting_conversions(rounded, [gltf], [unity], tolerance).is_empty() != fits
}

// This is what Unity would show in whole millimeters.
fn rounded_point() -> Example {
  Example { kind: :positions, before: [120.4, 250.2, 370.7], after: [-120.0, 250.0, 371.0] }
}

fn with_unitys_axes() -> List<Convention> {
  Convention.all().filter(convention => convention.frame == unity.frame)
}

test "corners settle the winding beside a rounded point" {
  expect axes.fitting_targets([rounded_point()], gltf, tolerance: 1.0) == with_unitys_axes()

  reversed = corner_example([0.0, 1.0, 2.0], seen_as: [0.0, 2.0, 1.0])
  clockwise = axes.fitting_targets([rounded_point(), reversed], gltf, tolerance: 1.0)
  expect clockwise == with_unitys_axes().filter(to => to.winding == :clockwise)
  expect clockwise.size == 8 and clockwise.has(unity)

  turned = corner_example([0.0, 1.0, 2.0], seen_as: [1.0, 2.0, 0.0])
  others = axes.fitting_targets([rounded_point(), turned], gltf, tolerance: 1.0)
  expect others == with_unitys_axes().filter(to => to.winding == :counterclockwise)
  expect others.size == 8
}

test "corners settle the winding in a search for sources, and in one between lists" {
  examples = [rounded_point(), corner_example([0.0, 1.0, 2.0], seen_as: [0.0, 2.0, 1.0])]
  sources = axes.fitting_sources(examples, to: unity, tolerance: 1.0)
  expect sources.size == 8 and sources.has(gltf)
  expect sources.all(from => from.winding == :counterclockwise)

  targets = [unity, Convention { ..unity, winding: :counterclockwise }]
  expect axes.fitting_conversions(examples, [gltf], targets, tolerance: 1.0)
    == [Conversion(gltf, unity)]
}

test "corners that are only close fit nothing, and aren't refused" {
  (last_two, tolerance) = each(([2.0, 3.0], 1.0), ([1.0, 2.25], 0.5))
  close = corner_example([0.0, 1.0, 2.0], seen_as: [0.0, last_two[0], last_two[1]])
  expect axes.fitting_targets([close], gltf, tolerance).is_empty()
}

test "the smallest difference in any triangle's corner rules a convention out" {
  close = corner_example([3.0, 4.0, 5.0, 0.0, 1.0, 2.0], seen_as: [3.0, 4.0, 5.0, 5e-324, 1.0, 2.0])
  expect axes.fitting_targets([close], gltf, F64.infinity()).is_empty()
}

test "a corner that a 32-bit float has rounded fits nothing" {
  before = [0.0, 1.0, 16_777_217.0]
  found =
    axes.fitting_targets([corner_example(before, seen_as: [0.0, 16_777_217.0, 1.0])], gltf, 100.0)
  expect found.size == 384 and found.all(to => to.winding == :clockwise)

  rounded = corner_example(before, seen_as: [0.0, 16_777_216.0, 1.0])
  expect axes.fitting_targets([rounded], gltf, 100.0).is_empty()
}

test "a triangle that repeats a corner shows no winding" {
  flat = corner_example([4.0, 4.0, 7.0], seen_as: [4.0, 7.0, 4.0])
  expect axes.fitting_targets([flat], gltf, tolerance: each(0.0, 1.0)) == Convention.all()
}

test "even an infinite tolerance leaves corners exact, and a negative one is still refused" {
  reversed = corner_example([0.0, 1.0, 2.0], seen_as: [0.0, 2.0, 1.0])
  found = axes.fitting_targets([reversed], gltf, F64.infinity())
  expect found.size == 384 and found.all(to => to.winding == :clockwise)
  expect axes.fitting_targets([reversed], gltf, tolerance: -1.0) fails :bad_tolerance
}

test "exact corners may start anywhere, be fractions, or have -0 for 0" {
  reversed = corner_example(
    [0.0, 1.5, 2.0],
    seen_as: each([-0.0, 2.0, 1.5], [2.0, 1.5, -0.0], [1.5, -0.0, 2.0]),
  )
  expect axes.fitting_targets([reversed], gltf, tolerance: 1.0)
    == Convention.all().filter(to => to.winding == :clockwise)
}

test "a triangle that's given by its positions keeps the tolerance" {
  triangle = Example {
    kind: :triangle_positions,
    before: [10.4, 20.0, 30.0, 40.0, 50.3, 60.0, 70.0, 80.0, 95.2],
    after: [-10.0, 20.0, 30.0, -70.0, 80.0, 95.0, -40.0, 50.0, 60.0],
  }

  expect axes.fitting_targets([triangle], gltf, tolerance: 1.0)
    == with_unitys_axes().filter(to => to.winding == :clockwise)
  expect axes.fitting_targets([triangle], gltf, tolerance: 0.0).is_empty()
}

type Small = Int where -1 <= it <= 2

test "with only corners, a tolerance changes neither the answers nor their order" (
  known: Convention,
  before: [Small; 3],
  after: [Small; 3],
) {
  examples = [corner_example(before.map(n => F64(n)), seen_as: after.map(n => F64(n)))]
  tolerance = each(0.5, 1.0, F64.infinity())
  tools = [unity, gltf, unreal]
  expect axes.fitting_targets(examples, known, tolerance) == axes.fitting_targets(examples, known)
  expect axes.fitting_sources(examples, known, tolerance) == axes.fitting_sources(examples, known)
  expect axes.fitting_conversions(examples, tools, tools, tolerance)
    == axes.fitting_conversions(examples, tools, tools)
}
