// Which conventions a search finds from exact examples, and in what order.

import axes { Convention, Conversion, Example, Kind, blender, gltf, opengl, ros, unity, unreal }
import ../helpers { example, tangent_seen_as }

fn counting(kind: Kind) -> List<F64> { List.filled_by(kind.width, i => F64(i + 1)) }

test "one good example of each kind settles a convention" (hidden: Conversion) {
  examples = Kind.all.map(kind => example(hidden, kind, counting(kind)))
  expect axes.fitting_targets(examples, from: hidden.from) == [hidden.to]
  expect axes.fitting_sources(examples, to: hidden.to) == [hidden.from]
}

test "a position settles the frame, and leaves the rest open" {
  point = Example { kind: :positions, before: [1.0, 2.0, 3.0], after: [-1.0, 2.0, 3.0] }
  found = axes.fitting_targets([point], from: gltf)
  expect found.size == 16 and found.all(convention => convention.frame == unity.frame)
}

test "the less that a point shows, the more frames fit" {
  (point, frames) =
    each(([0.0, 0.0, 0.0], 48), ([0.0, 1.0, 0.0], 8), ([1.0, -1.0, 1.0], 6), ([1.0, 2.0, 0.0], 2))
  examples = [example(Conversion(from: gltf, to: unreal), :positions, point)]
  expect axes.fitting_targets(examples, from: gltf).size == frames * 16
}

test "a spin can't tell a frame from its opposite" {
  examples = [example(Conversion(from: gltf, to: unity), :spins, [1.0, 2.0, 3.0])]
  frames = Set.of(axes.fitting_targets(examples, from: gltf).map(found => found.frame))
  expect frames == Set.of([unity.frame, axes.Frame(:minus_x, :minus_y, :minus_z)])
}

test "a tangent settles the frame, if its w agrees with its direction" {
  found = axes.fitting_targets(tangent_seen_as([-1.0, 2.0, 3.0, -1.0]), from: gltf)
  expect found.size == 16 and found.all(to => to.frame == unity.frame)
  expect axes.fitting_targets(tangent_seen_as([-1.0, 2.0, 3.0, 1.0]), from: gltf).is_empty()
}

test "a negated tangent is a different tangent" {
  negated = tangent_seen_as([1.0, -2.0, -3.0, 1.0])
  found = axes.fitting_targets(negated, from: gltf)
  expect found.size == 16 and not found.has(unity)
  expect not axes.fitting_sources(negated, to: unity).has(gltf)
  expect axes.fitting_conversions(negated, from: [gltf], to: [unity]).is_empty()
}

test "with no examples, everything fits" {
  empty = Example { kind: :quaternions, before: [], after: [] }
  expect axes.fitting_targets([], from: gltf) == Convention.all()
  expect axes.fitting_sources([empty], to: gltf) == Convention.all()
}

test "nothing fits a change of units, or items that contradict each other" {
  inches = Example { kind: :positions, before: [1.0, 2.0, 3.0], after: [2.54, 5.08, 7.62] }
  expect axes.fitting_targets([inches], from: gltf).is_empty()

  before = [1.0, 2.0, 3.0, 1.0, 2.0, 3.0].list()
  torn = Example { kind: :positions, before, after: [1.0, 2.0, 3.0, -1.0, 2.0, 3.0] }
  expect axes.fitting_targets([torn], from: gltf).is_empty()
}

test "two tools can be picked out of a list" {
  tools = [gltf, opengl, blender, unity, unreal, ros]
  point = Example { kind: :positions, before: [1.0, 2.0, 3.0], after: [-2.0, 3.0, 1.0] }
  expect axes.fitting_conversions([point], from: tools, to: tools)
    == [Conversion(from: unreal, to: gltf), Conversion(from: ros, to: unity)]

  triangle = Example { kind: :triangle_corners, before: [0.0, 1.0, 2.0], after: [2.0, 1.0, 0.0] }
  expect axes.fitting_conversions([point, triangle], from: tools, to: tools)
    == [Conversion(from: ros, to: unity)]
}

test "two tools that share a convention don't make an answer look ambiguous" {
  viewer = gltf
  tools = [gltf, viewer, unity]
  point = Example { kind: :positions, before: [1.0, 2.0, 3.0], after: [-1.0, 2.0, 3.0] }
  expect axes.fitting_conversions([point], from: tools, to: [unity]) == [Conversion(gltf, unity)]
  expect axes.fitting_conversions([point], from: [unity], to: tools) == [Conversion(unity, gltf)]
}

test "answers come in the order that their candidates were first listed" {
  expect axes.fitting_conversions([], from: [ros, gltf, ros], to: [unity, blender, unity]) == [
    Conversion(ros, unity),
    Conversion(ros, blender),
    Conversion(gltf, unity),
    Conversion(gltf, blender),
  ]
}
