// Follows README.md's advice on choosing a tolerance.

import axes { Convention, Example, gltf, unity }

// Keep this the same as the rule in README.md.
fn advised_tolerance(_examples: [Example], last_place: F64) -> F64 { last_place }

fn point_seen_as(x: F64, seen_x: F64) -> List<Example> {
  [Example { kind: :positions, before: [x, 2.0, 3.0], after: [seen_x, 2.0, 3.0] }]
}

test "the advised tolerance allows for 32-bit floats, and for ties that are rounded two ways" {
  (x, seen_x, last_place) =
    each((100.1, -100.099998, 0.000001), (0.12, -0.13, 0.01), (25000.1, -25000.099609, 0.000001))
  examples = point_seen_as(x, seen_x)
  expect axes.fitting_targets(examples, gltf, advised_tolerance(examples, last_place))
    == Convention.all().filter(to => to.frame == unity.frame)
}

test "a search adds nothing to the tolerance that it's given" {
  expect axes.fitting_targets(point_seen_as(100.1, -100.099998), gltf, 0.000001).is_empty()
  expect axes.fitting_targets(point_seen_as(0.12, -0.13), gltf, 0.01).is_empty()
}
