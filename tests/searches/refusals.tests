// Which searches are refused, and for what reason.

import axes { Conversion, Example, gltf, unity }
import ../helpers { example, refusal }

test "an example that could never fit is refused, by its position" {
  good = example(Conversion(from: gltf, to: unity), :positions, [1.0, 2.0, 3.0])
  short = Example { ..good, after: [1.0, 2.0] }
  expect axes.fitting_targets([good, short], gltf) fails :sizes_differ(1)
  expect axes.fitting_targets(
    [Example { ..good, kind: :quaternions }],
    gltf,
  ) fails :incomplete_item(0)

  bad = [1.0, each(F64.nan(), F64.infinity()), 3.0].list()
  expect axes.fitting_targets([Example { ..good, before: bad }], gltf) fails :not_finite(0)
  expect axes.fitting_sources([Example { ..good, after: bad }], gltf) fails :not_finite(0)
  expect axes.fitting_targets([good], gltf, tolerance: each(-1.0, F64.nan())) fails :bad_tolerance
}

test "a search between two empty lists still checks its tolerance, and then its examples" {
  good = Example { kind: :positions, before: [1.0, 2.0, 3.0], after: [-1.0, 2.0, 3.0] }
  examples = [good, Example { ..good, before: [1.0, 2.0, 3.0, F64.nan()] }]
  expect refusal(() => axes.fitting_conversions(examples, [], [], tolerance: -1.0))
    == "the tolerance has to be zero or more"
  expect refusal(() => axes.fitting_conversions(examples, [], [], tolerance: 0.0))
    == "example 1 has different sizes before and after"
  expect axes.fitting_conversions([good], [], []).is_empty()
}
