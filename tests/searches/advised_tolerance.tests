// Follows README.md's advice on choosing a tolerance.

import axes { Convention, Conversion, Example, Kind, gltf, unity }
import random { Rng }
import ../helpers { example }

// Keep this the same as the rule in README.md.
fn advised_tolerance(examples: [Example], last_place: F64) -> F64 {
  var largest = 0.0
  for seen in examples {
    if seen.kind == :triangle_corners { continue }
    for x in seen.before + seen.after { largest = max(largest, x.abs()) }
  }

  2.0 * last_place + largest / 1_000_000.0
}

fn point_seen_as(x: F64, seen_x: F64) -> List<Example> {
  [Example { kind: :positions, before: [x, 2.0, 3.0], after: [seen_x, 2.0, 3.0] }]
}

test "the advised tolerance allows for 32-bit floats, and for ties that are rounded two ways" {
  (x, seen_x, last_place, tolerance) = each(
    (100.1, -100.099998, 0.000001, 0.0001021),
    (0.12, -0.13, 0.01, 0.020003),
    (25000.1, -25000.099609, 0.000001, 0.0250021),
  )

  examples = point_seen_as(x, seen_x)
  expect advised_tolerance(examples, last_place).is_near(tolerance, 1e-12)
  expect axes.fitting_targets(examples, gltf, tolerance)
    == Convention.all().filter(to => to.frame == unity.frame)
}

test "a large index doesn't loosen the advised tolerance" {
  corners = Example { kind: :triangle_corners, before: [0.0, 1.0, 5e6], after: [0.0, 5e6, 1.0] }
  examples = point_seen_as(0.12, -0.13) + [corners]
  expect axes.fitting_targets(examples, gltf, advised_tolerance(examples, last_place: 0.01))
    == Convention.all().filter(to => to.frame == unity.frame and to.winding == :clockwise)
}

test "a search adds nothing to the tolerance that it's given" {
  expect axes.fitting_targets(point_seen_as(100.1, -100.099998), gltf, 0.000001).is_empty()
  expect axes.fitting_targets(point_seen_as(0.12, -0.13), gltf, 0.01).is_empty()
}

type Places = Int where 0 <= it <= 12
type Digits = Int where 1 <= it <= 12
type Format = unprinted | places(Places) | digits(Digits)
type Rounding = ties_away | ties_up | down

// How a tool stores and shows its numbers.
type Tool { is_32_bit: Bool, format: Format, rounding: Rounding }

// Returns the value of the last place that the tool shows of x.
fn Tool.last_place(self, x: F64) -> F64 {
  match @format {
    :unprinted => 0.0
    :places(count) => 10.0.powi(-count)
    :digits(count) => if x == 0.0 {
      0.0
    } else {
      10.0.pow(x.abs().log10().floor() + F64(1 - count))
    }
  }
}

fn Tool.shown(self, exact: F64) -> F64 {
  stored = if @is_32_bit { F64(F32(exact)) } else { exact }
  step = @last_place(stored)
  if step == 0.0 { return stored }
  step * match @rounding {
    :ties_away => (stored / step).round()
    :ties_up => (stored / step + 0.5).floor()
    :down => (stored / step).floor()
  }
}

// Half of these are in sixteenths, which often make a tie.
fn drawn_number(edit rng: Rng, scale: F64) -> F64 {
  x = scale * (2.0 * rng.float() - 1.0)
  if rng.below(2) == 0 { x } else { (16.0 * x).round() / 16.0 }
}

type Exponent = Int where -37 <= it <= 38

test "with the advised tolerance, printing and storing never hide the real convention" (
  real: Conversion,
  ours: Tool,
  theirs: Tool,
  exponent: Exponent,
  seed: Int,
) {
  var rng = random.new(seed)
  for kind in Kind.all.filter(kind => kind != :triangle_corners) {
    before = List.filled_by(3 * kind.width, _ => drawn_number(edit rng, 10.0.powi(exponent)))
    after = example(real, kind, before).after
    seen = Example {
      kind,
      before: before.map(x => ours.shown(x)),
      after: after.map(x => theirs.shown(x)),
    }

    places = seen.before.map(x => ours.last_place(x)) + seen.after.map(x => theirs.last_place(x))
    tolerance = advised_tolerance([seen], last_place: places.max() else panic("it has numbers"))
    expect axes.fitting_targets([seen], real.from, tolerance).has(real.to)
    expect axes.fitting_sources([seen], real.to, tolerance).has(real.from)
    expect axes.fitting_conversions([seen], [real.from], [real.to], tolerance) == [real]
  }
}
