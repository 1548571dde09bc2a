// Times searches on data of a real size, in a built program.

import axes { Convention, Conversion, Example, Kind, gltf, unity }
import random { Rng }
import /tests/helpers { example }

const time_limit = 10s

// This makes all the examples.
const real: Conversion = Conversion(gltf, unity)

fn timed<T, E>(name: Str, search: fn() -> List<T> fails E) -> List<T> fails E {
  start = Clock.monotonic()
  found = search()
  time = Clock.monotonic() - start
  Console.print("{name}: {found.size} found in {time.ms()} ms")
  if time > time_limit { panic("{name}: took {time}") }
  found
}

fn between_all(name: Str, examples: [Example], count: Size) -> List<Conversion> {
  all = Convention.all()
  found = timed(name, () => axes.fitting_conversions(examples, all, all))
  if found.size != count { panic("{name}: found {found.size}, and not {count}") }
  found
}

fn check_both_orders(name: Str, first: [Example], second: [Example], count: Size) {
  if between_all("{name} first", first + second, count)
      != between_all("{name} last", second + first, count) {
    panic("{name}: the order of the examples changed the answer")
  }
}

fn corners(triangles: Size, vertices: Size) -> Example {
  example(
    real,
    :triangle_corners,
    List.filled_by(3 * triangles, i => F64((i / 3 + i % 3) % vertices)),
  )
}

fn translation(x: F64, y: F64, z: F64) -> List<F64> {
  [1.0, 0.0, 0.0, 0.0, 0.0, 1.0, 0.0, 0.0, 0.0, 0.0, 1.0, 0.0, x, y, z, 1.0]
}

fn check_a_mesh() {
  indexes = [corners(200_000, vertices: 100_000)]
  positions = [example(real, :positions, List.filled_by(300_000, i => F64(i + 1)))]
  check_both_orders("corners", indexes, positions, 6144)
  _ = between_all("corners alone", indexes, 294_912)
}

fn check_unmoved_nodes() {
  (identity, point) = (translation(0.0, 0.0, 0.0), [example(real, :positions, [1.0, 2.0, 3.0])])
  check_both_orders(
    "matrices",
    [example(real, :matrices_4x4, identity.repeat(10_000))],
    point,
    12_288,
  )

  singles = List.filled(10_000, example(real, :matrices_4x4, identity))
  check_both_orders("single matrices", singles, point, 12_288)
  check_both_orders("scales", [example(real, :scales, List.filled(30_000, 1.0))], point, 12_288)

  quaternions = example(real, :quaternions, [0.0, 0.0, 0.0, 1.0].repeat(10_000))
  check_both_orders("quaternions", [quaternions], point, 6144)

  var nodes = example(real, :matrices_4x4, identity.repeat(10_000) + translation(1.0, 2.0, 3.0))
  _ = between_all("a late translation", [nodes], 6144)
  nodes.after[16 * 10_000] = 2.0
  _ = between_all("a late misfit", [nodes], 0)
}

fn check_ten_million_triangles() {
  examples = [corners(10_000_000, vertices: 5_000_000)]
  if timed("10 million triangles", () => axes.fitting_targets(examples, gltf))
      != Convention.all().filter(to => to.winding == :clockwise) {
    panic("10 million triangles should give the clockwise conventions")
  }
}

const tolerance = 0.25

// Returns an item that every conversion fits. No two are alike, so skipping repeats wouldn't help.
fn tie(edit rng: Rng, kind: Kind) -> Example {
  if kind == :triangle_corners {
    return example(real, kind, List.filled(3, F64(rng.below(1 << 32))))
  }

  example(real, kind, List.filled_by(kind.width, _ => tolerance * (rng.float() - 0.5)))
}

fn joined(kind: Kind, items: [Example]) -> Example {
  example(real, kind, items.filter(item => item.kind == kind).flat_map(item => item.before))
}

fn check_same_answers(name: Str, examples: [Example], as_from: [Example]) {
  all = Convention.all()
  if timed(name, () => axes.fitting_conversions(examples, all, all, tolerance))
        != axes.fitting_conversions(as_from, all, all, tolerance)
      or timed("  targets", () => axes.fitting_targets(examples, gltf, tolerance))
        != axes.fitting_targets(as_from, gltf, tolerance)
      or timed("  sources", () => axes.fitting_sources(examples, unity, tolerance))
        != axes.fitting_sources(as_from, unity, tolerance) {
    panic("{name}: items that settle nothing changed the answer")
  }
}

// Hides one telling item of each of these kinds among ties. No search may be slow or miss one,
// wherever they are, and whether each item is an example or each kind is.
fn check_ties(edit rng: Rng, kinds: [Kind]) {
  telling = kinds.map(kind => example(real, kind, List.filled_by(kind.width, i => F64(i + 1))))
  ties = List.filled_by(30_000, _ => {
    kind = kinds[rng.below(kinds.size)]
    tie(edit rng, kind)
  })

  for at in [0, rng.below(ties.size), ties.size] {
    items = ties[..at] + copy telling + ties[at..]
    name = "{kinds.map(kind => kind.name).join(", ")} after {at} ties"
    check_same_answers("{name}, apart", items, as_from: telling)
    check_same_answers("{name}, joined", kinds.map(kind => joined(kind, items)), as_from: telling)
  }
}

fn main() {
  var rng = random.new(1)
  for kind in Kind.all { check_ties(edit rng, [kind]) }
  check_ties(edit rng, Kind.all)

  check_unmoved_nodes()
  check_a_mesh()
  check_ten_million_triangles()
}
