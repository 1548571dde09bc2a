# axes

A Stet package that moves positions, rotations and transforms between coordinate conventions, using only component shuffles and sign flips. You describe two conventions and say what each array holds, and it derives the SIMD shuffle and sign mask, mirrored worlds included.

Add it with `stet add PATH/TO/THIS/FOLDER geometry/axes`. demo/main.stet is a whole program to start from.

```stet
import geometry/axes { Convention, Conversion, Example, Frame }

fn main() {
  engine = Convention {
    frame: Frame.with_handedness(:left_handed, up: :plus_z, forward: :plus_x),
    quaternion_order: :wxyz,
    matrix_layout: axes.MatrixLayout.from_terms(:row_major, :row_vectors),
    winding: :clockwise,
  }

  conversion = Conversion(from: axes.gltf, to: engine)
  var points: List<F32> = [1.0, 2.0, 3.0], indexes: List<u16> = [0, 1, 2]
  conversion.apply_f32(:positions, edit points)
  conversion.apply_corners(edit indexes)
  Console.print("{points} {indexes}")  // [3, -1, 2] [0, 2, 1]

  // One point settles the axes, but not how the rest is stored.
  seen = Example { kind: :positions, before: [1.0, 2.0, 3.0], after: [3.0, -1.0, 2.0] }
  Console.print("{axes.fitting_targets([seen], from: axes.gltf).size}")  // 16
}
```

## Conventions
A convention says which axes are a character's own right, up and forward, whether a quaternion has w first or last and is active or passive, how matrices are laid out, and which way a triangle's corners go round as seen from outside. There are 768, and these have names. Their quaternions are all active.

| Preset | Right | Up | Forward | Hand | Quaternions | Translation at | Winding |
|-|-|-|-|-|-|-|-|
| `gltf` | -x | +y | +z | right | xyzw | 12, 13, 14 | counterclockwise |
| `opengl` | +x | +y | -z | right | xyzw | 12, 13, 14 | counterclockwise |
| `blender` | -x | +z | -y | right | wxyz | 12, 13, 14 | counterclockwise |
| `unity` | +x | +y | +z | left | xyzw | 12, 13, 14 | clockwise |
| `unreal` | +y | +z | +x | left | xyzw | 12, 13, 14 | counterclockwise |
| `ros` | -y | +z | +x | right | xyzw | 3, 7, 11 | counterclockwise |

To vary one, write `Convention { ..axes.unity, winding: :counterclockwise }`. Units of length aren't converted.

## Kinds of array
| Kind | Numbers in an item | For |
|-|-|-|
| `:positions` | 3 | Points, velocities, forces and normals |
| `:spins` | 3 | Angular velocities, torques and rotation vectors, which a mirror negates |
| `:scales` | 3 | A factor for each axis, which is never negated |
| `:quaternions` | 4 | Rotations |
| `:matrices_3x3`, `:matrices_3x4`, `:matrices_4x4` | 9, 12, 16 | Transforms from a convention's space to itself |
| `:triangle_corners` | 3 | The indexes of a triangle list |
| `:triangle_positions` | 9 | Triangles that have no indexes |

## Calls
Arrays are tightly packed, and are converted in place. One that ends partway through an item is refused.

| Call | What it does |
|-|-|
| `conversion.apply_f32(kind, edit numbers)`, `apply_f64` | Converts floats. |
| `conversion.apply_bytes(kind, :f32, edit bytes)` | Converts a little-endian buffer of `:f16`, `:f32` or `:f64`, or of `:u16` or `:u32` corners. Use it if a NaN's payload matters, since Stet's own floats have only one NaN. |
| `conversion.apply_corners(edit corners)` | Puts a triangle list's corners in order, whatever their type. |
| `conversion.inverse()` | Returns the way back. |
| `first.then(second)` | Combines two steps into one pass. It fails unless the second starts where the first ends. |
| `conversion.shuffle(kind)` | Returns the shuffle for a vector of 16 lanes. It has `sources()`, `sign_mask()` and `stride()` for your own SIMD code, and the first three `apply_` calls, without their `kind`. |
| `fitting_targets(examples, from)`, `fitting_sources(examples, to)` | Returns every convention that fits, given the other one. A `tolerance` allows for rounded numbers. |
| `fitting_conversions(examples, from, to)` | Does the same for two lists of candidates. |

## Speed
A conversion looks its shuffles up in a constant table of 26 kB, so there's nothing to prepare, and no need to keep a shuffle for short arrays. These times are for one core of a recent x86-64 server.

| Job | Speed |
|-|-|
| One position, quaternion, scale or 4x4 matrix of F32s | 1.5 to 4 ns a call |
| An array of F32s in the cache | 50 to 125 GB/s |
| An array of 288 MB | 17 to 28 GB/s, and mostly about 25, which is all that one core gets from memory |
| A search from a few examples | About 3 µs |
| A game level of 5 million vertices, 50,000 nodes and more, in 240 MB | 9.5 ms |

bench/main.stet times the arrays, and bench/level.stet the level.

No call starts a thread, since that would allocate. To use more cores, give each its own arrays, as in `meshes.parallel_each((_, edit mesh) => …)`, or its own whole items of one array, by `parallel_chunks`. Four cores then convert that level nearly three times as fast.

## What's proved
These hold of the shuffle that's derived for one item, between any two conventions (proved.stet and proved_geometry.stet).
- The way back returns each number to its place, with its sign.
- A combined chain moves and negates each number just as its steps do.
- A point stays as far to the right, above and ahead as it was.
- Converting a point after a quaternion, matrix, spin or scale has acted on it gives the same answer as converting both first. That's in exact arithmetic.
- A triangle that showed its outside still does, and one that showed its inside still does.
- Deriving a shuffle never panics.

It's also proved that:
- A conversion or a shuffle refuses an array exactly when it ends partway through an item, or holds integers that aren't corners, and then leaves it as it was. So does `apply_corners`, whose proof is checked for corners of type Int.
- `apply_f32`, `apply_f64` and `apply_bytes` never allocate.
- Each search returns just the candidates that pass its comparison with the examples. For `fitting_targets` and `fitting_sources` those are all 768 conventions, so a frame that they skip has none that would pass.

## What's only tested
- That the table holds the derived shuffles. A conversion's `apply_f32`, `apply_f64` and `apply_bytes` read theirs from it, and so do searches. test/every_pair.stet compares the two for every kind and every pair of conventions.
- The code that applies a shuffle to an item or a whole array, and so that a round trip restores every bit. It's compared with a plain loop, at every size around a vector's edge and on large arrays. Its indexes are checked at run time.
- That `apply_corners` reverses triangles as the shuffle does, and what `sources()` and `sign_mask()` return.
- That rotations in floats agree to within rounding.
- A search's comparison of an example with a shuffle.

The presets follow what each tool is known to do, and haven't been run against the tools themselves.
