# axes

3D tools disagree about which way is up, whether space is left-handed and how rotations are stored. This Stet package converts positions, rotations, transforms and triangles from one tool's convention to another's. It only moves numbers and flips their signs, so nothing is rounded, and converting back restores every bit. It can also work out an unknown tool's convention from a few examples.

## Converting a mesh
Add the package to your project with `stet add PATH/TO/THIS/FOLDER geometry/axes`. Then name two conventions, and say what each array holds. This program takes one triangle from glTF to Unity, in place.

```stet
import geometry/axes { Conversion }

fn main() {
  var positions: List<F32> = [1.0, 2.0, 3.0, 4.0, 2.0, 3.0, 1.0, 5.0, 3.0]
  var indexes: List<u16> = [0, 1, 2]

  conversion = Conversion(from: axes.gltf, to: axes.unity)
  conversion.apply_f32(:positions, edit positions)
  conversion.apply_corners(edit indexes)

  Console.print("{positions}")  // [-1, 2, 3, -4, 2, 3, -1, 5, 3]
  Console.print("{indexes}")  // [0, 2, 1]
}
```

Unity's x points the other way, so it's negated. Its triangles go clockwise, so two corners change places, and the outside still faces out. demo/main.stet is a longer program to start from.

## Conventions
A convention says which axes are a character's own right, up and forward, how quaternions and matrices are stored, and which way a triangle's corners go round as seen from outside. There are 768, and these six have names. Their quaternions are all active.

| Preset | Right | Up | Forward | Hand | Quaternions | Translation at | Winding |
|-|-|-|-|-|-|-|-|
| `gltf` | -x | +y | +z | right | xyzw | 12, 13, 14 | counterclockwise |
| `opengl` | +x | +y | -z | right | xyzw | 12, 13, 14 | counterclockwise |
| `blender` | -x | +z | -y | right | wxyz | 12, 13, 14 | counterclockwise |
| `unity` | +x | +y | +z | left | xyzw | 12, 13, 14 | clockwise |
| `unreal` | +y | +z | +x | left | xyzw | 12, 13, 14 | counterclockwise |
| `ros` | -y | +z | +x | right | xyzw | 3, 7, 11 | counterclockwise |

To vary one, write `axes.Convention { ..axes.unity, winding: :counterclockwise }`. You can also describe your own, in the words of its manual. Units of length aren't converted.

```stet
engine = axes.Convention {
  frame: axes.Frame.with_handedness(:left_handed, up: :plus_z, forward: :plus_x),
  quaternion_order: :wxyz,
  quaternion_sense: :active,
  matrix_layout: axes.MatrixLayout.from_terms(:row_major, :row_vectors),
  winding: :clockwise,
}
```

The table gives the translation's places in a 4x4 matrix. In a 3x4 one, 12, 13, 14 become 9, 10, 11. Graphics APIs often keep a 3x4 matrix's translation at 3, 7, 11 whatever the tool, and for those, set `matrix_layout: :interleaved_axes`.

## Kinds and calls
An array's kind says what its items are.

| Kind | Numbers in an item | For |
|-|-|-|
| `:positions` | 3 | Points, velocities, forces and normals |
| `:spins` | 3 | Angular velocities, torques and rotation vectors, which a mirror negates |
| `:scales` | 3 | A factor for each axis, which is never negated |
| `:quaternions` | 4 | Rotations |
| `:matrices_3x3`, `:matrices_3x4`, `:matrices_4x4` | 9, 12, 16 | Transforms from a convention's space to itself |
| `:triangle_corners` | 3 | The indexes of a triangle list |
| `:triangle_positions` | 9 | Triangles that have no indexes |
| `:tangents` | 4 | A direction and then w, where the bitangent is w times normal × direction. A mirror negates w. |

| Call | What it does |
|-|-|
| `conversion.apply_f32(kind, edit numbers)`, `apply_f64` | Converts floats. |
| `conversion.apply_bytes(kind, :f32, edit bytes)` | Converts a little-endian buffer. Use it if a NaN's payload matters, since Stet's own floats have only one NaN. |
| `conversion.apply_corners(edit corners)` | Puts a triangle list's corners in order. A corner may be an index or a whole vertex, and is only moved. |
| `conversion.apply_records(layout, edit bytes)` | Converts interleaved records, as described below. |
| `conversion.inverse()` | Returns the way back. |
| `first.then(second)` | Combines two steps into one pass. It fails unless the second starts where the first ends. |
| `conversion.shuffle(kind)` | Returns the shuffle for 16 lanes, with `sources()`, `sign_mask()` and `stride()` for your own SIMD code. It also has `apply_f32`, `apply_f64` and `apply_bytes`. |

An array that ends partway through an item is refused. Whenever a call refuses an array, it leaves it as it was.

**Items have no padding, and one element is one corner.** If an array has another shape and its size happens to divide, it's scrambled without warning.

| If you have | Convert it with |
|-|-|
| Indexes as raw bytes | `conversion.apply_bytes(:triangle_corners, :u16, edit bytes)`, or `:u32` |
| Whole triangles, as in a `List<[u32; 3]>` | `for edit triangle in triangles { conversion.apply_corners(edit triangle) }` |
| Padded items, such as glTF's 8-bit normals in four bytes | `conversion.apply_records(RecordLayout(4, [Field(0, :positions, :i8)]), edit bytes)` |

### Number types
Bytes can hold any kind as floats (`:f16`, `:f32`, `:f64`) or as signed integers in two's complement (`:i8`, `:i16`). Nothing is scaled, so integers can stand for fractions or for steps of a grid. Unsigned integers (`:u16`, `:u32`) can only be `:triangle_corners`. Any other kind fails with `NeedsFloats`, though signed integers would do too.

**-128 in 8 bits and -32768 in 16 have no opposite.** If a conversion would negate one, the call fails with `CannotNegate`, which gives the first one's `offset` in bytes. One that only has to move is kept. If your integers are fractions, -127 and -32767 stand for the same -1, so you can raise them to those first. Steps of a grid are refused too, even if the grid uses the whole range.

### Interleaved meshes
A layout describes one record of a little-endian buffer, and serves every conversion. Here each vertex has a position, a normal, a tangent and then texture coordinates.

```stet
import geometry/axes { Conversion, Field, RecordLayout }

fn convert_vertices(conversion: Conversion, edit vertices: [u8]) {
  fields = [Field(0, :positions, :f32), Field(12, :positions, :f32), Field(24, :tangents, :f32)]
  conversion.apply_records(RecordLayout(stride: 48, fields), edit vertices)
}
```

A field is one item, at an offset in bytes. Fields may be in any order and needn't be aligned, and other bytes are left alone. The last record may stop short, as glTF allows, but if it lacks any part of a field, the call fails with `IncompleteRecord`.

For a mesh without indexes, give the layout `is_triangles: true`, which says that every three records are a triangle's corners. Reversing a triangle then exchanges its second and third records, with all of their bytes. Even if nothing is reversed, the buffer has to hold full records, in threes, or the call fails with `IncompleteRecord` or `IncompleteTriangle`.

Making a layout fails with `BadLayout` if its stride is less than 1, a field lies outside the record, two fields share a byte, a field holds unsigned integers that aren't corners, or it's marked as triangles and has a field of either triangle kind. The failure names fields by their positions in your list, from 0.

### Cameras and lights
**A camera or a light can need a further turn.** Each tool fixes which of a camera's own axes it looks along, and no conversion changes that.

Take the directions that the source tool's camera looks along and has up, in its own space, and convert them as `:positions`. The turn is the rotation that takes the target tool's own look and up directions to those two. Apply it first, in the camera's own space, as `rotation × turn` does for active quaternions or column vectors. If the camera's node has children or an uneven scale, put the camera and its turn on a new child node.

The cameras of glTF, OpenGL and Blender all look along their own -z, with +y up. So a glTF camera needs a half turn about y for `opengl`, and for `blender` a quarter turn about x that takes +y to +z.

Forward is the way that a model faces for `gltf`, but the way that the camera looks for `opengl`, so converting between them turns the whole scene half round. If you only want to draw glTF's data with OpenGL, you needn't convert it.

### Using more cores
No call starts a thread. To use more cores, give each its own arrays, as in `meshes.parallel_each((_, edit mesh) => …)`.

**A refusal protects only what that one call was given,** and its `offset` counts from the start of that. Other buffers may already be converted, even in the same mesh. Leave those out when you try again, or they'll be converted twice.

**Give a buffer with signed integers to one call, whole,** whether it's packed or holds records, or a refusal can leave it half converted. You can split any other packed array into whole items by `parallel_chunks`, but first check that it doesn't end partway through one, since only its last chunk would be refused.

## Finding a convention
An `Example` holds the same items as two tools store them, and a search returns every convention that fits. This point settles the axes but not how the rest is stored, so 16 conventions are found.

```stet
seen = axes.Example { kind: :positions, before: [1.0, 2.0, 3.0], after: [3.0, -1.0, 2.0] }
found = axes.fitting_targets([seen], from: axes.gltf)
```

`fitting_sources(examples, to)` looks for the other end. `fitting_conversions(examples, from, to)` tries two lists of candidates in their order, and one that's listed twice only counts the first time.

A search allows -q for a quaternion q, -0 for 0, and a triangle that starts at another corner. A negated tangent is a different tangent. It fails with `BadSearch` if an example's sizes differ or aren't whole items, one of its numbers isn't finite, or the tolerance is negative or NaN.

### Choosing a tolerance
If the numbers were rounded, give the search a `tolerance`. Use **twice the last place that the coarser tool shows, plus a millionth of the examples' largest magnitude**, leaving out corner indexes. For (0.12, 2, 3), seen as (-0.13, 2, 3), that's 0.02 + 0.000003. If a tool shows so many significant digits, take the last place of its largest number. If neither tool prints its numbers, the last place is 0.

That covers printing, and storing in 32-bit or 64-bit floats. It doesn't cover a tool's own arithmetic, or coarser storage, such as 16-bit floats, quantized integers, or 32-bit floats that are all below 1e-38.

`:triangle_corners` are compared exactly whatever the tolerance, even if they aren't whole numbers, and every other kind keeps the tolerance. So copy indexes in full, and not through 32-bit floats, which round them above 16,777,216.

## Speed
Shuffles come from a constant table, so there's nothing to prepare. These times were measured together, as the best of several runs on one core of a shared x86-64 server with AVX-512. When it's busy, a run can take twice as long.

| Job | Time |
|-|-|
| 20 million packed positions of 32-bit floats, in 240 MB | 16 ms |
| 5 million vertices of 48 bytes, with the layout above | 23 ms |
| 5 million vertices of signed integers, in 20 bytes each | 28 ms |
| One node's position, quaternion, scale and 4x4 matrix | 17 ns |
| A search for targets, from a few examples | 3 µs |
| A search between all conventions, from a mesh of 100,000 vertices | 8 ms |

Signed integers take two passes, since they're all checked before any is changed. A search's time grows in step with its examples, and is longest if their items rule out nothing. A million matrices like that can take several seconds.

## What's proved
These hold between any two conventions, for arrays of any size and for any layout.

- **Each number goes where it should.** After `apply_f32`, `apply_f64`, `apply_bytes` or `apply_corners`, it's the one that `conversion.shuffle(kind)` picks from the same item, negated if the shuffle says so. Negating a float changes only its sign bit. `sources()`, `sign_mask()` and `stride()` describe that same shuffle.
- **The data means what it did,** in exact arithmetic. A point stays as far to the right, above and ahead. Applying a quaternion, matrix, spin or scale to a point gives the same result before converting as after, and so does working out a bitangent. A triangle shows the same side, and `apply_corners` only reverses triangles that would otherwise face the wrong way.
- **Converting there and back restores every bit,** and a combined chain gives the same bits as its steps. The way back is never refused, and nor is a chain whose steps aren't.
- **Signed integers get the values that floats would,** and the buffer is refused if one of those doesn't fit.
- **A record's fields get the bits that packed items would.** No other byte changes, except to move with its record when a triangle is reversed.
- **Arrays, layouts and searches are refused for just the reasons above,** and an array that's refused is left as it was.
- **A search returns every candidate that fits, once, and no other.** One fits if its shuffles turn each item into the one that was seen, as described above. A search never misses a candidate that made its example by `apply_f64` from finite numbers. Raising the tolerance never loses an answer, and changes nothing if all the examples are of corners.
- **Converting and searching always end and never panic,** and converting never allocates.

The proofs have these limits.
- They're about the source, and not the machine code. The constant tables are checked while they're built, and a wrong entry stops the build.
- `apply_corners` is proved for corners that are `u16`, `u32` or `[F32; 8]`. Other types run the same source.
- Only `apply_bytes` and `apply_records` are proved to keep a NaN's payload.
- Some run-time checks remain, though they're proved never to fail. So a program that says `must not panic` is refused if it converts floats, bytes or records, asks for a shuffle or searches. Write `must only panic explicitly` instead, and `claim never panics` on your functions that make those calls.

## What's only tested
- Rotations in floats agree to within rounding. A conversion never rounds, but your own arithmetic may add its terms in another order afterward.
- The built vector code agrees with a plain loop, on the processor that runs the tests.
- The further turn points a camera the right way, and the advised tolerance finds the real convention.
- Searches are fast, and list their answers in order.
- A refusal gives the right reason, field and offset.
- Each number type has the size that its name says. The proofs about bytes take that size from the code.
- The presets match the table above, and `MatrixLayout.from_terms` returns the right layout. The presets follow what each tool is known to do, and haven't been run against the tools themselves.

## Where things are
| Place | What it holds |
|-|-|
| axes.stet | This is all that a user imports. |
| The other files at the top | They define the types, and conversions.stet derives each shuffle. |
| arrays/, records/, searches/ | Each does one job. Its calls.stet makes the claims, and its rules.stet says what they mean. |
| lookup/ | It has the constant tables of shuffles. |
| laws/ | It has what's proved about geometry and about several calls together. proved.stet gathers these laws. |
| tests/, test/, bench/ | They hold the tests, the scripts that check the built code on large inputs, and the benchmarks. |

A file whose name ends in `_lemmas` has only steps toward the proofs in its folder, and a `.tests` file beside a source file tests that file. NOTES.md has the rules that a change must keep. To check everything, run `stet prove --thorough` and then `stet test --thorough --scripts`.
