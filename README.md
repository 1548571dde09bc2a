# axes

A Stet package that moves positions, rotations and transforms between coordinate conventions, using only component shuffles and sign flips. You describe two conventions and say what each array holds, and it derives the SIMD shuffle and sign mask, mirrored worlds included.

Add it with `stet add PATH/TO/THIS/FOLDER geometry/axes`. demo/main.stet is a whole program to start from.

```stet
import geometry/axes { Convention, Conversion, Example, Frame }

fn main() {
  engine = Convention {
    frame: Frame.with_handedness(:left_handed, up: :plus_z, forward: :plus_x),
    quaternion_order: :wxyz,
    matrix_layout: axes.MatrixLayout.from_terms(:row_major, :row_vectors),
    winding: :clockwise,
  }

  conversion = Conversion(from: axes.gltf, to: engine)
  var points: List<F32> = [1.0, 2.0, 3.0], indexes: List<u16> = [0, 1, 2]
  conversion.apply_f32(:positions, edit points)
  conversion.apply_corners(edit indexes)
  Console.print("{points} {indexes}")  // [3, -1, 2] [0, 2, 1]

  // One point settles the axes, but not how the rest is stored.
  seen = Example { kind: :positions, before: [1.0, 2.0, 3.0], after: [3.0, -1.0, 2.0] }
  Console.print("{axes.fitting_targets([seen], from: axes.gltf).size}")  // 16
}
```

## Conventions
A convention says which axes are a character's own right, up and forward, whether a quaternion has w first or last and is active or passive, how matrices are laid out, and which way a triangle's corners go round as seen from outside. There are 768, and these have names. Their quaternions are all active.

| Preset | Right | Up | Forward | Hand | Quaternions | Translation at | Winding |
|-|-|-|-|-|-|-|-|
| `gltf` | -x | +y | +z | right | xyzw | 12, 13, 14 | counterclockwise |
| `opengl` | +x | +y | -z | right | xyzw | 12, 13, 14 | counterclockwise |
| `blender` | -x | +z | -y | right | wxyz | 12, 13, 14 | counterclockwise |
| `unity` | +x | +y | +z | left | xyzw | 12, 13, 14 | clockwise |
| `unreal` | +y | +z | +x | left | xyzw | 12, 13, 14 | counterclockwise |
| `ros` | -y | +z | +x | right | xyzw | 3, 7, 11 | counterclockwise |

To vary one, write `Convention { ..axes.unity, winding: :counterclockwise }`. Units of length aren't converted.

Those places of the translation are in a 4x4 matrix. In a 3x4 one, 12, 13, 14 become 9, 10, 11. Graphics APIs often keep a 3x4 matrix's translation at 3, 7, 11 whatever the tool, and for those, set `matrix_layout: :interleaved_axes`.

## Cameras and lights
**A camera or a light can need a further turn.** Its converted rotation is right for a model, whose vertices are converted too. But each tool fixes which of a camera's own axes it looks along, and no conversion changes that.

To find the turn, take the directions that the source tool's camera looks along and has up, in its own space, and convert them as `:positions`. **The turn is the rotation that takes the target tool's own look and up directions to those two.** Apply it first, in the camera's own space, as `rotation × turn` does for active quaternions or column vectors. If the camera's node has children or an uneven scale, put the camera and its turn on a new child node. A light that points somewhere follows the same rule.

The cameras of glTF, OpenGL and Blender all look along their own -z, with +y up. Here's an unrotated glTF camera at (0, 0, 5), which looks at the origin. It's still unrotated once it's converted, and the turn makes it look at the origin again, upright.

| For | It's at | Converted look and up | The turn |
|-|-|-|-|
| `opengl` | (0, 0, -5) | +z, +y | A half turn about y |
| `blender` | (0, -5, 0) | +y, +z | A quarter turn about x that takes +y to +z |

`gltf` and `opengl` have the same hand and up, but differ in what they call forward. For `gltf` it's the way that a model faces, +z, which is opposite to the way that its cameras look. For `opengl` it's the way that the camera looks, -z. So converting between them turns the whole scene half round. If you only want to draw glTF's data with OpenGL as it is, you needn't convert it.

## Kinds of array
| Kind | Numbers in an item | For |
|-|-|-|
| `:positions` | 3 | Points, velocities, forces and normals |
| `:spins` | 3 | Angular velocities, torques and rotation vectors, which a mirror negates |
| `:scales` | 3 | A factor for each axis, which is never negated |
| `:quaternions` | 4 | Rotations |
| `:matrices_3x3`, `:matrices_3x4`, `:matrices_4x4` | 9, 12, 16 | Transforms from a convention's space to itself |
| `:triangle_corners` | 3 | The indexes of a triangle list |
| `:triangle_positions` | 9 | Triangles that have no indexes |
| `:tangents` | 4 | A direction and then w, where the bitangent is w times normal × direction. A mirror negates w. |

## Number types
A buffer of bytes, or a record's field, holds little-endian numbers of one of these types.

| `NumberType` | Bytes | For |
|-|-|-|
| `:f16`, `:f32`, `:f64` | 2, 4, 8 | Any kind |
| `:i8`, `:i16` | 1, 2 | Any kind, as in a quantized mesh. They're signed, in two's complement. |
| `:u16`, `:u32` | 2, 4 | Only `:triangle_corners`, since they have no sign |

Signed integers move as floats do, and are negated where a float would have its sign flipped. Nothing is scaled, so they can stand for fractions or for steps of a grid.

**-128 in 8 bits and -32768 in 16 have no opposite.** If a conversion would negate one, the call fails with `CannotNegate`, which gives the first one's `offset` in bytes, and the buffer is left as it was. One that only has to move is kept. If your integers are fractions, -127 and -32767 stand for the same -1, so you can raise them to those first. Steps of a grid are refused too, even if the grid uses the whole range.

## Interleaved meshes
Describe a record once, and convert a whole little-endian buffer in one call.

```stet
import geometry/axes { Conversion, Field, RecordLayout }

// Each vertex has a position, a normal, a tangent and then texture coordinates.
fn to_unity(edit vertices: [u8], edit indexes: [u16]) {
  layout = RecordLayout(
    stride: 48,
    fields: [Field(0, :positions, :f32), Field(12, :positions, :f32), Field(24, :tangents, :f32)],
  )

  conversion = Conversion(from: axes.gltf, to: axes.unity)
  conversion.apply_records(layout, edit vertices)
  conversion.apply_corners(edit indexes)
}
```

A field is one item, with an offset in bytes, a kind and a number type. Fields may be in any order, and needn't be aligned. Other bytes, such as those texture coordinates, are left alone. One layout serves every conversion.

The last record may stop short, as glTF allows, so long as all of its fields are whole. Any other buffer that ends partway through a record fails with `IncompleteRecord`, and is left as it was.

For a mesh without indexes, give the layout `is_triangles: true`, which says that every three records are a triangle's corners. If the conversion reverses triangles, the second and third then change places, with all of their bytes. Whether or not it does, the buffer has to hold full records, in threes, or it fails with `IncompleteRecord` or `IncompleteTriangle`.

A layout that can't work fails with a `BadLayout` when it's made. `i` and `j` are positions in your list of fields, from 0.

| `BadLayout` | Why |
|-|-|
| `:bad_stride` | The stride is less than 1. |
| `:starts_before_record(i)`, `:ends_after_record(i)` | A field isn't inside its record. |
| `:fields_overlap(i, j)` | Two fields share a byte. |
| `:needs_floats(i)` | A field holds unsigned integers that aren't triangle corners. |
| `:triangle_in_corner(i)` | The layout is marked as triangles, and has a field of either triangle kind. |

## Calls
Except for records, arrays are tightly packed, and are converted in place. One that ends partway through an item is refused.

| Call | What it does |
|-|-|
| `conversion.apply_f32(kind, edit numbers)`, `apply_f64` | Converts floats. |
| `conversion.apply_bytes(kind, :f32, edit bytes)` | Converts a little-endian buffer of any number type. Use it if a NaN's payload matters, since Stet's own floats have only one NaN. |
| `conversion.apply_corners(edit corners)` | Puts a triangle list's corners in order. Each element is one corner, such as an index or a whole vertex. |
| `conversion.apply_records(layout, edit bytes)` | Converts a buffer of interleaved records, as above. |
| `conversion.inverse()` | Returns the way back. |
| `first.then(second)` | Combines two steps into one pass. It fails unless the second starts where the first ends. |
| `conversion.shuffle(kind)` | Returns the shuffle for a vector of 16 lanes. It has `sources()`, `sign_mask()` and `stride()` for your own SIMD code, and the first three `apply_` calls, without their `kind`. |
| `fitting_targets(examples, from)`, `fitting_sources(examples, to)` | Returns every convention that fits, given the other one. A `tolerance` allows for rounded numbers. |
| `fitting_conversions(examples, from, to)` | Does the same for two lists of candidates, in their order. One that's listed twice only counts the first time. |

**One element is one corner, and packed items have no padding.** A call can't see what you meant, so if an array has another shape and its size happens to divide, it's scrambled without warning.

| If you have | The mistake | The right way |
|-|-|-|
| Indexes as raw bytes | `apply_corners` takes each byte for a corner. | `conversion.apply_bytes(:triangle_corners, :u16, edit bytes)`, or `:u32` |
| Whole triangles, as in a `List<[u32; 3]>` | `apply_corners` takes each triangle for a corner. | `for edit triangle in triangles { conversion.apply_corners(edit triangle) }` |
| Padded items, such as glTF's 8-bit normals in four bytes | `apply_bytes` takes the padding for numbers. | `conversion.apply_records(RecordLayout(4, [Field(0, :positions, :i8)]), edit bytes)` |

## Choosing a tolerance
A search can't know how a tool rounds, so it keeps exactly to the tolerance that you give it. Give it **twice the last place that the coarser tool shows, plus a millionth of the examples' largest magnitude**, leaving out corner indexes.

| Before | Seen as | Last place | Tolerance |
|-|-|-|-|
| (0.12, 2, 3) | (-0.13, 2, 3) | 0.01 | 0.02 + 0.000003 = 0.020003 |
| (100.1, 2, 3) | (-100.099998, 2, 3) | 0.000001 | 0.000002 + 0.0001001 = 0.0001021 |

If a tool shows so many significant digits, take the last place of its largest number. If neither tool prints its numbers, the last place is 0.

That covers printing, and storing in 32-bit or 64-bit floats. It doesn't cover a tool's own arithmetic, or coarser storage, such as 16-bit floats, quantized integers, or 32-bit floats that are all below 1e-38, where they have fewer digits. No tolerance covers a rounded corner index, so copy those in full, and not through 32-bit floats, which round them above 16,777,216.

An example of `:triangle_corners` is compared exactly, whatever the tolerance, since an index names a vertex. So (0, 1, 2), seen as (0, 2, 1), always settles the winding. A triangle may still start at any corner, 0 equals -0, and a corner that isn't a whole number is compared exactly too. Every other kind keeps the tolerance, including `:triangle_positions` and `:tangents`. Unlike a quaternion, a negated tangent is a different tangent.

## Speed
A conversion looks its shuffles up in a constant table of 27 kB, so there's nothing to prepare, and no need to keep a shuffle for short arrays. These are medians for one core of a shared x86-64 server with AVX-512. They depend on the machine, and on a busy one a run can be half as fast or worse.

| GB/s | In the cache (73 kB) | In memory (288 MB) |
|-|-|-|
| 32-bit floats, raw or not | 41 to 59 | 14 to 17 |
| 64-bit floats, raw or not | 32 to 45 | 12 to 15 |
| Raw 16-bit floats | 16 to 21 | 12 to 15 |
| Raw 16-bit floats, as 3x3 matrices or flat triangles | 11 to 12 | 9 to 10 |

| Job | Time |
|-|-|
| One position, quaternion, scale or 4x4 matrix of F32s | 4 ns a call, on average |
| A search from a few examples | About 3 µs |
| A game level of 5 million vertices, 50,000 nodes and more, in 240 MB | 16 ms |

| A buffer of 240 MB | Time |
|-|-|
| Packed positions of 32-bit floats | 14 ms |
| 5 million vertices of 48 bytes, as in the example above | 16 ms |
| The same, marked as triangles and reversed | 20 ms |
| 15 million colored points of 16 bytes | 18 ms |
| 4.8 million STL triangles of 50 bytes | 14 ms |
| 2.3 million records with a 3x4 matrix of 64-bit floats | 36 ms |

A field of up to 64 bytes takes one vector shuffle, and only matrices and triangles of 64-bit floats are larger. Without AVX-512, the vertices take as long, and the STL triangles twice as long. A busy machine slows records more than it does packed arrays, and the vertices have taken 25 ms beside 16.

Signed integers take two passes, since the whole buffer is searched for one that can't be negated before any of it changes. These were measured on a faster server, so floats are given again beside them.

| On that server | Signed integers | 32-bit floats |
|-|-|-|
| 5 million vertices with a position, a normal and a tangent | 19 ms, from glTF to Unreal, in 20 bytes each with a 16-bit position and the others in 8 bits | 13 ms, in 48 bytes each |
| Packed, in the cache | 14 to 34 GB/s | 73 to 147 GB/s |
| Packed, in memory | 10 to 26 GB/s | 23 to 29 GB/s |

A search compares an item with each different shuffle of its kind at most once, however many candidates share that shuffle. Corners have two, positions 48, and no kind more than 192. So its time grows in step with the examples, and is longest if their items rule out nothing.

| A search | Time |
|-|-|
| Between all conventions, from a mesh of 100,000 vertices and 200,000 triangles | 10 ms |
| Between all, from 10,000 identity matrices and then a position | 30 ms |
| Between all, from a million items that rule out nothing | 0.6 s for positions, and up to 8 s for matrices |
| For targets, from the corners of 10 million triangles | 0.2 s |

bench/main.stet times the arrays, bench/records.stet the records, test/searches.stet large searches, and bench/level.stet the rest.

## Using more cores
No call starts a thread, since that would allocate. To use more cores, give each its own arrays, as in `meshes.parallel_each((_, edit mesh) => …)`. On another server, four cores converted the game level above nearly three times as fast as one.

**A refusal protects only what that one call was given,** and its `offset` counts from the start of that. This is so even where each core has its own meshes: when one buffer is refused, other meshes may have been converted, and so may the same mesh's other buffers. Keep track of which calls succeeded, and leave those out when you try again, or they'll be converted twice.

**Give a buffer with signed integers to one call, whole,** whether it's packed or holds records. If you split it, a -128 or a -32768 in one chunk leaves the other chunks converted. You can split any other packed array into whole items by `parallel_chunks`, but first check that it doesn't end partway through one, since only its last chunk would be refused.

## What's proved
All of this holds between any two conventions, and for arrays of any size.

**What the calls do** (conversions.stet, kernels.stet and shuffles.stet)
- After `apply_f32`, `apply_f64` or `apply_bytes`, each number is the one that `conversion.shuffle(kind)` picks from the same item, negated if the shuffle says so. Negating a float flips its sign and no other bit. This holds whether you call them on a conversion or on its shuffle.
- `apply_corners` moves corners as the shuffle for `:triangle_corners` does.
- Those calls refuse an array exactly when it ends partway through an item, holds unsigned integers that aren't corners, or has a -128 or a -32768 to negate, and then leave it as it was.
- They and `shuffle` always end, never panic and never allocate.
- `sources()` and `sign_mask()` give the shuffle for each whole item in a vector of 16 numbers, and keep the other lanes. `stride()` is how many lanes those items fill.

**Signed integers** (proved_integers.stet)
- `apply_bytes` gives signed integers the values that `apply_f64` gives floats of the same values. If any of those answers is too large for the type, it refuses the whole buffer. Otherwise it accepts any buffer of the right size.

**Round trips and chains** (proved_arrays.stet)
- Converting there and back restores every bit of floats, bytes and corners. If the way there isn't refused, nor is the way back.
- Two steps that are combined by `then` give the same bits as one after the other, and aren't refused unless one of the steps is. The result starts where the first does and ends where the second does, so that holds for a chain of any length.

**What the numbers mean** (proved_geometry.stet). These are about the same shuffles, applied to exact numbers.
- A point stays as far to the right, above and ahead as it was.
- You can apply a quaternion, matrix, spin or scale to a point and then convert the answer, or convert both and then apply it. The result is the same.
- The bitangent of a converted normal and tangent is the converted bitangent.
- A triangle that showed its outside still does, and one that showed its inside still does, in a flat mesh or an indexed one. `apply_corners` reverses triangles only when they'd otherwise face the wrong way.

**Records** (layouts.stet, records.stet and proved_records.stet). These hold for any layout.
- A layout is refused exactly when it has one of the faults in the table above, and otherwise keeps the stride, fields and `is_triangles` that it was given.
- `apply_records` refuses a buffer exactly when its last record lacks all or part of a field, a field has a -128 or a -32768 to negate, or the layout says `is_triangles` and the buffer isn't full records in threes. It then leaves the buffer as it was.
- Each field gets the bits that `apply_bytes` gives it as a packed item. No other byte changes, except to move with its record. Records only move under `is_triangles`, where each triangle's second and third change places exactly when the windings differ.
- Converting there and back restores every byte, and a chain gives the same bytes as its steps. The way back is never refused, and nor is a chain whose steps aren't.
- Under `is_triangles`, a triangle's three positions come out as a packed item of `:triangle_positions` does, so its outside still faces out.
- `apply_records` always ends, never panics and never allocates.

**Searches** (fitting_rules.stet and proved_searches.stet)
- A search returns every candidate that fits, once, and no other. For `fitting_targets` and `fitting_sources`, the candidates are all 768 conventions. One fits if its shuffle turns each item into the one that was seen, exactly for `:triangle_corners` and within the tolerance for other kinds, allowing for -q and for a triangle that starts at another corner.
- Given an example that `apply_f64` made from finite numbers, `fitting_targets` and `fitting_sources` never miss the convention that made it. Nor does `fitting_conversions`, if both ends are in its lists.
- Whatever `fitting_targets` finds from an example of `:triangle_corners` makes `apply_f64` give the very corners that were seen, in the same order round each triangle.
- Raising the tolerance never loses an answer. If all the examples are of `:triangle_corners`, it never adds one either.
- A search is refused exactly when an example's sizes are wrong, one of its numbers isn't finite, or the tolerance is negative or NaN. It always ends, and never panics. Nothing is proved about how long it takes.

**Where the proofs stop**
- The table's entries are checked while it's built, with one conversion for each, and a wrong one stops the build. It's proved that every other conversion that reads an entry has the same shuffle.
- `apply_corners` is proved for corners that are `u16`, `u32` or `[F32; 8]`. Other types run the same source.
- Stet's floats have only one NaN, so only `apply_bytes` is proved to keep a NaN's payload.
- A program that says `must not panic` is refused if it converts floats, bytes or records, asks for a shuffle or searches, since some run-time checks remain, though they're proved never to fail. Write `must only panic explicitly` instead, and `claim never panics` on your functions that make those calls.
- The proofs are about the source, and not the machine code.

## What's only tested
- That rotations in floats agree to within rounding. A conversion itself never rounds, but your own arithmetic may add its terms in another order afterward.
- The built vector code, on the processor that runs the tests. test/large.stet compares it with a plain loop for every different shuffle and number type at up to 40 items, and for two conversions on large arrays. test/every_pair.stet tries the built table on every pair of conventions. test/records.stet tries each kind and type of field at 35 strides, and 5 million vertices, both of floats and quantized.
- That the further turn points a camera the right way, for drawn conventions, rotations and camera axes.
- That searches are fast. test/searches.stet gives each 10 seconds, on a mesh, a scene, and 30,000 items of each kind that settle nothing, in several orders.
- That the advised tolerance finds the real convention. tests/tolerances.tests draws tools that store, print and round in different ways.
- That a search lists its answers in order, and which reason a refusal gives, or which field or offset it names.
- That each number type has the size that its name says. The claims about bytes take that size from the code.
- That the presets are as the table above says, and what `MatrixLayout.from_terms` returns.

The presets follow what each tool is known to do, and haven't been run against the tools themselves.
