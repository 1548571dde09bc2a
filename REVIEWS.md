# Reviews

## 2027-01-09, at 45f4f19
No wrong answer, lost data or panic was found. One search is far too slow.

### Bug: a search between lists takes minutes if a mesh's corners are the first example
- **Input.** A mesh of 100,000 vertices and 200,000 triangles, as glTF and Unity store it. Its positions are `i + 1` for `i` in `0..300_000`, its corners are `(i / 3 + i % 3) % 100_000` for `i` in `0..600_000`, and each `after` comes from `apply_f64`. Call `fitting_conversions([corners, positions], Convention.all(), Convention.all())`.
- **Right answer.** The 6,144 conversions that fit, in seconds. The order of the examples doesn't change the question, and `[positions, corners]` takes 9 s. SPEC.md speaks of a few examples, but an `Example` "may hold any number of items", and README.md warns of neither size nor order.
- **What it did.** It found 6,144, in 248 s. With 10,000 vertices the two orders take 23 s and 0.9 s. `fitting_targets` takes 46 ms on the large mesh.

### For the owner to decide
- **A mesh that's quantized to the whole range can't be converted, unless no axis is negated.** The 16-bit positions (-32768, -32768, -32768), (32767, 32767, 32767) are refused from glTF to OpenGL, Blender, Unity and Unreal. Any mesh whose box is fitted to that range has a -32768 on each axis. The refusal is deliberate and changes nothing, but README.md's way around it is only for fractions, and the ticket also names steps of a grid. This is NOTES.md's open question.
- **`apply_corners` scrambles a raw buffer of indexes without warning.** Given the six bytes of the 16-bit indexes (0, 1, 2), from glTF to Unity, it takes each byte for a corner and leaves (256, 0, 512). That's right for 8-bit indexes, and the call to use is `apply_bytes(:triangle_corners, :u16, …)`. But README.md says "whatever their type", and a caller who has the vertices as bytes probably has the indexes so too.

### What was tried
- 240,000 random calls were compared with a separate model, built from change-of-basis matrices. They were split between builds with AVX-512, without it, for development and for JavaScript. They covered packed arrays, shuffles, layouts, records and all three searches, with every kind and number type, odd alignments, minimums, short last records, ties and rounded examples. Every byte, message, offset and order agreed. Valgrind found no bad access in 6,000 of them.
- Buffers of 4.8 GB, both packed and as records, with a refusal near the end. Strides up to the largest Int, offsets at both ends of Int, a layout of a million fields, and meshes converted in parallel.
- README.md's two examples in a new project, and a release of that with `must only panic explicitly` and `claim never panics`.
- The gaps that README.md names: NaNs through `apply_f32`, corners of other types, and a tolerance of half the last place. They're as it says.
- The benchmarks, beside the commit before signed integers. Floats have the same checksum, and the same speed within this machine's noise. Five million quantized vertices took 18 to 22 ms.
