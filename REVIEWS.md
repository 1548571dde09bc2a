# Reviews

## 2027-01-09, at 45f4f19
No wrong answer, lost data or panic was found. One search is far too slow.

### Bug: a search between lists takes minutes if a mesh's corners are the first example
- **Input.** A mesh of 100,000 vertices and 200,000 triangles, as glTF and Unity store it. Its positions are `i + 1` for `i` in `0..300_000`, its corners are `(i / 3 + i % 3) % 100_000` for `i` in `0..600_000`, and each `after` comes from `apply_f64`. Call `fitting_conversions([corners, positions], Convention.all(), Convention.all())`.
- **Right answer.** The 6,144 conversions that fit, in seconds. The order of the examples doesn't change the question, and `[positions, corners]` takes 9 s. SPEC.md speaks of a few examples, but an `Example` "may hold any number of items", and README.md warns of neither size nor order.
- **What it did.** It found 6,144, in 248 s. With 10,000 vertices the two orders take 23 s and 0.9 s. `fitting_targets` takes 46 ms on the large mesh.

### For the owner to decide
- **A mesh that's quantized to the whole range can't be converted, unless no axis is negated.** The 16-bit positions (-32768, -32768, -32768), (32767, 32767, 32767) are refused from glTF to OpenGL, Blender, Unity and Unreal. Any mesh whose box is fitted to that range has a -32768 on each axis. The refusal is deliberate and changes nothing, but README.md's way around it is only for fractions, and the ticket also names steps of a grid. This is NOTES.md's open question.
- **`apply_corners` scrambles a raw buffer of indexes without warning.** Given the six bytes of the 16-bit indexes (0, 1, 2), from glTF to Unity, it takes each byte for a corner and leaves (256, 0, 512). That's right for 8-bit indexes, and the call to use is `apply_bytes(:triangle_corners, :u16, …)`. But README.md says "whatever their type", and a caller who has the vertices as bytes probably has the indexes so too.

### What was tried
- 240,000 random calls were compared with a separate model, built from change-of-basis matrices. They were split between builds with AVX-512, without it, for development and for JavaScript. They covered packed arrays, shuffles, layouts, records and all three searches, with every kind and number type, odd alignments, minimums, short last records, ties and rounded examples. Every byte, message, offset and order agreed. Valgrind found no bad access in 6,000 of them.
- Buffers of 4.8 GB, both packed and as records, with a refusal near the end. Strides up to the largest Int, offsets at both ends of Int, a layout of a million fields, and meshes converted in parallel.
- README.md's two examples in a new project, and a release of that with `must only panic explicitly` and `claim never panics`.
- The gaps that README.md names: NaNs through `apply_f32`, corners of other types, and a tolerance of half the last place. They're as it says.
- The benchmarks, beside the commit before signed integers. Floats have the same checksum, and the same speed within this machine's noise. Five million quantized vertices took 18 to 22 ms.

## 2027-01-09, at 79928fa
This review looked where the one above didn't. No call converted anything wrongly or panicked. README.md's advice on tolerances can make a search miss, and the slow search isn't only about corners.

### Bug: the tolerance that README.md advises can miss the real convention
- **Input.** README.md says to give "one in the last place" that a tool shows. Each of these is one `:positions` example from glTF to Unity, given to `fitting_targets([example], gltf, tolerance)`.
  1. The tool keeps 32-bit floats and prints six places, so 100.1 shows as 100.099998. The example is (100.1, 2, 3), seen as (-100.099998, 2, 3), with a tolerance of 0.000001.
  2. Both tools print two places, and round ties differently. Python prints 0.125 as 0.12, and JavaScript prints -0.125 as -0.13. The example is (0.12, 2, 3), seen as (-0.13, 2, 3), with a tolerance of 0.01.
- **Right answer.** A caller who follows the advice should get the 16 conventions with Unity's axes. NOTES.md's rule 6 says that a search "never misses the convention that really made" the examples.
- **What it did.** Both found nothing. So did 800 of the 1,000 values 100.0, 100.1, … 199.9 in the first way, and 392 of the 1,000 pairs of neighboring hundredths from 0 to 10 in the second. The search keeps to the tolerance that it's given, so no claim is broken.

### Bug, as above: a search between lists also takes minutes if ties come first
- **Input.** An example of 10,000 identity `:matrices_4x4`, like a scene's unmoved nodes, and one of the position (1, 2, 3). Each `after` comes from `apply_f64`, from glTF to Unity. Call `fitting_conversions([matrices, position], Convention.all(), Convention.all())`.
- **Right answer.** The 12,288 conversions that fit, in seconds, since the other order takes 2.6 s.
- **What it did.** It found 12,288, in 120 s. With as many unit scales in place of the matrices it took 25 s, and with identity quaternions 13 s. So a fix that's only for corners won't be enough.

### For the owner to decide
- **A refusal leaves an array half converted if it's split by `parallel_chunks`, as README.md suggests.** Take the 8-bit positions (1, 2, 3), (4, 5, 6), (-128, 8, 9), (10, 11, 12), from glTF to Unity, in chunks of 6 bytes. That fails with `CannotNegate`, but the first two have become (-1, 2, 3), (-4, 5, 6). The offset is 0, counted from its chunk, and not 6. Each call keeps its promise, but a caller who raises the -128 and tries again converts the first chunk twice. README.md gives no warning.
- **A camera ends up facing away from its scene.** From `gltf` to `opengl`, (x, y, z) becomes (-x, y, -z), and an identity quaternion stays as it is. So a glTF camera that's on +z and looks at the origin moves to -z, and still looks down -z. That's right for models, but glTF's cameras look the opposite way from its models, and README.md doesn't say that they need a half turn. It's also surprising that this conversion changes anything, since OpenGL draws glTF's data as it is.
- **Two more mistakes about an array's shape go unnoticed if its size happens to divide.** glTF pads an 8-bit normal to four bytes, and `apply_bytes` turns (1, 2, 3) 0, (4, 5, 6) 0, (7, 8, 9) 0 into (-1, 2, 3) 0, (4, 5, -6) 0, (7, -8, 9) 0 for Unity. Given three triangles as a `List<[u32; 3]>`, `apply_corners` exchanges two of them and reverses none. README.md rules out both inputs, and the first needs `apply_records`.

### What was tried
- 5,700 generated calls whose conversion, shuffle, layout and size are constants, so that the compiler can specialize them. About a quarter ran at build time. They were split between plain, `--no-avx512`, `--min`, WebAssembly and release builds of a project that adds the package, and all agreed with a separate model.
- A C caller ran 200,000 rounds with buffers that touch unmapped pages, with subnormals, infinities and NaNs, and with flush-to-zero on. Its own AVX-512 loop, from `sources()`, `sign_mask()` and `stride()`, gave the same bits. Four threads converted neighboring slices without disturbing one another.
- `apply_corners` on texts, lists, optionals, unique values, empty records and records of 1 kB. Valgrind found no bad access.
- Eight ways to forge or edit a `Frame`, `Shuffle` or `RecordLayout` from outside. None compiles.
- Buffers of 240 MB with strides from 1 byte to 80 MB, with 1,000 fields, and full of minimums that only move. The slowest was the last, at 0.65 s beside 15 ms without them.
- Searches with no examples, with 100,000, with a million repeated candidates and with tolerances up to infinity. `fitting_targets` took 22 s on the corners of 10 million triangles alone.
- `stet release` of the package passes. No build for ARM was run.
