// Times each kind of array, both in the cache and far too large for it.

import axes { Conversion, Kind, NumberType, blender, unity }

// Both are a whole number of items of every kind.
const small_bytes = 1152 * 64
const large_bytes = 1152 * 250_000

// Returns the best speed of a few rounds, in GB/s, as a column of the table.
fn speed(bytes: Int, convert: fn()) -> Text {
  repeats = max(1, 100_000_000 / bytes)
  var best = 0.0
  for _ in 0..5 {
    start = Clock.monotonic()
    for _ in 0..repeats { convert() }
    best = max(best, F64(bytes * repeats) / (Clock.monotonic() - start).float_seconds() / 1e9)
  }

  best.to_fixed(1).pad_start(8)
}

fn main() {
  conversion = Conversion(from: blender, to: unity)
  for size in [small_bytes, large_bytes] {
    var singles = List.filled(size / 4, F32(1)), doubles = List.filled(size / 8, 1.0)
    var bytes = List.filled(size, u8(1))
    Console.print(
      "{"GB/s on {size / 1000} kB".pad_end(20)}     F32     F64 raw f16 raw f32 raw f64  raw i8 raw i16"
    )
    for kind in Kind.all {
      shuffle = conversion.shuffle(kind)
      columns = [
        speed(size, () => shuffle.apply_f32(edit singles) catch e { panic("{e}") }),
        speed(size, () => shuffle.apply_f64(edit doubles) catch e { panic("{e}") }),
      ]

      byte_columns = NumberType.all.filter(it => it is not :u16 | :u32).map(number_type => {
        // What the last type left behind could hold an integer that can't be negated.
        bytes.fill(1)
        speed(size, () => shuffle.apply_bytes(number_type, edit bytes) catch e { panic("{e}") })
      })

      Console.print("{kind.name.pad_end(20)}{columns.join("")}{byte_columns.join("")}")
    }
  }
}
