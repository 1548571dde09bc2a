// Applies a shuffle to a packed array, in place. These calls check the array, and kernels.stet
// converts it. The terms in their claims are defined in rules.stet.

part of shuffles

pub inline fn Shuffle.apply_f32(self, edit numbers: [F32]) fails IncompleteItem {
  claim never panics
  claim terminates
  claim never allocates
  claim fails == (numbers.size % @kind.width != 0)
  claim if fails { identical(numbers, old numbers) }
  claim if succeeds { is_shuffled(@kind, @picks, old numbers, numbers) }

  convert_f32(@kind, self, edit numbers)
}

pub inline fn Shuffle.apply_f64(self, edit numbers: [F64]) fails IncompleteItem {
  claim never panics
  claim terminates
  claim never allocates
  claim fails == (numbers.size % @kind.width != 0)
  claim if fails { identical(numbers, old numbers) }
  claim if succeeds { is_shuffled(@kind, @picks, old numbers, numbers) }

  convert_f64(@kind, self, edit numbers)
}

// Converts numbers as they lie in a file or a GPU's buffer, at any alignment. A float only has its
// bytes moved and its sign bit flipped, so even a NaN's payload is kept.
pub inline fn Shuffle.apply_bytes(self, number_type: NumberType, edit bytes: [u8])
    fails IncompleteItem | NeedsFloats | CannotNegate {
  claim never panics
  claim terminates
  claim never allocates
  claim succeeds
    == (is_storable(@kind, number_type)
      and bytes.size % (@kind.width * number_type.size) == 0
      and are_negatable(@kind, @picks, number_type, old bytes))
  claim if fails { bytes == old bytes }
  claim if succeeds {
    are_bytes_shuffled(@kind, @picks, number_type, old bytes, bytes)
  }

  convert_bytes(@kind, self, number_type, edit bytes)
}

internal inline fn convert_f32<P: Picks>(kind: Kind, picks: P, edit numbers: [F32])
    fails IncompleteItem {
  proved require is_repeating(kind, unpacked(picks))

  claim fails == (numbers.size % kind.width != 0)
  claim if fails { identical(numbers, old numbers) }
  claim if succeeds { is_shuffled(kind, unpacked(picks), old numbers, numbers) }

  check_whole_items(numbers.size, kind.width)
  convert<Floats<F32, 4>, P>(kind, picks, edit numbers)
}

internal inline fn convert_f64<P: Picks>(kind: Kind, picks: P, edit numbers: [F64])
    fails IncompleteItem {
  proved require is_repeating(kind, unpacked(picks))

  claim fails == (numbers.size % kind.width != 0)
  claim if fails { identical(numbers, old numbers) }
  claim if succeeds { is_shuffled(kind, unpacked(picks), old numbers, numbers) }

  check_whole_items(numbers.size, kind.width)
  convert<Floats<F64, 8>, P>(kind, picks, edit numbers)
}

internal inline fn convert_bytes<P: Picks>(
  kind: Kind,
  picks: P,
  number_type: NumberType,
  edit bytes: [u8],
) fails IncompleteItem | NeedsFloats | CannotNegate {
  proved require is_repeating(kind, unpacked(picks))

  claim succeeds
    == (is_storable(kind, number_type)
      and bytes.size % (kind.width * number_type.size) == 0
      and are_negatable(kind, unpacked(picks), number_type, old bytes))
  claim if fails { bytes == old bytes }
  claim if succeeds {
    are_bytes_shuffled(kind, unpacked(picks), number_type, old bytes, bytes)
  }

  if not number_type.can_hold(kind) { fail NeedsFloats { kind } }
  check_whole_items(bytes.size, kind.width * number_type.size)
  if number_type is :i8 { check_negatable<Signed8, P>(kind, picks, bytes) }
  if number_type is :i16 { check_negatable<Signed16, P>(kind, picks, bytes) }
  convert_numbers(kind, picks, number_type, edit bytes)
}

internal inline fn convert_numbers<P: Picks>(
  kind: Kind,
  picks: P,
  number_type: NumberType,
  edit bytes: [u8],
) {
  proved require is_repeating(kind, unpacked(picks))
  proved require bytes.size % (kind.width * number_type.size) == 0

  claim are_bytes_shuffled(kind, unpacked(picks), number_type, old bytes, bytes)

  match number_type {
    :f16 | :u16 => convert<Bits16, P>(kind, picks, edit bytes)
    :f32 | :u32 => convert<Bits32, P>(kind, picks, edit bytes)
    :f64 => convert<Bits64, P>(kind, picks, edit bytes)
    :i8 => convert<Signed8, P>(kind, picks, edit bytes)
    :i16 => convert<Signed16, P>(kind, picks, edit bytes)
  }

  proof numbers_are_their_bytes(kind, unpacked(picks), number_type, old bytes, bytes)
}
