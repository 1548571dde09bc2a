// Signed integers convert as floats do. The law reads them as whole numbers, and shares nothing
// with the claims about their bits.

part of proved

// The value of the integer at a position, in two's complement and little-endian.
spec fn integer_at(number_type: NumberType, bytes: [u8], at: Int) -> Int {
  if number_type is :i8 { return signed_byte(bytes.get(at) else 0) }
  Int(bytes.get(2 * at) else 0) + 256 * signed_byte(bytes.get(2 * at + 1) else 0)
}

spec fn signed_byte(byte: u8) -> Int {
  if byte < 128 { Int(byte) } else { Int(byte) - 256 }
}

spec fn have_same_values(number_type: NumberType, bytes: [u8], floats: [F64]) -> Bool {
  bytes.size == floats.size * (if number_type is :i8 { 1 } else { 2 })
    and every at in 0..floats.size { floats[at].to_int() == integer_at(number_type, bytes, at) }
}

// The integers are refused just when one of the floats' answers is too large for them.
pub fn integers_convert_as_floats_do(
  conversion: Conversion,
  kind: Kind,
  number_type: NumberType,
  edit bytes: [u8],
  edit floats: [F64],
) {
  spec too_large = if number_type is :i8 { 128 } else { 32768 }

  require number_type is :i8 | :i16, floats.size % kind.width == 0
  proved require have_same_values(number_type, bytes, floats)

  claim succeeds == every at in 0..floats.size { floats[at].to_int() != too_large }
  claim if succeeds { have_same_values(number_type, bytes, floats) }

  conversion.apply_f64(kind, edit floats)
  prove every at in 0..floats.size {
    floats[at].to_int() == exact_answer(conversion, kind, number_type, bytes, at)
      and (floats[at].to_int() == too_large)
        == is_negated_minimum(conversion, kind, number_type, bytes, at)
  } by {
    source = source_of(conversion, kind, at)
    float_has_the_opposite((old floats)[source], integer_at(number_type, bytes, source))
  }

  conversion.apply_bytes(kind, number_type, edit bytes)
  prove every at in 0..floats.size {
    integer_at(number_type, bytes, at) == exact_answer(conversion, kind, number_type, old bytes, at)
  } by {
    copy_has_the_value(
      number_type,
      old bytes,
      source_of(conversion, kind, at),
      bytes,
      at,
      negates(conversion, kind, at),
    )
  }
}

spec fn exact_answer(
  conversion: Conversion,
  kind: Kind,
  number_type: NumberType,
  bytes: [u8],
  at: Int,
) -> Int {
  require at >= 0

  value = integer_at(number_type, bytes, source_of(conversion, kind, at))
  if negates(conversion, kind, at) { -value } else { value }
}

proof fn float_has_the_opposite(float: F64, value: Int) {
  require -32768 <= value <= 32768, float.to_int() == value

  claim (-float).to_int() == -value
}

proof fn copy_has_the_value(
  number_type: NumberType,
  before: [u8],
  source: Int,
  after: [u8],
  target: Int,
  is_negated: Bool,
) {
  require number_type is :i8 | :i16,
    is_copied(number_type, before, source, after, target, is_negated)
  require not (is_negated and is_minimum(number_type, before, 0, source))

  spec value = integer_at(number_type, before, source)

  claim integer_at(number_type, after, target) == if is_negated { -value } else { value }
}
