// Steps toward the laws in records.stet.

part of proved

proof fn item_bytes_chain(first: Conversion, second: Conversion, field: Field, k: Int) {
  spec number_type = field.number_type

  require first.to == second.from, 0 <= k < field.kind.width * number_type.size

  spec whole = Conversion { from: first.from, to: second.to }.shuffle(field.kind).picks
  spec earlier = first.shuffle(field.kind).picks
  spec later = second.shuffle(field.kind).picks
  spec middle = source_byte(later, number_type, k)

  claim source_byte(whole, number_type, k) == source_byte(earlier, number_type, middle)
  claim is_byte_negated(whole, number_type, k)
    == (is_byte_negated(earlier, number_type, middle) != is_byte_negated(later, number_type, k))
  claim middle % number_type.size == k % number_type.size

  spec lane = k / number_type.size
  chained_picks(first, second, field.kind, lane)
}

proof fn record_bytes_chain(
  first: Conversion,
  second: Conversion,
  layout: RecordLayout,
  before: [u8],
  halfway: [u8],
  at: Int,
  byte: u8,
) {
  require first.to == second.from, at >= 0, are_records_converted(first, layout, before, halfway)
  require is_byte_converted(second, layout, halfway, moved_from(second, layout, at), byte)

  spec whole = Conversion { from: first.from, to: second.to }

  claim is_byte_converted(whole, layout, before, moved_from(whole, layout, at), byte)

  from = moved_from(second, layout, at)
  moves_are_exchanges(second, layout, at)
  moves_are_exchanges(first, layout, from)
  moves_are_exchanges(whole, layout, at)
  prove moved_from(whole, layout, at) == moved_from(first, layout, from)
  prove is_byte_converted(first, layout, before, moved_from(first, layout, from), halfway[from])

  offset = offset_of(layout.stride, at)
  if layout.fields.get(field_at(layout, offset)) is some(field) {
    k = offset - field.offset
    (earlier, later) = (first.shuffle(field.kind).picks, second.shuffle(field.kind).picks)
    number_type = field.number_type
    picked = source_byte(later, number_type, k)
    middle = from - k + picked
    source_is_in_field(second, layout, from)
    moves_are_exchanges(first, layout, middle)
    prove moved_from(first, layout, middle) - middle == moved_from(first, layout, from) - from
    prove is_byte_converted(
      first,
      layout,
      before,
      moved_from(first, layout, middle),
      halfway[middle],
    )
    item_bytes_chain(first, second, field, k)

    // An integer's high byte also depends on its low one, which takes the same path.
    if number_type is :i16 and k % 2 == 1 {
      low_byte_is_beside(first, layout, field, before, halfway, middle, picked)
    }

    source = moved_from(first, layout, middle) - picked + source_byte(earlier, number_type, picked)
    negations_cancel(
      number_type,
      k % number_type.size,
      before[source],
      byte_below(number_type, before, source, picked),
      byte_below(number_type, halfway, middle, k),
    )
  }
}

proof fn negations_cancel(number_type: NumberType, k: Int, byte: u8, below: u8, then_below: u8) {
  require (below == 0) == (then_below == 0)

  spec negated = negated_byte(number_type, k, byte, below)

  claim negated_byte(number_type, k, negated, then_below) == byte
  claim negated_byte(number_type, k, byte, then_below) == negated
}

proof fn low_byte_is_beside(
  conversion: Conversion,
  layout: RecordLayout,
  field: Field,
  before: [u8],
  after: [u8],
  at: Int,
  k: Int,
) {
  require are_records_converted(conversion, layout, before, after), 0 <= at < after.size
  require layout.fields.has(field),
    field.number_type is :i16,
    0 <= k < 2 * field.kind.width,
    k % 2 == 1
  require offset_of(layout.stride, at) == field.offset + k

  spec picks = conversion.shuffle(field.kind).picks
  spec source = moved_from(conversion, layout, at) - k + source_byte(picks, :i16, k)

  claim at >= 1 and before.get(source - 1) is some(low) and (after[at - 1] == 0) == (low == 0)

  locate(layout.stride, record_of(layout.stride, at), after.size)
  moves_are_exchanges(conversion, layout, at)
  prove is_byte_picked(
    picks,
    :i16,
    before,
    moved_from(conversion, layout, at) - k,
    k - 1,
    after[at - 1],
  )
  prove source_byte(picks, :i16, k - 1) == source_byte(picks, :i16, k) - 1
}

proof fn records_chain(
  first: Conversion,
  second: Conversion,
  layout: RecordLayout,
  before: [u8],
  halfway: [u8],
  after: [u8],
) {
  require first.to == second.from, are_records_converted(first, layout, before, halfway)
  require are_records_converted(second, layout, halfway, after)

  spec whole = Conversion { from: first.from, to: second.to }

  claim are_records_converted(whole, layout, before, after)

  prove every at in 0..before.size {
    is_byte_converted(whole, layout, before, moved_from(whole, layout, at), after[at])
  } by {
    record_bytes_chain(first, second, layout, before, halfway, at, after[at])
  }
}

proof fn item_bytes_stay(convention: Convention, field: Field, k: Int) {
  require 0 <= k < field.kind.width * field.number_type.size

  spec picks = Conversion { from: convention, to: convention }.shuffle(field.kind).picks

  claim source_byte(picks, field.number_type, k) == k
    and not is_byte_negated(picks, field.number_type, k)

  staying_moves_nothing(convention, field.kind, k / field.number_type.size)
}

proof fn records_go_back(
  conversion: Conversion,
  layout: RecordLayout,
  before: [u8],
  there: [u8],
  back: [u8],
) {
  require are_records_converted(conversion, layout, before, there)
  require are_records_converted(conversion.inverse(), layout, there, back)

  claim back == before

  records_chain(conversion, conversion.inverse(), layout, before, there, back)
  prove every at in 0..before.size { back[at] == before[at] } by {
    moves_are_exchanges(Conversion { from: conversion.from, to: conversion.from }, layout, at)
    offset = offset_of(layout.stride, at)
    if layout.fields.get(field_at(layout, offset)) is some(field) {
      item_bytes_stay(conversion.from, field, offset - field.offset)
    }
  }
}

proof fn record_is_inside(conversion: Conversion, layout: RecordLayout, size: Int, record: Int) {
  require record >= 0, record * layout.stride < size, layout.accepts(size)

  spec start = record * layout.stride
  spec moved = new_start(conversion, layout, record)

  claim start >= 0 and moved >= 0
  claim every field in layout.fields { start + end_of(field) <= size }
  claim moved == start or moved + layout.stride <= size
}

proof fn byte_moves_with_its_record(
  conversion: Conversion,
  layout: RecordLayout,
  record: Int,
  offset: Int,
) {
  require record >= 0, 0 <= offset < layout.stride

  spec at = record * layout.stride + offset
  spec to = new_start(conversion, layout, record) + offset

  claim at >= 0 and offset_of(layout.stride, at) == offset
  claim to >= 0 and moved_from(conversion, layout, to) == at

  moves_are_exchanges(conversion, layout, to)
}

// A corner of a flat triangle is the converted position of the corner that it comes from.
proof fn corner_is_a_position(
  conversion: Conversion,
  number_type: NumberType,
  corner: Int,
  k: Int,
) {
  spec size = 3 * number_type.size

  require 0 <= corner < 3, 0 <= k < size

  spec flat = conversion.shuffle(:triangle_positions).picks
  spec position = conversion.shuffle(:positions).picks
  spec source = conversion.shuffle(:triangle_corners).picks[corner].source

  claim 0 <= source_byte(position, number_type, k) < size
  claim source_byte(flat, number_type, times(corner, size) + k)
    == times(source, size) + source_byte(position, number_type, k)
  claim is_byte_negated(flat, number_type, times(corner, size) + k)
    == is_byte_negated(position, number_type, k)

  lane = k / number_type.size

  prove flat[3 * corner + lane].source == 3 * source + position[lane].source
    and flat[3 * corner + lane].is_negated == position[lane].is_negated
}

spec fn is_gathered(
  layout: RecordLayout,
  bytes: [u8],
  triangle: Int,
  field: Field,
  flat: [u8],
) -> Bool {
  size = end_of(field) - field.offset
  a = 3 * triangle * layout.stride + field.offset
  flat.size == 3 * size and every k in 0..flat.size {
    corner = if k < size { 0 } else if k < 2 * size { 1 } else { 2 }
    bytes.get(a + times(corner, layout.stride) + k - times(corner, size)) == flat[k]
  }
}

// This keeps a product of two unknowns out of the proofs.
spec fn times(corner: Int, size: Int) -> Int {
  if corner == 0 { 0 } else if corner == 1 { size } else { 2 * size }
}

proof fn corner_is_converted(
  conversion: Conversion,
  layout: RecordLayout,
  triangle: Int,
  field: Field,
  before: [u8],
  after: [u8],
  corner: Int,
  k: Int,
) {
  spec a = 3 * triangle * layout.stride + field.offset
  spec at = a + times(corner, layout.stride) + k

  require layout.is_triangles, layout.fields.has(field), triangle >= 0, 0 <= corner < 3
  require 0 <= k < end_of(field) - field.offset, 0 <= at < after.size
  require are_records_converted(conversion, layout, before, after)

  spec source = conversion.shuffle(:triangle_corners).picks[corner].source
  spec picks = conversion.shuffle(field.kind).picks

  claim is_byte_picked(
    picks,
    field.number_type,
    before,
    a + times(source, layout.stride),
    k,
    after[at],
  )

  byte_moves_with_its_record(conversion, layout, 3 * triangle + source, field.offset + k)
}

proof fn triangle_is_flat(
  conversion: Conversion,
  layout: RecordLayout,
  triangle: Int,
  field: Field,
  before: [u8],
  after: [u8],
  gathered: [u8],
  flat: [u8],
  from_records: [u8],
) {
  spec picks = conversion.shuffle(:triangle_positions).picks
  spec size = 3 * field.number_type.size

  require layout.is_triangles, layout.fields.has(field), field.kind == :positions, triangle >= 0
  require are_records_converted(conversion, layout, before, after)
  require is_gathered(layout, before, triangle, field, gathered)
  require is_gathered(layout, after, triangle, field, from_records)
  require are_bytes_shuffled(:triangle_positions, picks, field.number_type, gathered, flat)

  claim flat == from_records

  item_is_its_bytes(:triangle_positions, picks, field.number_type, gathered, flat)
  prove every k in 0..flat.size { flat[k] == from_records[k] } by {
    corner = if k < size { 0 } else if k < 2 * size { 1 } else { 2 }
    corner_is_a_position(conversion, field.number_type, corner, k - times(corner, size))
    corner_is_converted(
      conversion,
      layout,
      triangle,
      field,
      before,
      after,
      corner,
      k - times(corner, size),
    )
  }
}
