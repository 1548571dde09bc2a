// Steps toward the laws in proved_records.stet.

part of proved

proof fn item_bytes_chain(first: Conversion, second: Conversion, field: Field, k: Int) {
  spec number_type = field.number_type

  require first.to == second.from, 0 <= k < field.kind.width * number_type.size

  spec whole = Conversion { from: first.from, to: second.to }.shuffle(field.kind).picks
  spec earlier = first.shuffle(field.kind).picks
  spec later = second.shuffle(field.kind).picks
  spec middle = source_byte(later, number_type, k)

  claim source_byte(whole, number_type, k) == source_byte(earlier, number_type, middle)
  claim sign_flip(whole, number_type, k)
    == sign_flip(earlier, number_type, middle) ^ sign_flip(later, number_type, k)

  spec lane = k / number_type.size
  prove 0 <= lane < field.kind.width by { cases number_type }
  chained_picks(first, second, field.kind, lane)
  prove middle / number_type.size == later[lane].source
      and middle % number_type.size == k % number_type.size by {
    cases number_type
  }
}

proof fn record_bytes_chain(
  first: Conversion,
  second: Conversion,
  layout: RecordLayout,
  before: [u8],
  halfway: [u8],
  at: Int,
  byte: u8,
) {
  require first.to == second.from, at >= 0, are_records_converted(first, layout, before, halfway)
  require is_byte_converted(second, layout, halfway, moved_from(second, layout, at), byte)

  spec whole = Conversion { from: first.from, to: second.to }

  claim is_byte_converted(whole, layout, before, moved_from(whole, layout, at), byte)

  from = moved_from(second, layout, at)
  moves_are_exchanges(second, layout, at)
  moves_are_exchanges(first, layout, from)
  moves_are_exchanges(whole, layout, at)
  prove moved_from(whole, layout, at) == moved_from(first, layout, from)
  prove is_byte_converted(first, layout, before, moved_from(first, layout, from), halfway[from])

  offset = offset_of(layout.stride, at)
  if layout.fields.get(field_at(layout, offset)) is some(field) {
    k = offset - field.offset
    middle = from - k + source_byte(second.shuffle(field.kind).picks, field.number_type, k)
    source_is_in_field(second, layout, from)
    moves_are_exchanges(first, layout, middle)
    prove moved_from(first, layout, middle) - middle == moved_from(first, layout, from) - from
    prove is_byte_converted(
      first,
      layout,
      before,
      moved_from(first, layout, middle),
      halfway[middle],
    )
    item_bytes_chain(first, second, field, k)
  }
}

proof fn records_chain(
  first: Conversion,
  second: Conversion,
  layout: RecordLayout,
  before: [u8],
  halfway: [u8],
  after: [u8],
) {
  require first.to == second.from, are_records_converted(first, layout, before, halfway)
  require are_records_converted(second, layout, halfway, after)

  spec whole = Conversion { from: first.from, to: second.to }

  claim are_records_converted(whole, layout, before, after)

  prove every at in 0..before.size {
    is_byte_converted(whole, layout, before, moved_from(whole, layout, at), after[at])
  } by {
    record_bytes_chain(first, second, layout, before, halfway, at, after[at])
  }
}

proof fn item_bytes_stay(convention: Convention, field: Field, k: Int) {
  require 0 <= k < field.kind.width * field.number_type.size

  spec picks = Conversion { from: convention, to: convention }.shuffle(field.kind).picks

  claim source_byte(picks, field.number_type, k) == k
    and sign_flip(picks, field.number_type, k) == 0

  staying_moves_nothing(convention, field.kind, k / field.number_type.size)
}

proof fn records_go_back(
  conversion: Conversion,
  layout: RecordLayout,
  before: [u8],
  there: [u8],
  back: [u8],
) {
  require are_records_converted(conversion, layout, before, there)
  require are_records_converted(conversion.inverse(), layout, there, back)

  claim back == before

  records_chain(conversion, conversion.inverse(), layout, before, there, back)
  prove every at in 0..before.size { back[at] == before[at] } by {
    moves_are_exchanges(Conversion { from: conversion.from, to: conversion.from }, layout, at)
    offset = offset_of(layout.stride, at)
    if layout.fields.get(field_at(layout, offset)) is some(field) {
      item_bytes_stay(conversion.from, field, offset - field.offset)
    }
  }
}

proof fn record_is_inside(conversion: Conversion, layout: RecordLayout, size: Int, record: Int) {
  require record >= 0, record * layout.stride < size, layout.accepts(size)

  spec start = record * layout.stride
  spec moved = new_start(conversion, layout, record)

  claim start >= 0 and moved >= 0
  claim every field in layout.fields { start + end_of(field) <= size }
  claim moved == start or moved + layout.stride <= size

  full = size / layout.stride
  prove record <= full
  if record < full { mul_monotonic(record + 1, full, layout.stride) }
  if record + 1 < full { mul_monotonic(record + 2, full, layout.stride) }
}

proof fn byte_moves_with_its_record(
  conversion: Conversion,
  layout: RecordLayout,
  record: Int,
  offset: Int,
) {
  require record >= 0, 0 <= offset < layout.stride

  spec at = record * layout.stride + offset
  spec to = new_start(conversion, layout, record) + offset

  claim at >= 0 and offset_of(layout.stride, at) == offset
  claim to >= 0 and moved_from(conversion, layout, to) == at

  size = at + layout.stride + 1
  locate(layout.stride, record, size)
  locate(layout.stride, record + 1, size)
  if record > 0 { locate(layout.stride, record - 1, size) }
  moves_are_exchanges(conversion, layout, to)
}
