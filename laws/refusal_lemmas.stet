// Steps toward the laws in arrays.stet and records.stet that a buffer of signed integers isn't
// refused: on its way back, by a combined chain, or as a packed array.

part of proved

// Only a minimum becomes a minimum, whether or not it's negated.
proof fn minimum_is_copied(
  first: Conversion,
  second: Conversion,
  kind: Kind,
  number_type: NumberType,
  before: [u8],
  halfway: [u8],
  at: Int,
) {
  require before.size % (kind.width * number_type.size) == 0,
    0 <= at < before.size / number_type.size
  require are_bytes_shuffled(kind, first.shuffle(kind).picks, number_type, before, halfway)

  spec middle = source_of(second, kind, at)

  claim 0 <= middle < before.size / number_type.size
  claim is_minimum(number_type, halfway, 0, middle)
    == is_minimum(number_type, before, 0, source_of(first, kind, middle))

  prove 0 <= middle < before.size / number_type.size
  copy_keeps_minimum(
    number_type,
    before,
    source_of(first, kind, middle),
    halfway,
    middle,
    negates(first, kind, middle),
  )
}

proof fn copy_keeps_minimum(
  number_type: NumberType,
  before: [u8],
  source: Int,
  after: [u8],
  target: Int,
  is_negated: Bool,
) {
  require is_copied(number_type, before, source, after, target, is_negated)

  claim is_minimum(number_type, after, 0, target) == is_minimum(number_type, before, 0, source)
}

// Whether the number that ends up at `at` is a minimum, and is negated on the way.
spec fn is_negated_minimum(
  conversion: Conversion,
  kind: Kind,
  number_type: NumberType,
  bytes: [u8],
  at: Int,
) -> Bool {
  require at >= 0

  negates(conversion, kind, at)
    and is_minimum(number_type, bytes, 0, source_of(conversion, kind, at))
}

proof fn bytes_can_go_back(
  conversion: Conversion,
  kind: Kind,
  number_type: NumberType,
  before: [u8],
  there: [u8],
) {
  require before.size % (kind.width * number_type.size) == 0
  require are_negatable(kind, conversion.shuffle(kind).picks, number_type, before)
  require are_bytes_shuffled(kind, conversion.shuffle(kind).picks, number_type, before, there)

  spec back = conversion.inverse()

  claim are_negatable(kind, back.shuffle(kind).picks, number_type, there)

  prove every at in 0..before.size / number_type.size {
    not is_negated_minimum(back, kind, number_type, there, at)
  } by {
    there_and_back_restores_each_lane(conversion, kind, at % kind.width)
    minimum_is_copied(conversion, back, kind, number_type, before, there, at)
  }
}

proof fn bytes_can_chain(
  first: Conversion,
  second: Conversion,
  kind: Kind,
  number_type: NumberType,
  before: [u8],
  halfway: [u8],
) {
  require first.to == second.from, before.size % (kind.width * number_type.size) == 0
  require are_negatable(kind, first.shuffle(kind).picks, number_type, before)
  require are_bytes_shuffled(kind, first.shuffle(kind).picks, number_type, before, halfway)
  require are_negatable(kind, second.shuffle(kind).picks, number_type, halfway)

  spec whole = Conversion { from: first.from, to: second.to }

  claim are_negatable(kind, whole.shuffle(kind).picks, number_type, before)

  prove every at in 0..before.size / number_type.size {
    not is_negated_minimum(whole, kind, number_type, before, at)
  } by {
    sources_chain(first, second, kind, at)
    minimum_is_copied(first, second, kind, number_type, before, halfway, at)
  }
}

spec fn is_field_negatable(conversion: Conversion, field: Field, bytes: [u8], start: Int) -> Bool {
  is_item_negatable(
    field.kind,
    conversion.shuffle(field.kind).picks,
    field.number_type,
    bytes,
    start,
  )
}

// The field's items at `start` and at `other` change places, or else those are the same.
proof fn item_moves_with_its_record(
  conversion: Conversion,
  layout: RecordLayout,
  field: Field,
  size: Int,
  start: Int,
) {
  require layout.accepts(size), layout.fields.has(field)
  require 0 <= start < size, offset_of(layout.stride, start) == field.offset

  spec other = moved_from(conversion, layout, start)
  spec item_size = end_of(field) - field.offset

  claim 0 <= other and other + item_size <= size and start + item_size <= size
  claim offset_of(layout.stride, other) == field.offset
    and moved_from(conversion, layout, other) == start
  claim every k in 0..item_size {
    moved_from(conversion, layout, start + k) == other + k
      and offset_of(layout.stride, other + k) == field.offset + k
  }

  record = record_of(layout.stride, start)
  locate(layout.stride, record, size)
  moves_are_exchanges(conversion, layout, start)
  moves_are_exchanges(conversion, layout, other)
  prove every k in 0..item_size {
    moved_from(conversion, layout, start + k) == other + k
      and offset_of(layout.stride, other + k) == field.offset + k
  } by {
    // Each byte of the item is in the same record as its first, so it moves as far.
    moves_are_exchanges(conversion, layout, start + k)
  }
}

proof fn minimum_moves_with_its_item(
  conversion: Conversion,
  layout: RecordLayout,
  field: Field,
  before: [u8],
  after: [u8],
  start: Int,
  lane: Lane,
) {
  require layout.accepts(before.size), layout.fields.has(field), lane < field.kind.width
  require 0 <= start < before.size, offset_of(layout.stride, start) == field.offset
  require are_records_converted(conversion, layout, before, after)

  spec other = moved_from(conversion, layout, start)
  spec picks = conversion.shuffle(field.kind).picks

  claim is_minimum(field.number_type, after, start, lane)
    == is_minimum(field.number_type, before, other, picks[lane].source)

  item_moves_with_its_record(conversion, layout, field, before.size, start)
  prove every k in 0..end_of(field) - field.offset {
    is_byte_picked(picks, field.number_type, before, other, k, after[start + k])
  }

  picked_bytes_keep_minimum(picks, field.number_type, before, other, after, start, lane)
}

proof fn picked_bytes_keep_minimum(
  picks: [Pick],
  number_type: NumberType,
  before: [u8],
  other: Int,
  after: [u8],
  start: Int,
  lane: Lane,
) {
  spec low = number_type.size * lane
  spec high = low + number_type.size - 1

  require lane < picks.size, start >= 0, start + high < after.size
  require is_byte_picked(picks, number_type, before, other, low, after[start + low])
  require is_byte_picked(picks, number_type, before, other, high, after[start + high])

  claim is_minimum(number_type, after, start, lane)
    == is_minimum(number_type, before, other, picks[lane].source)
}

proof fn records_can_go_back(
  conversion: Conversion,
  layout: RecordLayout,
  before: [u8],
  there: [u8],
) {
  require layout.accepts(before.size), are_records_negatable(conversion, layout, before)
  require are_records_converted(conversion, layout, before, there)

  claim are_records_negatable(conversion.inverse(), layout, there)

  prove every at in 0..before.size {
    every field in layout.fields {
      if offset_of(layout.stride, at) == field.offset {
        is_field_negatable(conversion.inverse(), field, there, at)
      }
    }
  } by {
    if offset_of(layout.stride, at) == field.offset {
      item_moves_with_its_record(conversion, layout, field, before.size, at)
      back = conversion.inverse().shuffle(field.kind).picks
      prove every lane in 0..field.kind.width {
        not (back[lane].is_negated and is_minimum(field.number_type, there, at, back[lane].source))
      } by {
        there_and_back_restores_each_lane(conversion, field.kind, lane)
        minimum_moves_with_its_item(conversion, layout, field, before, there, at, back[lane].source)
      }
    }
  }
}

proof fn records_can_chain(
  first: Conversion,
  second: Conversion,
  layout: RecordLayout,
  before: [u8],
  halfway: [u8],
) {
  require first.to == second.from, layout.accepts(before.size)
  require are_records_negatable(first, layout, before),
    are_records_converted(first, layout, before, halfway)
  require are_records_negatable(second, layout, halfway)

  spec whole = Conversion { from: first.from, to: second.to }

  claim are_records_negatable(whole, layout, before)

  prove every at in 0..before.size {
    every field in layout.fields {
      if offset_of(layout.stride, at) == field.offset {
        is_field_negatable(whole, field, before, at)
      }
    }
  } by {
    if offset_of(layout.stride, at) == field.offset {
      other = moved_from(first, layout, at)
      item_moves_with_its_record(first, layout, field, before.size, at)
      picks = whole.shuffle(field.kind).picks
      prove every lane in 0..field.kind.width {
        not (picks[lane].is_negated
          and is_minimum(field.number_type, before, at, picks[lane].source))
      } by {
        chained_picks(first, second, field.kind, lane)
        middle = second.shuffle(field.kind).picks[lane].source
        minimum_moves_with_its_item(first, layout, field, before, halfway, other, middle)
      }
    }
  }
}

proof fn field_is_negatable(
  conversion: Conversion,
  layout: RecordLayout,
  bytes: [u8],
  record: Int,
  field: Field,
) {
  spec start = record * layout.stride + field.offset

  require record >= 0, start < bytes.size, layout.fields.has(field)
  require are_records_negatable(conversion, layout, bytes)

  claim is_field_negatable(conversion, field, bytes, start)
}

proof fn item_is_an_array(
  conversion: Conversion,
  field: Field,
  bytes: [u8],
  start: Int,
  item: [u8],
) {
  spec end = start + end_of(field) - field.offset

  require 0 <= start, end <= bytes.size, item == bytes[start..end]

  claim are_negatable(field.kind, conversion.shuffle(field.kind).picks, field.number_type, item)
    == is_field_negatable(conversion, field, bytes, start)
}

proof fn triangle_is_negatable(
  conversion: Conversion,
  layout: RecordLayout,
  triangle: Int,
  field: Field,
  bytes: [u8],
  gathered: [u8],
) {
  require layout.fields.has(field), field.kind == :positions, triangle >= 0
  require 3 * (triangle + 1) * layout.stride <= bytes.size
  require are_records_negatable(conversion, layout, bytes),
    is_gathered(layout, bytes, triangle, field, gathered)

  spec flat = conversion.shuffle(:triangle_positions).picks

  claim are_negatable(:triangle_positions, flat, field.number_type, gathered)

  prove every lane in 0..9 {
    not (flat[lane].is_negated and is_minimum(field.number_type, gathered, 0, flat[lane].source))
  } by {
    corner = flat[lane].source / 3
    pick = conversion.shuffle(:positions).picks[lane % 3]
    prove 0 <= corner < 3 and flat[lane] == Pick { ..pick, source: 3 * corner + pick.source }
    field_is_negatable(conversion, layout, bytes, 3 * triangle + corner, field)
  }
}
