// What the loops in minimums.stet have found.

part of conversions

spec fn is_column_negatable(
  kind: Kind,
  picks: [Pick],
  number_type: NumberType,
  column: Column,
  bytes: [u8],
) -> Bool {
  every at in 0..bytes.size {
    if column.has_item_at(at) { is_item_negatable(kind, picks, number_type, bytes, at) }
  }
}

spec fn Column.has_item_at(self, at: Int) -> Bool {
  at >= 0 and @first <= record_of(@stride, at) < @end and offset_of(@stride, at) == @offset
}
