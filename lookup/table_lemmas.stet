// Steps toward the claims in tables.stet.

part of conversions

// Conversions that share a slot of the table have the same shuffle.
proof fn same_slot(a: Conversion, kind: Kind, b: Conversion, other_kind: Kind) {
  require a.slot(kind) == b.slot(other_kind)

  claim a.shuffle(kind).picks == b.shuffle(other_kind).picks

  prove a.motion() == b.motion() and a.variant(kind) == b.variant(other_kind)
  prove kind == other_kind

  same_motion(a, b)
  prove every lane in 0..kind.width { a.pick(kind, lane) == b.pick(kind, lane) } by { cases kind }
  first_item_decides(a.shuffle(kind), b.shuffle(kind))
}

proof fn same_motion(a: Conversion, b: Conversion) {
  require a.motion() == b.motion()

  claim every axis in 0..3 { a.position_pick(axis) == b.position_pick(axis) }
  claim a.is_mirrored() == b.is_mirrored()

  picks_show_motion(a)
  picks_show_motion(b)
}

proof fn picks_show_motion(conversion: Conversion) {
  spec x = conversion.position_pick(0)
  spec y = conversion.position_pick(1)
  spec z = conversion.position_pick(2)
  spec is_exchanged = y.source != (x.source + 1) % 3

  claim x.source != y.source and y.source != z.source and x.source != z.source
  claim conversion.motion() / 16 == x.source
  claim conversion.motion() % 16
    == 8 * Int(y.source > z.source)
      + 4 * Int(x.is_negated)
      + 2 * Int(y.is_negated)
      + Int(z.is_negated)
  claim conversion.is_mirrored()
    == ((is_exchanged != x.is_negated) != (y.is_negated != z.is_negated))
}
