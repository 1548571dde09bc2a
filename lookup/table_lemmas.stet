// Steps toward the laws in proved.stet, and the claims in tables.stet.

part of conversions

spec fn is_chained(combined: Pick, earlier: Pick, later: Pick) -> Bool {
  combined.source == earlier.source
    and combined.is_negated == (earlier.is_negated != later.is_negated)
}

internal proof fn chained_picks(first: Conversion, second: Conversion, kind: Kind, lane: Lane) {
  require first.to == second.from, lane < kind.width

  spec whole = Conversion { from: first.from, to: second.to }
  spec later = second.pick(kind, lane)

  claim is_chained(whole.pick(kind, lane), first.pick(kind, later.source), later)

  match kind {
    :matrices_3x3 => chained_matrix_picks(first, second, lane, 3, 3)
    :matrices_3x4 => chained_matrix_picks(first, second, lane, 3, 4)
    :matrices_4x4 => chained_matrix_picks(first, second, lane, 4, 4)
    else => {}
  }
}

proof fn chained_matrix_picks(
  first: Conversion,
  second: Conversion,
  lane: Lane,
  rows: Side,
  columns: Side,
) {
  require first.to == second.from, lane < rows * columns

  spec whole = Conversion { from: first.from, to: second.to }
  spec later = second.matrix_pick(lane, rows, columns)

  claim later.source < rows * columns
  claim is_chained(
    whole.matrix_pick(lane, rows, columns),
    first.matrix_pick(later.source, rows, columns),
    later,
  )

  prove every index in 0..4 {
    is_chained(
      whole.homogeneous_pick(index),
      first.homogeneous_pick(second.homogeneous_pick(index).source),
      second.homogeneous_pick(index),
    )
  }
}

internal proof fn staying_moves_nothing(convention: Convention, kind: Kind, lane: Lane) {
  require lane < kind.width

  spec conversion = Conversion { from: convention, to: convention }

  claim conversion.pick(kind, lane) == Pick { source: lane }

  prove every axis in 0..3 { conversion.position_pick(axis) == Pick { source: axis } }
}

// Conversions that share a slot of the table have the same shuffle.
proof fn same_slot(a: Conversion, kind: Kind, b: Conversion, other_kind: Kind) {
  require a.slot(kind) == b.slot(other_kind)

  claim a.shuffle(kind).picks == b.shuffle(other_kind).picks

  prove a.motion() == b.motion() and a.variant(kind) == b.variant(other_kind)
  prove kind == other_kind

  same_motion(a, b)
  prove every lane in 0..kind.width { a.pick(kind, lane) == b.pick(kind, lane) } by { cases kind }
  first_item_decides(a.shuffle(kind), b.shuffle(kind))
}

proof fn same_motion(a: Conversion, b: Conversion) {
  require a.motion() == b.motion()

  claim every axis in 0..3 { a.position_pick(axis) == b.position_pick(axis) }
  claim a.is_mirrored() == b.is_mirrored()

  picks_show_motion(a)
  picks_show_motion(b)
}

proof fn picks_show_motion(conversion: Conversion) {
  spec x = conversion.position_pick(0)
  spec y = conversion.position_pick(1)
  spec z = conversion.position_pick(2)
  spec is_exchanged = y.source != (x.source + 1) % 3

  claim x.source != y.source and y.source != z.source and x.source != z.source
  claim conversion.motion() / 16 == x.source
  claim conversion.motion() % 16
    == 8 * Int(y.source > z.source)
      + 4 * Int(x.is_negated)
      + 2 * Int(y.is_negated)
      + Int(z.is_negated)
  claim conversion.is_mirrored()
    == ((is_exchanged != x.is_negated) != (y.is_negated != z.is_negated))
}
