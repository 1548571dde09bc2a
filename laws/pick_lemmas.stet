// What a round trip or a chain does to one lane, which the laws of arrays and records build on.

part of proved

spec fn is_chained(combined: Pick, earlier: Pick, later: Pick) -> Bool {
  combined.source == earlier.source
    and combined.is_negated == (earlier.is_negated != later.is_negated)
}

proof fn chained_picks(first: Conversion, second: Conversion, kind: Kind, lane: Lane) {
  require first.to == second.from, lane < kind.width

  spec whole = Conversion { from: first.from, to: second.to }
  spec later = second.pick(kind, lane)

  claim is_chained(whole.pick(kind, lane), first.pick(kind, later.source), later)

  match kind {
    :matrices_3x3 => chained_matrix_picks(first, second, lane, 3, 3)
    :matrices_3x4 => chained_matrix_picks(first, second, lane, 3, 4)
    :matrices_4x4 => chained_matrix_picks(first, second, lane, 4, 4)
    else => {}
  }
}

proof fn chained_matrix_picks(
  first: Conversion,
  second: Conversion,
  lane: Lane,
  rows: Side,
  columns: Side,
) {
  require first.to == second.from, lane < rows * columns

  spec whole = Conversion { from: first.from, to: second.to }
  spec later = second.matrix_pick(lane, rows, columns)

  claim later.source < rows * columns
  claim is_chained(
    whole.matrix_pick(lane, rows, columns),
    first.matrix_pick(later.source, rows, columns),
    later,
  )

  prove every index in 0..4 {
    is_chained(
      whole.homogeneous_pick(index),
      first.homogeneous_pick(second.homogeneous_pick(index).source),
      second.homogeneous_pick(index),
    )
  }
}

proof fn staying_moves_nothing(convention: Convention, kind: Kind, lane: Lane) {
  require lane < kind.width

  spec conversion = Conversion { from: convention, to: convention }

  claim conversion.pick(kind, lane) == Pick { source: lane }

  prove every axis in 0..3 { conversion.position_pick(axis) == Pick { source: axis } }
}

// Each lane gets its own number back, after no sign flips or two.
proof fn there_and_back_restores_each_lane(conversion: Conversion, kind: Kind, lane: Lane) {
  require lane < kind.width

  spec back = conversion.inverse().shuffle(kind).picks[lane]
  spec there = conversion.shuffle(kind).picks[back.source]

  claim back.source < kind.width
  claim there.source == lane and there.is_negated == back.is_negated

  chained_picks(conversion, conversion.inverse(), kind, lane)
  staying_moves_nothing(conversion.from, kind, lane)
}
