// The laws that every conversion obeys. This file is only here for its proofs, and the
// package's users can't import it.

part laws/arrays, laws/geometry, laws/integers, laws/records, laws/searches
part laws/array_lemmas, laws/geometry_lemmas, laws/record_lemmas, laws/refusal_lemmas

import ./axes {
  Example, an_exact_example_is_explained, are_finite, corners_ignore_the_tolerance,
  explained_numbers_are_near, explained_triangles_are_the_same, is_same_triangle, more_is_explained,
}
import ./conventions { Convention, MatrixLayout }
import ./conversions {
  Conversion, are_records_converted, are_records_negatable, chained_picks, field_at,
  is_byte_converted, is_byte_picked, is_item_negatable, item_is_its_bytes, locate, moved_from,
  moves_are_exchanges, offset_of, record_of, sign_flip, source_byte, source_is_in_field,
  staying_moves_nothing,
}
import ./frames { Direction, Frame }
import ./layouts { Field, RecordLayout, end_of }
import ./number_types { NumberType }
import ./shuffles {
  CannotNegate, Kind, Lane, Pick, are_bytes_shuffled, are_negatable, byte_below, flipped,
  has_no_opposite, is_copied, is_shuffled, negating_flip,
}

// Each lane gets its own number back, after no sign flips or two.
pub proof fn there_and_back_restores_each_lane(conversion: Conversion, kind: Kind, lane: Lane) {
  require lane < kind.width

  spec back = conversion.inverse().shuffle(kind).picks[lane]
  spec there = conversion.shuffle(kind).picks[back.source]

  claim back.source < kind.width
  claim there.source == lane and there.is_negated == back.is_negated

  chained_picks(conversion, conversion.inverse(), kind, lane)
  staying_moves_nothing(conversion.from, kind, lane)
}

pub proof fn a_chain_equals_its_steps(
  first: Conversion,
  second: Conversion,
  kind: Kind,
  lane: Lane,
) {
  require first.to == second.from, lane < kind.width

  spec later = second.shuffle(kind).picks[lane]
  spec earlier = first.shuffle(kind).picks[later.source]
  spec combined = first.then(second).shuffle(kind).picks[lane]

  claim combined.source == earlier.source
    and combined.is_negated == (earlier.is_negated != later.is_negated)

  chained_picks(first, second, kind, lane)
}
