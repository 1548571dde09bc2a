// Gathers the laws that every conversion obeys, which are in laws/. This module is only here for
// its proofs, and the package's users can't import it.

part laws/arrays, laws/geometry, laws/integers, laws/records, laws/searches
part laws/array_lemmas, laws/geometry_lemmas, laws/pick_lemmas, laws/record_lemmas
part laws/refusal_lemmas, laws/search_lemmas

import ./axes {
  Example, are_finite, converted_item, explains_all, explains_item, is_good_example, is_near,
  is_same_item, started_at,
}
import ./conventions { Convention, MatrixLayout }
import ./conversions {
  Conversion, Side, are_records_converted, are_records_negatable, field_at, is_byte_converted,
  is_byte_negated, is_byte_picked, is_item_negatable, item_is_its_bytes, locate, moved_from,
  moves_are_exchanges, offset_of, record_of, source_byte, source_is_in_field,
}
import ./frames { Direction, Frame }
import ./layouts { Field, RecordLayout, end_of }
import ./number_types { NumberType }
import ./shuffles {
  CannotNegate, Kind, Lane, Pick, Shuffle, are_bytes_shuffled, are_negatable, byte_below, is_copied,
  is_minimum, is_shuffled, is_storable, negated_byte,
}
