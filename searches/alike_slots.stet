// Says which slots of the table of shuffles hold the same one, so that a search tries it only once.

part of axes

// Returns the first slot that has the same kind and shuffle as this one. Many do, and the 96 slots
// for corners hold only two shuffles.
inline fn first_alike(motion: Motion, variant: Variant) -> Slot {
  claim every kind: Kind {
    if is_variant_of(kind, variant) { slot_contents(result).0 == kind }
  }

  claim slot_contents(result).1 == packed_shuffle(motion, variant)

  Int(alike_table.firsts[slot(motion, variant)])
}

type StoredSlot = u16 where it < slot_count

type AlikeTable { firsts: [StoredSlot; slot_count] }
  where every at in 0..slot_count { slot_contents(Int(firsts[at])) == slot_contents(at) }

const alike_table: AlikeTable = AlikeTable { firsts: all_firsts() }

fn all_firsts() -> [StoredSlot; slot_count] {
  var all: [StoredSlot; slot_count] = [0; slot_count], seen = Map<(Kind, PackedPicks), StoredSlot>()
  for at, edit first in all { first = seen.get_or_insert(slot_contents(at), u16(at)) }
  all
}
