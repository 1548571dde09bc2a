// A table of every shuffle, which is filled when the program is built.
//
// A shuffle depends only on a conversion's motion and the kind's variant, and the table has
// a *slot* for each pair of those.

part of conversions

internal const slot_count = motion_count * variant_count
internal type Slot = Int where 0 <= it < slot_count

internal inline fn slot(motion: Motion, variant: Variant) -> Slot {
  motion_count * variant + motion
}

fn Conversion.slot(self, kind: Kind) -> Slot { slot(@motion(), @variant(kind)) }

// Returns what `shuffle` would, without deriving it.
internal inline fn Conversion.packed(self, kind: Kind) -> read PackedPicks {
  claim unpacked(result) == @shuffle(kind).picks

  spec sample = samples.by_slot[@slot(kind)]
  proof same_slot(self, kind, sample.1, sample.0)
  packed_shuffle(@motion(), @variant(kind))
}

internal inline fn packed_shuffle(motion: Motion, variant: Variant) -> read PackedPicks {
  claim every kind: Kind {
    if is_variant_of(kind, variant) { stays_inside(result, kind.width) }
  }

  spec sample = samples.by_slot[slot(motion, variant)]
  prove stays_inside(sample.1.shuffle(sample.0).packed(), sample.0.width)
  shuffle_table.slots[slot(motion, variant)]
}

internal fn slot_contents(at: Slot) -> (Kind, PackedPicks) {
  (samples.by_slot[at].0, shuffle_table.slots[at])
}

type ShuffleTable { slots: [PackedPicks; slot_count] }
  where every at in 0..slot_count { slots[at] == sample_shuffle(at).packed() }

const shuffle_table: ShuffleTable = ShuffleTable { slots: all_shuffles() }

fn sample_shuffle(at: Slot) -> Shuffle {
  (kind, conversion) = samples.by_slot[at]
  conversion.shuffle(kind)
}

fn all_shuffles() -> [PackedPicks; slot_count] {
  var all = [sample_shuffle(0).packed(); slot_count]
  for at, edit picks in all { picks = sample_shuffle(at).packed() }
  all
}

// One conversion stands for all those that share its slot, since they're proved to have its
// shuffle.
type Samples { by_slot: [(Kind, Conversion); slot_count] }
  where every at in 0..slot_count { by_slot[at].1.slot(by_slot[at].0) == at }

const samples: Samples = Samples { by_slot: one_for_each_slot() }

fn one_for_each_slot() -> [(Kind, Conversion); slot_count] {
  frames = Frame.all()
  start = plain_convention(frames[0])
  var all = [(Kind.positions, Conversion(start, start)); slot_count]
  for (kind, sample) in one_of_each_variant(start) {
    for frame in frames {
      conversion = Conversion(sample.from, Convention { ..sample.to, frame })
      all[conversion.slot(kind)] = (kind, conversion)
    }
  }

  all
}

fn one_of_each_variant(start: Convention) -> List<(Kind, Conversion)> {
  var by_variant = Map<Int, (Kind, Conversion)>()
  storages = Convention.all_with(start.frame)
  for from in storages {
    for to in storages {
      for kind in Kind.all {
        by_variant[Conversion(from, to).variant(kind)] = (kind, Conversion(from, to))
      }
    }
  }

  by_variant.values()
}
