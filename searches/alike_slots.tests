// A search goes over a kind's items once for each first slot, so any more of them would slow it.
test "a kind has one first slot for each different shuffle" {
  kind = each(Kind.all)
  (first, end) = variants(kind)
  var slots = Set<Int>(), different = Set<PackedPicks>()
  for variant in first..end {
    for motion in 0..conversions.motion_count {
      slots.add(first_alike(motion, variant))
      different.add(packed_shuffle(motion, variant))
    }
  }

  expect slots.size == different.size and slots.size <= 192
}
