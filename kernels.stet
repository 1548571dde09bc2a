// Applies a shuffle to whole arrays, in place.

part of shuffles

// An array's size wasn't a whole number of items. Both sizes count the array's own elements.
pub data IncompleteItem { size: Size, item_size: Size }

IncompleteItem is Shown {
  fn text(self) -> Text {
    "an array of size {@size} can't be cut into items of size {@item_size}"
  }
}

fn check_whole_items(size: Size, item_size: Size) fails IncompleteItem {
  require item_size > 0

  if size % item_size != 0 { fail IncompleteItem { size, item_size } }
}

pub fn Shuffle.apply_f32(self, edit numbers: [F32]) fails IncompleteItem {
  claim fails == (numbers.size % @kind.width != 0)
  claim if fails { identical(numbers, old numbers) }

  check_whole_items(numbers.size, @kind.width)
  shuffle_floats<F32, lane_count>(self, edit numbers)
}

pub fn Shuffle.apply_f64(self, edit numbers: [F64]) fails IncompleteItem {
  claim fails == (numbers.size % @kind.width != 0)
  claim if fails { identical(numbers, old numbers) }

  check_whole_items(numbers.size, @kind.width)

  // AVX2 permutes four F64s in one instruction, but takes many for sixteen.
  if @kind.width <= 4 {
    shuffle_floats<F64, 4>(self, edit numbers)
  } else {
    shuffle_floats<F64, lane_count>(self, edit numbers)
  }
}

// Slides a vector of n lanes along the array, where n is a power of two that holds an item.
simd fn shuffle_floats<T: Float, n>(shuffle: Shuffle, edit numbers: [T]) {
  require shuffle.kind.width <= n <= lane_count

  if numbers.is_empty() { return }
  step = stride(shuffle.kind, n)
  var sources = [u32(0); n], flips = [u32(0); n]
  for k in 0..n {
    sources[k] = if k < step { u32(shuffle.picks[k].source) } else { u32(k) }
    flips[k] = u32(k < step and shuffle.picks[k].is_negated)
  }

  var at: Size = 0, row = [numbers[0]; n], out = [numbers[0]; n]
  if n <= numbers.size {
    for k in 0..n { row[k] = numbers[k] }
  }

  while at + n <= numbers.size {
    for k in 0..n { out[k] = row[Int(sources[k] & (n - 1))] }
    for k in 0..n {
      out[k] = if flips[k] != 0 { -out[k] } else { out[k] }
    }

    // The next vector can overlap this one. Loading it after the store would stall the processor.
    if at + step + n <= numbers.size {
      for k in 0..n { row[k] = numbers[at + step + k] }
    }

    for k in 0..n { numbers[at + k] = out[k] }
    at += step
  }

  // Less than a vector is left.
  var rest = [numbers[0]; n]
  for k in 0..numbers.size - at { rest[k] = numbers[at + k] }
  for k in 0..numbers.size - at {
    pick = shuffle.picks[k]
    numbers[at + k] = if pick.is_negated { -rest[pick.source] } else { rest[pick.source] }
  }
}
