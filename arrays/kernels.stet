// The loops that convert a packed array, once calls.stet has checked it.

part of shuffles

// A scene's nodes are converted an item at a time. Their sizes are usually known where this is
// inlined, so only one branch is built, and a position or a quaternion takes no call.
inline fn convert<S: Storage, P: Picks>(kind: Kind, picks: P, edit buffer: [S.Element]) {
  proved require is_repeating(kind, unpacked(picks)), S.numbers(buffer).size % kind.width == 0

  claim buffer.size == (old buffer).size
  claim is_all_done<S>(kind, unpacked(picks), S.numbers(old buffer), S.numbers(buffer))

  count = S.count(buffer)
  if count == 3 {
    convert_item<S, P, 3>(picks, edit buffer)
  } else if count == 4 {
    convert_item<S, P, 4>(picks, edit buffer)
  } else if count == lane_count {
    if P.is_packed and S.size <= 4 {
      convert_vector<S, P>(picks, edit buffer)
    } else {
      convert_singly<S, P>(picks, edit buffer)
    }
  } else {
    convert_array<S, P>(kind, picks, edit buffer)
  }

  proof if count is 3 | 4 | 16 {
    window_is_all<S>(kind, unpacked(picks), S.numbers(old buffer), S.numbers(buffer))
  }
}

inline fn convert_item<S: Storage, P: Picks, n>(picks: P, edit buffer: [S.Element]) {
  proved require S.numbers(buffer).size == n, stays_inside(picks, n)

  claim buffer.size == (old buffer).size
  claim is_window_done<S>(unpacked(picks), S.numbers(old buffer), S.numbers(buffer), 0, n)

  var out = [S.load(buffer, 0); n]
  for k in 0..n {
    invariant every lane in 0..k {
      is_picked<S>(unpacked(picks)[lane], S.numbers(buffer), 0, out[lane])
    }

    number = S.load(buffer, picks.source(k))
    out[k] = if picks.is_negated(k) { S.negate(number) } else { number }
  }

  for k in 0..n {
    invariant buffer.size == (old buffer).size
    invariant is_window_done<S>(unpacked(picks), S.numbers(old buffer), S.numbers(buffer), 0, k)

    S.store(edit buffer, k, out[k])
  }
}

// It's quicker to move 16 numbers singly than to pack their picks first, or to permute 64-bit ones.
fn convert_singly<S: Storage, P: Picks>(picks: P, edit buffer: [S.Element]) {
  require S.count(buffer) == lane_count

  claim buffer.size == (old buffer).size
  claim is_window_done<S>(unpacked(picks), S.numbers(old buffer), S.numbers(buffer), 0, lane_count)

  convert_item<S, P, lane_count>(picks, edit buffer)
}

simd fn convert_vector<S: Storage, P: Picks>(picks: P, edit buffer: [S.Element]) {
  require S.count(buffer) == lane_count

  claim buffer.size == (old buffer).size
  claim is_window_done<S>(unpacked(picks), S.numbers(old buffer), S.numbers(buffer), 0, lane_count)

  store_row<S>(edit buffer, 0, Control.of(picks).permute<S>(load_row<S>(buffer, 0)))
}

fn convert_array<S: Storage, P: Picks>(kind: Kind, picks: P, edit buffer: [S.Element]) {
  proved require is_repeating(kind, unpacked(picks)), S.numbers(buffer).size % kind.width == 0

  claim buffer.size == (old buffer).size
  claim is_all_done<S>(kind, unpacked(picks), S.numbers(old buffer), S.numbers(buffer))

  if not changes_anything(picks) { return }
  if S.count(buffer) < lane_count {
    proof whole_items(kind, 0, S.count(buffer))
    proof tail_is_whole(kind, unpacked(picks), 0, S.count(buffer))
    finish<S, P>(picks, edit buffer, 0)
  } else if S.size == 8 {
    gather_by_kind<S, P>(kind, picks, edit buffer)
  } else {
    slide<S, P>(kind, picks, edit buffer)
  }
}

fn changes_anything<P: Picks>(picks: P) -> Bool {
  claim if not result {
    every lane in 0..lane_count { unpacked(picks)[lane] == Pick { source: lane } }
  }

  for lane in 0..lane_count {
    if picks.source(lane) != lane or picks.is_negated(lane) { return true }
  }

  false
}

// How far ahead the loops ask for memory. A processor's own prefetching stops at the end of a page.
// Past the end of a short array, this often reaches the one that was allocated next.
internal const prefetch_bytes = 4096

// Slides a vector along the buffer, and permutes its lanes.
simd fn slide<S: Storage, P: Picks>(kind: Kind, picks: P, edit buffer: [S.Element]) {
  require S.count(buffer) >= lane_count
  proved require is_repeating(kind, unpacked(picks)), S.numbers(buffer).size % kind.width == 0

  claim buffer.size == (old buffer).size
  claim is_all_done<S>(kind, unpacked(picks), S.numbers(old buffer), S.numbers(buffer))

  spec before = S.numbers(buffer)
  count = S.count(buffer)
  step = stride(kind)
  control = Control.of(picks)
  var at: Size = 0, row = load_row<S>(buffer, 0)
  proof whole_items(kind, 0, count)
  while at + step + lane_count <= count {
    invariant buffer.size == (old buffer).size
      and at + lane_count <= count
      and lane_of(kind, at) == 0
    invariant is_done<S>(kind, unpacked(picks), before, S.numbers(buffer), at)
    invariant every k in 0..lane_count { identical(row[k], before[at + k]) }

    spec earlier = S.numbers(buffer)
    S.prefetch(buffer, at + prefetch_bytes / S.size)
    out = control.permute<S>(row)

    // The next vector can overlap this one. Loading it after the store would stall the processor.
    row = load_row<S>(buffer, at + step)
    store_row<S>(edit buffer, at, out)
    proof window_is_next<S>(kind, unpacked(picks), before, earlier, S.numbers(buffer), at, step)
    at += step
  }

  spec after_loop = S.numbers(buffer)
  store_row<S>(edit buffer, at, control.permute<S>(row))
  proof window_is_next<S>(kind, unpacked(picks), before, after_loop, S.numbers(buffer), at, step)
  proof whole_items(kind, at, step)

  // The last vector ends with the buffer, and keeps the lanes that are already done.
  last = count - lane_count
  done = at + step - last
  if done < lane_count {
    spec before_last = S.numbers(buffer)
    proof tail_is_whole(kind, unpacked(picks), at + step, count)
    store_row<S>(edit buffer, last, control.after(done).permute<S>(load_row<S>(buffer, last)))
    proof window_is_next<S>(
      kind,
      unpacked(picks),
      before,
      before_last,
      S.numbers(buffer),
      at + step,
      lane_count - done,
    )
  }
}

// Packed picks, widened to a vector register.
type Control { lanes: [i32; lane_count] }

spec fn Control.pick(self, lane: Lane) -> Pick {
  Pick { source: Int(@lanes[lane] & (lane_count - 1)), is_negated: @lanes[lane] < 0 }
}

inline fn Control.of<P: Picks>(picks: P) -> Control {
  claim every k in 0..lane_count { result.pick(k) == unpacked(picks)[k] }

  var lanes = [i32(0); lane_count]
  for k in 0..lane_count { lanes[k] = picks.packed_lane(k) }
  Control { lanes }
}

// Returns the shuffle for a vector whose first item comes after some lanes that are kept.
inline fn Control.after(self, kept: Lane) -> Control {
  proved require every k in 0..lane_count - kept { @pick(k).source < lane_count - kept }

  claim every k in 0..kept { result.pick(k) == Pick { source: k } }
  claim every k in kept..lane_count {
    result.pick(k).source == kept + @pick(k - kept).source
      and result.pick(k).is_negated == @pick(k - kept).is_negated
  }

  // Each loop stands for one step on a whole vector: a subtraction, a permute and a blend. They're
  // apart because the compiler is surest to find a permute in a loop that does nothing else.
  var old_lanes = [i32(0); lane_count], moved = [i32(0); lane_count], lanes = [i32(0); lane_count]
  for k in 0..lane_count { old_lanes[k] = i32(k) - i32(kept) }
  for k in 0..lane_count { moved[k] = @lanes[Int(old_lanes[k] & (lane_count - 1))] }

  // The source is in a pick's low bits, so adding to it leaves the sign alone.
  for k in 0..lane_count {
    lanes[k] = if i32(k) < i32(kept) { i32(k) } else { moved[k] + i32(kept) }
  }

  Control { lanes }
}

inline fn Control.permute<S: Storage>(self, row: [S.Number; lane_count]) -> [S.Number; lane_count] {
  claim every k in 0..lane_count {
    identical(result[k], signed<S>(@pick(k), row[@pick(k).source]))
  }

  var out = copy row
  for k in 0..lane_count { out[k] = row[Int(@lanes[k] & (lane_count - 1))] }
  for k in 0..lane_count {
    out[k] = if @lanes[k] < 0 { S.negate(out[k]) } else { out[k] }
  }

  out
}

inline fn load_row<S: Storage>(buffer: [S.Element], at: Size) -> [S.Number; lane_count] {
  proved require at + lane_count <= S.numbers(buffer).size

  claim every k in 0..lane_count { identical(result[k], S.numbers(buffer)[at + k]) }

  var row = [S.load(buffer, at); lane_count]
  for k in 0..lane_count { row[k] = S.load(buffer, at + k) }
  row
}

inline fn store_row<S: Storage>(edit buffer: [S.Element], at: Size, row: [S.Number; lane_count]) {
  proved require at + lane_count <= S.numbers(buffer).size

  claim buffer.size == (old buffer).size
  claim every i in 0..S.numbers(buffer).size {
    identical(
      S.numbers(buffer)[i],
      if at <= i < at + lane_count { row[i - at] } else { S.numbers(old buffer)[i] },
    )
  }

  for k in 0..lane_count { S.store(edit buffer, at + k, row[k]) }
}

// AVX2 takes many instructions to permute sixteen 64-bit numbers, so it's three times as fast to
// load each one from its place.
fn gather_by_kind<S: Storage, P: Picks>(kind: Kind, picks: P, edit buffer: [S.Element]) {
  proved require is_repeating(kind, unpacked(picks)), S.numbers(buffer).size % kind.width == 0

  claim buffer.size == (old buffer).size
  claim is_all_done<S>(kind, unpacked(picks), S.numbers(old buffer), S.numbers(buffer))

  match kind {
    :matrices_3x3 | :triangle_positions => gather<S, P, 9>(proof_only(kind), picks, edit buffer)
    :positions | :spins | :scales | :matrices_3x4 | :triangle_corners =>
      gather<S, P, 12>(proof_only(kind), picks, edit buffer)
    :quaternions | :matrices_4x4 | :tangents =>
      gather<S, P, 16>(proof_only(kind), picks, edit buffer)
  }
}

// Converts n numbers at a time, which have to be whole items.
simd fn gather<S: Storage, P: Picks, n>(kind: ProofOnly<Kind>, picks: P, edit buffer: [S.Element]) {
  proved require is_repeating(kind, unpacked(picks)), S.numbers(buffer).size % kind.width == 0
  proved require n % kind.width == 0

  claim buffer.size == (old buffer).size
  claim is_all_done<S>(kind, unpacked(picks), S.numbers(old buffer), S.numbers(buffer))

  spec before = S.numbers(buffer)
  count = S.count(buffer)
  var at: Size = 0
  proof whole_items(kind, 0, count)
  proof whole_items(kind, 0, n)
  proof tail_is_whole(kind, unpacked(picks), 0, n)
  if count >= lane_count {
    // These are padded to whole vectors of four lanes.
    var sources: [Lane; (n + 3) / 4 * 4] = [0; (n + 3) / 4 * 4]
    var flips = [u64(0); (n + 3) / 4 * 4], out = [S.load(buffer, 0); (n + 3) / 4 * 4]
    for k in 0..n {
      sources[k] = picks.source(k)
      flips[k] = u64(picks.is_negated(k))
    }

    while at + lane_count <= count {
      invariant buffer.size == (old buffer).size and at <= count and lane_of(kind, at) == 0
      invariant is_done<S>(kind, unpacked(picks), before, S.numbers(buffer), at)

      spec earlier = S.numbers(buffer)

      // A pass covers two lines of the cache.
      S.prefetch(buffer, at + prefetch_bytes / S.size)
      S.prefetch(buffer, at + (prefetch_bytes + 64) / S.size)
      for k in 0..out.size { out[k] = S.load(buffer, at + sources[k]) }
      for k in 0..out.size {
        out[k] = if flips[k] != 0 { S.negate(out[k]) } else { out[k] }
      }

      prove every k in 0..n { is_picked<S>(unpacked(picks)[k], earlier, at, out[k]) }
      for k in 0..n {
        invariant buffer.size == (old buffer).size
        invariant is_window_done<S>(unpacked(picks), earlier, S.numbers(buffer), at, k)

        S.store(edit buffer, at + k, out[k])
      }

      proof window_is_next<S>(kind, unpacked(picks), before, earlier, S.numbers(buffer), at, n)
      proof whole_items(kind, at, n)
      at += n
    }
  }

  spec after_loop = S.numbers(buffer)
  proof tail_is_whole(kind, unpacked(picks), at, count)
  finish<S, P>(picks, edit buffer, at)
  proof window_is_next<S>(
    kind,
    unpacked(picks),
    before,
    after_loop,
    S.numbers(buffer),
    at,
    count - at,
  )
}

// Converts the numbers from `start` on, which are fewer than a vector holds.
fn finish<S: Storage, P: Picks>(picks: P, edit buffer: [S.Element], start: Size) {
  spec size = S.numbers(old buffer).size

  proved require start <= size < start + lane_count
  proved require stays_inside(picks, size - start)

  claim buffer.size == (old buffer).size
  claim is_window_done<S>(
    unpacked(picks),
    S.numbers(old buffer),
    S.numbers(buffer),
    start,
    size - start,
  )

  left = S.count(buffer) - start
  if left == 0 { return }
  var out = [S.load(buffer, start); lane_count]
  for k in 0..lane_count {
    invariant k <= left
    invariant every lane in 0..k {
      is_picked<S>(unpacked(picks)[lane], S.numbers(buffer), start, out[lane])
    }

    if k == left { break }
    number = S.load(buffer, start + picks.source(k))
    out[k] = if picks.is_negated(k) { S.negate(number) } else { number }
  }

  for k in 0..lane_count {
    invariant k <= left and buffer.size == (old buffer).size
    invariant is_window_done<S>(unpacked(picks), S.numbers(old buffer), S.numbers(buffer), start, k)

    if k == left { break }
    S.store(edit buffer, start + k, out[k])
  }
}
