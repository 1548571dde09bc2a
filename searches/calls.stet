// Finds the conventions that explain a few examples.

part of axes

// The same items, as two tools store them. It may hold any number of items.
pub data Example { kind: Kind, before: List<F64>, after: List<F64> }

// An example that could never fit is refused, so that an empty answer always means that the numbers
// disagree. The Int is the example's position.
pub type BadSearch = sizes_differ(Int) | incomplete_item(Int) | not_finite(Int) | bad_tolerance

BadSearch is Shown {
  fn text(self) -> Text {
    match self {
      :sizes_differ(at) => "example {at} has different sizes before and after"
      :incomplete_item(at) => "example {at} ends partway through an item"
      :not_finite(at) => "example {at} has a number that isn't finite"
      :bad_tolerance => "the tolerance has to be zero or more"
    }
  }
}

// Returns every conversion from one of `from` to one of `to` that fits all the examples, in the
// order of those lists. A convention that's listed twice only counts the first time. Each converted
// number may be off by as much as `tolerance`, except for `:triangle_corners`, which have to be
// exact.
pub fn fitting_conversions(
  examples: [Example],
  from: [Convention],
  to: [Convention],
  tolerance: F64 = 0.0,
) -> List<Conversion> fails BadSearch {
  claim never panics
  claim terminates
  claim succeeds == is_good_search(examples, tolerance)
  claim if succeeds { result.all_distinct(it => it) }
  claim if succeeds {
    every found: Conversion {
      result.has(found)
        == (from.has(found.from) and to.has(found.to) and explains_all(found, examples, tolerance))
    }
  }

  var search = Search(examples, tolerance)
  (sources, targets) = (Set.of(from).keys(), Set.of(to).keys())
  var found = List<Conversion>()
  for row, source in sources {
    invariant found.all_distinct(it => it)

    // Just the fitting conversions from the sources so far have been found.
    invariant every other: Conversion {
      found.has(other)
        == (sources[..row].has(other.from)
          and to.has(other.to)
          and explains_all(other, examples, tolerance))
    }

    spec earlier = found
    for column, target in targets {
      invariant found.all_distinct(it => it)
      invariant every other: Conversion {
        found.has(other)
          == (earlier.has(other)
            or (other.from == source
              and targets[..column].has(other.to)
              and explains_all(other, examples, tolerance)))
      }

      conversion = Conversion { from: source, to: target }
      if search.fits(conversion) { found.push(conversion) }
    }
  }

  found
}

// Returns every convention that the examples could have been converted to.
pub fn fitting_targets(
  examples: [Example],
  from: Convention,
  tolerance: F64 = 0.0,
) -> List<Convention> fails BadSearch {
  claim never panics
  claim terminates
  claim succeeds == is_good_search(examples, tolerance)
  claim if succeeds { result.all_distinct(it => it) }
  claim if succeeds {
    every to: Convention {
      result.has(to) == explains_all(Conversion { from, to }, examples, tolerance)
    }
  }

  var search = Search(examples, tolerance)
  search.fitting_conventions(from, :target)
}

// Returns every convention that the examples could have been converted from.
pub fn fitting_sources(
  examples: [Example],
  to: Convention,
  tolerance: F64 = 0.0,
) -> List<Convention> fails BadSearch {
  claim never panics
  claim terminates
  claim succeeds == is_good_search(examples, tolerance)
  claim if succeeds { result.all_distinct(it => it) }
  claim if succeeds {
    every from: Convention {
      result.has(from) == explains_all(Conversion { from, to }, examples, tolerance)
    }
  }

  var search = Search(examples, tolerance)
  search.fitting_conventions(to, :source)
}

// Which end of a conversion a search is looking for.
type End = source | target

fn End.conversion(self, known: Convention, candidate: Convention) -> Conversion {
  match self {
    :source => Conversion { from: candidate, to: known }
    :target => Conversion { from: known, to: candidate }
  }
}

// There are 589,824 conversions, but no kind has more than 192 different shuffles. So a search
// remembers whether each shuffle fits, and compares no item with the same one twice.
type Search {
  examples: [Example],
  tolerance: F64,
  kinds: List<Kind>,
  // Whether the shuffle in each slot fits all the examples of its kind, once that's been tried.
  verdicts: [Bool?; slot_count],
}
  claim is_good_search(@examples, @tolerance)
  claim every example in @examples { @kinds.has(example.kind) }
  claim every at in 0..slot_count {
    (kind, picks) = slot_contents(at)
    if @verdicts[at] is some(verdict) {
      verdict == explains_kind(kind, unpacked(picks), @examples, @tolerance)
    }
  }

fn Search.new(examples: [Example], tolerance: F64) -> Search fails BadSearch {
  claim succeeds == is_good_search(examples, tolerance)
  claim if succeeds {
    identical(result.examples, examples) and identical(result.tolerance, tolerance)
  }

  if not (tolerance >= 0.0) { fail BadSearch.bad_tolerance }
  var kinds = List<Kind>()
  for at, example in examples {
    example.check(at)
    kinds.push_unique(example.kind)
  }

  Search { examples, tolerance, kinds, verdicts: [none; slot_count] }
}

fn Example.check(self, at: Int) fails BadSearch {
  if @before.size != @after.size { fail :sizes_differ(at) }
  if @before.size % @kind.width != 0 { fail :incomplete_item(at) }
  if @before.any(x => not x.is_finite()) or @after.any(x => not x.is_finite()) {
    fail :not_finite(at)
  }
}

const all_frames: List<Frame> = Frame.all()

fn Search.fitting_conventions(edit self, known: Convention, wanted: End) -> List<Convention> {
  claim result.all_distinct(it => it)
  claim every other: Convention {
    result.has(other) == explains_all(wanted.conversion(known, other), @examples, @tolerance)
  }

  var found = List<Convention>()
  for done, frame in all_frames {
    invariant every other: Convention {
      found.has(other)
        == (all_frames[..done].has(other.frame)
          and explains_all(wanted.conversion(known, other), @examples, @tolerance))
    }

    // Each frame comes once, so nothing is found twice.
    prove not all_frames[..done].has(frame)
    found.append(@fitting_with_frame(frame, known, wanted))
  }

  found
}

// Returns the conventions with this frame that fit. Most frames can be ruled out at once.
fn Search.fitting_with_frame(
  edit self,
  frame: Frame,
  known: Convention,
  wanted: End,
) -> List<Convention> {
  claim result.all_distinct(it => it)
  claim every other: Convention {
    result.has(other)
      == (other.frame == frame
        and explains_all(wanted.conversion(known, other), @examples, @tolerance))
  }

  motion = wanted.conversion(known, Convention { ..known, frame }).motion()
  if not @might_fit(motion) { return [] }
  candidates = Convention.all_with(frame)
  var found = List<Convention>()
  for done, candidate in candidates {
    invariant every other: Convention {
      found.has(other)
        == (candidates[..done].has(other)
          and explains_all(wanted.conversion(known, other), @examples, @tolerance))
    }

    if @fits(wanted.conversion(known, candidate)) { found.push(candidate) }
  }

  found
}

fn Search.fits(edit self, conversion: Conversion) -> Bool {
  claim result == explains_all(conversion, @examples, @tolerance)

  motion = conversion.motion()
  for at in 0..@kinds.size {
    invariant every kind in @kinds[..at] {
      explains_kind(kind, conversion.shuffle(kind).picks, @examples, @tolerance)
    }

    kind = @kinds[at]
    prove unpacked(conversion.packed(kind)) == conversion.shuffle(kind).picks
    if not @kind_fits(kind, motion, conversion.variant(kind)) { return false }
  }

  true
}

fn Search.might_fit(edit self, motion: Motion) -> Bool {
  claim every conversion: Conversion {
    if conversion.motion() == motion and explains_all(conversion, @examples, @tolerance) { result }
  }

  for at in 0..@kinds.size {
    if not @kind_might_fit(@kinds[at], motion) { return false }
  }

  true
}

// Whether a kind's examples fit this motion of the axes, with some way of storing the kind.
fn Search.kind_might_fit(edit self, kind: Kind, motion: Motion) -> Bool {
  claim every conversion: Conversion {
    if conversion.motion() == motion
        and explains_kind(kind, conversion.shuffle(kind).picks, @examples, @tolerance) {
      result
    }
  }

  prove every conversion: Conversion {
    unpacked(conversion.packed(kind)) == conversion.shuffle(kind).picks
  }

  (first, end) = variants(kind)
  for variant in first..end {
    if @kind_fits(kind, motion, variant) { return true }
  }

  false
}

fn Search.kind_fits(edit self, kind: Kind, motion: Motion, variant: Variant) -> Bool {
  proved require is_variant_of(kind, variant)

  claim result
    == explains_kind(kind, unpacked(packed_shuffle(motion, variant)), @examples, @tolerance)

  at = first_alike(motion, variant)
  if @verdicts[at] is some(verdict) { return verdict }
  picks = packed_shuffle(motion, variant)
  verdict = @examples.all(example => example.kind != kind or example.fits(picks, @tolerance))
  @verdicts[at] = verdict
  verdict
}

fn Example.fits(self, picks: PackedPicks, tolerance: F64) -> Bool {
  proved require is_good_example(self), stays_inside(picks, @kind.width)

  claim result == explains(unpacked(picks), self, tolerance)

  width = @kind.width
  spec var done = 0
  var at: Size = 0
  while at < @before.size {
    invariant at == width * done and done >= 0
    invariant every item in 0..done { explains_item(unpacked(picks), self, item, tolerance) }

    prove explains_item(unpacked(picks), self, done, tolerance) == is_same_item(
      @kind,
      converted_item(unpacked(picks), @before[at..at + width]),
      @after[at..at + width],
      tolerance,
    )
    if not item_fits(@kind, picks, @before[at..at + width], @after[at..at + width], tolerance) {
      return false
    }

    at += width
    spec done += 1
  }

  true
}

// Another tool may write the same thing in another way: q and -q are one rotation, and a triangle
// can start at any of its corners.
fn item_fits(kind: Kind, picks: PackedPicks, before: [F64], after: [F64], tolerance: F64) -> Bool {
  proved require before.size == after.size == kind.width, stays_inside(picks, kind.width)

  claim result == is_same_item(kind, converted_item(unpacked(picks), before), after, tolerance)

  match kind {
    :positions | :spins | :scales | :matrices_3x3 | :matrices_3x4 | :matrices_4x4 | :tangents =>
      matches(picks, before, after, tolerance)
    :quaternions =>
      [false, true].any(negate => matches(picks, before, after, tolerance, negate: negate))
    // An index names a vertex, so one that's close is as wrong as any other.
    :triangle_corners =>
      [0, 1, 2].any(start => matches(picks, before, after, tolerance: 0.0, start: start))
    :triangle_positions =>
      [0, 3, 6].any(start => matches(picks, before, after, tolerance, start: start))
  }
}

// Compares a converted item with `after`, which may be negated, and is read round from `start`.
fn matches(
  picks: PackedPicks,
  before: [F64],
  after: [F64],
  tolerance: F64,
  negate: Bool = false,
  start: Size = 0,
) -> Bool {
  spec ours = converted_item(unpacked(picks), before)
  spec theirs = if negate { negated(started_at(after, start)) } else { started_at(after, start) }

  proved require before.size == after.size, start < after.size <= 16
  proved require stays_inside(picks, before.size)

  claim result == is_near(ours, theirs, tolerance)

  var at = start
  for lane in 0..after.size {
    invariant at == if start + lane < after.size { start + lane } else { start + lane - after.size }
    invariant every k in 0..lane { (ours[k] - theirs[k]).abs() <= tolerance }

    number = before[picks.source(lane)]
    converted = if picks.is_negated(lane) { -number } else { number }
    seen = if negate { -after[at] } else { after[at] }
    prove identical(converted, ours[lane]) and identical(seen, theirs[lane])
    if not ((converted - seen).abs() <= tolerance) { return false }
    at = if at + 1 < after.size { at + 1 } else { 0 }
  }

  true
}
