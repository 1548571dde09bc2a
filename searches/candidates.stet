// Goes through a search's candidates. A conversion *fits* if its shuffle for each kind does, and a
// shuffle fits if it reproduces every example of its kind, which comparisons.stet decides.

part of axes

// There are 589,824 conversions, but no kind has more than 192 different shuffles. So a search
// remembers whether each shuffle fits, and compares no item with the same one twice.
type Search {
  examples: [Example],
  tolerance: F64,
  kinds: List<Kind>,
  // Whether the shuffle in each slot fits all the examples of its kind, once that's been tried.
  verdicts: [Bool?; slot_count],
}
  claim is_good_search(@examples, @tolerance)
  claim every example in @examples { @kinds.has(example.kind) }
  claim every at in 0..slot_count {
    (kind, picks) = slot_contents(at)
    if @verdicts[at] is some(verdict) {
      verdict == explains_kind(kind, unpacked(picks), @examples, @tolerance)
    }
  }

fn Search.new(examples: [Example], tolerance: F64) -> Search fails BadSearch {
  claim succeeds == is_good_search(examples, tolerance)
  claim if succeeds {
    identical(result.examples, examples) and identical(result.tolerance, tolerance)
  }

  if not (tolerance >= 0.0) { fail BadSearch.bad_tolerance }
  var kinds = List<Kind>()
  for at, example in examples {
    example.check(at)
    kinds.push_unique(example.kind)
  }

  Search { examples, tolerance, kinds, verdicts: [none; slot_count] }
}

fn Example.check(self, at: Int) fails BadSearch {
  if @before.size != @after.size { fail :sizes_differ(at) }
  if @before.size % @kind.width != 0 { fail :incomplete_item(at) }
  if @before.any(x => not x.is_finite()) or @after.any(x => not x.is_finite()) {
    fail :not_finite(at)
  }
}

// Which end of a conversion a search is looking for.
type End = source | target

fn End.conversion(self, known: Convention, candidate: Convention) -> Conversion {
  match self {
    :source => Conversion { from: candidate, to: known }
    :target => Conversion { from: known, to: candidate }
  }
}

const all_frames: List<Frame> = Frame.all()

// Returns the conventions that fit at the wanted end, when the other end is known.
fn Search.try_every_frame(edit self, known: Convention, wanted: End) -> List<Convention> {
  claim result.all_distinct(it => it)
  claim every other: Convention {
    result.has(other) == explains_all(wanted.conversion(known, other), @examples, @tolerance)
  }

  var found = List<Convention>()
  for done, frame in all_frames {
    invariant every other: Convention {
      found.has(other)
        == (all_frames[..done].has(other.frame)
          and explains_all(wanted.conversion(known, other), @examples, @tolerance))
    }

    // Each frame comes once, so nothing is found twice.
    prove not all_frames[..done].has(frame)
    found.append(@try_frame(frame, known, wanted))
  }

  found
}

// Does the same for the conventions with one frame. Most frames can be ruled out at once.
fn Search.try_frame(edit self, frame: Frame, known: Convention, wanted: End) -> List<Convention> {
  claim result.all_distinct(it => it)
  claim every other: Convention {
    result.has(other)
      == (other.frame == frame
        and explains_all(wanted.conversion(known, other), @examples, @tolerance))
  }

  motion = wanted.conversion(known, Convention { ..known, frame }).motion()
  if not @motion_might_fit(motion) { return [] }
  candidates = Convention.all_with(frame)
  var found = List<Convention>()
  for done, candidate in candidates {
    invariant every other: Convention {
      found.has(other)
        == (candidates[..done].has(other)
          and explains_all(wanted.conversion(known, other), @examples, @tolerance))
    }

    if @conversion_fits(wanted.conversion(known, candidate)) { found.push(candidate) }
  }

  found
}

fn Search.conversion_fits(edit self, conversion: Conversion) -> Bool {
  claim result == explains_all(conversion, @examples, @tolerance)

  motion = conversion.motion()
  for at in 0..@kinds.size {
    invariant every kind in @kinds[..at] {
      explains_kind(kind, conversion.shuffle(kind).picks, @examples, @tolerance)
    }

    kind = @kinds[at]
    prove unpacked(conversion.packed(kind)) == conversion.shuffle(kind).picks
    if not @shuffle_fits(kind, motion, conversion.variant(kind)) { return false }
  }

  true
}

// If this is false, no conversion that moves the axes this way fits.
fn Search.motion_might_fit(edit self, motion: Motion) -> Bool {
  claim every conversion: Conversion {
    if conversion.motion() == motion and explains_all(conversion, @examples, @tolerance) { result }
  }

  for at in 0..@kinds.size {
    if not @any_variant_fits(@kinds[at], motion) { return false }
  }

  true
}

// Whether a kind's examples fit this motion of the axes, with some way of storing the kind.
fn Search.any_variant_fits(edit self, kind: Kind, motion: Motion) -> Bool {
  claim every conversion: Conversion {
    if conversion.motion() == motion
        and explains_kind(kind, conversion.shuffle(kind).picks, @examples, @tolerance) {
      result
    }
  }

  prove every conversion: Conversion {
    unpacked(conversion.packed(kind)) == conversion.shuffle(kind).picks
  }

  (first, end) = variants(kind)
  for variant in first..end {
    if @shuffle_fits(kind, motion, variant) { return true }
  }

  false
}

// Whether the shuffle in one slot fits. This is the only place that reads or records a verdict.
fn Search.shuffle_fits(edit self, kind: Kind, motion: Motion, variant: Variant) -> Bool {
  proved require is_variant_of(kind, variant)

  claim result
    == explains_kind(kind, unpacked(packed_shuffle(motion, variant)), @examples, @tolerance)

  at = first_alike(motion, variant)
  if @verdicts[at] is some(verdict) { return verdict }
  picks = packed_shuffle(motion, variant)
  verdict =
    @examples.all(example => example.kind != kind or reproduces_example(picks, example, @tolerance))
  @verdicts[at] = verdict
  verdict
}
