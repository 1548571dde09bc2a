// Finds the conventions that explain a few examples. The terms in these calls' claims are defined
// in rules.stet.

part of axes

// The same items, as two tools store them. It may hold any number of items.
pub data Example { kind: Kind, before: List<F64>, after: List<F64> }

// An example that could never fit is refused, so that an empty answer always means that the numbers
// disagree. The Int is the example's position.
pub type BadSearch = sizes_differ(Int) | incomplete_item(Int) | not_finite(Int) | bad_tolerance

BadSearch is Shown {
  fn text(self) -> Text {
    match self {
      :sizes_differ(at) => "example {at} has different sizes before and after"
      :incomplete_item(at) => "example {at} ends partway through an item"
      :not_finite(at) => "example {at} has a number that isn't finite"
      :bad_tolerance => "the tolerance has to be zero or more"
    }
  }
}

// Returns every conversion from one of `from` to one of `to` that fits all the examples, in the
// order of those lists. A convention that's listed twice only counts the first time. Each converted
// number may be off by as much as `tolerance`, except for `:triangle_corners`, which have to be
// exact.
pub fn fitting_conversions(
  examples: [Example],
  from: [Convention],
  to: [Convention],
  tolerance: F64 = 0.0,
) -> List<Conversion> fails BadSearch {
  claim never panics
  claim terminates
  claim succeeds == is_good_search(examples, tolerance)
  claim if succeeds { result.all_distinct(it => it) }
  claim if succeeds {
    every found: Conversion {
      result.has(found)
        == (from.has(found.from) and to.has(found.to) and explains_all(found, examples, tolerance))
    }
  }

  var search = Search(examples, tolerance)
  (sources, targets) = (Set.of(from).keys(), Set.of(to).keys())
  var found = List<Conversion>()
  for row, source in sources {
    invariant found.all_distinct(it => it)

    // Just the fitting conversions from the sources so far have been found.
    invariant every other: Conversion {
      found.has(other)
        == (sources[..row].has(other.from)
          and to.has(other.to)
          and explains_all(other, examples, tolerance))
    }

    spec earlier = found
    for column, target in targets {
      invariant found.all_distinct(it => it)
      invariant every other: Conversion {
        found.has(other)
          == (earlier.has(other)
            or (other.from == source
              and targets[..column].has(other.to)
              and explains_all(other, examples, tolerance)))
      }

      conversion = Conversion { from: source, to: target }
      if search.conversion_fits(conversion) { found.push(conversion) }
    }
  }

  found
}

// Returns every convention that the examples could have been converted to.
pub fn fitting_targets(
  examples: [Example],
  from: Convention,
  tolerance: F64 = 0.0,
) -> List<Convention> fails BadSearch {
  claim never panics
  claim terminates
  claim succeeds == is_good_search(examples, tolerance)
  claim if succeeds { result.all_distinct(it => it) }
  claim if succeeds {
    every to: Convention {
      result.has(to) == explains_all(Conversion { from, to }, examples, tolerance)
    }
  }

  var search = Search(examples, tolerance)
  search.try_every_frame(from, :target)
}

// Returns every convention that the examples could have been converted from.
pub fn fitting_sources(
  examples: [Example],
  to: Convention,
  tolerance: F64 = 0.0,
) -> List<Convention> fails BadSearch {
  claim never panics
  claim terminates
  claim succeeds == is_good_search(examples, tolerance)
  claim if succeeds { result.all_distinct(it => it) }
  claim if succeeds {
    every from: Convention {
      result.has(from) == explains_all(Conversion { from, to }, examples, tolerance)
    }
  }

  var search = Search(examples, tolerance)
  search.try_every_frame(to, :source)
}
