// Steps toward the laws in arrays.stet.

part of proved

// Where the number that ends up at `at` comes from.
spec fn source_of(conversion: Conversion, kind: Kind, at: Int) -> Int {
  require at >= 0

  at - at % kind.width + conversion.shuffle(kind).picks[at % kind.width].source
}

spec fn negates(conversion: Conversion, kind: Kind, at: Int) -> Bool {
  require at >= 0

  conversion.shuffle(kind).picks[at % kind.width].is_negated
}

proof fn sources_chain(first: Conversion, second: Conversion, kind: Kind, at: Int) {
  require first.to == second.from, at >= 0

  spec whole = Conversion { from: first.from, to: second.to }
  spec middle = source_of(second, kind, at)

  claim middle >= 0
  claim source_of(whole, kind, at) == source_of(first, kind, middle)
  claim negates(whole, kind, at) == (negates(first, kind, middle) != negates(second, kind, at))

  chained_picks(first, second, kind, at % kind.width)
}

proof fn floats_chain<T: Float>(
  first: Conversion,
  second: Conversion,
  kind: Kind,
  before: [T],
  halfway: [T],
  after: [T],
) {
  require first.to == second.from
  require is_shuffled(kind, first.shuffle(kind).picks, before, halfway)
  require is_shuffled(kind, second.shuffle(kind).picks, halfway, after)

  spec whole = Conversion { from: first.from, to: second.to }

  claim is_shuffled(kind, whole.shuffle(kind).picks, before, after)

  prove every at in 0..before.size {
    before.get(source_of(whole, kind, at)) is some(number)
      and identical(after[at], if negates(whole, kind, at) { -number } else { number })
  } by {
    sources_chain(first, second, kind, at)
  }
}

proof fn floats_go_back<T: Float>(
  conversion: Conversion,
  kind: Kind,
  before: [T],
  there: [T],
  back: [T],
) {
  require is_shuffled(kind, conversion.shuffle(kind).picks, before, there)
  require is_shuffled(kind, conversion.inverse().shuffle(kind).picks, there, back)

  claim identical(back, before)

  floats_chain(conversion, conversion.inverse(), kind, before, there, back)
  prove every at in 0..before.size { identical(back[at], before[at]) } by {
    staying_moves_nothing(conversion.from, kind, at % kind.width)
  }
}

proof fn bytes_chain(
  first: Conversion,
  second: Conversion,
  kind: Kind,
  number_type: NumberType,
  before: [u8],
  halfway: [u8],
  after: [u8],
) {
  require first.to == second.from
  require are_bytes_shuffled(kind, first.shuffle(kind).picks, number_type, before, halfway)
  require are_bytes_shuffled(kind, second.shuffle(kind).picks, number_type, halfway, after)

  spec whole = Conversion { from: first.from, to: second.to }

  claim are_bytes_shuffled(kind, whole.shuffle(kind).picks, number_type, before, after)

  prove every at in 0..before.size / number_type.size {
    is_copied(number_type, before, source_of(whole, kind, at), after, at, negates(whole, kind, at))
  } by {
    middle = source_of(second, kind, at)
    sources_chain(first, second, kind, at)
    copy_is_inside(number_type, halfway, middle, after, at, negates(second, kind, at))
    copied_twice(
      number_type,
      before,
      source_of(first, kind, middle),
      halfway,
      middle,
      after,
      at,
      negates(first, kind, middle),
      negates(second, kind, at),
    )
  }
}

proof fn copy_is_inside(
  number_type: NumberType,
  before: [u8],
  source: Int,
  after: [u8],
  target: Int,
  is_negated: Bool,
) {
  require is_copied(number_type, before, source, after, target, is_negated)

  claim 0 <= source < before.size / number_type.size
}

proof fn copied_twice(
  number_type: NumberType,
  before: [u8],
  source: Int,
  halfway: [u8],
  middle: Int,
  after: [u8],
  target: Int,
  first_negates: Bool,
  second_negates: Bool,
) {
  require is_copied(number_type, before, source, halfway, middle, first_negates)
  require is_copied(number_type, halfway, middle, after, target, second_negates)

  claim is_copied(number_type, before, source, after, target, first_negates != second_negates)
}

proof fn bytes_have_one_answer(
  conversion: Conversion,
  kind: Kind,
  number_type: NumberType,
  before: [u8],
  a: [u8],
  b: [u8],
) {
  spec size = number_type.size

  require before.size % (kind.width * size) == 0
  require are_bytes_shuffled(kind, conversion.shuffle(kind).picks, number_type, before, a)
  require are_bytes_shuffled(kind, conversion.shuffle(kind).picks, number_type, before, b)

  claim a == b

  prove every i in 0..before.size { a[i] == b[i] } by {
    at = i / number_type.size
    copies_agree(
      number_type,
      before,
      source_of(conversion, kind, at),
      a,
      b,
      i,
      negates(conversion, kind, at),
    )
  }
}

proof fn copies_agree(
  number_type: NumberType,
  before: [u8],
  source: Int,
  a: [u8],
  b: [u8],
  i: Int,
  is_negated: Bool,
) {
  require 0 <= i < a.size, a.size == b.size
  require is_copied(number_type, before, source, a, i / number_type.size, is_negated)
  require is_copied(number_type, before, source, b, i / number_type.size, is_negated)

  claim a[i] == b[i]
}

proof fn bytes_go_back(
  conversion: Conversion,
  kind: Kind,
  number_type: NumberType,
  before: [u8],
  there: [u8],
  back: [u8],
) {
  spec size = number_type.size

  require before.size % (kind.width * size) == 0
  require are_bytes_shuffled(kind, conversion.shuffle(kind).picks, number_type, before, there)
  require are_bytes_shuffled(
    kind,
    conversion.inverse().shuffle(kind).picks,
    number_type,
    there,
    back,
  )

  claim back == before

  staying = Conversion { from: conversion.from, to: conversion.from }
  bytes_chain(conversion, conversion.inverse(), kind, number_type, before, there, back)
  prove every at in 0..before.size / number_type.size {
    source_of(staying, kind, at) == at and not negates(staying, kind, at)
  } by {
    staying_moves_nothing(conversion.from, kind, at % kind.width)
  }

  bytes_have_one_answer(staying, kind, number_type, before, back, before)
}
