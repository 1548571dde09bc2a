// A step toward the claims in minimums.stet.

part of shuffles

proof fn minimum_is_negated(
  kind: Kind,
  picks: [Pick],
  number_type: NumberType,
  bytes: [u8],
  at: Int,
) {
  require is_repeating(kind, picks), bytes.size % (kind.width * number_type.size) == 0
  require 0 <= at < bytes.size / number_type.size, is_minimum(number_type, bytes, 0, at)

  spec wanted = Pick { source: at % kind.width, is_negated: true }

  require any lane in 0..kind.width { picks[lane] == wanted }

  claim not are_negatable(kind, picks, number_type, bytes)

  lane = picks.find(wanted) else 0
  target = at - at % kind.width + lane
  prove 0 <= target < bytes.size / number_type.size and target % kind.width == lane
}
