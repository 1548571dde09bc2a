// A conversion looks its shuffles up in a table. This checks the table in a built program: each
// kind of array, between every two conventions, has to be converted as the derived shuffle says.

import axes { Convention, Conversion, Kind }

// Two vectors of items use every lane of the table, even one that no item fills.
fn check(conversion: Conversion, kind: Kind) {
  shuffle = conversion.shuffle(kind)
  var numbers = [F32(0); 32]
  for i, edit number in numbers { number = F32(i + 1) }
  size = 2 * shuffle.stride()
  conversion.apply_f32(kind, edit numbers[..size])
  for at in 0..size {
    lane = at % kind.width
    pick = shuffle.picks[lane]
    expected = F32(at - lane + pick.source + 1)
    if numbers[at] != (if pick.is_negated { -expected } else { expected }) {
      panic("wrong {kind.name} from ({conversion.from}) to ({conversion.to})")
    }
  }
}

fn main() {
  conventions = Convention.all()
  for from in conventions {
    for to in conventions {
      for kind in Kind.all { check(Conversion(from, to), kind) }
    }
  }
}
