// A conversion looks its shuffles up in a table. This checks the table in a built program: each
// kind of array, between every two conventions, has to be converted as the derived shuffle says.

import axes { Convention, Conversion, Kind }
import /tests/models { plain_apply }

// Two vectors of items use every lane of the table, even one that no item fills.
fn check(conversion: Conversion, kind: Kind) {
  shuffle = conversion.shuffle(kind)
  var numbers = List.filled_by(2 * shuffle.stride(), i => F32(i + 1))
  expected = plain_apply(shuffle, numbers, x => -x)
  conversion.apply_f32(kind, edit numbers)
  if numbers != expected {
    panic("wrong {kind.name} from ({conversion.from}) to ({conversion.to})")
  }
}

fn main() {
  conventions = Convention.all()
  for from in conventions {
    for to in conventions {
      for kind in Kind.all { check(Conversion(from, to), kind) }
    }
  }
}
