// The plain loops that the vector code is compared with. They read a shuffle's picks, and mustn't
// call anything that applies one.

import axes { Shuffle }

pub fn plain_apply<T: Plain>(shuffle: Shuffle, numbers: [T], negate: fn(T) -> T) -> List<T> {
  width = shuffle.kind.width
  List.filled_by(numbers.size, at => {
    pick = shuffle.picks[at % width]
    number = numbers[at - at % width + pick.source]
    if pick.is_negated { negate(number) } else { number }
  })
}

// A little-endian float has its sign in the top bit of its last byte.
pub fn plain_apply_bytes(shuffle: Shuffle, size: Int, bytes: [u8]) -> List<u8> {
  List.filled_by(bytes.size, at => {
    lane = at / size % shuffle.kind.width
    pick = shuffle.picks[lane]
    byte = bytes[at + (pick.source - lane) * size]
    if pick.is_negated and at % size == size - 1 { byte ^ 0x80 } else { byte }
  })
}
